// The routes by which the shop reports what buyers have done.
import codec
import error
import json { Json }
import server/auth
import server/http { Request, Response, Staff }
import server/verbs { Verbs }
import ./access
import ./account { Account }
import ./checkout { Report }
import ./ownership
import ./rights { has_bought }
import ./state { BuyerKey, database }
import ./values { Id }

pub fn add_routes(edit router: http.Router<Text>) {
  router.write("POST /buyers/:buyer/orders", report_order)
  router.write("POST /buyers/:buyer/orders/:id/refund", report_refund)
  router.write("POST /buyers/:buyer/key", issue_key)
}

fn report_order(shop: Staff<Text>, request: Request, buyer: Id, report: Report) -> Response {
  database.write(request, shop, (state, tx) => {
    viewer = access.writer_for(tx, buyer)
    var account = viewer.account(state)
    outcome = checkout.record(state.catalog, edit account, report, tx.now)
    if outcome is :recorded { viewer.save(edit state, account) }
    order = account.find_order(report.id) else panic("a reported order is in the account")
    http.json_of(if outcome is :recorded { 201 } else { 200 }, order)
  })
}

// `voided_orders` are all of the buyer's that were paid for and no longer stand, so that the shop
// can offer to refund them too. That voids any upgrade that they've been credited toward since.
// `idle_orders` still stand, but give nothing unless their artwork is bought again.
data RefundAnswer is Json { voided_orders: List<Id>, idle_orders: List<Id> }

fn refund_answer(account: Account) -> RefundAnswer {
  // The shop hears of every order that it hasn't refunded, and that gives the buyer nothing.
  claim every order in account.orders {
    order.status is :refunded
      or result.voided_orders.has(order.id)
      or result.idle_orders.has(order.id)
      or (order.status is :standing and any id in order.artwork { has_bought(account.orders, id) })
  }

  claim result.idle_orders == ownership.idle_orders(account)

  voided_orders = account.orders.filter(order => order.status is :voided).map(order => order.id)
  RefundAnswer { voided_orders, idle_orders: ownership.idle_orders(account) }
}

fn report_refund(
  shop: Staff<Text>,
  request: Request,
  buyer: Id,
  id: Id,
  body: http.Body,
) -> Response {
  // It refunds only the order that the shop named, in the account of the buyer that it named.
  claim before Account.refund(_, refunded) { refunded == id }
  claim before access.writer_for(_, owner) { owner == buyer }

  check_has_no_fields(body)
  response = database.write(request, shop, (state, tx) => {
    viewer = access.writer_for(tx, buyer)
    var account = viewer.account(state)
    account.refund(id)
    viewer.save(edit state, account)
    http.json_of(200, refund_answer(account))
  })

  if response.is_repeat { repeat_refund_answer(shop, request, buyer) } else { response }
}

// The answer that was stored under an idempotency key may list orders that are no longer idle, so a
// repeat reads the account again. A refund can't just ignore the key, as `ask_for_variant` does,
// since it's final: a key that's reused for another order has to be refused.
fn repeat_refund_answer(shop: Staff<Text>, request: Request, buyer: Id) -> Response {
  claim before access.viewer_for(_, owner) { owner == buyer }

  viewer = access.viewer_for(http.caller_of_staff(shop), buyer)
  answer = database.read(request, state => refund_answer(viewer.account(state)))
  http.json_of(200, answer).as_repeat()
}

// The shop passes the key on to the buyer. It replaces any that they had.
fn issue_key(shop: Staff<Text>, request: Request, buyer: Id, body: http.Body) -> Response {
  check_has_no_fields(body)
  key = auth.new_token()
  database.write(request, shop, (state, _) => {
    state.keys.put(buyer, BuyerKey { hash: codec.hex(key.hash) })
    http.json(201, json.object().put("buyer", buyer).finish()).with_token("key", key)
  })
}

data NoFields is Json {}

// A handler that takes no body ignores any that's sent, such as the amount of a partial refund.
fn check_has_no_fields(body: http.Body) {
  if body.bytes.is_empty() { return }
  _ = json.decode_strict<NoFields>(body.bytes) catch _ {
    fail error.bad_request("The body has to be empty, or an object with no fields.")
  }
}
