// The routes by which the shop reports what buyers have done.
import codec
import json
import server/auth
import server/http { Request, Response, Staff }
import server/verbs { Verbs }
import ./access
import ./checkout { Report }
import ./state { BuyerKey, database }
import ./values { Id }

pub fn add_routes(edit router: http.Router<Text>) {
  router.write("POST /buyers/:buyer/orders", report_order)
  router.write("POST /buyers/:buyer/key", issue_key)
}

fn report_order(shop: Staff<Text>, request: Request, buyer: Id, report: Report) -> Response {
  database.write(request, shop, (state, tx) => {
    viewer = access.writer_for(tx, buyer)
    var account = viewer.account(state)
    outcome = checkout.record(state.catalog, edit account, report, tx.now)
    if outcome is :recorded { viewer.save(edit state, account) }
    order = account.find_order(report.id) else panic("a reported order is in the account")
    http.json_of(if outcome is :recorded { 201 } else { 200 }, order)
  })
}

// The shop passes the key on to the buyer. It replaces any that they had.
fn issue_key(shop: Staff<Text>, request: Request, buyer: Id) -> Response {
  key = auth.new_token()
  database.write(request, shop, (state, _) => {
    state.keys.put(buyer, BuyerKey { hash: codec.hex(key.hash) })
    http.json(201, json.object().put("buyer", buyer).finish()).with_token("key", key)
  })
}
