// Proves that the shop can safely refund an order that it's told is idle. It acts as the shop,
// with the service's own functions. Nothing calls this code.
import ../account { Account }
import ../ledger { free_for }
import ../ownership
import ../rights { has_bought, has_bought_color, paid_through }
import ../values { Id }

// The buyer is left with the same artwork, the same updates and colors of it, and all of their
// credit.
pub fn refunding_an_idle_order_takes_nothing(edit account: Account, order_id: Id) -> ProofOnly<Bool>
    fails nothing {
  proved require account.is_valid()
  claim result

  if not ownership.idle_orders(account).has(order_id) { return proof_only(true) }
  spec had = account
  account.refund(order_id) catch _ { return proof_only(false) }
  prove every at, order in had.orders {
    identical(account.orders[at], order)
      or (order.id == order_id and rights.is_idle(order, had.orders))
  }

  prove every id: Text { has_bought(account.orders, id) == has_bought(had.orders, id) }
  prove every id: Text {
    if has_bought(had.orders, id) {
      paid_through(account.orders, id) == paid_through(had.orders, id)
    }
  } by {
    rights.other_orders_are_ignored(had.orders, account.orders, id)
  }

  proof_only(
    (every id: Text { has_bought(account.orders, id) == has_bought(had.orders, id) })
      and (every id: Text, color: Text {
        if has_bought(had.orders, id) {
          paid_through(account.orders, id) == paid_through(had.orders, id)
            and has_bought_color(account.orders, id, color)
              == has_bought_color(had.orders, id, color)
        }
      })
      and every artwork: Set<Id> {
        free_for(account.ledger.lots, artwork) >= free_for(had.ledger.lots, artwork)
      }
  )
}
