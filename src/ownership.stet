// Which artwork and colors a buyer's orders give them. What's owned is artwork and never a pack, so
// no change to the catalog can take it away.
import ./account { Account, Order }
import ./rights { has_bought, has_bought_color, is_idle }
import ./values { Color, Id }

pub fn owns(account: Account, artwork: Str) -> Bool {
  claim result == has_bought(account.orders, artwork)

  account.orders.any(order => order.gives_ownership() and order.artwork.has(artwork))
}

pub fn owned_artwork(account: Account) -> Set<Id> {
  claim every id: Id { result.has(id) == has_bought(account.orders, id) }

  var owned = Set<Id>()
  for order in account.orders {
    if order.gives_ownership() { owned.add_all(order.artwork) }
  }

  owned
}

// Returns the standing renewals and variants of which the buyer owns no piece.
pub fn idle_orders(account: Account) -> List<Id> {
  claim result
    == account.orders.filter(order => is_idle(order, account.orders)).map(order => order.id)

  owned = owned_artwork(account)
  idle = account.orders.filter(order => is_idle_given(order, owned))
  proof filter_same(
    account.orders,
    order => is_idle_given(order, owned),
    order => is_idle(order, account.orders),
  )
  idle.map(order => order.id)
}

fn is_idle_given(order: Order, owned: Set<Id>) -> Bool {
  order.status is :standing and not order.item.gives_artwork() and not owned.has_any(order.artwork)
}

pub fn bought_colors(account: Account, artwork: Str) -> List<Color> {
  claim every color: Color {
    result.has(color) == has_bought_color(account.orders, artwork, color)
  }

  account.orders.filter_map(order => {
    if order.item is :variant(variant) and applies_to(order, artwork) {
      variant.color
    } else {
      none
    }
  })
}

fn applies_to(order: Order, artwork: Str) -> Bool {
  order.status is :standing and order.artwork.has(artwork)
}
