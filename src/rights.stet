// What a buyer's orders entitle them to, for claims to use. It's written from NOTES.md and calls
// none of the service's code, so a slip there can't change what's claimed too.
import time { Date }
import ./account { Item, Order }

// A date as a number like 20270301, so that a year is 10,000 and the years never run out.
pub spec fn day_of(date: Date) -> Int { date.year * 10_000 + date.month * 100 + date.day }

// February 29's anniversary is February 28.
pub spec fn anniversary(day: Int) -> Int {
  if day % 10_000 == 229 { day + 10_000 - 1 } else { day + 10_000 }
}

// A part is a pack of just the pieces that it names, so "pack" means either in the rest of this
// file.
pub spec fn counts_as_pack(item: Item) -> Bool { item is :pack(_) | :part(_) }

spec fn counts_for(order: Order, artwork: Str) -> Bool {
  order.status is :standing and order.artwork.has(artwork)
}

spec fn buys(order: Order, artwork: Str) -> Bool {
  counts_as_pack(order.item) and counts_for(order, artwork)
}

spec fn renews(order: Order, artwork: Str) -> Bool {
  order.item is :renewal(_) and counts_for(order, artwork)
}

pub spec fn has_bought(orders: [Order], artwork: Str) -> Bool {
  any order in orders { buys(order, artwork) }
}

pub spec fn has_bought_color(orders: [Order], artwork: Str, color: Str) -> Bool {
  any order in orders {
    order.item is :variant(variant) and variant.color == color and counts_for(order, artwork)
  }
}

// Whether it's a standing renewal or variant, of which the buyer owns no piece.
pub spec fn is_idle(order: Order, orders: [Order]) -> Bool {
  order.status is :standing
    and order.item is :renewal(_) | :variant(_)
    and every id in order.artwork { not has_bought(orders, id) }
}

// The day of the latest standing pack that has the artwork, or 0 if there's none.
pub spec fn last_bought(orders: [Order], artwork: Str) -> Int {
  claim result >= 0 and (result > 0) == has_bought(orders, artwork)
  claim every order in orders {
    if buys(order, artwork) { day_of(order.purchased_on) <= result }
  }

  claim result == 0 or any order in orders {
    buys(order, artwork) and day_of(order.purchased_on) == result
  }

  last = orders.last() else return 0
  before = last_bought(orders[..orders.size - 1], artwork)
  if buys(last, artwork) { max(before, day_of(last.purchased_on)) } else { before }
}

// This includes the day itself, since a pack counts before a renewal of the same date.
spec fn renewals_since(orders: [Order], artwork: Str, day: Int) -> Int {
  orders.count(order => renews(order, artwork) and day_of(order.purchased_on) >= day)
}

// A pack or a renewal reaches a year ahead, and a year more for each other renewal since its date.
// No pack counts if it's after the day `bought`. So an undone pack gives no day of its own, but
// once its artwork is bought again, the renewals that followed it still add their years.
spec fn reach(order: Order, orders: [Order], artwork: Str, bought: Int) -> Int {
  day = day_of(order.purchased_on)
  renewals = renewals_since(orders, artwork, day)
  if counts_as_pack(order.item) and order.artwork.has(artwork) and day <= bought {
    return anniversary(day) + renewals * 10_000
  }

  if renews(order, artwork) { anniversary(day) + (renewals - 1) * 10_000 } else { 0 }
}

// The furthest that any of `candidates` reaches.
spec fn furthest(candidates: [Order], orders: [Order], artwork: Str, bought: Int) -> Int {
  claim result >= 0
  claim every order in candidates { reach(order, orders, artwork, bought) <= result }
  claim result == 0 or any order in candidates { reach(order, orders, artwork, bought) == result }

  last = candidates.last() else return 0
  before = furthest(candidates[..candidates.size - 1], orders, artwork, bought)
  max(before, reach(last, orders, artwork, bought))
}

pub spec fn furthest_reach(orders: [Order], artwork: Str, bought: Int) -> Int {
  opaque

  claim result >= 0 and (result == 0 or not orders.is_empty())

  furthest(orders, orders, artwork, bought)
}

// The last day of updates, for artwork that's owned.
pub spec fn paid_through(orders: [Order], artwork: Str) -> Int {
  claim if has_bought(orders, artwork) { result > 0 }

  furthest_reach(orders, artwork, last_bought(orders, artwork))
}

pub spec fn entitles(orders: [Order], artwork: Str, date: Date) -> Bool {
  has_bought(orders, artwork) and day_of(date) <= paid_through(orders, artwork)
}

// Whether the later orders give all the artwork, colors and releases that the earlier ones did.
pub spec fn keeps_rights(earlier: [Order], later: [Order]) -> Bool {
  (every id: Text {
    if has_bought(earlier, id) { has_bought(later, id) }
  })
    and (every id: Text, color: Text {
      if has_bought_color(earlier, id, color) { has_bought_color(later, id, color) }
    })
    and (every id: Text, date: Date {
      if entitles(earlier, id, date) { entitles(later, id, date) }
    })
}

// ## What follows from that

// Updates end. No day is given that's further ahead of each pack or renewal than a year, plus a
// year for each other renewal since its date. An undone pack counts as no later than the last that
// stands.
pub proof fn updates_end(orders: [Order], artwork: Str, date: Date) {
  require every order in orders {
    day = day_of(order.purchased_on)
    added = renewals_since(orders, artwork, day) * 10_000
    match order.item {
      :pack(_) | :part(_) => not order.artwork.has(artwork)
        or min(day, last_bought(orders, artwork)) + 10_000 + added < day_of(date)
      :renewal(_) => not counts_for(order, artwork) or day + added < day_of(date)
      :variant(_) => true
    }
  }

  claim not entitles(orders, artwork, date)
}

// The sequence of reports makes no difference to the last day.
pub proof fn sequence_is_ignored(reported: [Order], reordered: [Order], artwork: Str) {
  require is_permutation(reordered, reported)
  claim last_bought(reordered, artwork) == last_bought(reported, artwork)
  claim paid_through(reordered, artwork) == paid_through(reported, artwork)

  spec bought = last_bought(reported, artwork)
  prove every order: Order {
    reach(order, reordered, artwork, bought) == reach(order, reported, artwork, bought)
  }

  // Neither sequence has an order that reaches past the other's last day.
  prove every order in reordered {
    reach(order, reordered, artwork, bought) <= paid_through(reported, artwork)
  }

  // This is the other half of that.
  prove every order in reported {
    reach(order, reported, artwork, bought) <= paid_through(reordered, artwork)
  }
}

// Whether no other pack or renewal of the artwork has a later date.
pub spec fn is_latest(order: Order, orders: [Order], artwork: Str) -> Bool {
  every other in orders {
    other.item is :variant(_)
      or not other.artwork.has(artwork)
      or other.purchased_on <= order.purchased_on
  }
}

// Whatever its date, one more order takes no day away.
pub proof fn one_more_order(orders: [Order], added: Order, artwork: Str) {
  about paid_through(orders + [added], artwork)
  spec all = orders + [added]
  claim paid_through(orders, artwork) <= paid_through(all, artwork)
  claim if buys(added, artwork) or renews(added, artwork) {
    anniversary(day_of(added.purchased_on)) <= paid_through(all, artwork)
  }

  claim if renews(added, artwork)
      and has_bought(orders, artwork)
      and is_latest(added, orders, artwork) {
    paid_through(orders, artwork) + 10_000 <= paid_through(all, artwork)
  }

  spec was_bought = last_bought(orders, artwork)
  spec bought = last_bought(all, artwork)
  prove was_bought <= bought
  prove every order in orders {
    reach(order, orders, artwork, was_bought) <= reach(order, all, artwork, bought)
  }

  prove every order in orders {
    reach(order, all, artwork, bought) <= paid_through(all, artwork)
  }

  prove reach(added, all, artwork, bought) <= paid_through(all, artwork)
  if renews(added, artwork) and has_bought(orders, artwork) and is_latest(added, orders, artwork) {
    prove paid_through(orders, artwork) > 0
    prove every order in orders {
      had = reach(order, orders, artwork, was_bought)
      had == 0 or had + 10_000 <= reach(order, all, artwork, bought)
    }
  }
}

// An order changes nothing for artwork that it doesn't name.
pub proof fn other_artwork_is_untouched(orders: [Order], added: Order, artwork: Str) {
  require not added.artwork.has(artwork)

  spec all = orders + [added]
  claim has_bought(all, artwork) == has_bought(orders, artwork)
  claim paid_through(all, artwork) == paid_through(orders, artwork)

  spec bought = last_bought(orders, artwork)
  prove every order: Order {
    reach(order, all, artwork, bought) == reach(order, orders, artwork, bought)
  }

  prove every order in all {
    reach(order, all, artwork, bought) <= paid_through(orders, artwork)
  }
}

// Nor does a change to such orders, as when one is refunded.
pub proof fn other_orders_are_ignored(before: [Order], after: [Order], artwork: Str) {
  require after.size == before.size
  require every at, order in before {
    identical(after[at], order)
      or not (order.artwork.has(artwork) or after[at].artwork.has(artwork))
  }

  claim paid_through(after, artwork) == paid_through(before, artwork)

  spec bought = last_bought(before, artwork)
  prove last_bought(after, artwork) == bought
  prove every order: Order {
    reach(order, after, artwork, bought) == reach(order, before, artwork, bought)
  }

  prove every order in after {
    reach(order, after, artwork, bought) <= paid_through(before, artwork)
  }

  prove every order in before {
    reach(order, before, artwork, bought) <= paid_through(after, artwork)
  }
}

// ## Counting one order at a time

// Whether the first order counts no later than the second.
spec fn counts_by(first: Order, second: Order) -> Bool {
  first.purchased_on < second.purchased_on
    or (first.purchased_on == second.purchased_on
      and (first.item is not :renewal(_) or second.item is :renewal(_)))
}

pub spec fn are_by_date(orders: [Order]) -> Bool {
  every at, order in orders, earlier in orders[..at] { counts_by(earlier, order) }
}

pub spec fn extended(reached: Int, next: Order, artwork: Str, bought: Int) -> Int {
  day = day_of(next.purchased_on)
  match next.item {
    :pack(_) | :part(_) if next.artwork.has(artwork) and day <= bought =>
      max(reached, anniversary(day))
    :renewal(_) if counts_for(next, artwork) => anniversary(max(reached, day))
    else => reached
  }
}

// Orders that are taken by date can be counted one at a time.
pub proof fn counting_by_date(orders: [Order], next: Order, artwork: Str, bought: Int) {
  require every order in orders { counts_by(order, next) }

  spec all = orders + [next]
  spec before = furthest_reach(orders, artwork, bought)
  claim furthest_reach(all, artwork, bought) == extended(before, next, artwork, bought)

  spec day = day_of(next.purchased_on)
  spec after = furthest_reach(all, artwork, bought)
  prove every order in orders {
    had = reach(order, orders, artwork, bought)
    reach(order, all, artwork, bought)
      == if had > 0 and renews(next, artwork) { had + 10_000 } else { had }
  }

  prove every order in orders { reach(order, all, artwork, bought) <= after }
  prove reach(next, all, artwork, bought) <= after
  prove after == 0
    or after == reach(next, all, artwork, bought)
    or any order in orders { reach(order, all, artwork, bought) == after }

  // No order reaches to a February 29, so the anniversary of `before` is 10,000 later.
  prove before % 10_000 != 229
  if renews(next, artwork) {
    if orders.first_where(order => renews(order, artwork) and day_of(order.purchased_on) >= day)
        is some(twin) {
      prove reach(next, all, artwork, bought) == reach(twin, all, artwork, bought)
    } else {
      prove reach(next, all, artwork, bought) == anniversary(day)
    }
  } else if counts_as_pack(next.item) {
    // Any renewal of the pack's own date is still to come.
    prove renewals_since(all, artwork, day) == 0
  }
}
