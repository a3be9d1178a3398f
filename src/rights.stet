// What a buyer's orders entitle them to, for claims to use. It's written from NOTES.md and calls
// none of the service's code, so a slip there can't change what's claimed too.
import time { Date }
import ./account { Order }

// A date as a number like 20270301, so that a year is 10,000 and the years never run out.
pub spec fn day_of(date: Date) -> Int { date.year * 10_000 + date.month * 100 + date.day }

// February 29's anniversary is February 28.
pub spec fn anniversary(day: Int) -> Int {
  if day % 10_000 == 229 { day + 10_000 - 1 } else { day + 10_000 }
}

spec fn counts_for(order: Order, artwork: Str) -> Bool {
  order.status is :standing and order.artwork.has(artwork)
}

pub spec fn has_bought(orders: [Order], artwork: Str) -> Bool {
  any order in orders { order.item is :pack(_) and counts_for(order, artwork) }
}

pub spec fn has_bought_color(orders: [Order], artwork: Str, color: Str) -> Bool {
  any order in orders {
    order.item is :variant(variant) and variant.color == color and counts_for(order, artwork)
  }
}

// The last day of updates, or 0 if none have been paid for.
pub spec fn paid_through(orders: [Order], artwork: Str) -> Int {
  claim result >= 0

  last = orders.last() else return 0
  before = paid_through(orders[..orders.size - 1], artwork)
  if not counts_for(last, artwork) { return before }
  match last.item {
    :pack(_) => max(before, anniversary(day_of(last.purchased_on)))
    :renewal(_) => anniversary(max(before, day_of(last.purchased_on)))
    :variant(_) => before
  }
}

pub spec fn entitles(orders: [Order], artwork: Str, date: Date) -> Bool {
  has_bought(orders, artwork) and day_of(date) <= paid_through(orders, artwork)
}

// Whether the later orders give all the artwork, colors and releases that the earlier ones did.
pub spec fn keeps_rights(earlier: [Order], later: [Order]) -> Bool {
  (every id: Text {
    if has_bought(earlier, id) { has_bought(later, id) }
  })
    and (every id: Text, color: Text {
      if has_bought_color(earlier, id, color) { has_bought_color(later, id, color) }
    })
    and (every id: Text, date: Date {
      if entitles(earlier, id, date) { entitles(later, id, date) }
    })
}

spec fn renewals_in(orders: [Order], artwork: Str) -> Int {
  orders.count(order => order.item is :renewal(_) and counts_for(order, artwork))
}

// Updates end. A release that's further ahead of each pack or renewal than a year, plus a year for
// each renewal since, isn't the buyer's.
pub proof fn updates_end(orders: [Order], artwork: Str, date: Date) {
  require every at, order in orders {
    if order.item is not :variant(_) and counts_for(order, artwork) {
      years = 1 + renewals_in(orders[at + 1..], artwork)
      day_of(date) > day_of(order.purchased_on) + years * 10_000
    }
  }

  claim not entitles(orders, artwork, date)

  ends_before(orders, artwork, day_of(date))
}

proof fn ends_before(orders: [Order], artwork: Str, day: Int) {
  require every at, order in orders {
    if order.item is not :variant(_) and counts_for(order, artwork) {
      day > day_of(order.purchased_on) + (1 + renewals_in(orders[at + 1..], artwork)) * 10_000
    }
  }

  claim paid_through(orders, artwork) == 0 or paid_through(orders, artwork) < day

  if orders.last() is some(last) {
    earlier = orders[..orders.size - 1]
    added = if last.item is :renewal(_) and counts_for(last, artwork) { 1 } else { 0 }

    ends_before(earlier, artwork, day - added * 10_000)
  }
}
