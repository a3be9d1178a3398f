// What a buyer's orders entitle them to, for claims to use. It's written from NOTES.md and calls
// none of the service's code, so a slip there can't change what's claimed too.
import time { Date }
import ./account { Order }

// A date as a number like 20270301, so that a year is 10,000 and the years never run out.
pub spec fn day_of(date: Date) -> Int { date.year * 10_000 + date.month * 100 + date.day }

// February 29's anniversary is February 28.
pub spec fn anniversary(day: Int) -> Int {
  if day % 10_000 == 229 { day + 10_000 - 1 } else { day + 10_000 }
}

spec fn counts_for(order: Order, artwork: Str) -> Bool {
  order.status is :standing and order.artwork.has(artwork)
}

pub spec fn has_bought(orders: [Order], artwork: Str) -> Bool {
  any order in orders { order.item is :pack(_) and counts_for(order, artwork) }
}

pub spec fn has_bought_color(orders: [Order], artwork: Str, color: Str) -> Bool {
  any order in orders {
    order.item is :variant(variant) and variant.color == color and counts_for(order, artwork)
  }
}

// The day of the latest standing pack that has the artwork, or 0 if there's none.
pub spec fn last_bought(orders: [Order], artwork: Str) -> Int {
  claim result >= 0 and (result > 0) == has_bought(orders, artwork)

  last = orders.last() else return 0
  before = last_bought(orders[..orders.size - 1], artwork)
  if last.item is not :pack(_) or not counts_for(last, artwork) { return before }
  max(before, day_of(last.purchased_on))
}

// How far the orders reach, if no pack counts as later than the day `bought`. An undone pack then
// gives no day of its own, but the renewals that followed it still add their years.
pub spec fn reach(orders: [Order], artwork: Str, bought: Int) -> Int {
  claim result >= 0

  last = orders.last() else return 0
  before = reach(orders[..orders.size - 1], artwork, bought)
  day = day_of(last.purchased_on)
  match last.item {
    :pack(_) if last.artwork.has(artwork) => max(before, anniversary(min(day, bought)))
    :renewal(_) if counts_for(last, artwork) => anniversary(max(before, day))
    else => before
  }
}

// The last day of updates, for artwork that's owned.
pub spec fn paid_through(orders: [Order], artwork: Str) -> Int {
  reach(orders, artwork, last_bought(orders, artwork))
}

pub proof fn buying_later_reaches_as_far(orders: [Order], artwork: Str, earlier: Int, later: Int) {
  require earlier <= later
  claim reach(orders, artwork, earlier) <= reach(orders, artwork, later)

  if not orders.is_empty() {
    buying_later_reaches_as_far(orders[..orders.size - 1], artwork, earlier, later)
  }
}

pub spec fn entitles(orders: [Order], artwork: Str, date: Date) -> Bool {
  has_bought(orders, artwork) and day_of(date) <= paid_through(orders, artwork)
}

// Whether the later orders give all the artwork, colors and releases that the earlier ones did.
pub spec fn keeps_rights(earlier: [Order], later: [Order]) -> Bool {
  (every id: Text {
    if has_bought(earlier, id) { has_bought(later, id) }
  })
    and (every id: Text, color: Text {
      if has_bought_color(earlier, id, color) { has_bought_color(later, id, color) }
    })
    and (every id: Text, date: Date {
      if entitles(earlier, id, date) { entitles(later, id, date) }
    })
}

spec fn renewals_in(orders: [Order], artwork: Str) -> Int {
  orders.count(order => order.item is :renewal(_) and counts_for(order, artwork))
}

// Whether the day is further ahead of each pack or renewal than a year, plus a year for each
// renewal since.
spec fn is_out_of_reach(orders: [Order], artwork: Str, bought: Int, day: Int) -> Bool {
  every at, order in orders {
    start = day - (1 + renewals_in(orders[at + 1..], artwork)) * 10_000
    match order.item {
      :pack(_) => not order.artwork.has(artwork) or min(day_of(order.purchased_on), bought) < start
      :renewal(_) => not counts_for(order, artwork) or day_of(order.purchased_on) < start
      :variant(_) => true
    }
  }
}

// Updates end. An undone pack counts as no later than the last one that stands.
pub proof fn updates_end(orders: [Order], artwork: Str, date: Date) {
  require is_out_of_reach(orders, artwork, last_bought(orders, artwork), day_of(date))
  claim not entitles(orders, artwork, date)

  ends_before(orders, artwork, last_bought(orders, artwork), day_of(date))
}

proof fn ends_before(orders: [Order], artwork: Str, bought: Int, day: Int) {
  require is_out_of_reach(orders, artwork, bought, day)
  claim reach(orders, artwork, bought) == 0 or reach(orders, artwork, bought) < day

  if orders.last() is some(last) {
    earlier = orders[..orders.size - 1]
    added = if last.item is :renewal(_) and counts_for(last, artwork) { 1 } else { 0 }

    ends_before(earlier, artwork, bought, day - added * 10_000)
  }
}
