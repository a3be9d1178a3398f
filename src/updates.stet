// How long a buyer's updates last, and so which releases are theirs. It follows from the dates of
// their orders. Nothing here reads the clock or the catalog, so neither can take a release away.
import time { Date }
import ./account { Account, Order }
import ./rights {
  anniversary, are_by_date, day_of, entitles, extended, furthest_reach, has_bought, last_bought,
  paid_through,
}
import ./values { Id }

// Returns the pieces that the buyer may have as they were released on that date.
pub fn entitled_among(account: Account, artwork: Set<Id>, date: Date) -> Set<Id> {
  claim every id: Id {
    result.has(id) == (artwork.has(id) and entitles(account.orders, id, date))
  }

  through = last_days(account)
  artwork.filter(id => through.get(id) is some(last_day) and date <= last_day)
}

spec fn is_last_day(date: Date, day: Int) -> Bool { day_of(date) == min(day, 9999_12_31) }

spec fn day_or_zero(date: Date?) -> Int {
  if date is some(it) { day_of(it) } else { 0 }
}

// Returns each piece that's owned, with the last day whose releases of it are the buyer's.
pub fn last_days(account: Account) -> Map<Id, Date> {
  claim every id: Id { result.has(id) == has_bought(account.orders, id) }
  claim every id: Id {
    if result.get(id) is some(date) { is_last_day(date, paid_through(account.orders, id)) }
  }

  bought_on = last_purchases(account)

  // On the same date, packs count before renewals.
  by_date = account.orders.sorted_by(order => (order.purchased_on, order.item is :renewal(_)))
  prove are_by_date(by_date)

  var through = Map<Id, Date>()
  for at, order in by_date {
    invariant every id: Id {
      reached = furthest_reach(by_date[..at], id, last_bought(account.orders, id))
      match through.get(id) {
        some(date) => bought_on.has(id) and is_last_day(date, reached)
        none => not bought_on.has(id) or reached == 0
      }
    }

    prove every id: Id {
      bought = last_bought(account.orders, id)
      furthest_reach(by_date[..at + 1], id, bought)
        == extended(furthest_reach(by_date[..at], id, bought), order, id, bought)
    } by {
      rights.counting_by_date(by_date[..at], order, id, last_bought(account.orders, id))
    }

    extend_all(order, edit through, bought_on)
  }

  prove every id: Id {
    furthest_reach(by_date, id, last_bought(account.orders, id)) == paid_through(account.orders, id)
  } by {
    rights.sequence_is_ignored(account.orders, by_date, id)
  }

  through
}

// Returns each piece that's owned, with the date of the latest standing pack that has it.
fn last_purchases(account: Account) -> Map<Id, Date> {
  claim every id: Id {
    day_or_zero(result.get(id)) == last_bought(account.orders, id)
  }

  var latest = Map<Id, Date>()
  for at, order in account.orders {
    invariant every id: Id {
      day_or_zero(latest.get(id)) == last_bought(account.orders[..at], id)
    }

    if not order.gives_ownership() { continue }
    for piece in order.artwork {
      invariant every id: Id {
        day_or_zero(latest.get(id)) == last_bought(
          if _rest.has(id) { account.orders[..at] } else { account.orders[..at + 1] },
          id,
        )
      }

      latest[piece] = later(latest.get(piece), order.purchased_on)
    }
  }

  latest
}

fn extend_all(order: Order, edit through: Map<Id, Date>, bought_on: Map<Id, Date>) {
  claim every id: Id {
    had = (old through).get(id)
    through.get(id)
      == if order.artwork.has(id) and bought_on.get(id) is some(date) {
        extend_updates(order, had, date)
      } else {
        had
      }
  }

  for id in order.artwork {
    if bought_on.get(id) is some(date)
        and extend_updates(order, through.get(id), date) is some(last_day) {
      through[id] = last_day
    }
  }
}

fn extend_updates(order: Order, through: Date?, last_bought_on: Date) -> Date? {
  match order.item {
    // Even an undone pack counts once its artwork is bought again, so its renewals aren't lost.
    :pack(_) | :part(_) if order.purchased_on <= last_bought_on =>
      later(through, year_after(order.purchased_on))
    // Renewing early loses no days, and renewing late doesn't pay for the gap.
    :renewal(_) if order.status is :standing => year_after(later(through, order.purchased_on))
    else => through
  }
}

// ## The calendar

fn later(a: Date?, b: Date) -> Date {
  if a is some(date) and date > b { date } else { b }
}

const last_date = Date { year: 9999, month: 12, day: 31 }

// No release can be dated after `last_date`, so updates through it are as good as any later ones.
fn year_after(date: Date) -> Date {
  claim result >= date
  claim is_last_day(result, anniversary(day_of(date)))
  claim if date.year < 9999 {
    result.year == date.year + 1
      and result.month == date.month
      and result.day == if date.month == 2 and date.day == 29 { 28 } else { date.day }
  }

  date.plus_months(12) else last_date
}
