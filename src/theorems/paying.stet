// Proves that a buyer who pays a quote gets what they asked for, even if the catalog has changed
// from the one that was `quoted`. It acts as the shop, with the service's own functions. Nothing
// calls this code.
import time { Date }
import ../account { Account, Variant }
import ../catalog { Catalog }
import ../checkout { Report }
import ../credits { usable_credit }
import ../permission { IncludedColors, for_release, for_variant }
import ../pricing { Line, Quote }
import ../rights { entitles, has_bought, has_bought_color, keeps_rights }
import ../values { Cents, Id }

// `State.rules` keeps this much through every change, and any price or release's date may differ.
spec fn may_follow(catalog: Catalog, quoted: Catalog) -> Bool {
  catalog.is_valid() and every id: Text {
    (quoted.packs.row(id) is none
        or catalog.packs.row(id)?.artwork == quoted.packs.row(id)?.artwork)
      and (quoted.artwork.row(id) is none
        or catalog.artwork.row(id)?.included_variants == quoted.artwork.row(id)?.included_variants)
      and if quoted.releases.row(id) is some(was) {
        catalog.releases.row(id) is some(release)
          and release.pack == was.pack
          and release.counts_as_of <= was.counts_as_of
      }
  }
}

// Whether the buyer has the line's color, or its artwork with every release so far.
spec fn is_delivered(line: Line, catalog: Catalog, account: Account, today: Date) -> Bool {
  if line.item is :variant(variant) {
    return has_bought_color(account.orders, variant.artwork, variant.color)
  }

  every id: Text {
    if line.covers(catalog, id) { entitles(account.orders, id, today) }
  }
}

// Reports each line in turn, just as it was quoted. It returns false if the shop has no new id for
// an order, or if one doesn't `fit`, and for no other reason.
fn pay(
  quoted: Catalog,
  catalog: Catalog,
  edit account: Account,
  quote: Quote,
  order_ids: [Id],
  now: Moment,
) -> Bool {
  proved require quoted.is_valid() and may_follow(catalog, quoted)
  proved require quote.is_fair(quoted, account) and quote.is_in_sequence(quoted, account)
  claim keeps_rights((old account).orders, account.orders)
  claim if result {
    every line in quote.lines { is_delivered(line, quoted, account, time.date(now)) }
  }

  for at, line in quote.lines {
    invariant every done in 0..at {
      is_delivered(quote.lines[done], quoted, account, time.date(now))
    }

    // No line has taken the credit of a later one.
    invariant every later in at..quote.lines.size { quote.lines[later].is_fair(quoted, account) }

    order_id = order_ids.get(at) else return false
    if account.find_order(order_id) is not none { return false }
    if not pay_line(quoted, catalog, edit account, line, order_id, now) { return false }
  }

  true
}

fn pay_line(
  quoted: Catalog,
  catalog: Catalog,
  edit account: Account,
  line: Line,
  order_id: Id,
  now: Moment,
) -> Bool {
  proved require quoted.is_valid() and may_follow(catalog, quoted) and line.is_fair(quoted, account)
  proved require every order in account.orders { order.id != order_id }
  proved require if line.item is :variant(variant) { has_bought(account.orders, variant.artwork) }
  claim keeps_rights((old account).orders, account.orders)
  claim if result { is_delivered(line, quoted, account, time.date(now)) }
  claim result or not checkout.fits(line.item, catalog, old account)
  claim every other: Line {
    is_apart = every id: Text { not (line.sells(quoted, id) and other.sells(quoted, id)) }
    if is_apart and other.is_fair(quoted, old account) { other.is_fair(quoted, account) }
  }

  paid_cents = Cents.of(line.due_cents) else return false
  credit_cents = Cents.of(line.credit_cents) else return false
  report = Report { id: order_id, item: line.item, paid_cents, credit_cents }
  prove report.is_allowed(catalog, account) by { cases line.item }
  prove every id: Text {
    report.has_artwork(catalog, id) == line.covers(quoted, id) or line.item is :variant(_)
  }

  _ = checkout.record(catalog, edit account, report, now) catch _ { return false }
  prove every other: Set<Id> {
    if every id in other { not line.sells(quoted, id) } {
      usable_credit(account, other) == usable_credit(old account, other)
    }
  }

  true
}

pub fn paying_grants_the_release(
  quoted: Catalog,
  catalog: Catalog,
  edit account: Account,
  release_id: Str,
  order_ids: [Id],
  now: Moment,
) -> Bool fails nothing {
  proved require quoted.is_valid() and may_follow(catalog, quoted)
  claim result

  release = quoted.releases.get(release_id) else return true
  if release.counts_as_of > time.date(now) { return true }
  asked = for_release(quoted, account, release_id) catch _ { return true }
  quote = asked.quote else return asked.granted
  if not pay(quoted, catalog, edit account, quote, order_ids, now) { return true }
  again = for_release(catalog, account, release_id) catch _ { return false }
  again.granted
}

pub fn paying_grants_the_variant(
  quoted: Catalog,
  catalog: Catalog,
  edit account: Account,
  edit included: IncludedColors,
  variant: Variant,
  order_ids: [Id],
  now: Moment,
) -> Bool fails nothing {
  proved require quoted.is_valid() and may_follow(catalog, quoted)
  claim result

  asked = for_variant(quoted, account, edit included, variant) catch _ { return true }
  quote = asked.quote else return asked.granted
  if not pay(quoted, catalog, edit account, quote, order_ids, now) { return true }
  again = for_variant(catalog, account, edit included, variant) catch _ { return false }
  again.granted
}

// Once the buyer has paid for a pack's part, they own all of the pack, and have every release so
// far of what they lacked.
pub fn paying_completes_the_pack(
  quoted: Catalog,
  catalog: Catalog,
  edit account: Account,
  pack_id: Id,
  order_ids: [Id],
  now: Moment,
) -> ProofOnly<Bool> fails nothing {
  proved require quoted.is_valid() and may_follow(catalog, quoted)
  claim result

  quote = pricing.for_part(quoted, account, pack_id) catch _ { return proof_only(true) }
  if not pay(quoted, catalog, edit account, quote, order_ids, now) { return proof_only(true) }
  proof_only(
    every id: Text {
      if quoted.is_in(pack_id, id) {
        has_bought(account.orders, id)
          and (has_bought((old account).orders, id) or entitles(account.orders, id, time.date(now)))
      }
    }
  )
}
