// Turns what the shop reports into an order.
import decimal
import error
import json { Json }
import time { Date }
import ./account { Account, Item, Order }
import ./catalog { ArtworkIds, Catalog }
import ./credits { credit_toward, usable_credit }
import ./ledger { Share, are_apart, free_for }
import ./ownership
import ./pricing { worth_of }
import ./rights {
  counts_as_pack, entitles, has_bought, has_bought_color, keeps_rights, paid_through,
}
import ./values { Cents, Id, date_or_today }

// The shop has the last word on what was paid, since it may give discounts. It doesn't on
// credit, which may have been spent since it was quoted.
pub data Report is Json {
  id: Id,
  item: Item,
  paid_cents: Cents,
  credit_cents: Cents = 0,
  purchased_on: Date? = none,
}

pub type Outcome = recorded | repeated

pub spec fn Report.has_artwork(self, catalog: Catalog, id: Text) -> Bool {
  match @item {
    :pack(pack_id) => catalog.is_in(pack_id, id)
    :part(part) => part.artwork.has(id)
    :renewal(artwork) => artwork.has(id)
    :variant(variant) => variant.artwork == id
  }
}

spec fn Report.describes(self, order: Order) -> Bool {
  order.id == @id
    and order.item == @item
    and order.paid_cents == @paid_cents
    and order.credit_cents == @credit_cents
    and (@purchased_on else order.purchased_on) == order.purchased_on
}

// A pack or a part may take any usable credit, whatever its price. Anything else takes none, and is
// for artwork that's owned.
pub spec fn Report.is_allowed(self, catalog: Catalog, account: Account) -> Bool {
  match @item {
    :pack(id) =>
      catalog.packs.row(id) is some(pack) and @credit_cents <= usable_credit(account, pack.artwork)
    :part(part) => catalog.packs.row(part.pack) is some(pack)
      and (every id in part.artwork { pack.artwork.has(id) })
      and @credit_cents <= usable_credit(account, part.artwork)
    :renewal(artwork) => @credit_cents == 0
      and every id in artwork { has_bought(account.orders, id) }
    :variant(variant) => @credit_cents == 0 and has_bought(account.orders, variant.artwork)
  }
}

// Whether the account has room for an order of this item.
pub spec fn fits(item: Item, catalog: Catalog, account: Account) -> Bool {
  match item {
    :pack(id) => catalog.packs.row(id) is some(pack) and account.has_room_for(pack.artwork.size)
    :part(part) => account.has_room_for(part.artwork.size)
    :renewal(artwork) => account.has_room_for(artwork.size)
    :variant(_) => account.has_room_for(1)
  }
}

pub fn record(catalog: Catalog, edit account: Account, report: Report, now: Moment) -> Outcome {
  claim account.continues(old account) and account.voids_only_by_refund(old account)

  // An order that's reported again counts once, and a refusal changes nothing.
  spec is_new = every order in (old account).orders { order.id != report.id }
  claim if succeeds { (result is :recorded) == is_new }
  claim if fails or not is_new { identical(account, old account) }
  claim if succeeds {
    any order in account.orders { report.describes(order) }
  }

  claim if not is_new
      and every order in (old account).orders { order.id != report.id or report.describes(order) } {
    succeeds
  }

  // A new one adds just what was reported, and isn't dated in the future.
  claim if succeeds and is_new {
    account.orders.last() is some(added)
      and identical(account.orders, (old account).orders + [added])
      and report.describes(added)
      and added.status is :standing
      and added.purchased_on == (report.purchased_on else time.date(now))
      and added.purchased_on <= time.date(now)
      and every id: Text { added.artwork.has(id) == report.has_artwork(catalog, id) }
  }

  // It's accepted just when it's allowed, unless it's over a limit.
  claim if succeeds and is_new { report.is_allowed(catalog, old account) }
  claim if is_new
      and catalog.is_valid()
      and report.is_allowed(catalog, old account)
      and fits(report.item, catalog, old account) {
    succeeds == ((report.purchased_on else time.date(now)) <= time.date(now))
  }

  // It takes nothing away, and a pack or a renewal from today gives every release so far.
  claim keeps_rights((old account).orders, account.orders)
  claim if succeeds and is_new and report.item is not :variant(_) and report.purchased_on is none {
    every id: Text, date: Date {
      if report.has_artwork(catalog, id) and date <= time.date(now) {
        entitles(account.orders, id, date)
      }
    }
  }

  claim if succeeds and is_new and report.item is :variant(variant) {
    has_bought_color(account.orders, variant.artwork, variant.color)
  }

  // It changes nothing for the pieces that it doesn't name, such as the rest of a part's pack.
  claim every id: Text {
    if not report.has_artwork(catalog, id) {
      has_bought(account.orders, id) == has_bought((old account).orders, id)
        and paid_through(account.orders, id) == paid_through((old account).orders, id)
    }
  }

  claim every other: Set<Id> {
    if every id in other { not report.has_artwork(catalog, id) } {
      free_for(account.ledger.lots, other) == free_for((old account).ledger.lots, other)
    }
  }

  // Only buying some of a pack's or a part's artwork changes the credit that it can take.
  claim every other: Set<Id> {
    if not counts_as_pack(report.item)
        or every id in other { not report.has_artwork(catalog, id) } {
      usable_credit(account, other) == usable_credit(old account, other)
    }
  }

  if account.find_order(report.id) is some(earlier) {
    if report.is_repeat_of(earlier) { return :repeated }
    fail error.conflict("That order was reported with other details.", code: "order_differs")
  }

  artwork = artwork_of(catalog, report.item)
  prove every id: Text { artwork.has(id) == report.has_artwork(catalog, id) }
  prove if catalog.is_valid() and counts_as_pack(report.item) {
    every id in artwork { catalog.artwork.row(id) is not none }
  }

  prove if report.item is :part(part) {
    free_for(account.ledger.lots, artwork) == free_for(account.ledger.lots, part.artwork)
      and usable_credit(account, artwork) == usable_credit(account, part.artwork)
  }

  if not report.item.gives_artwork() and not ownership.owned_artwork(account).has_all(artwork) {
    fail error.conflict("The buyer doesn't own that artwork.", code: "not_owned")
  }

  // Today's price doesn't limit this, since it may have been cut since the buyer was quoted.
  most_credit = if report.item.gives_artwork() { credit_toward(account, artwork) } else { 0 }

  if report.credit_cents > most_credit {
    fail error.conflict("The buyer doesn't have that much credit.", code: "not_enough_credit")
  }

  order = Order {
    id: report.id,
    item: report.item,
    artwork,
    purchased_on: date_or_today(report.purchased_on, now),
    paid_cents: report.paid_cents,
    credit_cents: report.credit_cents,
  }

  // allow(slow-guard): Its checks make one pass over an account, and saving that costs more.
  account.add_order(order, shares_of(catalog, account, order))
  prove every other: Set<Id> {
    if not counts_as_pack(report.item)
        or every id in other { not report.has_artwork(catalog, id) } {
      usable_credit(account, other) == usable_credit(old account, other)
    }
  } by {
    prove not counts_as_pack(report.item)
      or are_apart(account.orders[account.orders.size - 1].artwork, other)
    prove free_for(account.ledger.lots, other) == free_for((old account).ledger.lots, other)
    prove every id in other {
      has_bought(account.orders, id) == has_bought((old account).orders, id)
    }
  }

  :recorded
}

fn Report.is_repeat_of(self, order: Order) -> Bool {
  @item == order.item
    and @paid_cents == order.paid_cents
    and @credit_cents == order.credit_cents
    and (@purchased_on is none or @purchased_on == order.purchased_on)
}

fn artwork_of(catalog: Catalog, item: Item) -> ArtworkIds {
  claim if succeeds and item is :part(part) {
    result.size == part.artwork.size
      and (every id: Text { result.has(id) == part.artwork.has(id) })
      and every id in result { catalog.is_in(part.pack, id) }
  }

  match item {
    // It may have gone off sale since the buyer paid.
    :pack(id) => catalog.find_pack(id).artwork
    :part(part) => {
      whole = catalog.find_pack(part.pack).artwork
      if not whole.has_all(part.artwork) {
        fail error.conflict("Some of that artwork isn't in the pack.", code: "not_in_pack")
      }

      // This has the pack's order, which settles who gets an odd cent and whose are credited first.
      whole.intersection(part.artwork)
    }
    :renewal(artwork) => artwork
    :variant(variant) => Set.of([variant.artwork])
  }
}

// Divides what was paid for a pack or a part among the artwork that it added, or else among all of
// it. Then the right credit follows each piece through any split or merge.
fn shares_of(catalog: Catalog, account: Account, order: Order) -> List<Share> {
  claim if not counts_as_pack(order.item)
      or every id in order.artwork { catalog.artwork.row(id) is not none } {
    succeeds
  }

  claim if succeeds {
    result.sum(share => share.cents)
      == if counts_as_pack(order.item) { order.paid_cents } else { 0 }
  }

  claim if succeeds {
    every share in result {
      counts_as_pack(order.item) and order.artwork.has(share.artwork)
    }
  }

  // Each piece that it adds has a share. If there are any, no other piece has one.
  claim if succeeds and counts_as_pack(order.item) {
    every id in order.artwork {
      has_bought(account.orders, id) or any share in result { share.artwork == id }
    }
  }

  claim if succeeds and any id in order.artwork { not has_bought(account.orders, id) } {
    every share in result { not has_bought(account.orders, share.artwork) }
  }

  // Each share is less than a cent away from its exact share of the payment.
  claim if succeeds {
    whole = result.sum(share => worth_of(catalog, share.artwork))
    every share in result {
      exact = order.paid_cents * worth_of(catalog, share.artwork)
      (share.cents - 1) * whole < exact < (share.cents + 1) * whole
    }
  }

  if not order.item.gives_artwork() { return [] }
  added = order.artwork.difference(ownership.owned_artwork(account))
  artwork = if added.is_empty() { order.artwork.keys() } else { added.keys() }
  worths: List<Int> = artwork.map(id => catalog.find_artwork(id).worth_cents)
  amounts = decimal.split_by_weights(order.paid_cents, worths) else panic("all artwork has worth")
  shares = List.filled_by(artwork.size, at => Share { artwork: artwork[at], cents: amounts[at] })
  prove every at, share in shares { worth_of(catalog, share.artwork) == worths[at] }
  prove shares.sum(share => worth_of(catalog, share.artwork)) == worths.sum()
  shares
}
