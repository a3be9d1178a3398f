// Turns what the shop reports into an order.
import decimal
import error
import json { Json }
import time { Date }
import ./account { Account, Item, Order }
import ./catalog { ArtworkIds, Catalog }
import ./ledger { Share }
import ./pricing
import ./values { Cents, Id, date_or_today }

// The shop has the last word on what was paid, since it may give discounts. It doesn't on
// credit, which may have been spent since it was quoted.
pub data Report is Json {
  id: Id,
  item: Item,
  paid_cents: Cents,
  credit_cents: Cents = 0,
  purchased_on: Date? = none,
}

pub type Outcome = recorded | repeated

pub fn record(catalog: Catalog, edit account: Account, report: Report, now: Moment) -> Outcome {
  claim account.continues(old account) and account.voids_only_by_refund(old account)

  if account.find_order(report.id) is some(earlier) {
    if report.is_repeat_of(earlier) { return :repeated }
    fail error.conflict("That order was reported with other details.", code: "order_differs")
  }

  artwork = artwork_of(catalog, report.item)
  if report.item is not :pack(_) and not account.owned_artwork().has_all(artwork) {
    fail error.conflict("The buyer doesn't own that artwork.", code: "not_owned")
  }

  if report.credit_cents > credit_on_offer(catalog, account, report.item) {
    fail error.conflict("The buyer doesn't have that much credit.", code: "not_enough_credit")
  }

  order = Order {
    id: report.id,
    item: report.item,
    artwork,
    purchased_on: date_or_today(report.purchased_on, now),
    paid_cents: report.paid_cents,
    credit_cents: report.credit_cents,
  }

  // allow(slow-guard): Its checks make one pass over an account, and saving that costs more.
  account.add_order(order, shares_of(catalog, account, order))
  :recorded
}

fn Report.is_repeat_of(self, order: Order) -> Bool {
  @item == order.item
    and @paid_cents == order.paid_cents
    and @credit_cents == order.credit_cents
    and (@purchased_on is none or @purchased_on == order.purchased_on)
}

fn artwork_of(catalog: Catalog, item: Item) -> ArtworkIds {
  match item {
    // It may have gone off sale since the buyer paid.
    :pack(id) => catalog.find_pack(id).artwork
    :renewal(artwork) => artwork
    :variant(variant) => Set.of([variant.artwork])
  }
}

fn credit_on_offer(catalog: Catalog, account: Account, item: Item) -> Cents {
  if item is :pack(id) { pricing.credit_toward(account, catalog.find_pack(id)) } else { 0 }
}

// Divides what was paid for a pack among the artwork that it added, or else among all of it. Then
// the right credit follows each piece through any split or merge.
fn shares_of(catalog: Catalog, account: Account, order: Order) -> List<Share> {
  claim if succeeds {
    result.sum(share => share.cents) == if order.item is :pack(_) { order.paid_cents } else { 0 }
  }

  claim if succeeds {
    every share in result { order.artwork.has(share.artwork) }
  }

  if order.item is not :pack(_) { return [] }
  added = order.artwork.difference(account.owned_artwork())
  artwork = if added.is_empty() { order.artwork.keys() } else { added.keys() }
  worths: List<Int> = artwork.map(id => catalog.find_artwork(id).worth_cents)
  amounts = decimal.split_by_weights(order.paid_cents, worths) else panic("all artwork has worth")
  List.filled_by(artwork.size, at => Share { artwork: artwork[at], cents: amounts[at] })
}
