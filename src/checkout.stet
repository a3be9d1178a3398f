// Turns what the shop reports into an order.
import error
import json { Json }
import time { Date }
import ./account { Account, Item, Order }
import ./catalog { ArtworkIds, Catalog }
import ./values { Cents, Id, date_or_today }

// The shop has the last word on what was paid, since it may give discounts.
pub data Report is Json { id: Id, item: Item, paid_cents: Cents, purchased_on: Date? = none }

pub type Outcome = recorded | repeated

pub fn record(catalog: Catalog, edit account: Account, report: Report, now: Moment) -> Outcome {
  if account.find_order(report.id) is some(earlier) {
    if report.is_repeat_of(earlier) { return :repeated }
    fail error.conflict("That order was reported with other details.", code: "order_differs")
  }

  artwork = artwork_of(catalog, report.item)
  if report.item is not :pack(_) and not account.owned_artwork().has_all(artwork) {
    fail error.conflict("The buyer doesn't own that artwork.", code: "not_owned")
  }

  account.add_order(Order {
    id: report.id,
    item: report.item,
    artwork,
    purchased_on: date_or_today(report.purchased_on, now),
    paid_cents: report.paid_cents,
  })

  :recorded
}

fn Report.is_repeat_of(self, order: Order) -> Bool {
  @item == order.item
    and @paid_cents == order.paid_cents
    and (@purchased_on is none or @purchased_on == order.purchased_on)
}

fn artwork_of(catalog: Catalog, item: Item) -> ArtworkIds {
  match item {
    // It may have gone off sale since the buyer paid.
    :pack(id) => catalog.find_pack(id).artwork
    :renewal(artwork) => artwork
  }
}
