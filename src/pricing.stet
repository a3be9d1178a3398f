// What things cost a particular buyer.
import error
import json { Json }
import ./account { Account, Item, Variant }
import ./catalog { ArtworkIds, Catalog, Pack }
import ./ledger { free_for }
import ./rights { has_bought }
import ./values { Cents, Id }

// A pack that's wholly owned gets no credit. Any other gets the unspent cents that were paid for
// its own artwork, up to its price.
pub spec fn fair_credit(account: Account, pack: Pack) -> Int {
  if every id in pack.artwork { has_bought(account.orders, id) } { return 0 }
  min(free_for(account.ledger.lots, pack.artwork), pack.price_cents)
}

// The most that earlier purchases can put toward a pack. Only an upgrade gets any, which is a pack
// with some artwork that the buyer lacks. Otherwise buying a pack again would renew it for free.
pub fn credit_toward(account: Account, pack: Pack) -> Cents {
  claim result == fair_credit(account, pack)

  if account.owned_artwork().has_all(pack.artwork) { return 0 }
  min(account.ledger.unspent(pack.artwork), pack.price_cents)
}

// One order for the shop to take, and then report with this `item` and `credit_cents`.
pub data Line is Json { item: Item, price_cents: Int, credit_cents: Int, due_cents: Int }

// The shop reports the lines in sequence.
pub data Quote is Json { lines: List<Line>, due_cents: Int }

pub fn Quote.new(take lines: List<Line>) -> Quote {
  Quote { due_cents: lines.sum(line => line.due_cents), lines }
}

fn pack_line(account: Account, id: Id, pack: Pack) -> Line {
  // The shop never has to pay the buyer, and the buyer never pays over the pack's price.
  claim 0 <= result.due_cents <= pack.price_cents
  claim result.due_cents + result.credit_cents == pack.price_cents
  claim result.credit_cents == fair_credit(account, pack)

  credit_cents = credit_toward(account, pack)
  Line {
    item: :pack(id),
    price_cents: pack.price_cents,
    credit_cents,
    due_cents: pack.price_cents - credit_cents,
  }
}

fn line_without_credit(take item: Item, price_cents: Int) -> Line {
  Line { item, price_cents, credit_cents: 0, due_cents: price_cents }
}

// Returns none if there's nothing to renew.
fn renewal_line(catalog: Catalog, artwork: Set<Id>) -> Line? {
  price_cents = artwork.map(id => Int(catalog.find_artwork(id).renewal_cents)).sum()
  line_without_credit(:renewal(try ArtworkIds.of(artwork)), price_cents)
}

pub fn variant_line(catalog: Catalog, variant: Variant) -> Line {
  line_without_credit(:variant(variant), catalog.find_artwork(variant.artwork).variant_cents)
}

pub fn for_pack(catalog: Catalog, account: Account, id: Id) -> Quote {
  pack = catalog.find_pack_on_sale(id)
  if account.owned_artwork().has_all(pack.artwork) {
    fail error.conflict("The buyer owns all of that pack.", code: "already_owned")
  }

  Quote([pack_line(account, id, pack)])
}

// Renews just the part of a pack that the buyer owns. The pack may be off sale.
pub fn for_renewal(catalog: Catalog, account: Account, pack_id: Id) -> Quote {
  owned = catalog.find_pack(pack_id).artwork.intersection(account.owned_artwork())
  line = renewal_line(catalog, owned)
    else fail error.conflict("The buyer owns none of that pack.", code: "not_owned")
  Quote([line])
}

// The price of having this artwork with updates through today. What the buyer lacks comes from the
// packs that it's in now, or from one bundle if that's cheaper, and the rest is renewed.
pub fn for_missing(catalog: Catalog, account: Account, missing: Set<Id>) -> Quote {
  unowned = missing.difference(account.owned_artwork()).keys()
  var homes = Set<Text>()
  for id in unowned {
    homes.add(
      catalog.home_of(id)
        else fail error.conflict("That artwork is in no pack yet.", code: "not_on_sale")
    )
  }

  var cheapest = buying(catalog, account, homes.keys(), missing)
  first = unowned.first() else return cheapest
  for bundle_id in catalog.bundles_with(first) {
    bundle = catalog.find_pack(bundle_id)
    if not unowned.all(id => bundle.artwork.has(id)) { continue }
    quote = buying(catalog, account, [bundle_id], missing)
    if quote.due_cents < cheapest.due_cents { cheapest = quote }
  }

  cheapest
}

// The packs mustn't share any artwork, or two lines could count on the same credit.
fn buying(catalog: Catalog, account: Account, pack_ids: [Text], missing: Set<Id>) -> Quote {
  var lines = List<Line>(), left = copy missing
  for id in pack_ids {
    pack = catalog.find_pack(id)
    lines.push(pack_line(account, Id.of(id) else panic("a pack is stored under its Id"), pack))
    left.remove_all(pack.artwork)
  }

  if renewal_line(catalog, left) is some(line) { lines.push(line) }
  Quote(lines)
}
