// What things cost a particular buyer. This file has the quote, and those for one named pack. The
// rest is in pricing/:
// - cheapest.stet prices a release, by finding the cheapest way to the artwork that's missing.
// - lines.stet prices one line: a pack, a part, a renewal or a variant.
// - fairness.stet says what a fair quote is, for the claims.
// - lemmas.stet only helps the prover.
part pricing/cheapest, pricing/lines, pricing/fairness, pricing/lemmas

import error
import json { Json }
import ./account { Account, Item, PackPart, Variant }
import ./catalog { ArtworkIds, Catalog, Pack }
import ./credits { Holdings, holdings_of, usable_credit }
import ./ownership
import ./rights { has_bought }
import ./values { Cents, Id }

// One order for the shop to take, and then report with this `item` and `credit_cents`.
pub data Line is Json { item: Item, price_cents: Int, credit_cents: Int, due_cents: Int }

// The shop reports the lines in sequence.
pub data Quote is Json { lines: List<Line>, due_cents: Int }

pub fn Quote.new(take lines: List<Line>) -> Quote {
  Quote { due_cents: lines.sum(line => line.due_cents), lines }
}

pub fn for_pack(catalog: Catalog, account: Account, id: Id) -> Quote {
  claim if succeeds { result.is_fair(catalog, account) }
  claim if succeeds { result.lines.size == 1 and result.lines[0].item == :pack(id) }
  claim succeeds
    == (catalog.packs.row(id) is some(offered)
      and offered.is_on_sale
      and any piece in offered.artwork { not has_bought(account.orders, piece) })

  pack = catalog.find_pack_on_sale(id)
  holdings = holdings_of(account)
  if holdings.owned.has_all(pack.artwork) { fail already_owned() }
  Quote([pack_line(holdings, id, pack)])
}

pub fn for_part(catalog: Catalog, account: Account, id: Id) -> Quote {
  claim if succeeds { result.is_fair(catalog, account) }
  claim if succeeds {
    result.lines.size == 1 and result.lines[0].item is :part(part) and part.pack == id
  }

  claim if catalog.is_valid() {
    succeeds
      == (catalog.packs.row(id) is some(offered)
        and offered.is_on_sale
        and (any piece in offered.artwork { has_bought(account.orders, piece) })
        and any piece in offered.artwork { not has_bought(account.orders, piece) })
  }

  pack = catalog.find_pack_on_sale(id)
  holdings = holdings_of(account)
  if holdings.owned.has_all(pack.artwork) { fail already_owned() }
  line = part_line(catalog, holdings, id, pack) else fail not_owned()
  Quote([line])
}

// Renews just the pieces of a pack that the buyer owns. The pack may be off sale.
pub fn for_renewal(catalog: Catalog, account: Account, pack_id: Id) -> Quote {
  claim if succeeds { result.is_fair(catalog, account) }
  claim every id: Text {
    if succeeds {
      result.covers(catalog, id) == (catalog.is_in(pack_id, id) and has_bought(account.orders, id))
    }
  }

  claim every id: Text {
    if catalog.is_valid() and catalog.is_in(pack_id, id) and has_bought(account.orders, id) {
      succeeds
    }
  }

  owned = catalog.find_pack(pack_id).artwork.intersection(ownership.owned_artwork(account))
  line = renewal_line(catalog, owned) else fail not_owned()
  Quote([line])
}

fn already_owned() -> error.Error {
  error.conflict("The buyer owns all of that pack.", code: "already_owned")
}

fn not_owned() -> error.Error {
  error.conflict("The buyer owns none of that pack.", code: "not_owned")
}
