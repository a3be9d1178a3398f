// Prices each kind of line.
part of pricing

fn pack_line(holdings: Holdings, id: Id, pack: Pack) -> Line {
  // The shop never has to pay the buyer, and the buyer never pays over the pack's price.
  claim 0 <= result.due_cents <= pack.price_cents
  claim result.due_cents + result.credit_cents == pack.price_cents
  claim every account: Account {
    if holdings.are_of(account) { result.credit_cents == fair_credit(account, pack) }
  }

  line_with_credit(:pack(id), pack.price_cents, holdings.credit_toward(pack.artwork))
}

// Sells all that the buyer lacks of a pack. Returns none unless they own some of it and lack some.
fn part_line(catalog: Catalog, holdings: Holdings, id: Id, pack: Pack) -> Line? {
  claim if are_known(catalog, pack.artwork) { succeeds }
  claim if succeeds {
    (result is none)
      == (not holdings.owned.has_any(pack.artwork) or holdings.owned.has_all(pack.artwork))
  }

  claim if succeeds and result is some(line) {
    line.item is :part(part)
      and part.pack == id
      and (every piece: Id {
        part.artwork.has(piece) == (pack.artwork.has(piece) and not holdings.owned.has(piece))
      })
      and line.price_cents == price_by_worth(catalog, pack, piece => part.artwork.has(piece))
      and line.due_cents == line.price_cents - line.credit_cents
      and 0 <= line.due_cents <= line.price_cents <= pack.price_cents
      and every account: Account {
        if holdings.are_of(account) {
          line.credit_cents == min(usable_credit(account, part.artwork), line.price_cents)
        }
      }
  }

  if not holdings.owned.has_any(pack.artwork) { return none }
  artwork = try ArtworkIds.of(pack.artwork.difference(holdings.owned))
  price_cents = part_cents(catalog, pack, artwork)
  credit_cents = holdings.credit_toward(artwork)
  line_with_credit(:part(PackPart { pack: id, artwork }), price_cents, credit_cents)
}

fn part_cents(catalog: Catalog, pack: Pack, part: Set<Id>) -> Int {
  claim if are_known(catalog, pack.artwork) { succeeds }
  claim if succeeds { result == price_by_worth(catalog, pack, id => part.has(id)) }

  // Nobody pays more for a part than for its pack.
  claim if succeeds { 0 <= result <= pack.price_cents }

  var part_worth = 0, whole_worth = 0
  pieces = pack.artwork.keys()
  for at, id in pieces {
    invariant whole_worth == pieces[..at].sum(done => worth_of(catalog, done))
    invariant part_worth
      == pieces[..at].sum(done => if part.has(done) { worth_of(catalog, done) } else { 0 })
    invariant 0 <= part_worth <= whole_worth and at <= whole_worth

    worth = catalog.find_artwork(id).worth_cents
    whole_worth += worth
    if part.has(id) { part_worth += worth }
  }

  (part_worth * pack.price_cents).ceil_div(whole_worth)
}

fn line_with_credit(take item: Item, price_cents: Int, most_credit: Int) -> Line {
  credit_cents: Cents = min(most_credit, price_cents)
  Line { item, price_cents, credit_cents, due_cents: price_cents - credit_cents }
}

fn line_without_credit(take item: Item, price_cents: Int) -> Line {
  Line { item, price_cents, credit_cents: 0, due_cents: price_cents }
}

fn renewal_cents(catalog: Catalog, artwork: Set<Id>) -> Int {
  claim if are_known(catalog, artwork) { succeeds }
  claim if succeeds { result == renewal_price(catalog, artwork) }

  artwork.map(id => Int(catalog.find_artwork(id).renewal_cents)).sum()
}

// Returns none if there's nothing to renew.
fn renewal_line(catalog: Catalog, artwork: Set<Id>) -> Line? {
  proved require artwork.size <= 500
  claim if are_known(catalog, artwork) { succeeds }
  claim if succeeds { (result is none) == artwork.is_empty() }
  claim if succeeds and result is some(line) {
    line.item is :renewal(renewed)
      and identical(renewed, artwork)
      and line.credit_cents == 0
      and line.price_cents == renewal_price(catalog, artwork)
      and line.due_cents == line.price_cents
  }

  price_cents = renewal_cents(catalog, artwork)
  line_without_credit(:renewal(try ArtworkIds.of(artwork)), price_cents)
}

pub fn variant_line(catalog: Catalog, variant: Variant) -> Line {
  line_without_credit(:variant(variant), catalog.find_artwork(variant.artwork).variant_cents)
}
