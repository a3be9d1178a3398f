// What a fair quote is, for claims to use. It calls none of the code that prices one, so a slip
// there can't change what's claimed too.
part of pricing

// ## What a quote is for

// Whether the line is for a pack or a part that has this artwork.
pub spec fn Line.sells(self, catalog: Catalog, artwork: Text) -> Bool {
  (@item is :pack(id) and catalog.is_in(id, artwork))
    or (@item is :part(part) and part.artwork.has(artwork))
}

// Whether the line is for this pack, or a part of it.
spec fn Line.is_from(self, pack_id: Text) -> Bool {
  (@item is :pack(id) and id == pack_id) or (@item is :part(part) and part.pack == pack_id)
}

// Whether the line buys or renews this artwork.
pub spec fn Line.covers(self, catalog: Catalog, artwork: Text) -> Bool {
  @sells(catalog, artwork) or (@item is :renewal(renewed) and renewed.has(artwork))
}

pub spec fn Quote.covers(self, catalog: Catalog, artwork: Text) -> Bool {
  any line in @lines { line.covers(catalog, artwork) }
}

// ## The right price and credit

// A quote's credit stops at the price.
spec fn fair_credit(account: Account, pack: Pack) -> Int {
  min(usable_credit(account, pack.artwork), pack.price_cents)
}

spec fn are_known(catalog: Catalog, artwork: Set<Id>) -> Bool {
  every id in artwork { catalog.artwork.row(id) is not none }
}

spec fn renewal_fee(catalog: Catalog, id: Text) -> Int {
  if catalog.artwork.row(id) is some(piece) { piece.renewal_cents } else { 0 }
}

spec fn renewal_price(catalog: Catalog, artwork: Set<Id>) -> Int {
  artwork.keys().sum(id => renewal_fee(catalog, id))
}

pub spec fn worth_of(catalog: Catalog, id: Text) -> Int {
  if catalog.artwork.row(id) is some(piece) { piece.worth_cents } else { 0 }
}

// The pack's price, times the worth of the pieces that are `counted` over that of all of them,
// rounded up.
spec fn price_by_worth(catalog: Catalog, pack: Pack, counted: fn(Id) -> Bool) -> Int {
  counted_worth = pack.artwork.keys().sum(id => if counted(id) { worth_of(catalog, id) } else { 0 })
  whole_worth = pack.artwork.keys().sum(id => worth_of(catalog, id))
  if whole_worth > 0 {
    (pack.price_cents * counted_worth + whole_worth - 1) / whole_worth
  } else {
    0
  }
}

pub spec fn Line.is_fair(self, catalog: Catalog, account: Account) -> Bool {
  @due_cents == @price_cents - @credit_cents and match @item {
    :pack(id) => catalog.packs.row(id) is some(pack)
      and pack.is_on_sale
      and @price_cents == pack.price_cents
      and @credit_cents == fair_credit(account, pack)
    :part(part) => catalog.packs.row(part.pack) is some(pack)
      and pack.is_on_sale
      and (every id in part.artwork { pack.artwork.has(id) })
      and 0 <= @price_cents <= pack.price_cents
      and @price_cents == price_by_worth(catalog, pack, id => part.artwork.has(id))
      and @credit_cents == min(usable_credit(account, part.artwork), @price_cents)
    :renewal(artwork) => @credit_cents == 0
      and @price_cents == renewal_price(catalog, artwork)
      and every id in artwork { has_bought(account.orders, id) }
    :variant(variant) => @credit_cents == 0
      and catalog.artwork.row(variant.artwork) is some(piece)
      and @price_cents == piece.variant_cents
  }
}

// A part is only quoted to a buyer who owns some of its pack, and names all that they lack of it.
spec fn Line.names_what_is_lacking(self, catalog: Catalog, account: Account) -> Bool {
  :part(part) = @item else return true
  catalog.packs.row(part.pack) is some(pack)
    and (any id in pack.artwork { has_bought(account.orders, id) })
    and every id in pack.artwork { part.artwork.has(id) != has_bought(account.orders, id) }
}

// Each cent was paid for one piece of artwork, and a line only gets credit for its own. So lines
// that share no artwork can't count on the same cent.
spec fn share_nothing(lines: [Line], catalog: Catalog) -> Bool {
  every at, line in lines, earlier in lines[..at], artwork: Text {
    not (line.sells(catalog, artwork) and earlier.sells(catalog, artwork))
  }
}

// Each line has the right price and credit, no cent is counted twice, and the total adds up.
pub spec fn Quote.is_fair(self, catalog: Catalog, account: Account) -> Bool {
  @due_cents == @lines.sum(line => line.due_cents)
    and (every line in @lines { line.is_fair(catalog, account) })
    and (every line in @lines { line.names_what_is_lacking(catalog, account) })
    and (not catalog.has_one_home_each() or share_nothing(@lines, catalog))
}

// The shop can only report a variant once its artwork is owned.
pub spec fn Quote.is_in_sequence(self, catalog: Catalog, account: Account) -> Bool {
  every at, line in @lines {
    if line.item is :variant(variant) {
      has_bought(account.orders, variant.artwork)
        or any earlier in 0..at { @lines[earlier].covers(catalog, variant.artwork) }
    }
  }
}

pub spec fn Quote.has_no_variant(self) -> Bool {
  every line in @lines { line.item is not :variant(_) }
}

// ## The most that a release may cost

spec fn due_for(catalog: Catalog, account: Account, pack_id: Text) -> Int {
  pack = catalog.packs.row(pack_id) else return 0
  pack.price_cents - fair_credit(account, pack)
}

// Whether it costs no more than buying, after credit, the packs that this artwork is in today.
pub spec fn Quote.is_no_dearer_than_packs(
  self,
  catalog: Catalog,
  account: Account,
  artwork: Set<Id>,
) -> Bool {
  every packs: Set<Text> {
    if every piece in artwork {
      any id in packs { catalog.is_home(id, piece) }
    } {
      @due_cents <= packs.keys().sum(id => due_for(catalog, account, id))
    }
  }
}

spec fn price_of_lacking(catalog: Catalog, account: Account, pack_id: Text) -> Int {
  claim result >= 0

  pack = catalog.packs.row(pack_id) else return 0
  price_by_worth(catalog, pack, id => not has_bought(account.orders, id))
}

spec fn price_of_renewing_owned(catalog: Catalog, account: Account, artwork: Set<Id>) -> Int {
  artwork.keys()
    .sum(id => if has_bought(account.orders, id) { renewal_fee(catalog, id) } else { 0 })
}

// Whether it costs no more than the price by worth of what the buyer lacks in the packs that this
// artwork is in today, plus renewing what they own of this artwork.
pub spec fn Quote.is_no_dearer_than_parts(
  self,
  catalog: Catalog,
  account: Account,
  artwork: Set<Id>,
) -> Bool {
  every packs: Set<Text> {
    if every piece in artwork {
      any id in packs { catalog.is_home(id, piece) }
    } {
      @due_cents
        <= packs.keys().sum(id => price_of_lacking(catalog, account, id))
          + price_of_renewing_owned(catalog, account, artwork)
    }
  }
}
