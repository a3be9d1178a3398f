// The terms and lemmas that prove cheapest.stet's claims. None of this is built.
part of pricing

// The missing pieces of a pack that the buyer owns.
spec fn lapsed_in(catalog: Catalog, account: Account, pack_id: Text, missing: Set<Id>) -> [Id] {
  claim every at, id in result, earlier in 0..at { result[earlier] != id }
  claim every id: Id {
    result.has(id)
      == (missing.has(id) and catalog.is_in(pack_id, id) and has_bought(account.orders, id))
  }

  missing.keys().filter(id => catalog.is_in(pack_id, id) and has_bought(account.orders, id))
}

spec fn price_of_lapsed(
  catalog: Catalog,
  account: Account,
  pack_id: Text,
  missing: Set<Id>,
) -> Int {
  lapsed_in(catalog, account, pack_id, missing).sum(id => renewal_fee(catalog, id))
}

// Each piece has one home, so any packs that are home to all of the artwork include `homes`.
proof fn homes_cost_least(
  catalog: Catalog,
  artwork: Set<Id>,
  homes: Set<Text>,
  cents: fn(Text) -> Int,
) {
  require catalog.has_one_home_each()
  require every home in homes {
    any piece in artwork { catalog.is_home(home, piece) }
  }

  require every id: Text { cents(id) >= 0 }
  claim every packs: Set<Text> {
    if every piece in artwork {
      any id in packs { catalog.is_home(id, piece) }
    } {
      homes.keys().sum(cents) <= packs.keys().sum(cents)
    }
  } by {
    prove every id in homes { packs.has(id) }
    prove every id in homes.keys() { packs.keys().has(id) }
    subset_sums_to_no_more(homes.keys(), packs.keys(), cents)
  }
}

// Packs that share no artwork can't each count the renewal of the same piece.
proof fn lapsed_count_once(catalog: Catalog, account: Account, pack_ids: [Text], missing: Set<Id>) {
  require every at, id in pack_ids, earlier in pack_ids[..at], piece: Text {
    not (catalog.is_in(id, piece) and catalog.is_in(earlier, piece))
  }

  claim pack_ids.sum(id => price_of_lapsed(catalog, account, id, missing))
    == missing.keys().sum(piece => {
      is_counted = has_bought(account.orders, piece)
        and any id in pack_ids { catalog.is_in(id, piece) }
      if is_counted { renewal_fee(catalog, piece) } else { 0 }
    })

  if pack_ids.last() is some(last) {
    lapsed_count_once(catalog, account, pack_ids[..pack_ids.size - 1], missing)
  }
}

// By worth, all of a pack's pieces cost just what the pack does.
proof fn all_of_a_pack(catalog: Catalog, pack: Pack, counted: fn(Id) -> Bool) {
  require are_known(catalog, pack.artwork), every id in pack.artwork { counted(id) }
  claim price_by_worth(catalog, pack, counted) == pack.price_cents
}

// The order of the pieces makes no difference to the price of renewing them.
proof fn same_renewal(catalog: Catalog, artwork: Set<Id>, listed: [Id]) {
  require every at, id in listed, earlier in 0..at { listed[earlier] != id }
  require every id: Id { artwork.has(id) == listed.has(id) }
  claim renewal_price(catalog, artwork) == listed.sum(id => renewal_fee(catalog, id))

  subset_sums_to_no_more(artwork.keys(), listed, id => renewal_fee(catalog, id))
  subset_sums_to_no_more(listed, artwork.keys(), id => renewal_fee(catalog, id))
}

proof fn subset_sums_to_no_more<T: Exact>(subset: [T], whole: [T], cents: fn(T) -> Int) {
  require every at, item in subset, earlier in 0..at { not identical(subset[earlier], item) }
  require every item in subset {
    any other in whole { identical(other, item) }
  }

  require every item in whole { cents(item) >= 0 }
  claim subset.sum(cents) <= whole.sum(cents)

  if subset.last() is some(last) and whole.find_where(item => identical(item, last)) is some(at) {
    subset_sums_to_no_more(subset[..subset.size - 1], whole.without(at), cents)
  }
}
