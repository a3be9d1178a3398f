// Finds the cheapest way to the artwork that a buyer is missing, which is a release's price.
part of pricing

// The price of having this artwork with updates through today. It comes from the packs that it's in
// now and from renewals, or from one bundle and renewals if that's cheaper. A pack or a bundle may
// be sold whole or in part.
pub fn for_missing(catalog: Catalog, account: Account, missing: Set<Id>) -> Quote {
  proved require missing.size <= 500
  claim if catalog.knows_all() and every id in missing { catalog.sells(id) } { succeeds }
  claim if succeeds { result.is_fair(catalog, account) }
  claim if succeeds {
    every id in missing { result.covers(catalog, id) }
  }

  claim if succeeds { result.has_no_variant() }
  claim if succeeds and catalog.has_one_home_each() {
    result.is_no_dearer_than_packs(catalog, account, missing)
  }

  claim if succeeds and catalog.is_valid() {
    result.is_no_dearer_than_parts(catalog, account, missing)
  }

  holdings = holdings_of(account)
  unowned = missing.difference(holdings.owned).keys()
  homes = homes_of(catalog, unowned + missing.keys())  // Those that have to be bought come first.
  var cheapest = buying(catalog, account, holdings, homes.keys(), missing)
  prove if catalog.has_one_home_each() {
    cheapest.is_no_dearer_than_packs(catalog, account, missing)
  } by {
    homes_cost_least(catalog, missing, homes, id => due_for(catalog, account, id))
  }

  prove if catalog.is_valid() { cheapest.is_no_dearer_than_parts(catalog, account, missing) } by {
    homes_cost_least(catalog, missing, homes, id => price_of_lacking(catalog, account, id))
  }

  // A bundle has to have all that the buyer lacks, or all that's missing if they lack none.
  needed = if unowned.is_empty() { missing.keys() } else { unowned }
  first = needed.first() else return cheapest
  spec by_packs = cheapest.due_cents
  for bundle_id in catalog.bundles_with(first) {
    invariant cheapest.is_fair(catalog, account) and cheapest.has_no_variant()
    invariant every id in missing { cheapest.covers(catalog, id) }
    invariant cheapest.due_cents <= by_packs

    bundle = catalog.find_pack(bundle_id)
    if not needed.all(id => bundle.artwork.has(id)) { continue }
    quote = buying(catalog, account, holdings, [bundle_id], missing)
    if quote.due_cents < cheapest.due_cents { cheapest = quote }
  }

  cheapest
}

fn homes_of(catalog: Catalog, artwork: [Id]) -> Set<Text> {
  claim if every id in artwork { catalog.sells(id) } { succeeds }
  claim if succeeds {
    every home in result {
      any piece in artwork { catalog.is_home(home, piece) }
    }
  }

  claim if succeeds {
    every piece in artwork {
      any home in result { catalog.is_home(home, piece) }
    }
  }

  var homes = Set<Text>()
  for id in artwork {
    homes.add(
      catalog.home_of(id)
        else fail error.conflict("That artwork is in no pack yet.", code: "not_on_sale")
    )
  }

  homes
}

// Takes the cheapest line for each of these packs. The last line renews the rest.
fn buying(
  catalog: Catalog,
  account: Account,
  holdings: Holdings,
  pack_ids: [Text],
  missing: Set<Id>,
) -> Quote {
  proved require holdings.are_of(account)
  proved require missing.size <= 500
  proved require every id in pack_ids { catalog.packs.row(id)?.is_on_sale == true }

  // The packs share no artwork, or two lines could count on the same credit.
  proved require if catalog.has_one_home_each() {
    every at, id in pack_ids, earlier in pack_ids[..at], piece: Text {
      not (catalog.is_in(id, piece) and catalog.is_in(earlier, piece))
    }
  }

  // What they leave out is owned, so it can be renewed.
  proved require every piece in missing {
    has_bought(account.orders, piece) or any id in pack_ids { catalog.is_in(id, piece) }
  }

  claim if catalog.knows_all() and are_known(catalog, missing) { succeeds }
  claim if succeeds { result.is_fair(catalog, account) }
  claim if succeeds {
    every piece in missing { result.covers(catalog, piece) }
  }

  claim if succeeds { result.has_no_variant() }
  claim if succeeds and every piece in missing {
    any id in pack_ids { catalog.is_in(id, piece) }
  } {
    result.due_cents <= pack_ids.sum(id => due_for(catalog, account, id))
  }

  claim if succeeds and catalog.is_valid() and every piece in missing {
    any id in pack_ids { catalog.is_in(id, piece) }
  } {
    result.due_cents
      <= pack_ids.sum(id => price_of_lacking(catalog, account, id))
        + price_of_renewing_owned(catalog, account, missing)
  }

  var lines = List<Line>(), left = copy missing
  spec var renewed: [Id] = []
  for at, id in pack_ids {
    invariant left.size <= 500
    invariant every line in lines {
      (any done in 0..at { line.is_from(pack_ids[done]) })
        and line.is_fair(catalog, account)
        and line.names_what_is_lacking(catalog, account)
    }

    invariant if catalog.has_one_home_each() { share_nothing(lines, catalog) }
    invariant every piece: Text {
      left.has(piece)
        == (missing.has(piece) and not any line in lines { line.sells(catalog, piece) })
    }

    invariant every piece in left, done in 0..at {
      if catalog.is_in(pack_ids[done], piece) {
        renewed.has(piece) and has_bought(account.orders, piece)
      }
    }

    invariant lines.sum(line => line.due_cents) + renewed.sum(piece => renewal_fee(catalog, piece))
      <= pack_ids[..at].sum(done => due_for(catalog, account, done))
    invariant if catalog.knows_all() {
      lines.sum(line => line.due_cents) + renewed.sum(piece => renewal_fee(catalog, piece))
        <= pack_ids[..at].sum(done => price_of_lacking(catalog, account, done))
          + pack_ids[..at].sum(done => price_of_lapsed(catalog, account, done, missing))
    }

    pack = catalog.find_pack(id)
    pack_id = Id.of(id) else panic("a pack is stored under its Id")
    cheapest = cheapest_line(catalog, account, holdings, pack_id, pack, missing)
    if cheapest?.item is not some(:pack(_)) {
      spec renewed = renewed + lapsed_in(catalog, account, id, missing)
    }

    line = cheapest else continue
    left.remove_all(if line.item is :part(part) { part.artwork } else { pack.artwork })
    lines.push(line)
  }

  prove if are_known(catalog, missing) { are_known(catalog, left) }
  prove if every piece in missing {
    any id in pack_ids { catalog.is_in(id, piece) }
  } {
    renewal_price(catalog, left) <= renewed.sum(piece => renewal_fee(catalog, piece))
  } by {
    subset_sums_to_no_more(left.keys(), renewed, piece => renewal_fee(catalog, piece))
  }

  prove if catalog.has_one_home_each() {
    pack_ids.sum(id => price_of_lapsed(catalog, account, id, missing))
      <= price_of_renewing_owned(catalog, account, missing)
  } by {
    lapsed_count_once(catalog, account, pack_ids, missing)
  }

  if renewal_line(catalog, left) is some(line) { lines.push(line) }
  Quote(lines)
}

// Returns the pack or its part, whichever is the cheaper way to its missing pieces once the others
// are renewed. Returns none if the buyer can renew them all for no more.
fn cheapest_line(
  catalog: Catalog,
  account: Account,
  holdings: Holdings,
  id: Id,
  pack: Pack,
  missing: Set<Id>,
) -> Line? {
  proved require holdings.are_of(account)
  proved require identical(catalog.packs.row(id), some(pack)) and pack.is_on_sale
  claim if catalog.knows_all() { succeeds }
  claim if succeeds {
    match result {
      none => every piece in missing {
        if pack.artwork.has(piece) { has_bought(account.orders, piece) }
      }
      some(line) => line.is_from(id)
        and line.is_fair(catalog, account)
        and line.names_what_is_lacking(catalog, account)
    }
  }

  spec renewing = price_of_lapsed(catalog, account, id, missing)
  claim if succeeds {
    cost = (result?.due_cents else 0) + if result?.item is some(:pack(_)) { 0 } else { renewing }
    cost <= due_for(catalog, account, id)
      and (not catalog.knows_all() or cost <= price_of_lacking(catalog, account, id) + renewing)
  }

  whole = pack_line(holdings, id, pack)
  wanted = missing.intersection(pack.artwork)
  if holdings.owned.has_all(wanted) {
    proof same_renewal(catalog, wanted, lapsed_in(catalog, account, id, missing))
    return if renewal_cents(catalog, wanted) <= whole.due_cents { none } else { some(whole) }
  }

  part = part_line(catalog, holdings, id, pack) else {
    prove every piece in pack.artwork { not has_bought(account.orders, piece) }
    prove if catalog.knows_all() { price_of_lacking(catalog, account, id) == pack.price_cents } by {
      all_of_a_pack(catalog, pack, piece => not has_bought(account.orders, piece))
    }

    return whole
  }

  prove part.price_cents == price_of_lacking(catalog, account, id)
  lapsed = wanted.intersection(holdings.owned)
  prove every piece: Id {
    lapsed.has(piece)
      == (missing.has(piece) and catalog.is_in(id, piece) and has_bought(account.orders, piece))
  }

  proof same_renewal(catalog, lapsed, lapsed_in(catalog, account, id, missing))
  if part.due_cents + renewal_cents(catalog, lapsed) < whole.due_cents { part } else { whole }
}
