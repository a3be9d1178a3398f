// What things cost a particular buyer.
import error
import json { Json }
import ./account { Account, Item, PackPart, Variant }
import ./catalog { ArtworkIds, Catalog, Pack }
import ./credits { Holdings, holdings_of, usable_credit }
import ./rights { has_bought }
import ./values { Cents, Id }

// One order for the shop to take, and then report with this `item` and `credit_cents`.
pub data Line is Json { item: Item, price_cents: Int, credit_cents: Int, due_cents: Int }

// The shop reports the lines in sequence.
pub data Quote is Json { lines: List<Line>, due_cents: Int }

pub fn Quote.new(take lines: List<Line>) -> Quote {
  Quote { due_cents: lines.sum(line => line.due_cents), lines }
}

// ## What's claimed of a quote

// Whether the line is for a pack or a part that has this artwork.
pub spec fn Line.sells(self, catalog: Catalog, artwork: Text) -> Bool {
  (@item is :pack(id) and catalog.is_in(id, artwork))
    or (@item is :part(part) and part.artwork.has(artwork))
}

// Whether the line is for this pack, or a part of it.
spec fn Line.is_from(self, pack_id: Text) -> Bool {
  (@item is :pack(id) and id == pack_id) or (@item is :part(part) and part.pack == pack_id)
}

// A quote's credit stops at the price.
spec fn fair_credit(account: Account, pack: Pack) -> Int {
  min(usable_credit(account, pack.artwork), pack.price_cents)
}

spec fn are_known(catalog: Catalog, artwork: Set<Id>) -> Bool {
  every id in artwork { catalog.artwork.row(id) is not none }
}

spec fn renewal_fee(catalog: Catalog, id: Text) -> Int {
  if catalog.artwork.row(id) is some(piece) { piece.renewal_cents } else { 0 }
}

spec fn renewal_price(catalog: Catalog, artwork: Set<Id>) -> Int {
  artwork.keys().sum(id => renewal_fee(catalog, id))
}

pub spec fn worth_of(catalog: Catalog, id: Text) -> Int {
  if catalog.artwork.row(id) is some(piece) { piece.worth_cents } else { 0 }
}

// The pack's price, times the worth of the pieces that are `counted` over that of all of them,
// rounded up.
spec fn price_by_worth(catalog: Catalog, pack: Pack, counted: fn(Id) -> Bool) -> Int {
  counted_worth = pack.artwork.keys().sum(id => if counted(id) { worth_of(catalog, id) } else { 0 })
  whole_worth = pack.artwork.keys().sum(id => worth_of(catalog, id))
  if whole_worth > 0 {
    (pack.price_cents * counted_worth + whole_worth - 1) / whole_worth
  } else {
    0
  }
}

pub spec fn Line.is_fair(self, catalog: Catalog, account: Account) -> Bool {
  @due_cents == @price_cents - @credit_cents and match @item {
    :pack(id) => catalog.packs.row(id) is some(pack)
      and pack.is_on_sale
      and @price_cents == pack.price_cents
      and @credit_cents == fair_credit(account, pack)
    :part(part) => catalog.packs.row(part.pack) is some(pack)
      and pack.is_on_sale
      and (every id in part.artwork { pack.artwork.has(id) })
      and 0 <= @price_cents <= pack.price_cents
      and @price_cents == price_by_worth(catalog, pack, id => part.artwork.has(id))
      and @credit_cents == min(usable_credit(account, part.artwork), @price_cents)
    :renewal(artwork) => @credit_cents == 0
      and @price_cents == renewal_price(catalog, artwork)
      and every id in artwork { has_bought(account.orders, id) }
    :variant(variant) => @credit_cents == 0
      and catalog.artwork.row(variant.artwork) is some(piece)
      and @price_cents == piece.variant_cents
  }
}

// A part is only quoted to a buyer who owns some of its pack, and names all that they lack of it.
spec fn Line.names_what_is_lacking(self, catalog: Catalog, account: Account) -> Bool {
  :part(part) = @item else return true
  catalog.packs.row(part.pack) is some(pack)
    and (any id in pack.artwork { has_bought(account.orders, id) })
    and every id in pack.artwork { part.artwork.has(id) != has_bought(account.orders, id) }
}

// Each cent was paid for one piece of artwork, and a line only gets credit for its own. So lines
// that share no artwork can't count on the same cent.
spec fn share_nothing(lines: [Line], catalog: Catalog) -> Bool {
  every at, line in lines, earlier in lines[..at], artwork: Text {
    not (line.sells(catalog, artwork) and earlier.sells(catalog, artwork))
  }
}

// Each line has the right price and credit, no cent is counted twice, and the total adds up.
pub spec fn Quote.is_fair(self, catalog: Catalog, account: Account) -> Bool {
  @due_cents == @lines.sum(line => line.due_cents)
    and (every line in @lines { line.is_fair(catalog, account) })
    and (every line in @lines { line.names_what_is_lacking(catalog, account) })
    and (not catalog.has_one_home_each() or share_nothing(@lines, catalog))
}

// Whether the line buys or renews this artwork.
pub spec fn Line.covers(self, catalog: Catalog, artwork: Text) -> Bool {
  @sells(catalog, artwork) or (@item is :renewal(renewed) and renewed.has(artwork))
}

pub spec fn Quote.covers(self, catalog: Catalog, artwork: Text) -> Bool {
  any line in @lines { line.covers(catalog, artwork) }
}

// The shop can only report a variant once its artwork is owned.
pub spec fn Quote.is_in_sequence(self, catalog: Catalog, account: Account) -> Bool {
  every at, line in @lines {
    if line.item is :variant(variant) {
      has_bought(account.orders, variant.artwork)
        or any earlier in 0..at { @lines[earlier].covers(catalog, variant.artwork) }
    }
  }
}

pub spec fn Quote.has_no_variant(self) -> Bool {
  every line in @lines { line.item is not :variant(_) }
}

spec fn due_for(catalog: Catalog, account: Account, pack_id: Text) -> Int {
  pack = catalog.packs.row(pack_id) else return 0
  pack.price_cents - fair_credit(account, pack)
}

// Whether it costs no more than buying, after credit, the packs that this artwork is in today.
pub spec fn Quote.is_no_dearer_than_packs(
  self,
  catalog: Catalog,
  account: Account,
  artwork: Set<Id>,
) -> Bool {
  every packs: Set<Text> {
    if every piece in artwork {
      any id in packs { catalog.is_home(id, piece) }
    } {
      @due_cents <= packs.keys().sum(id => due_for(catalog, account, id))
    }
  }
}

spec fn price_of_lacking(catalog: Catalog, account: Account, pack_id: Text) -> Int {
  claim result >= 0

  pack = catalog.packs.row(pack_id) else return 0
  price_by_worth(catalog, pack, id => not has_bought(account.orders, id))
}

spec fn price_of_renewing_owned(catalog: Catalog, account: Account, artwork: Set<Id>) -> Int {
  artwork.keys()
    .sum(id => if has_bought(account.orders, id) { renewal_fee(catalog, id) } else { 0 })
}

// Whether it costs no more than the price by worth of what the buyer lacks in the packs that this
// artwork is in today, plus renewing what they own of this artwork.
pub spec fn Quote.is_no_dearer_than_parts(
  self,
  catalog: Catalog,
  account: Account,
  artwork: Set<Id>,
) -> Bool {
  every packs: Set<Text> {
    if every piece in artwork {
      any id in packs { catalog.is_home(id, piece) }
    } {
      @due_cents
        <= packs.keys().sum(id => price_of_lacking(catalog, account, id))
          + price_of_renewing_owned(catalog, account, artwork)
    }
  }
}

// ## Quotes

fn pack_line(holdings: Holdings, id: Id, pack: Pack) -> Line {
  // The shop never has to pay the buyer, and the buyer never pays over the pack's price.
  claim 0 <= result.due_cents <= pack.price_cents
  claim result.due_cents + result.credit_cents == pack.price_cents
  claim every account: Account {
    if holdings.are_of(account) { result.credit_cents == fair_credit(account, pack) }
  }

  line_with_credit(:pack(id), pack.price_cents, holdings.credit_toward(pack.artwork))
}

// Sells all that the buyer lacks of a pack. Returns none unless they own some of it and lack some.
fn part_line(catalog: Catalog, holdings: Holdings, id: Id, pack: Pack) -> Line? {
  claim if are_known(catalog, pack.artwork) { succeeds }
  claim if succeeds {
    (result is none)
      == (not holdings.owned.has_any(pack.artwork) or holdings.owned.has_all(pack.artwork))
  }

  claim if succeeds and result is some(line) {
    line.item is :part(part)
      and part.pack == id
      and (every piece: Id {
        part.artwork.has(piece) == (pack.artwork.has(piece) and not holdings.owned.has(piece))
      })
      and line.price_cents == price_by_worth(catalog, pack, piece => part.artwork.has(piece))
      and line.due_cents == line.price_cents - line.credit_cents
      and 0 <= line.due_cents <= line.price_cents <= pack.price_cents
      and every account: Account {
        if holdings.are_of(account) {
          line.credit_cents == min(usable_credit(account, part.artwork), line.price_cents)
        }
      }
  }

  if not holdings.owned.has_any(pack.artwork) { return none }
  artwork = try ArtworkIds.of(pack.artwork.difference(holdings.owned))
  price_cents = part_cents(catalog, pack, artwork)
  credit_cents = holdings.credit_toward(artwork)
  line_with_credit(:part(PackPart { pack: id, artwork }), price_cents, credit_cents)
}

fn part_cents(catalog: Catalog, pack: Pack, part: Set<Id>) -> Int {
  claim if are_known(catalog, pack.artwork) { succeeds }
  claim if succeeds { result == price_by_worth(catalog, pack, id => part.has(id)) }

  // Nobody pays more for a part than for its pack.
  claim if succeeds { 0 <= result <= pack.price_cents }

  var part_worth = 0, whole_worth = 0
  pieces = pack.artwork.keys()
  for at, id in pieces {
    invariant whole_worth == pieces[..at].sum(done => worth_of(catalog, done))
    invariant part_worth
      == pieces[..at].sum(done => if part.has(done) { worth_of(catalog, done) } else { 0 })
    invariant 0 <= part_worth <= whole_worth and at <= whole_worth

    worth = catalog.find_artwork(id).worth_cents
    whole_worth += worth
    if part.has(id) { part_worth += worth }
  }

  (part_worth * pack.price_cents).ceil_div(whole_worth)
}

fn line_with_credit(take item: Item, price_cents: Int, most_credit: Int) -> Line {
  credit_cents: Cents = min(most_credit, price_cents)
  Line { item, price_cents, credit_cents, due_cents: price_cents - credit_cents }
}

fn line_without_credit(take item: Item, price_cents: Int) -> Line {
  Line { item, price_cents, credit_cents: 0, due_cents: price_cents }
}

fn renewal_cents(catalog: Catalog, artwork: Set<Id>) -> Int {
  claim if are_known(catalog, artwork) { succeeds }
  claim if succeeds { result == renewal_price(catalog, artwork) }

  artwork.map(id => Int(catalog.find_artwork(id).renewal_cents)).sum()
}

// Returns none if there's nothing to renew.
fn renewal_line(catalog: Catalog, artwork: Set<Id>) -> Line? {
  proved require artwork.size <= 500
  claim if are_known(catalog, artwork) { succeeds }
  claim if succeeds { (result is none) == artwork.is_empty() }
  claim if succeeds and result is some(line) {
    line.item is :renewal(renewed)
      and identical(renewed, artwork)
      and line.credit_cents == 0
      and line.price_cents == renewal_price(catalog, artwork)
      and line.due_cents == line.price_cents
  }

  price_cents = renewal_cents(catalog, artwork)
  line_without_credit(:renewal(try ArtworkIds.of(artwork)), price_cents)
}

pub fn variant_line(catalog: Catalog, variant: Variant) -> Line {
  line_without_credit(:variant(variant), catalog.find_artwork(variant.artwork).variant_cents)
}

pub fn for_pack(catalog: Catalog, account: Account, id: Id) -> Quote {
  claim if succeeds { result.is_fair(catalog, account) }
  claim if succeeds { result.lines.size == 1 and result.lines[0].item == :pack(id) }
  claim succeeds
    == (catalog.packs.row(id) is some(offered)
      and offered.is_on_sale
      and any piece in offered.artwork { not has_bought(account.orders, piece) })

  pack = catalog.find_pack_on_sale(id)
  holdings = holdings_of(account)
  if holdings.owned.has_all(pack.artwork) { fail already_owned() }
  Quote([pack_line(holdings, id, pack)])
}

pub fn for_part(catalog: Catalog, account: Account, id: Id) -> Quote {
  claim if succeeds { result.is_fair(catalog, account) }
  claim if succeeds {
    result.lines.size == 1 and result.lines[0].item is :part(part) and part.pack == id
  }

  claim if catalog.is_valid() {
    succeeds
      == (catalog.packs.row(id) is some(offered)
        and offered.is_on_sale
        and (any piece in offered.artwork { has_bought(account.orders, piece) })
        and any piece in offered.artwork { not has_bought(account.orders, piece) })
  }

  pack = catalog.find_pack_on_sale(id)
  holdings = holdings_of(account)
  if holdings.owned.has_all(pack.artwork) { fail already_owned() }
  line = part_line(catalog, holdings, id, pack) else fail not_owned()
  Quote([line])
}

fn already_owned() -> error.Error {
  error.conflict("The buyer owns all of that pack.", code: "already_owned")
}

fn not_owned() -> error.Error {
  error.conflict("The buyer owns none of that pack.", code: "not_owned")
}

// Renews just the pieces of a pack that the buyer owns. The pack may be off sale.
pub fn for_renewal(catalog: Catalog, account: Account, pack_id: Id) -> Quote {
  claim if succeeds { result.is_fair(catalog, account) }
  claim every id: Text {
    if succeeds {
      result.covers(catalog, id) == (catalog.is_in(pack_id, id) and has_bought(account.orders, id))
    }
  }

  claim every id: Text {
    if catalog.is_valid() and catalog.is_in(pack_id, id) and has_bought(account.orders, id) {
      succeeds
    }
  }

  owned = catalog.find_pack(pack_id).artwork.intersection(account.owned_artwork())
  line = renewal_line(catalog, owned) else fail not_owned()
  Quote([line])
}

// The price of having this artwork with updates through today. It comes from the packs that it's in
// now and from renewals, or from one bundle and renewals if that's cheaper. A pack or a bundle may
// be sold whole or in part.
pub fn for_missing(catalog: Catalog, account: Account, missing: Set<Id>) -> Quote {
  proved require missing.size <= 500
  claim if catalog.knows_all() and every id in missing { catalog.sells(id) } { succeeds }
  claim if succeeds { result.is_fair(catalog, account) }
  claim if succeeds {
    every id in missing { result.covers(catalog, id) }
  }

  claim if succeeds { result.has_no_variant() }
  claim if succeeds and catalog.has_one_home_each() {
    result.is_no_dearer_than_packs(catalog, account, missing)
  }

  claim if succeeds and catalog.is_valid() {
    result.is_no_dearer_than_parts(catalog, account, missing)
  }

  holdings = holdings_of(account)
  unowned = missing.difference(holdings.owned).keys()
  homes = homes_of(catalog, unowned + missing.keys())  // Those that have to be bought come first.
  var cheapest = buying(catalog, account, holdings, homes.keys(), missing)
  prove if catalog.has_one_home_each() {
    cheapest.is_no_dearer_than_packs(catalog, account, missing)
  } by {
    homes_cost_least(catalog, missing, homes, id => due_for(catalog, account, id))
  }

  prove if catalog.is_valid() { cheapest.is_no_dearer_than_parts(catalog, account, missing) } by {
    homes_cost_least(catalog, missing, homes, id => price_of_lacking(catalog, account, id))
  }

  // A bundle has to have all that the buyer lacks, or all that's missing if they lack none.
  needed = if unowned.is_empty() { missing.keys() } else { unowned }
  first = needed.first() else return cheapest
  spec by_packs = cheapest.due_cents
  for bundle_id in catalog.bundles_with(first) {
    invariant cheapest.is_fair(catalog, account) and cheapest.has_no_variant()
    invariant every id in missing { cheapest.covers(catalog, id) }
    invariant cheapest.due_cents <= by_packs

    bundle = catalog.find_pack(bundle_id)
    if not needed.all(id => bundle.artwork.has(id)) { continue }
    quote = buying(catalog, account, holdings, [bundle_id], missing)
    if quote.due_cents < cheapest.due_cents { cheapest = quote }
  }

  cheapest
}

fn homes_of(catalog: Catalog, artwork: [Id]) -> Set<Text> {
  claim if every id in artwork { catalog.sells(id) } { succeeds }
  claim if succeeds {
    every home in result {
      any piece in artwork { catalog.is_home(home, piece) }
    }
  }

  claim if succeeds {
    every piece in artwork {
      any home in result { catalog.is_home(home, piece) }
    }
  }

  var homes = Set<Text>()
  for id in artwork {
    homes.add(
      catalog.home_of(id)
        else fail error.conflict("That artwork is in no pack yet.", code: "not_on_sale")
    )
  }

  homes
}

// The missing pieces of a pack that the buyer owns.
spec fn lapsed_in(catalog: Catalog, account: Account, pack_id: Text, missing: Set<Id>) -> [Id] {
  claim every at, id in result, earlier in 0..at { result[earlier] != id }
  claim every id: Id {
    result.has(id)
      == (missing.has(id) and catalog.is_in(pack_id, id) and has_bought(account.orders, id))
  }

  missing.keys().filter(id => catalog.is_in(pack_id, id) and has_bought(account.orders, id))
}

spec fn price_of_lapsed(
  catalog: Catalog,
  account: Account,
  pack_id: Text,
  missing: Set<Id>,
) -> Int {
  lapsed_in(catalog, account, pack_id, missing).sum(id => renewal_fee(catalog, id))
}

// Returns the pack or its part, whichever is the cheaper way to its missing pieces once the others
// are renewed. Returns none if the buyer can renew them all for no more.
fn cheapest_line(
  catalog: Catalog,
  account: Account,
  holdings: Holdings,
  id: Id,
  pack: Pack,
  missing: Set<Id>,
) -> Line? {
  proved require holdings.are_of(account)
  proved require identical(catalog.packs.row(id), some(pack)) and pack.is_on_sale
  claim if catalog.knows_all() { succeeds }
  claim if succeeds {
    match result {
      none => every piece in missing {
        if pack.artwork.has(piece) { has_bought(account.orders, piece) }
      }
      some(line) => line.is_from(id)
        and line.is_fair(catalog, account)
        and line.names_what_is_lacking(catalog, account)
    }
  }

  spec renewing = price_of_lapsed(catalog, account, id, missing)
  claim if succeeds {
    cost = (result?.due_cents else 0) + if result?.item is some(:pack(_)) { 0 } else { renewing }
    cost <= due_for(catalog, account, id)
      and (not catalog.knows_all() or cost <= price_of_lacking(catalog, account, id) + renewing)
  }

  whole = pack_line(holdings, id, pack)
  wanted = missing.intersection(pack.artwork)
  if holdings.owned.has_all(wanted) {
    proof same_renewal(catalog, wanted, lapsed_in(catalog, account, id, missing))
    return if renewal_cents(catalog, wanted) <= whole.due_cents { none } else { some(whole) }
  }

  part = part_line(catalog, holdings, id, pack) else {
    prove every piece in pack.artwork { not has_bought(account.orders, piece) }
    prove if catalog.knows_all() { price_of_lacking(catalog, account, id) == pack.price_cents } by {
      all_of_a_pack(catalog, pack, piece => not has_bought(account.orders, piece))
    }

    return whole
  }

  prove part.price_cents == price_of_lacking(catalog, account, id)
  lapsed = wanted.intersection(holdings.owned)
  prove every piece: Id {
    lapsed.has(piece)
      == (missing.has(piece) and catalog.is_in(id, piece) and has_bought(account.orders, piece))
  }

  proof same_renewal(catalog, lapsed, lapsed_in(catalog, account, id, missing))
  if part.due_cents + renewal_cents(catalog, lapsed) < whole.due_cents { part } else { whole }
}

// Takes the cheapest line for each of these packs. The last line renews the rest.
fn buying(
  catalog: Catalog,
  account: Account,
  holdings: Holdings,
  pack_ids: [Text],
  missing: Set<Id>,
) -> Quote {
  proved require holdings.are_of(account)
  proved require missing.size <= 500
  proved require every id in pack_ids { catalog.packs.row(id)?.is_on_sale == true }

  // The packs share no artwork, or two lines could count on the same credit.
  proved require if catalog.has_one_home_each() {
    every at, id in pack_ids, earlier in pack_ids[..at], piece: Text {
      not (catalog.is_in(id, piece) and catalog.is_in(earlier, piece))
    }
  }

  // What they leave out is owned, so it can be renewed.
  proved require every piece in missing {
    has_bought(account.orders, piece) or any id in pack_ids { catalog.is_in(id, piece) }
  }

  claim if catalog.knows_all() and are_known(catalog, missing) { succeeds }
  claim if succeeds { result.is_fair(catalog, account) }
  claim if succeeds {
    every piece in missing { result.covers(catalog, piece) }
  }

  claim if succeeds { result.has_no_variant() }
  claim if succeeds and every piece in missing {
    any id in pack_ids { catalog.is_in(id, piece) }
  } {
    result.due_cents <= pack_ids.sum(id => due_for(catalog, account, id))
  }

  claim if succeeds and catalog.is_valid() and every piece in missing {
    any id in pack_ids { catalog.is_in(id, piece) }
  } {
    result.due_cents
      <= pack_ids.sum(id => price_of_lacking(catalog, account, id))
        + price_of_renewing_owned(catalog, account, missing)
  }

  var lines = List<Line>(), left = copy missing
  spec var renewed: [Id] = []
  for at, id in pack_ids {
    invariant left.size <= 500
    invariant every line in lines {
      (any done in 0..at { line.is_from(pack_ids[done]) })
        and line.is_fair(catalog, account)
        and line.names_what_is_lacking(catalog, account)
    }

    invariant if catalog.has_one_home_each() { share_nothing(lines, catalog) }
    invariant every piece: Text {
      left.has(piece)
        == (missing.has(piece) and not any line in lines { line.sells(catalog, piece) })
    }

    invariant every piece in left, done in 0..at {
      if catalog.is_in(pack_ids[done], piece) {
        renewed.has(piece) and has_bought(account.orders, piece)
      }
    }

    invariant lines.sum(line => line.due_cents) + renewed.sum(piece => renewal_fee(catalog, piece))
      <= pack_ids[..at].sum(done => due_for(catalog, account, done))
    invariant if catalog.knows_all() {
      lines.sum(line => line.due_cents) + renewed.sum(piece => renewal_fee(catalog, piece))
        <= pack_ids[..at].sum(done => price_of_lacking(catalog, account, done))
          + pack_ids[..at].sum(done => price_of_lapsed(catalog, account, done, missing))
    }

    pack = catalog.find_pack(id)
    pack_id = Id.of(id) else panic("a pack is stored under its Id")
    cheapest = cheapest_line(catalog, account, holdings, pack_id, pack, missing)
    if cheapest?.item is not some(:pack(_)) {
      spec renewed = renewed + lapsed_in(catalog, account, id, missing)
    }

    line = cheapest else continue
    left.remove_all(if line.item is :part(part) { part.artwork } else { pack.artwork })
    lines.push(line)
  }

  prove if are_known(catalog, missing) { are_known(catalog, left) }
  prove if every piece in missing {
    any id in pack_ids { catalog.is_in(id, piece) }
  } {
    renewal_price(catalog, left) <= renewed.sum(piece => renewal_fee(catalog, piece))
  } by {
    subset_sums_to_no_more(left.keys(), renewed, piece => renewal_fee(catalog, piece))
  }

  prove if catalog.has_one_home_each() {
    pack_ids.sum(id => price_of_lapsed(catalog, account, id, missing))
      <= price_of_renewing_owned(catalog, account, missing)
  } by {
    lapsed_count_once(catalog, account, pack_ids, missing)
  }

  if renewal_line(catalog, left) is some(line) { lines.push(line) }
  Quote(lines)
}

// ## Lemmas

// Each piece has one home, so any packs that are home to all of the artwork include `homes`.
proof fn homes_cost_least(
  catalog: Catalog,
  artwork: Set<Id>,
  homes: Set<Text>,
  cents: fn(Text) -> Int,
) {
  require catalog.has_one_home_each()
  require every home in homes {
    any piece in artwork { catalog.is_home(home, piece) }
  }

  require every id: Text { cents(id) >= 0 }
  claim every packs: Set<Text> {
    if every piece in artwork {
      any id in packs { catalog.is_home(id, piece) }
    } {
      homes.keys().sum(cents) <= packs.keys().sum(cents)
    }
  } by {
    prove every id in homes { packs.has(id) }
    prove every id in homes.keys() { packs.keys().has(id) }
    subset_sums_to_no_more(homes.keys(), packs.keys(), cents)
  }
}

// Packs that share no artwork can't each count the renewal of the same piece.
proof fn lapsed_count_once(catalog: Catalog, account: Account, pack_ids: [Text], missing: Set<Id>) {
  require every at, id in pack_ids, earlier in pack_ids[..at], piece: Text {
    not (catalog.is_in(id, piece) and catalog.is_in(earlier, piece))
  }

  claim pack_ids.sum(id => price_of_lapsed(catalog, account, id, missing))
    == missing.keys().sum(piece => {
      is_counted = has_bought(account.orders, piece)
        and any id in pack_ids { catalog.is_in(id, piece) }
      if is_counted { renewal_fee(catalog, piece) } else { 0 }
    })

  if pack_ids.last() is some(last) {
    lapsed_count_once(catalog, account, pack_ids[..pack_ids.size - 1], missing)
  }
}

// By worth, all of a pack's pieces cost just what the pack does.
proof fn all_of_a_pack(catalog: Catalog, pack: Pack, counted: fn(Id) -> Bool) {
  require are_known(catalog, pack.artwork), every id in pack.artwork { counted(id) }
  claim price_by_worth(catalog, pack, counted) == pack.price_cents
}

// The order of the pieces makes no difference to the price of renewing them.
proof fn same_renewal(catalog: Catalog, artwork: Set<Id>, listed: [Id]) {
  require every at, id in listed, earlier in 0..at { listed[earlier] != id }
  require every id: Id { artwork.has(id) == listed.has(id) }
  claim renewal_price(catalog, artwork) == listed.sum(id => renewal_fee(catalog, id))

  subset_sums_to_no_more(artwork.keys(), listed, id => renewal_fee(catalog, id))
  subset_sums_to_no_more(listed, artwork.keys(), id => renewal_fee(catalog, id))
}

proof fn subset_sums_to_no_more<T: Exact>(subset: [T], whole: [T], cents: fn(T) -> Int) {
  require every at, item in subset, earlier in 0..at { not identical(subset[earlier], item) }
  require every item in subset {
    any other in whole { identical(other, item) }
  }

  require every item in whole { cents(item) >= 0 }
  claim subset.sum(cents) <= whole.sum(cents)

  if subset.last() is some(last) and whole.find_where(item => identical(item, last)) is some(at) {
    subset_sums_to_no_more(subset[..subset.size - 1], whole.without(at), cents)
  }
}
