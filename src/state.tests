// These tests break the rules in `State.rules` on purpose. The routes never do, so nothing else
// would notice if a rule were weakened. Catalog's own methods can't break the rules on its tables,
// so those tests put another history's catalog in its place, or are in catalog.tests.
import time { Date }
import ./account { Order }
import ./catalog { Artwork, VariantCount }
import ./checkout { Report }
import ./ledger { Share }
import ./samples { listing, march, plain_artwork }
import ./values { Color, Id }

fn catalog_with(
  included_variants: VariantCount = 1,
  packed: Id = "moon",
  released_on: Date = march,
) -> Catalog {
  var made = Catalog()
  artwork = Artwork { ..plain_artwork, included_variants }
  for id in [Id("moon"), "sun"] { made.add_artwork(id, artwork) }
  made.add_pack(listing("night", 30), Set.of([packed]))
  made.add_release("v1", "night", released_on)
  made
}

fn anns_account(is_refunded: Bool, paid_cents: values.Cents = 30) -> Private<Account> {
  var made = Account()
  report = Report { id: "o1", item: :pack("night"), paid_cents }
  _ = checkout.record(catalog_with(), edit made, report, march.start_of_day())
  if is_refunded { made.refund("o1") }
  Private("ann", made)
}

// Cy buys twice, and then upgrades with credit from the oldest purchase that hasn't been refunded.
fn cys_account(refunded_first: [Str], refunded_later: [Str] = []) -> Private<Account> {
  var made = Account()
  order = Order {
    id: "o1",
    item: :pack("night"),
    artwork: Set.of([Id("moon")]),
    purchased_on: march,
    paid_cents: 30,
    credit_cents: 0,
  }

  shares = [Share { artwork: "moon", cents: 30 }]
  for id in [Id("o1"), "o2"] { made.add_order(Order { ..order, id }, shares) }
  for id in refunded_first { made.refund(id) }
  made.add_order(Order { ..order, id: "upgrade", credit_cents: 30 }, shares)
  for id in refunded_later { made.refund(id) }
  Private("cy", made)
}

fn choose(edit state: State, colors: [Color], artwork: Str = "moon") {
  state.colors.put(("ann", artwork), Private("ann", IncludedColors { colors: Set.of(colors) }))
}

// Returns the name of the rule that stops this edit, or "" if none does.
fn stopped_by(user_id: Str, role: Int, make_edit: fn(edit State)) -> Text {
  var before = State { catalog: catalog_with() }
  before.accounts.put("ann", anns_account(is_refunded: true))
  before.accounts.put("cy", cys_account(["o1"]))
  choose(edit before, ["#ff8800"], "sun")
  var after = copy before, tx = saved_state.fake_tx(user_id, march.start_of_day(), role)
  make_edit(edit after)
  saved_state.run_rules(before, after, edit tx)
  if tx.broken_rule is some(broken) { "{broken.text()}" } else { "" }
}

fn stops_artist(make_edit: fn(edit State)) -> Text {
  stopped_by("artist:mira", artist_role, make_edit)
}

test "only the artist changes the catalog" {
  expect stops_artist(state => state.catalog.reprice_pack("night", 1)) == ""
  expect stopped_by("shop:till", shop_role, state => state.catalog.reprice_pack("night", 1))
    .contains("only the artist")
}

test "the artist can't rewrite what buyers' rights rest on" {
  expect stops_artist(state => state.catalog = catalog_with(included_variants: 0))
    .contains("number of variants")
  expect stops_artist(state => state.catalog = catalog_with(packed: "sun"))
    .contains("keeps its artwork")
  expect stops_artist(state => state.catalog = catalog_with(released_on: march.with_day(2)))
    .contains("taken from a buyer")
}

test "a buyer can't change an account or a key" {
  expect stopped_by("bo", 0, state => state.accounts.put("bo", Private("bo", Account())))
    .contains("only the staff change")
  expect stopped_by("bo", 0, state => state.keys.put("ann", BuyerKey { hash: "00" }))
    .contains("only the staff issue")
}

test "nobody loses or rewrites an order, or takes back a refund" {
  expect stops_artist(state => state.accounts.remove("ann")).contains("nobody removes")
  for changed in [
    Private("ann", Account()),
    anns_account(true, paid_cents: 29),
    anns_account(false),
  ] {
    expect stops_artist(state => state.accounts.put("ann", changed)).contains("never lost")
  }
}

test "an order is voided by a refund of its credit, and by nothing else" {
  expect stops_artist(state => state.accounts.put("cy", cys_account(["o1"], ["o2"]))) == ""

  // In this history the upgrade is voided, and no more has been refunded than before.
  expect stops_artist(state => state.accounts.put("cy", cys_account([], ["o1"])))
    .contains("only a refund")
}

test "a change to the catalog can't refund an order or use up a variant" {
  expect stops_artist(state => {
    state.catalog.reprice_pack("night", 1)
    state.accounts.put("cy", cys_account(["o1"], ["o2"]))
  }).contains("touches no buyer's")

  expect stops_artist(state => {
    state.catalog.reprice_pack("night", 1)
    choose(edit state, ["#000001"])
  }).contains("touches no buyer's")
}

test "a buyer chooses only their own colors, up to the limit" {
  expect stopped_by("ann", 0, state => choose(edit state, ["#000001"])) == ""
  expect stopped_by("bo", 0, state => choose(edit state, ["#000001"])).contains("no other buyer")
  expect stopped_by("ann", 0, state => choose(edit state, ["#000001", "#000002"]))
    .contains("more included variants")
}

test "a color that was chosen stays chosen" {
  expect stopped_by("ann", 0, state => choose(edit state, ["#000001"], "sun")).contains("swapped")
  expect stops_artist(state => choose(edit state, [], "sun")).contains("swapped")
  expect stops_artist(state => state.colors.remove(("ann", "sun"))).contains("nobody removes")
}
