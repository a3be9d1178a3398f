// Each quota, at its edge.
import ./account { PackPart }
import ./catalog { ArtworkIds }
import ./samples { id_of, listing, plain_artwork }

// It has the packs "1", "499" and "500", each with that many pieces.
fn sized_packs() -> Catalog {
  var made = Catalog()
  for size in [1, 499, 500] {
    ids = List.filled_by(size, at => id_of("{size}-{at}"))
    for id in ids { made.add_artwork(id, plain_artwork) }
    made.add_pack(listing("{size}"), ArtworkIds.of(Set.of(ids)) else panic("that many fit"))
  }

  made
}

fn buy(packs: Catalog, edit account: Account, pack: Id) {
  report = Report { id: id_of("o{account.orders.size}"), item: :pack(pack), paid_cents: 0 }
  _ = record(packs, edit account, report, Moment.epoch())
}

test "a buyer has at most 1,000 orders, and can then still be refunded" {
  packs = sized_packs()
  var account = Account()
  for _ in 0..1000 { buy(packs, edit account, "1") }
  expect buy(packs, edit account, "1") fails error.Error { status: 409, .. }
  account.refund("o0")
  expect account.orders[0].status is :refunded
}

test "a buyer's orders name at most 20,000 pieces" {
  packs = sized_packs()
  var account = Account()
  for _ in 0..40 { buy(packs, edit account, "500") }
  expect buy(packs, edit account, "1") fails error.Error { status: 409, .. }
}

test "a part counts toward that limit with just its own pieces" {
  packs = sized_packs()
  var account = Account()
  for _ in 0..39 { buy(packs, edit account, "500") }
  buy(packs, edit account, "499")
  part = PackPart { pack: "500", artwork: Set.of([Id("500-7")]) }
  _ = record(
    packs,
    edit account,
    Report { id: "last", item: :part(part), paid_cents: 0 },
    Moment.epoch(),
  )
  expect record(
    packs,
    edit account,
    Report { id: "over", item: :part(part), paid_cents: 0 },
    Moment.epoch(),
  ) fails error.Error { status: 409, .. }
}

test "a bundle has at most 500 pieces, and a piece is in at most 100 bundles on sale" {
  var packs = sized_packs()
  expect packs.add_bundle(listing("over"), Set.of([Id("1"), "500"])) fails error.Error {
    status: 409,
    ..,
  }

  for at in 0..100 { packs.add_bundle(listing("b{at}"), Set.of([Id("1"), "499"])) }
  expect packs.add_bundle(listing("over"), Set.of([Id("1"), "499"])) fails error.Error {
    status: 409,
    ..,
  }

  packs.withdraw_bundle("b0")
  packs.add_bundle(listing("over"), Set.of([Id("1"), "499"]))
}
