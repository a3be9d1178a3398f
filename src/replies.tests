// No reply's work may grow with the size of the account times the size of what's asked about.
import format { Flat }
import tasks
import ./account { PackPart }
import ./catalog { Artwork, ArtworkIds, Catalog, NewPack, NewPacks, PackIds }
import ./ledger { Share }
import ./checkout
import ./samples { id_of, listing, march, plain_artwork }

fn long_id(name: Str) -> Id { id_of(name.pad_start(64, 'x')) }

// No two of its packs share any artwork.
fn account_with(packs: Size, pieces_each: Size) -> Account {
  var made = Account()
  for pack in 0..packs {
    ids = List.filled_by(pieces_each, piece => long_id("{pack}-{piece}"))
    order = Order {
      id: long_id("{pack}"),
      item: :pack(long_id("{pack}")),
      artwork: ArtworkIds.of(Set.of(ids)) else panic("that many fit"),
      purchased_on: march,
      paid_cents: values.Cents(ids.size),
      credit_cents: 0,
    }

    made.add_order(order, ids.map(id => Share { artwork: id, cents: 1 }))
  }

  made
}

// The release "v1" has 500 pieces, each in a pack of its own and in 100 bundles.
fn scattered_catalog() -> Catalog {
  var made = Catalog()
  artwork = Artwork { ..plain_artwork, included_variants: 1, renewal_cents: 1 }
  ids = List.filled_by(500, at => long_id("new-{at}"))
  for id in ids { made.add_artwork(id, artwork) }
  made.add_pack(listing("whole"), ArtworkIds.of(Set.of(ids)) else panic("that many fit"))
  made.add_release("v1", "whole", march)
  into = ids.map(id => NewPack { listing: Flat(listing(id)), artwork: Set.of([id]) })
  made.split("whole", NewPacks.of(into) else panic("that many fit"))
  packs = PackIds.of(Set.of(ids)) else panic("that many fit")
  for at in 0..100 { made.add_bundle(listing(long_id("bundle-{at}")), packs) }
  made
}

// A test counts this in steps, so a slow machine doesn't fail it.
const usual_limits = tasks.Limits { cpu: :total(250ms) }

test "a full account of any shape is listed and quoted within a request's usual CPU time" {
  set_time_limit(120s)
  (packs, pieces_each) = each((1000, 20), (200, 100), (40, 500))
  (offers, full) = (scattered_catalog(), account_with(packs, pieces_each))

  release = tasks.isolated(limits: usual_limits, () => permission.for_release(offers, full, "v1"))
  expect release.quote?.due_cents == 100

  variant = tasks.isolated(limits: usual_limits, () => {
    var included = permission.IncludedColors {}
    red = Variant { artwork: long_id("new-0"), color: "#ff0000" }
    permission.for_variant(offers, full, edit included, red)
  })

  expect variant.quote?.due_cents == 100

  view = tasks.isolated(limits: usual_limits, () => view_of(full))
  expect view.artwork.size == 20_000
}

test "a buyer whose 500 pieces have lapsed is quoted within a request's usual CPU time" {
  set_time_limit(120s)
  var offers = scattered_catalog(), lapsed = account_with(39, 500)
  report = checkout.Report {
    id: "old",
    item: :pack("whole"),
    paid_cents: 500,
    purchased_on: Date { ..march, year: 2020 },
  }

  _ = checkout.record(offers, edit lapsed, report, march.start_of_day())
  if each(false, true) {
    pieces = PackIds.of(offers.find_pack("whole").artwork) else panic("that many fit")
    offers.merge(pieces, listing("merged", 101))
  }

  release = tasks.isolated(limits: usual_limits, () => permission.for_release(offers, lapsed, "v1"))
  expect release.quote?.due_cents == 100
}

test "a buyer who is offered the part of each of 100 bundles is quoted within that time too" {
  set_time_limit(120s)
  var offers = scattered_catalog(), lapsed = account_with(39, 500)
  owned = each(1, 250, 499)
  artwork = Set.of(offers.find_pack("whole").artwork.keys()[..owned])
  report = checkout.Report {
    id: "old",
    item: :part(PackPart {
      pack: "whole",
      artwork: ArtworkIds.of(artwork) else panic("that many fit"),
    }),
    paid_cents: 0,
    purchased_on: Date { ..march, year: 2020 },
  }

  _ = checkout.record(offers, edit lapsed, report, march.start_of_day())
  for at in 0..100 { offers.reprice_pack(long_id("bundle-{at}"), 1000) }

  // A piece costs 2 in a bundle's part, and 1 to renew.
  release = tasks.isolated(limits: usual_limits, () => permission.for_release(offers, lapsed, "v1"))
  expect release.quote?.due_cents == 2 * (500 - owned) + owned
}
