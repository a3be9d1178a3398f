// The proofs say nothing of a quote that `pay` gives up on, so this shows that it pays one.
import ../account { PackPart }
import ../catalog { Artwork }
import ../ownership
import ../samples { listing, plain_artwork }

test "the proofs' shop pays each line of a quote" {
  var sky = Catalog(), ann = Account(), included = IncludedColors {}
  sky.add_artwork("moon", Artwork { ..plain_artwork, variant_cents: 2 })
  sky.add_pack(listing("night", 30), Set.of([Id("moon")]))
  red = Variant { artwork: "moon", color: "#ff0000" }
  quote = for_variant(sky, ann, edit included, red).quote else panic("Ann owns nothing")
  var later = copy sky
  later.reprice_pack("night", 1)
  expect pay(sky, later, edit ann, quote, [Id("o1"), "o2"], Moment.epoch())
  expect ann.orders.map(order => Int(order.paid_cents)) == [30, 2]
  expect for_variant(later, ann, edit included, red).granted
}

test "the proofs' shop pays for a part" {
  var sky = Catalog(), ann = Account()
  for id in [Id("moon"), "sun"] { sky.add_artwork(id, plain_artwork) }
  sky.add_pack(listing("orbs", 31), Set.of([Id("moon"), "sun"]))
  moon = PackPart { pack: "orbs", artwork: Set.of([Id("moon")]) }
  _ = checkout.record(
    sky,
    edit ann,
    Report { id: "o1", item: :part(moon), paid_cents: 9 },
    Moment.epoch(),
  )

  quote = pricing.for_part(sky, ann, "orbs")
  expect pay(sky, sky, edit ann, quote, [Id("o2")], Moment.epoch())
  expect ann.orders.map(order => Int(order.paid_cents)) == [9, 16]
  expect ownership.owns(ann, "sun")
}
