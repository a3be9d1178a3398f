import tasks
import server/scenarios { anonymous, day, move_clock }
import ./scene {
  artist, artwork_json, bundle_packs, is_granted, is_refused, merge_packs, order, owned, pack_item,
  pack_json, part_item, refund, reprice, sell_pack, sell_sky, shop, split_pack, with_grown_pack,
  with_lapsed_moon, with_moon_bought, with_server,
}

with scenarios

test "a pack gives its artwork, with a calendar year of updates" {
  with_server(() => {
    sell_pack("night", 3000, ["dusk", "moon"])
    sell_pack("day", 2000, ["sun"])
    expect shop().get("/buyers/ann").body == `{"artwork":[],"orders":[]}`
    expect order("o1", `{"pack":"night"}`, 3000).status() == 201
    expect order("o2", `{"pack":"day"}`, 2000, on: "2024-02-29").status() == 201

    ann = shop().get("/buyers/ann")
    expect ann.int_at("artwork.size") == 3
    expect ann.text_at("artwork.1.id") == "moon"
    expect ann.text_at("artwork.1.updates_through") == "2028-03-01"
    expect ann.text_at("artwork.2.updates_through") == "2025-02-28"
    expect shop().get("/buyers/bo").int_at("artwork.size") == 0
  })
}

test "an order that's reported again counts once, however late" {
  with_server(() => {
    sell_pack("night", 3000, ["moon"])
    first = order("o1", `{"pack":"night"}`, 3000)
    move_clock(day * 40)
    again = order("o1", `{"pack":"night"}`, 3000)
    expect again.status() == 200 and again.body == first.body
    expect is_refused(order("o1", `{"pack":"night"}`, 2999), 409, "order_differs")
    expect is_refused(order("o1", `{"pack":"night"}`, 3000, on: "2027-03-02"), 409, "order_differs")
    expect shop().get("/buyers/ann").int_at("orders.size") == 1
  })
}

test "an order is for a known pack, which may just have gone off sale" {
  with_server(() => {
    sell_pack("night", 3000, ["moon"])
    sell_pack("day", 2000, ["sun"])
    expect merge_packs("sky", 4000, ["night", "day"]).status() == 201
    expect is_refused(order("o1", `{"pack":"fog"}`, 3000), 404, "no_such_pack")
    expect is_refused(order("o1", `{"pack":"night"}`, 3000, on: "2027-03-02"), 400, "future_date")
    expect order("o1", `{"pack":"night"}`, 3000).status() == 201
  })
}

test "a stranger can't report an order, and the shop can't change the catalog" {
  with_server(() => {
    expect anonymous().post("/buyers/ann/orders", "\{}").status() == 401
    expect shop().post("/artwork", artwork_json("moon")).status() == 403
  })
}

fn updates_through() -> Text {
  shop().get("/buyers/ann").text_at("artwork.0.updates_through")
}

test "a renewal adds a year to the updates that are left, or starts a new one" {
  with_server(() => {
    sell_pack("night", 3000, ["dusk", "moon"])
    expect order("o1", `{"pack":"night"}`, 3000, on: "2020-05-05").status() == 201
    expect order("early", `{"renewal":["dusk"]}`, 500, on: "2020-12-24").status() == 201
    expect updates_through() == "2022-05-05"
    expect order("late", `{"renewal":["dusk"]}`, 500).status() == 201
    expect updates_through() == "2028-03-01"
    expect shop().get("/buyers/ann").text_at("artwork.1.updates_through") == "2021-05-05"
  })
}

test "a pack that's reported after a later renewal doesn't lose its year" {
  with_lapsed_moon(() => {
    expect order("o2", `{"renewal":["moon"]}`, 500, on: "2025-11-02").status() == 201
    expect order("o3", `{"pack":"sky"}`, 2000, credit: 3000, on: "2025-11-01").status() == 201

    ann = shop().get("/buyers/ann")
    expect ann.json_at("artwork.0") == `{"id":"moon","updates_through":"2027-11-01"}`
    expect ann.json_at("artwork.1") == `{"id":"sun","updates_through":"2026-11-01"}`
    expect is_granted(shop(), "moon-2")
    expect [0, 1, 2].map(at => ann.text_at("orders.{at}.id")).join(" ") == "o1 o2 o3"
  })
}

test "a renewal that's reported late adds no year to later orders" {
  with_lapsed_moon(() => {
    expect order("o2", `{"renewal":["moon"]}`, 500, on: "2025-06-01").status() == 201
    expect order("o3", `{"renewal":["moon"]}`, 500, on: "2021-01-05").status() == 201
    expect updates_through() == "2026-06-01"
    expect not is_granted(shop(), "moon-2")
  })
}

test "on the same date, a pack counts before a renewal" {
  with_lapsed_moon(() => {
    expect order("o2", `{"renewal":["moon"]}`, 500, on: "2025-11-01").status() == 201
    expect order("o3", `{"pack":"sky"}`, 2000, credit: 3000, on: "2025-11-01").status() == 201
    expect updates_through() == "2027-11-01"
    expect refund("o3").status() == 200
    expect updates_through() == "2026-11-01"
  })
}

test "when a renewal races with its own repeats, it adds one year" {
  with_server(() => {
    sell_pack("night", 3000, ["moon"])
    expect order("o1", `{"pack":"night"}`, 3000).status() == 201
    statuses = simulate(only: [], () => {
      tasks.map_index(3, _ => order("o2", `{"renewal":["moon"]}`, 500).status())
    })

    expect statuses.sorted() == [200, 200, 201]
    expect updates_through() == "2029-03-01"
  })
}

test "buying a pack again doesn't cut short the years that were renewed" {
  with_server(() => {
    sell_pack("night", 3000, ["moon"])
    expect order("o1", `{"pack":"night"}`, 3000).status() == 201
    expect order("o2", `{"renewal":["moon"]}`, 500).status() == 201
    expect order("o3", `{"pack":"night"}`, 3000).status() == 201
    expect updates_through() == "2029-03-01"
  })
}

test "only artwork that's owned can be renewed" {
  with_server(() => {
    sell_pack("night", 3000, ["moon"])
    sell_pack("day", 2000, ["sun"])
    expect order("o1", `{"pack":"night"}`, 3000).status() == 201
    expect is_refused(order("o2", `{"renewal":["moon","sun"]}`, 1000), 409, "not_owned")
    expect order("o2", `{"renewal":[]}`, 0).status() == 400
  })
}

fn lacks_credit(reply: scenarios.Reply) -> Bool { is_refused(reply, 409, "not_enough_credit") }

test "credit is what was really paid, and can be spent once" {
  with_server(() => {
    sell_sky()
    expect order("o1", `{"pack":"night"}`, 2400).status() == 201
    expect lacks_credit(order("o2", `{"pack":"night-day"}`, 2599, credit: 2401))
    expect order("o2", `{"pack":"night-day"}`, 2600, credit: 2400).status() == 201
    expect order("o2", `{"pack":"night-day"}`, 2600, credit: 2400).status() == 200
    expect lacks_credit(order("o3", `{"pack":"night-storm"}`, 4999, credit: 1))

    // What was paid for the upgrade itself hasn't been credited yet.
    expect lacks_credit(order("o3", `{"pack":"all"}`, 4399, credit: 2601))
    expect order("o3", `{"pack":"all"}`, 4400, credit: 2600).status() == 201
  })
}

test "a report may take more credit than today's price, though a quote doesn't" {
  with_lapsed_moon(() => {
    reprice("sky", 2500)
    expect shop().get("/buyers/ann/packs/sky/price").json_at("lines")
      == `[{"item":{"pack":"sky"},"price_cents":2500,"credit_cents":2500,"due_cents":0}]`
    expect lacks_credit(order("o2", `{"pack":"sky"}`, 2000, credit: 3001))
    expect order("o2", `{"pack":"sky"}`, 2000, credit: 3000).status() == 201

    // All of moon's cents were spent, and not just as many as the price.
    sell_pack("storm", 3000, ["rain"])
    expect bundle_packs("wet-moon", 5000, ["moon-pack", "storm"]).status() == 201
    expect lacks_credit(order("o3", `{"pack":"wet-moon"}`, 4999, credit: 1))
  })
}

test "credit that an upgrade doesn't take is left for the next" {
  with_server(() => {
    sell_sky()
    expect order("o1", `{"pack":"night"}`, 3000).status() == 201
    expect order("o2", `{"pack":"night-day"}`, 3001, credit: 1999).status() == 201
    expect lacks_credit(order("o3", `{"pack":"night-storm"}`, 3998, credit: 1002))
    expect order("o3", `{"pack":"night-storm"}`, 3999, credit: 1001).status() == 201
  })
}

test "there's no credit for the same pack again, for another pack, or from a renewal" {
  with_server(() => {
    sell_sky()
    expect order("o1", `{"pack":"night"}`, 3000).status() == 201
    expect order("o2", `{"renewal":["moon"]}`, 500).status() == 201
    expect lacks_credit(order("o3", `{"pack":"night"}`, 2999, credit: 1))
    expect lacks_credit(order("o3", `{"pack":"day"}`, 2999, credit: 1))
    expect lacks_credit(order("o3", `{"pack":"all"}`, 3999, credit: 3001))
  })
}

test "after a split, credit follows each piece of artwork by its worth" {
  with_server(() => {
    expect artist().post("/artwork", artwork_json("dusk", worth_cents: 900)).status() == 201
    expect artist().post("/artwork", artwork_json("moon", worth_cents: 300)).status() == 201
    expect artist().post("/packs", pack_json("night", 1000, ["dusk", "moon"])).status() == 201
    sell_pack("day", 3000, ["sun"])
    expect order("o1", `{"pack":"night"}`, 1000).status() == 201

    into = [pack_json("evening", 900, ["dusk"]), pack_json("midnight", 300, ["moon"])]
    expect split_pack("night", into).status() == 201
    expect bundle_packs("orbs", 3100, ["midnight", "day"]).status() == 201
    expect lacks_credit(order("o2", `{"pack":"orbs"}`, 2849, credit: 251))
    expect order("o2", `{"pack":"orbs"}`, 2850, credit: 250).status() == 201
  })
}

test "within one payment, credit is taken in the order of its pack's artwork" {
  with_server(() => {
    sell_pack("night", 3000, ["moon", "dusk"])
    sell_pack("day", 3000, ["sun"])
    sell_pack("storm", 3000, ["rain"])
    expect order("o1", `{"pack":"night"}`, 3000).status() == 201
    into = [pack_json("evening", 1500, ["dusk"]), pack_json("midnight", 1500, ["moon"])]
    expect split_pack("night", into).status() == 201
    expect bundle_packs("sky", 5000, ["evening", "midnight", "day"]).status() == 201
    expect bundle_packs("wet-evening", 4000, ["evening", "storm"]).status() == 201

    // This takes all 1500 of moon's cents, and then 500 of dusk's.
    expect order("o2", `{"pack":"sky"}`, 3000, credit: 2000).status() == 201
    expect shop().get("/buyers/ann/packs/wet-evening/price").int_at("lines.0.credit_cents") == 1000
  })
}

test "when two upgrades race for the same credit, only one gets it" {
  with_server(() => {
    sell_sky()
    expect order("o1", `{"pack":"night"}`, 3000).status() == 201
    bundles = ["night-day", "night-storm"]
    statuses = simulate(only: [], () => {
      tasks.map_index(2, i => order("race-{i}", pack_item(bundles[i]), 2000, credit: 3000).status())
    })

    expect statuses.sorted() == [201, 409]
  })
}

fn owned_count() -> Int { shop().get("/buyers/ann").int_at("artwork.size") }

test "a refund ends an order's rights and its credit, even if the order is reported again" {
  with_server(() => {
    sell_sky()
    expect is_refused(refund("o1"), 404, "no_such_order")
    expect order("o1", `{"pack":"night"}`, 3000).status() == 201
    expect order("o2", `{"renewal":["moon"]}`, 500).status() == 201
    for _ in 0..2 {
      expect refund("o1").body == `{"voided_orders":[],"idle_orders":["o2"]}`
    }

    expect order("o1", `{"pack":"night"}`, 3000).text_at("status") == "refunded"
    expect owned_count() == 0
    expect lacks_credit(order("o3", `{"pack":"all"}`, 6999, credit: 1))
  })
}

test "refunding one of two renewals takes off one year" {
  with_server(() => {
    sell_pack("night", 3000, ["moon"])
    expect order("o1", `{"pack":"night"}`, 3000).status() == 201
    for id in ["o2", "o3"] {
      expect order(id, `{"renewal":["moon"]}`, 500).status() == 201
    }

    expect refund("o2").status() == 200
    expect updates_through() == "2029-03-01"
  })
}

test "refunding an upgrade leaves the earlier purchase, and gives its credit back" {
  with_server(() => {
    sell_sky()
    expect order("o1", `{"pack":"night"}`, 3000).status() == 201
    expect order("o2", `{"pack":"night-day"}`, 2000, credit: 3000).status() == 201
    expect refund("o2").status() == 200
    expect owned_count() == 2
    expect lacks_credit(order("o3", `{"pack":"all"}`, 3999, credit: 3001))
    expect order("o3", `{"pack":"all"}`, 4000, credit: 3000).status() == 201
  })
}

test "refunding what was credited voids the upgrade, which the same amount buys back" {
  with_server(() => {
    sell_sky()
    expect order("o1", `{"pack":"night"}`, 3000).status() == 201
    expect order("o2", `{"pack":"day"}`, 2500).status() == 201
    expect order("o3", `{"pack":"all"}`, 1500, credit: 5500).status() == 201
    expect refund("o1").body == `{"voided_orders":["o3"],"idle_orders":[]}`
    expect owned_count() == 1
    expect lacks_credit(order("o4", `{"pack":"all"}`, 2999, credit: 4001))
    expect order("o4", `{"pack":"all"}`, 3000, credit: 4000).status() == 201
  })
}

test "a renewal counts again once its artwork is bought again, after a refund or a voided upgrade" {
  with_server(() => {
    sell_sky()
    expect order("o1", `{"pack":"night"}`, 3000, on: "2026-06-01").status() == 201
    expect order("o2", `{"pack":"night-day"}`, 2000, credit: 3000).status() == 201
    expect order("o3", `{"renewal":["moon","sun"]}`, 1000).status() == 201
    renewed = shop().get("/buyers/ann").json_at("artwork")
    expect renewed.contains(`{"id":"sun","updates_through":"2029-03-01"}`)

    expect refund("o1").body == `{"voided_orders":["o2"],"idle_orders":["o3"]}`
    expect order("o4", `{"pack":"night-day"}`, 3000, credit: 2000).status() == 201
    expect shop().get("/buyers/ann").json_at("artwork") == renewed
  })
}

fn quote_for(pack: Str) -> scenarios.Reply { shop().get("/buyers/ann/packs/{pack}/price") }

test "refunding a voided order voids the upgrade that its payment has since gone toward" {
  with_moon_bought(() => {
    expect order("2", `{"pack":"sky"}`, 2000, credit: 3000).status() == 201
    expect refund("1").json_at("voided_orders") == `["2"]`
    expect order("3", `{"pack":"sky"}`, 3000, credit: 2000).status() == 201
    expect refund("1").json_at("voided_orders") == `["2"]`

    expect refund("2").body == `{"voided_orders":["3"],"idle_orders":[]}`
    expect owned() == ""
    sky = quote_for("sky")
    expect sky.int_at("due_cents") == 2000 and sky.int_at("lines.0.credit_cents") == 3000
  })
}

test "a bundle that took no credit outlasts a refund, and its payment stays with what it added" {
  with_moon_bought(() => {
    expect order("2", `{"pack":"sky"}`, 5000).status() == 201
    expect refund("1").body == `{"voided_orders":[],"idle_orders":[]}`
    expect owned() == "moon sun"

    expect quote_for("all").int_at("due_cents") == 2000
    expect bundle_packs("moon-star", 5000, ["moon-pack", "star-pack"]).status() == 201
    expect quote_for("moon-star").int_at("due_cents") == 5000
  })
}

test "a refunded pack's year counts once a later pack has its artwork, even if that wasn't lost" {
  with_moon_bought(() => {
    expect order("1", `{"pack":"moon-pack"}`, 3000, on: "2020-01-10", of: "bo").status() == 201
    expect order("2", `{"pack":"sky"}`, 5000, on: "2025-06-01", of: "bo").status() == 201
    expect refund("2", of: "bo").status() == 200
    expect order("3", `{"renewal":["moon"]}`, 500, on: "2025-06-02", of: "bo").status() == 201
    expect shop().get("/buyers/bo").json_at("artwork")
      == `[{"id":"moon","updates_through":"2026-06-02"}]`

    expect order("4", `{"pack":"all"}`, 7000, on: "2025-06-03", of: "bo").status() == 201
    bo = shop().get("/buyers/bo")
    expect bo.json_at("artwork.0") == `{"id":"moon","updates_through":"2027-06-01"}`
    expect bo.json_at("artwork.1") == `{"id":"sun","updates_through":"2026-06-03"}`
    expect bo.json_at("artwork.2") == `{"id":"star","updates_through":"2026-06-03"}`
  })
}

test "when a refund races with an upgrade, the buyer doesn't keep both the money and the credit" {
  with_server(() => {
    sell_sky()
    expect order("o1", `{"pack":"night"}`, 3000).status() == 201
    _ = simulate(
      only: [],
      () => tasks.all(() => refund("o1"), () => order("o2", `{"pack":"all"}`, 4000, credit: 3000)),
    )
    expect owned_count() == 0
  })
}

test "a refund that names an amount is refused, and isn't taken for a whole one" {
  with_server(() => {
    sell_sky()
    expect order("o1", `{"pack":"night"}`, 3000).status() == 201
    path = "/buyers/ann/orders/o1/refund"
    for body in [`{"amount_cents":100}`, "100"] { expect shop().post(path, body).status() == 400 }
    expect shop().post(path, "amount_cents=100", :form).status() == 400
    expect owned_count() == 2

    expect shop().post(path, "\{}").status() == 200
    expect owned_count() == 0
  })
}

// ## Idle orders

const navy_moon = `{"artwork":"moon","color":"#112233"}`

test "a refund lists the renewals and variants that are idle then, and they still stand" {
  // With no included variant, only the order for it can grant the color.
  with_moon_bought(included: 0, () => {
    expect order("2", `{"renewal":["moon"]}`, 500).status() == 201
    expect order("3", `{"variant":` + navy_moon + `}`, 200).status() == 201
    expect refund("1").body == `{"voided_orders":[],"idle_orders":["2","3"]}`
    expect refund("2").body == `{"voided_orders":[],"idle_orders":["3"]}`
    expect shop().get("/buyers/ann").text_at("orders.2.status") == "standing"

    expect order("4", `{"pack":"moon-pack"}`, 3000).status() == 201
    expect shop().post("/buyers/ann/variants", navy_moon).json_at("granted") == "true"
    expect refund("1").body == `{"voided_orders":[],"idle_orders":[]}`
  })
}

test "a voided upgrade leaves orders idle too, but not a renewal of any piece that's owned" {
  with_moon_bought(() => {
    expect order("2", `{"pack":"sky"}`, 2000, credit: 3000).status() == 201
    expect order("3", `{"pack":"star-pack"}`, 3000).status() == 201
    expect order("4", `{"renewal":["sun"]}`, 500).status() == 201
    expect order("5", `{"renewal":["moon","star"]}`, 1000).status() == 201
    expect refund("1").body == `{"voided_orders":["2"],"idle_orders":["4"]}`
    expect refund("3").body == `{"voided_orders":["2"],"idle_orders":["4","5"]}`
  })
}

test "a refund that's repeated with its idempotency key doesn't list what has stopped being idle" {
  with_moon_bought(() => {
    keyed = shop().with_header("idempotency-key", "refund-1")
    expect order("2", `{"renewal":["moon"]}`, 500).status() == 201
    expect keyed.post("/buyers/ann/orders/1/refund", "").json_at("idle_orders") == `["2"]`
    expect order("3", `{"pack":"moon-pack"}`, 3000).status() == 201
    again = keyed.post("/buyers/ann/orders/1/refund", "")
    expect again.json_at("idle_orders") == `[]` and again.contains("x-already-done")

    expect is_refused(keyed.post("/buyers/ann/orders/2/refund", ""), 409, "key_reused")
  })
}

test "when a refund races with a renewal, the renewal is refused or is listed as idle" {
  with_moon_bought(() => {
    (refunded, renewed) = simulate(only: [], () => {
      tasks.all(() => refund("1"), () => order("2", `{"renewal":["moon"]}`, 500))
    })

    expect renewed.status() == 201 or is_refused(renewed, 409, "not_owned")
    expect refunded.json_at("idle_orders") == if renewed.status() == 201 { `["2"]` } else { `[]` }
  })
}

// ## Parts

test "a part names some of a known pack's pieces, once each" {
  with_grown_pack(() => {
    too_many = List.filled_by(501, at => "piece-{at}")
    expect order("o1", part_item("p5", []), 0).status() == 400
    expect order("o1", part_item("p5", ["a", "d", "a"]), 0).status() == 400
    expect order("o1", part_item("fog", too_many), 0).status() == 400

    // Each of these also takes too much credit, which is checked last.
    expect is_refused(order("o1", part_item("fog", ["f"]), 0, credit: 1), 404, "no_such_pack")
    expect is_refused(order("o1", part_item("p5", ["d", "f"]), 0, credit: 1), 409, "not_in_pack")
    expect is_refused(order("o1", part_item("p5", ["fog"]), 0, credit: 1), 409, "not_in_pack")
    expect lacks_credit(order("o1", part_item("p5", ["d"]), 0, credit: 1))

    expect is_refused(order("o1", part_item("p5", ["d", "f"]), 2000), 409, "not_in_pack")
    expect owned() == ""
  })
}

test "a part gives just its pieces, which count in the pack's order" {
  with_grown_pack(() => {
    first = order("o1", part_item("p4", ["d", "a"]), 1001, on: "2026-11-01")
    again = order("o1", part_item("p4", ["a", "d"]), 1001, on: "2026-11-01")
    expect first.status() == 201 and again.status() == 200 and again.body == first.body
    expect is_refused(order("o1", part_item("p4", ["a"]), 1001), 409, "order_differs")
    expect is_refused(order("o1", part_item("p5", ["a", "d"]), 1001), 409, "order_differs")
    expect owned() == "a d"
    expect updates_through() == "2027-11-01"
    expect shop().get("/buyers/ann").json_at("orders.0.artwork") == `["a","d"]`

    // The odd cent went to a.
    expect lacks_credit(order("o2", `{"pack":"p3"}`, 2498, credit: 502))
    expect order("o2", `{"pack":"p3"}`, 2499, credit: 501).status() == 201
  })
}

test "a part takes no credit from the rest of its pack, and earns its own" {
  with_grown_pack(() => {
    expect order("o1", `{"pack":"p3"}`, 3000).status() == 201
    expect lacks_credit(order("o2", part_item("p5", ["d", "e"]), 1999, credit: 1))
    expect order("o2", part_item("p5", ["d", "e"]), 2000).status() == 201
    expect shop().get("/buyers/ann/packs/all/price").json_at("lines")
      == `[{"item":{"pack":"all"},"price_cents":7000,"credit_cents":5000,"due_cents":2000}]`

    expect order("o3", `{"pack":"all"}`, 2000, credit: 5000).status() == 201
    expect refund("o2").body == `{"voided_orders":["o3"],"idle_orders":[]}`
    expect owned() == "a b c"
  })
}

test "a part outlasts a refund of the rest of its pack, unless it took credit from that" {
  with_grown_pack(() => {
    expect order("o1", `{"pack":"p3"}`, 3000).status() == 201
    expect order("o2", part_item("p5", ["d", "e"]), 2000).status() == 201

    // Only the part that has a piece that Ann lacks can take what she paid for a.
    expect lacks_credit(order("o3", part_item("all", ["a", "b"]), 0, credit: 1))
    expect lacks_credit(order("o3", part_item("all", ["a", "f"]), 0, credit: 1001))
    expect order("o3", part_item("all", ["a", "f"]), 0, credit: 1000).status() == 201

    expect refund("o1").body == `{"voided_orders":["o3"],"idle_orders":[]}`
    expect owned() == "d e"
  })
}

test "when a part and an upgrade race for the same credit, only one gets it" {
  with_grown_pack(() => {
    expect order("o1", `{"pack":"p3"}`, 3000).status() == 201
    (part, pack) = simulate(
      only: [],
      () => tasks.all(
        () => order("o2", part_item("all", ["a", "f"]), 2000, credit: 1000),
        () => order("o3", `{"pack":"p5"}`, 2000, credit: 3000),
      ),
    )

    expect [part.status(), pack.status()].sorted() == [201, 409]
  })
}
