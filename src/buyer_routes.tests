import json
import tasks
import server/scenarios { TestClient, day, move_clock, power_loss, start }
import ./scene {
  artist, artwork_json, bundle_packs, buyer, is_granted, is_refused, merge_packs, order, owned,
  pack_item, pack_json, part_item, publish, refund, repair, reprice, sell_pack, sell_sky, shop,
  split_pack, with_grown_pack, with_lapsed_moon, with_moon_bought, with_server,
}

with scenarios

test "a key opens one buyer's account, until the shop issues another" {
  with_server(() => {
    ann = buyer("ann")
    expect ann.get("/buyers/ann").status() == 200
    expect is_refused(ann.get("/buyers/bo"), 403, "not_your_account")
    expect ann.post("/buyers/ann/key", "").status() == 403

    expect buyer("ann").get("/buyers/ann").status() == 200
    expect ann.get("/buyers/ann").status() == 401
  })
}

test "a buyer keeps every release up to the last day of their updates, and its repairs" {
  with_server(() => {
    sell_pack("night", 3000, ["moon"])
    expect publish("night", "before", "2020-01-01").status() == 201
    expect publish("night", "last", "2026-06-15").status() == 201
    expect publish("night", "after", "2026-06-16").status() == 201
    ann = buyer("ann")
    expect not is_granted(ann, "before")
    expect order("o1", `{"pack":"night"}`, 3000, on: "2025-06-15").status() == 201

    move_clock(day * 3650)
    expect repair("last", "last.1", "2030-01-01").status() == 201
    expect repair("last.1", "last.2", "2035-01-01").status() == 201
    expect repair("after", "after.1", "2030-01-01").status() == 201
    for release in ["before", "last", "last.1", "last.2"] { expect is_granted(ann, release) }
    for release in ["after", "after.1"] { expect not is_granted(ann, release) }
    expect is_refused(ann.get("/buyers/ann/releases/fog"), 404, "no_such_release")
  })
}

test "a buyer's artwork and updates follow it through a split and a merge" {
  with_server(() => {
    sell_pack("night", 3000, ["dusk", "moon"])
    sell_pack("day", 2000, ["sun"])
    expect publish("night", "night-1", "2027-01-01").status() == 201
    expect order("o1", `{"pack":"night"}`, 3000).status() == 201
    into = [pack_json("evening", 1800, ["dusk"]), pack_json("midnight", 1800, ["moon"])]
    expect split_pack("night", into).status() == 201
    expect publish("evening", "evening-1", "2027-03-01").status() == 201
    expect merge_packs("orbs", 3500, ["midnight", "day"]).status() == 201
    expect publish("orbs", "orbs-1", "2027-03-01").status() == 201

    ann = buyer("ann")
    expect is_granted(ann, "night-1") and is_granted(ann, "evening-1")
    orbs = ann.get("/buyers/ann/releases/orbs-1")
    expect orbs.json_at("granted") == "false"
    expect orbs.json_at("granted_artwork") == `["moon"]`
    expect orbs.json_at("missing_artwork") == `["sun"]`
  })
}

test "a bundle's price is after credit, and never below nothing" {
  with_server(() => {
    sell_sky()
    ann = buyer("ann")
    expect ann.get("/buyers/ann/packs/all/price").int_at("due_cents") == 7000
    expect order("o1", `{"pack":"night"}`, 3000).status() == 201
    expect ann.get("/buyers/ann/packs/all/price").json_at("lines")
      == `[{"item":{"pack":"all"},"price_cents":7000,"credit_cents":3000,"due_cents":4000}]`
    expect is_refused(ann.get("/buyers/ann/packs/night/price"), 409, "already_owned")

    expect artist().put("/packs/all/price", `{"price_cents":1000}`).status() == 204
    cheap = ann.get("/buyers/ann/packs/all/price")
    expect cheap.int_at("due_cents") == 0 and cheap.int_at("lines.0.credit_cents") == 1000
    expect artist().delete("/bundles/all").status() == 204
    expect is_refused(ann.get("/buyers/ann/packs/all/price"), 409, "not_on_sale")
  })
}

test "a pack's renewal charges only for the artwork that's owned" {
  with_server(() => {
    sell_sky()
    expect order("o1", `{"pack":"night"}`, 3000).status() == 201
    ann = buyer("ann")
    renewal = ann.get("/buyers/ann/packs/all/renewal")
    expect renewal.json_at("lines.0.item") == `{"renewal":["dusk","moon"]}`
    expect renewal.int_at("due_cents") == 1000
    expect is_refused(ann.get("/buyers/ann/packs/day/renewal"), 409, "not_owned")
  })
}

// ## The price of a part

fn part_quote(pack: Str) -> scenarios.Reply { shop().get("/buyers/ann/packs/{pack}/part") }

fn line_json(item: Str, price_cents: Int, credit_cents: Int, due_cents: Int) -> Text {
  json.object()
    .raw("item", item)
    .put("price_cents", price_cents)
    .put("credit_cents", credit_cents)
    .put("due_cents", due_cents)
    .finish()
}

test "a part is quoted for a pack on sale, of which the buyer owns some and lacks some" {
  with_grown_pack(() => {
    expect order("o1", `{"pack":"p4"}`, 4000).status() == 201
    expect buyer("ann").get("/buyers/ann/packs/p5/part").body
      == `{"lines":[{"item":{"part":{"pack":"p5","artwork":["e"]}},"price_cents":1000,"credit_cents":0,"due_cents":1000}],"due_cents":1000}`
    expect is_refused(buyer("bo").get("/buyers/ann/packs/p5/part"), 403, "not_your_account")
    expect is_refused(part_quote("fog"), 404, "no_such_pack")
    expect is_refused(part_quote("p4"), 409, "not_on_sale")
    expect is_refused(part_quote("f-pack"), 409, "not_owned")

    expect order("o2", `{"pack":"p5"}`, 1000, credit: 4000).status() == 201
    expect is_refused(part_quote("p5"), 409, "already_owned")
  })
}

test "after a refund of the rest of its pack, a part stands and the rest is quoted" {
  with_grown_pack(() => {
    expect order("o1", `{"pack":"p3"}`, 3000).status() == 201
    expect order("o2", part_item("p5", ["d", "e"]), 2000).status() == 201
    expect refund("o1").body == `{"voided_orders":[],"idle_orders":[]}`
    expect owned() == "d e"
    expect part_quote("p5").json_at("lines.0")
      == line_json(part_item("p5", ["a", "b", "c"]), 3000, 0, 3000)
  })
}

test "a part's quote has the credit of its own pieces, up to its price" {
  with_grown_pack(() => {
    expect order("o1", `{"pack":"p4"}`, 4000).status() == 201
    expect order("o2", `{"pack":"p5"}`, 600, credit: 4000).status() == 201
    expect refund("o1").body == `{"voided_orders":["o2"],"idle_orders":[]}`
    expect order("o3", `{"pack":"p3"}`, 3000).status() == 201

    rest = part_item("p5", ["d", "e"])
    expect part_quote("p5").json_at("lines.0") == line_json(rest, 2000, 600, 1400)
    reprice("p5", 1000)
    expect part_quote("p5").json_at("lines.0") == line_json(rest, 400, 400, 0)
    expect order("o4", part_item("p5", ["d", "e"]), 1400, credit: 600).status() == 201
  })
}

test "a withdrawn bundle has no price or part, but can be renewed and reported" {
  with_moon_bought(() => {
    for _ in 0..2 { expect artist().delete("/bundles/sky").status() == 204 }
    ann = buyer("ann")
    for quote in ["price", "part"] {
      expect is_refused(ann.get("/buyers/ann/packs/sky/{quote}"), 409, "not_on_sale")
    }

    renewal = ann.get("/buyers/ann/packs/sky/renewal")
    expect renewal.json_at("lines") == "[{line_json(`{"renewal":["moon"]}`, 500, 0, 500)}]"
    expect renewal.int_at("due_cents") == 500
    expect order("2", part_item("sky", ["sun"]), 2500).status() == 201
    expect owned() == "moon sun"
  })
}

// ## The price of what's missing

fn quote_for(release: Str) -> scenarios.Reply { shop().get("/buyers/ann/releases/{release}") }

test "a lapsed buyer is quoted a renewal of just the artwork that has lapsed" {
  with_server(() => {
    sell_sky()
    expect order("o1", `{"pack":"night"}`, 3000, on: "2025-01-01").status() == 201
    expect order("o2", `{"renewal":["dusk"]}`, 500).status() == 201
    expect publish("night", "v2", "2027-03-01").status() == 201
    expect quote_for("v2").json_at("quote.lines")
      == `[{"item":{"renewal":["moon"]},"price_cents":500,"credit_cents":0,"due_cents":500}]`
    expect order("o3", `{"renewal":["moon"]}`, 500).status() == 201
    expect is_granted(shop(), "v2") and not quote_for("v2").contains("quote")
  })
}

test "the quote is for a bundle if credit makes that cheaper than the pack" {
  with_server(() => {
    sell_sky()
    expect publish("storm", "v1", "2027-03-01").status() == 201
    expect quote_for("v1").json_at("quote.lines.0.item") == `{"pack":"storm"}`
    expect order("o1", `{"pack":"night"}`, 3000).status() == 201
    reprice("night-storm", 4000)
    expect quote_for("v1").json_at("quote.lines.0.item") == `{"pack":"night-storm"}`

    // At this price 2000 is due for the bundle, and 1667 for its part.
    reprice("night-storm", 5000)
    expect quote_for("v1").json_at("quote.lines.0.item") == part_item("night-storm", ["rain"])
    expect order("o2", `{"pack":"day"}`, 3000).status() == 201
    expect quote_for("v1").int_at("quote.due_cents") == 1000
    expect order("o3", `{"pack":"all"}`, 1000, credit: 6000).status() == 201
    expect is_granted(shop(), "v1")
  })
}

test "a release of a pack that has been split is quoted in today's packs" {
  with_server(() => {
    sell_pack("sky", 4000, ["dusk", "moon", "sun"])
    expect publish("sky", "v1", "2027-03-01").status() == 201
    into = [
      pack_json("a", 1100, ["dusk"]),
      pack_json("b", 1200, ["moon"]),
      pack_json("c", 1300, ["sun"]),
    ]
    expect split_pack("sky", into).status() == 201
    expect order("o1", `{"pack":"a"}`, 1100, on: "2025-01-01").status() == 201

    answer = quote_for("v1")
    items = [0, 1, 2].map(at => answer.json_at("quote.lines.{at}.item"))
    expect items.join(" ") == `{"pack":"b"} {"pack":"c"} {"renewal":["dusk"]}`
    expect answer.int_at("quote.due_cents") == 3000
  })
}

fn lines_for(release: Str) -> Text { quote_for(release).json_at("quote.lines") }

// Ann bought trio for $9, and its updates lapsed years before the release trio-2.
fn with_lapsed_trio(scene: fn()) {
  with_server(() => {
    sell_pack("trio", 900, ["a", "b", "c"])
    expect publish("trio", "trio-2", "2026-12-01").status() == 201
    expect order("o1", `{"pack":"trio"}`, 900, on: "2020-01-10").status() == 201
    scene()
  })
}

test "a lapsed buyer is quoted the pack if that's cheaper than renewing it" {
  with_lapsed_trio(() => {
    expect lines_for("trio-2")
      == `[{"item":{"pack":"trio"},"price_cents":900,"credit_cents":0,"due_cents":900}]`
    expect shop().get("/buyers/ann/packs/trio/renewal").int_at("due_cents") == 1500
    expect is_refused(shop().get("/buyers/ann/packs/trio/price"), 409, "already_owned")
    expect order("o2", `{"pack":"trio"}`, 900).status() == 201
    expect is_granted(shop(), "trio-2")
  })
}

test "if a pack costs the same as renewing, the quote is for renewing" {
  with_lapsed_trio(() => {
    reprice("trio", 1500)
    expect lines_for("trio-2")
      == `[{"item":{"renewal":["a","b","c"]},"price_cents":1500,"credit_cents":0,"due_cents":1500}]`
  })
}

test "a lapsed buyer is quoted a bundle only if credit makes it strictly cheaper" {
  with_lapsed_moon(() => {
    reprice("sky", 3300)
    expect lines_for("moon-2")
      == `[{"item":{"pack":"sky"},"price_cents":3300,"credit_cents":3000,"due_cents":300}]`
    reprice("sky", 3500)
    expect lines_for("moon-2")
      == `[{"item":{"renewal":["moon"]},"price_cents":500,"credit_cents":0,"due_cents":500}]`
  })
}

test "a bundle may have a bundle in it, and of two that tie the first by id is quoted" {
  with_moon_bought(() => {
    big = bundle_packs("big", 5000, ["sky", "star-pack"])
    expect big.json_at("artwork") == `["moon","sun","star"]`
    expect publish("star-pack", "s1", "2026-12-01").status() == 201
    expect lines_for("s1") == "[{line_json(pack_item("big"), 5000, 3000, 2000)}]"
    reprice("all", 5000)
    expect lines_for("s1") == "[{line_json(pack_item("all"), 5000, 3000, 2000)}]"
  })
}

test "each of today's packs is weighed against renewing its own pieces of a release" {
  with_lapsed_trio(() => {
    into = [pack_json("x", 500, ["a"]), pack_json("y", 499, ["b"]), pack_json("z", 9000, ["c"])]
    expect split_pack("trio", into).status() == 201

    // Ann lacks d, so this pack gets the 300 that she paid for c.
    sell_pack("extra", 100, ["d"])
    expect merge_packs("z-plus", 700, ["z", "extra"]).status() == 201

    answer = quote_for("trio-2")
    items = [0, 1, 2].map(at => answer.json_at("quote.lines.{at}.item"))
    expect items.join(" ") == `{"pack":"y"} {"pack":"z-plus"} {"renewal":["a"]}`
    expect answer.int_at("quote.due_cents") == 499 + 400 + 500
  })
}

test "a pack that has to be bought is quoted before one that's only cheaper" {
  with_lapsed_trio(() => {
    sell_pack("extra", 100, ["d"])
    expect bundle_packs("all", 9000, ["trio", "extra"]).status() == 201
    expect publish("all", "all-1", "2026-12-01").status() == 201

    answer = quote_for("all-1")
    items = [0, 1].map(at => answer.json_at("quote.lines.{at}.item"))
    expect items.join(" ") == `{"pack":"extra"} {"pack":"trio"}`
    expect answer.int_at("quote.due_cents") == 1000
  })
}

test "a loyal buyer is quoted just the piece that a pack has gained, which renews no other" {
  with_grown_pack(() => {
    expect order("o1", `{"pack":"p3"}`, 3000, on: "2026-11-01").status() == 201
    expect order("o2", `{"pack":"p4"}`, 1000, credit: 3000, on: "2026-11-01").status() == 201
    expect lines_for("r5")
      == `[{"item":{"part":{"pack":"p5","artwork":["e"]}},"price_cents":1000,"credit_cents":0,"due_cents":1000}]`

    expect order("o3", part_item("p5", ["e"]), 1000, on: "2026-12-15").status() == 201
    expect is_granted(shop(), "r5")
    ann = shop().get("/buyers/ann")
    expect ann.json_at("artwork.0") == `{"id":"a","updates_through":"2027-11-01"}`
    expect ann.json_at("artwork.4") == `{"id":"e","updates_through":"2027-12-15"}`
  })
}

test "a lapsed buyer is quoted a part and a renewal, unless the whole pack is cheaper" {
  with_grown_pack(() => {
    expect order("o1", `{"pack":"p3"}`, 3000, credit: 0, on: "2020-01-10").status() == 201
    expect order("o2", `{"pack":"p4"}`, 1000, credit: 3000, on: "2020-01-10").status() == 201
    part = line_json(part_item("p5", ["e"]), 1000, 0, 1000)
    renewal = line_json(`{"renewal":["a","b","c","d"]}`, 1200, 0, 1200)
    expect lines_for("r5") == "[{part},{renewal}]"
    expect quote_for("r5").int_at("quote.due_cents") == 2200

    reprice("p5", 2500)
    expect lines_for("r5")
      == `[{"item":{"pack":"p5"},"price_cents":2500,"credit_cents":1000,"due_cents":1500}]`
  })
}

test "if a part costs the same as its pack after credit, the quote is for the pack" {
  with_grown_pack(() => {
    expect order("o1", `{"pack":"p4"}`, 4000).status() == 201
    expect lines_for("r5")
      == `[{"item":{"pack":"p5"},"price_cents":5000,"credit_cents":4000,"due_cents":1000}]`
  })
}

test "a release or a variant is quoted as the part of a bundle, if that's cheapest" {
  with_grown_pack(() => {
    expect order("o1", `{"pack":"p4"}`, 4000).status() == 201
    expect order("o2", `{"pack":"p5"}`, 1000, credit: 4000).status() == 201
    part = line_json(part_item("all", ["f"]), 2334, 0, 2334)
    expect lines_for("rf") == "[{part}]"
    expect ask(shop(), "f", "#112233").json_at("quote") == quote_for("rf").json_at("quote")
    expect shop().get("/buyers/ann/packs/all/price").int_at("due_cents") == 6000

    expect order("o3", part_item("all", ["f"]), 2334).status() == 201
    expect is_granted(shop(), "rf") and gets(shop(), "f", "#112233")
  })
}

test "a part takes its pack's place in a quote, and has all that the buyer lacks of it" {
  with_grown_pack(() => {
    expect artist().delete("/bundles/all").status() == 204
    expect publish("all", "all-1", "2026-12-01").status() == 201
    expect publish("p4", "r4", "2026-12-01").status() == 201
    expect order("o1", `{"pack":"p3"}`, 0, credit: 0, on: "2020-01-10").status() == 201

    part = line_json(part_item("p5", ["d", "e"]), 2000, 0, 2000)
    pack = line_json(`{"pack":"f-pack"}`, 3000, 0, 3000)
    renewal = line_json(`{"renewal":["a","b","c"]}`, 900, 0, 900)
    expect lines_for("all-1") == "[{part},{pack},{renewal}]"
    expect lines_for("r4") == "[{part},{renewal}]"
  })
}

// This is about harm. Whole packs alone would cost her $180.
test "a buyer who pays each quote as a pack grows spends what a newcomer does" {
  with_server(() => {
    sell_pack("grown-0", 3000, ["a", "b", "c"])
    expect order("o0", `{"pack":"grown-0"}`, 3000).status() == 201
    var spent = 3000
    for n in 1..=5 {
      sell_pack("new-{n}", 1000, ["piece-{n}"])
      expect merge_packs("grown-{n}", 3000 + n * 1000, ["grown-{n - 1}", "new-{n}"]).status() == 201
      expect publish("grown-{n}", "v{n}", "2027-03-01").status() == 201

      answer = quote_for("v{n}")
      due = answer.int_at("quote.due_cents")
      credit = answer.int_at("quote.lines.0.credit_cents")
      expect order("o{n}", answer.json_at("quote.lines.0.item"), due, credit).status() == 201
      expect is_granted(shop(), "v{n}")
      spent += due
    }

    expect spent == 8000
  })
}

// ## Variants

fn ask(client: TestClient, artwork: Str, color: Str) -> scenarios.Reply {
  client.post(
    "/buyers/ann/variants",
    json.object().put("artwork", artwork).put("color", color).finish(),
  )
}

fn gets(client: TestClient, artwork: Str, color: Str) -> Bool {
  ask(client, artwork, color).json_at("granted") == "true"
}

test "variants are free up to the limit, and then each has a price" {
  with_server(() => {
    sell_sky()
    ann = buyer("ann").with_header("idempotency-key", "always-the-same")
    expect ask(ann, "moon", "#000001").json_at("quote.lines.0.item") == `{"pack":"night"}`
    expect order("o1", `{"pack":"night"}`, 3000, on: "2020-01-01").status() == 201
    for color in ["#ff0000", "#ff0000", "#00ff00"] { expect gets(ann, "moon", color) }
    expect gets(ann, "dusk", "#0000ff")

    blue = `{"variant":{"artwork":"moon","color":"#0000ff"}}`
    third = ask(ann, "moon", "#0000ff")
    expect third.json_at("quote.lines.0.item") == blue and third.int_at("quote.due_cents") == 200
    expect order("o2", blue, 200).status() == 201
    expect gets(ann, "moon", "#0000ff") and not gets(ann, "moon", "#000001")
    expect ann.get("/buyers/ann/artwork/moon/variants").body
      == `{"colors":["#ff0000","#00ff00","#0000ff"],"included_left":0}`

    expect refund("o2").status() == 200
    expect not gets(ann, "moon", "#0000ff") and gets(ann, "moon", "#00ff00")
  })
}

test "a merge or a second purchase neither takes variants away nor adds any" {
  with_server(() => {
    sell_sky()
    ann = buyer("ann")
    expect order("o1", `{"pack":"night"}`, 3000).status() == 201
    for color in ["#ff0000", "#00ff00"] { expect gets(ann, "moon", color) }
    expect merge_packs("sky", 5000, ["night", "day"]).status() == 201
    expect gets(ann, "moon", "#ff0000")

    expect refund("o1").status() == 200
    expect ask(ann, "moon", "#ff0000").int_at("quote.due_cents") == 5000
    expect ask(ann, "moon", "#0000ff").int_at("quote.due_cents") == 5200
    expect order("o2", `{"pack":"sky"}`, 5000).status() == 201
    expect gets(ann, "moon", "#ff0000") and not gets(ann, "moon", "#0000ff")
  })
}

test "a variant needs known artwork and a color, and is its buyer's to choose" {
  with_server(() => {
    sell_sky()
    ann = buyer("ann")
    for color in ["", "red", "#FF0000", "#ff000"] { expect ask(ann, "moon", color).status() == 400 }
    expect is_refused(ask(ann, "fog", "#ff0000"), 404, "no_such_artwork")
    expect is_refused(ask(buyer("bo"), "moon", "#ff0000"), 403, "not_your_account")
    expect is_refused(
      order("o1", `{"variant":{"artwork":"moon","color":"#0000ff"}}`, 200),
      409,
      "not_owned",
    )
  })
}

test "a variant of artwork that's in no pack has no price until a pack sells it" {
  with_moon_bought(() => {
    ann = buyer("ann")
    expect artist().post("/artwork", artwork_json("comet", 3000, included: 1)).status() == 201
    expect is_refused(ask(ann, "comet", "#112233"), 409, "not_on_sale")
    expect ann.get("/buyers/ann/artwork/comet/variants").body == `{"colors":[],"included_left":0}`

    expect artist().post("/packs", pack_json("comet-pack", 1000, ["comet"])).status() == 201
    answer = ask(ann, "comet", "#112233")
    expect answer.json_at("quote.lines") == "[{line_json(pack_item("comet-pack"), 1000, 0, 1000)}]"
    expect answer.int_at("quote.due_cents") == 1000
  })
}

test "when three colors race for two variants, two are granted" {
  with_server(() => {
    sell_sky()
    ann = buyer("ann")
    expect order("o1", `{"pack":"night"}`, 3000).status() == 201
    answers = simulate(only: [], () => tasks.map_index(3, i => gets(ann, "moon", "#00000{i}")))
    expect answers.count(granted => granted) == 2
  })
}

test "a key that's being replaced uses up a variant only if its request is granted" {
  with_server(() => {
    sell_sky()
    ann = buyer("ann")
    expect order("o1", `{"pack":"night"}`, 3000).status() == 201
    (_, asked) =
      simulate(only: [], () => tasks.all(() => buyer("ann"), () => ask(ann, "moon", "#ff0000")))

    left = shop().get("/buyers/ann/artwork/moon/variants").int_at("included_left")
    expect (asked.status(), left) is (200, 1) | (401, 2)
  })
}

test "a color that was granted outlasts a power loss" {
  with_server(() => {
    sell_sky()
    ann = buyer("ann")
    expect order("o1", `{"pack":"night"}`, 3000).status() == 201
    for color in ["#ff0000", "#00ff00"] { expect gets(ann, "moon", color) }

    power_loss()
    start([])
    expect not gets(ann, "moon", "#0000ff") and gets(ann, "moon", "#00ff00")
  })
}
