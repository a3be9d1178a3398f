import tasks
import server/scenarios { anonymous, kill, start }
import ./scene {
  artist, artwork_json, bundle_packs, buyer, correct_release_date, is_granted, is_refused,
  merge_packs, order, pack_json, part_item, publish, refund, repair, sell_alone, sell_pack, shop,
  split_pack, with_moon_bought, with_server,
}

with scenarios

test "the artist adds artwork, whose id is then taken, even after a crash" {
  with_server(() => {
    expect anonymous().post("/artwork", artwork_json("dusk")).status() == 401
    added = artist().post("/artwork", artwork_json("dusk"))
    expect added.status() == 201 and added.body == artwork_json("dusk")

    kill()
    start([])
    expect is_refused(artist().post("/artwork", artwork_json("dusk")), 409, "id_taken")
  })
}

test "artwork needs an id that fits in a path, and some worth" {
  with_server(() => {
    for id in ["", "..", "a/b", "a:b", "é"] {
      expect artist().post("/artwork", artwork_json(id)).status() == 400
    }

    expect artist().post("/artwork", artwork_json("dusk", worth_cents: 0)).status() == 400
  })
}

test "a pack has known artwork that no other pack has" {
  with_server(() => {
    sell_pack("night", 3000, ["dusk", "moon"])
    expect anonymous().get("/packs/night").json_at("artwork") == `["dusk","moon"]`

    expect artist().post("/artwork", artwork_json("sun")).status() == 201
    expect is_refused(artist().post("/packs", pack_json("night", 1, ["sun"])), 409, "id_taken")
    expect is_refused(
      artist().post("/packs", pack_json("day", 1, ["sun", "moon"])),
      409,
      "already_packed",
    )
    expect is_refused(artist().post("/packs", pack_json("day", 1, ["fog"])), 404, "no_such_artwork")
    expect artist().post("/packs", pack_json("day", 1, [])).status() == 400
    expect artist().post("/packs", pack_json("day", -1, ["sun"])).status() == 400
    expect is_refused(anonymous().get("/packs/day"), 404, "no_such_pack")
  })
}

test "packs are listed a page at a time" {
  with_server(() => {
    sell_pack("night", 3000, ["moon"])
    sell_pack("day", 3000, ["sun"])
    first = anonymous().get("/packs?limit=1")
    expect first.int_at("packs.size") == 1 and first.text_at("packs.0.id") == "day"
    expect anonymous().get("/packs?from={first.text_at("next")}").text_at("packs.0.id") == "night"
  })
}

test "the artist changes prices" {
  with_server(() => {
    sell_pack("night", 3000, ["moon"])
    expect artist().put("/packs/night/price", `{"price_cents":2500}`).status() == 204
    expect anonymous().get("/packs/night").int_at("price_cents") == 2500

    prices = `{"renewal_cents":600,"variant_cents":50}`
    expect artist().put("/artwork/moon/prices", prices).status() == 204
    moon = anonymous().get("/artwork/moon")
    expect moon.int_at("renewal_cents") == 600 and moon.int_at("variant_cents") == 50
    expect artist().put("/artwork/fog/prices", prices).status() == 404
  })
}

fn is_on_sale(id: Str) -> Bool {
  anonymous().get("/packs/{id}").json_at("is_on_sale") == "true"
}

test "a merge replaces its packs with one that has all of their artwork" {
  with_server(() => {
    sell_pack("night", 3000, ["dusk", "moon"])
    sell_pack("day", 2000, ["sun"])
    expect merge_packs("sky", 4000, ["night", "night"]).status() == 400
    expect is_refused(merge_packs("day", 4000, ["night", "day"]), 409, "id_taken")
    expect is_on_sale("night") and is_on_sale("day")

    sky = merge_packs("sky", 4000, ["night", "day"])
    expect sky.json_at("artwork") == `["dusk","moon","sun"]`
    expect sky.text_at("origin") == "merge" and sky.json_at("made_from") == `["night","day"]`
    expect is_on_sale("sky") and not is_on_sale("night") and not is_on_sale("day")
    expect is_refused(merge_packs("again", 4000, ["sky", "day"]), 409, "not_on_sale")
  })
}

test "a split puts each piece of artwork in exactly one new pack" {
  with_server(() => {
    sell_pack("sky", 4000, ["dusk", "moon", "sun"])
    day = pack_json("day", 2000, ["sun"])
    wrong_artwork: List<List<Text>> = [["dusk"], ["dusk", "moon", "sun"], ["dusk", "moon", "fog"]]
    for wrong in wrong_artwork {
      expect is_refused(split_pack("sky", [day, pack_json("night", 3000, wrong)]), 409, "bad_split")
    }

    expect is_refused(
      split_pack("sky", [day, pack_json("day", 1, ["dusk", "moon"])]),
      409,
      "id_taken",
    )
    made = split_pack("sky", [day, pack_json("night", 3000, ["dusk", "moon"])])
    expect made.status() == 201 and made.json_at("packs.1.made_from") == `["sky"]`
    expect is_on_sale("day") and is_on_sale("night") and not is_on_sale("sky")
  })
}

test "a bundle is sold beside its packs, outlasts their merge, and can be withdrawn" {
  with_server(() => {
    sell_pack("night", 3000, ["moon"])
    sell_pack("day", 2000, ["sun"])
    expect bundle_packs("all", 4000, ["night", "day"]).json_at("artwork") == `["moon","sun"]`
    expect is_refused(merge_packs("sky", 4000, ["all", "day"]), 409, "is_a_bundle")
    expect merge_packs("sky", 4500, ["night", "day"]).status() == 201
    expect is_on_sale("all")

    expect is_refused(artist().delete("/bundles/sky"), 409, "not_a_bundle")
    expect artist().delete("/bundles/all").status() == 204
    expect not is_on_sale("all")
  })
}

test "a release is dated today or earlier" {
  with_server(() => {
    sell_pack("night", 3000, ["moon"])
    expect artist().post("/packs/night/releases", `{"id":"v2"}`).text_at("released_on")
      == "2027-03-01"
    expect publish("night", "v1", "2020-02-29").status() == 201
    expect is_refused(publish("night", "v3", "2027-03-02"), 400, "future_date")
    expect is_refused(publish("night", "v1", "2027-03-01"), 409, "id_taken")
    expect is_refused(publish("day", "v3", "2027-03-01"), 404, "no_such_pack")
    expect anonymous().get("/packs/night/releases").int_at("releases.size") == 2
  })
}

test "a pack's releases are listed by id, a page at a time" {
  with_moon_bought(() => {
    for id in ["v1", "v2", "v10"] {
      expect publish("moon-pack", id, "2026-12-01").status() == 201
    }

    path = "/packs/moon-pack/releases"
    first = anonymous().get("{path}?limit=2")
    expect first.int_at("releases.size") == 2
    expect first.text_at("releases.0.id") == "v1" and first.text_at("releases.1.id") == "v10"

    last = anonymous().get("{path}?from={first.text_at("next")}")
    expect last.int_at("releases.size") == 1 and last.text_at("releases.0.id") == "v2"
    expect not last.body.contains(`"next"`)

    for limit in [0, 201] {
      expect anonymous().get("{path}?limit={limit}").status() == 400
    }

    expect is_refused(anonymous().get("/packs/fog/releases"), 404, "no_such_pack")
  })
}

test "a repair, even of a repair, counts as the first release" {
  with_server(() => {
    sell_pack("night", 3000, ["moon"])
    expect publish("night", "v1", "2025-05-05").status() == 201
    expect is_refused(repair("v1", "v1.1", "2025-05-04"), 409, "repair_too_early")
    expect is_refused(repair("v1", "v1.1", "2027-03-02"), 400, "future_date")
    expect is_refused(repair("v1", "v1", "2026-01-01"), 409, "id_taken")
    expect repair("v1", "v1.1", "2026-01-01").status() == 201
    expect repair("v1.1", "v1.2", "2027-01-01").status() == 201

    latest = anonymous().get("/releases/v1.2")
    expect latest.text_at("pack") == "night" and latest.text_at("repairs") == "v1.1"
    expect latest.text_at("counts_as_of") == "2025-05-05"
  })
}

// ## Correcting a date

const v2_and_repairs: List<Text> = ["v2", "v2.1", "v2.2"]
const first_dates = "2026-03-01 2026-06-01 2026-07-01 2026-09-01"

// Ann's updates ended on 2025-03-10, and Bo's on 2027-02-01.
fn with_moon_history(scene: fn()) {
  with_server(() => {
    sell_pack("moon-pack", 3000, ["moon"])
    expect publish("moon-pack", "v2", "2026-03-01").status() == 201
    expect publish("moon-pack", "v3", "2026-09-01").status() == 201
    expect repair("v2", "v2.1", "2026-06-01").status() == 201
    expect repair("v2.1", "v2.2", "2026-07-01").status() == 201
    expect order("o1", `{"pack":"moon-pack"}`, 3000, on: "2024-03-10").status() == 201
    expect order("o1", `{"pack":"moon-pack"}`, 3000, on: "2026-02-01", of: "bo").status() == 201
    scene()
  })
}

// The dates of v2, v2.1, v2.2 and v3, which have to be the same in the pack's list as by
// themselves.
fn dates() -> Text {
  listed = anonymous().get("/packs/moon-pack/releases")
  List
    .filled_by(listed.int_at("releases.size"), at => {
      shown = anonymous().get("/releases/{listed.text_at("releases.{at}.id")}")
      expect shown.body == listed.json_at("releases.{at}")
      shown.text_at("released_on")
    })
    .join(" ")
}

// Returns none if the release is granted.
fn due(name: Str, release: Str) -> Int? {
  answer = shop().get("/buyers/{name}/releases/{release}")
  if answer.json_at("granted") == "true" { none } else { answer.int_at("quote.due_cents") }
}

test "an earlier date grants a release and its repairs, and changes nothing else" {
  with_moon_history(() => {
    account = shop().get("/buyers/ann").body
    for id in v2_and_repairs { expect due("ann", id) == 500 }
    corrected = correct_release_date("v2", "2025-03-10")
    expect corrected.status() == 200

    for restarts in [false, true] {
      if restarts {
        kill()
        start([])
      }

      expect anonymous().get("/releases/v2").body == corrected.body
      for id in v2_and_repairs { expect due("ann", id) is none }
      expect due("ann", "v3") == 500
      expect dates() == "2025-03-10 2026-06-01 2026-07-01 2026-09-01"
      expect shop().get("/buyers/ann").body == account
    }
  })
}

test "a date can be corrected again, and counts for a repair that's added later" {
  with_moon_history(() => {
    expect correct_release_date("v2", "2025-03-11").status() == 200
    expect due("ann", "v2") == 500

    (first, again) =
      (correct_release_date("v2", "2025-03-01"), correct_release_date("v2", "2025-03-01"))
    expect first.status() == 200 and again.status() == 200 and again.body == first.body
    expect due("ann", "v2") is none
    expect repair("v2", "v2.3", "2027-01-01").status() == 201
    expect due("ann", "v2.3") is none
  })
}

test "a release can be moved up to the day of its repair, and no later" {
  with_moon_history(() => {
    expect correct_release_date("v2", "2026-06-01").status() == 200
    expect is_refused(correct_release_date("v2", "2026-06-02"), 409, "repair_too_early")
    expect dates() == "2026-06-01 2026-06-01 2026-07-01 2026-09-01"
    for id in v2_and_repairs { expect due("bo", id) is none and due("ann", id) == 500 }
  })
}

test "a repair's date stays between what it repairs and its own repair" {
  with_moon_history(() => {
    for date in ["2026-02-28", "2026-07-02"] {
      expect is_refused(correct_release_date("v2.1", date), 409, "repair_too_early")
    }

    expect dates() == first_dates
    expect correct_release_date("v2.1", "2026-03-01").status() == 200
    expect dates() == "2026-03-01 2026-03-01 2026-07-01 2026-09-01"
    expect due("bo", "v2.1") is none and due("ann", "v2.1") == 500
  })
}

test "a release of a pack that's off sale can be corrected" {
  with_moon_history(() => {
    sell_pack("sun-pack", 3000, ["sun"])
    expect merge_packs("sky", 5000, ["moon-pack", "sun-pack"]).status() == 201
    expect correct_release_date("v3", "2020-01-01").status() == 200
    expect due("ann", "v3") is none and due("ann", "v2") == 500
    expect due("cy", "v3") == 5000
  })
}

test "a correction needs the artist, a known release and a day that has come" {
  with_moon_history(() => {
    body = `{"released_on":"2025-03-01"}`
    for client in [shop(), buyer("ann")] {
      expect client.put("/releases/v3/date", body).status() == 403
    }

    expect anonymous().put("/releases/v3/date", body).status() == 401
    expect is_refused(correct_release_date("v9", "2025-03-01"), 404, "no_such_release")
    for wrong in [`{}`, `{"released_on":null}`, `{"released_on":"2025-02-29"}`] {
      expect artist().put("/releases/v3/date", wrong).status() == 400
    }

    for id in ["v2", "v2.2", "v3", "v9"] {
      expect is_refused(correct_release_date(id, "2027-03-02"), 400, "future_date")
    }

    expect dates() == first_dates
    expect correct_release_date("v3", "2027-03-01").status() == 200
  })
}

test "a later date takes a release and its repairs from nobody who had them" {
  with_moon_history(() => {
    expect order("o1", `{"pack":"moon-pack"}`, 3000, on: "2025-03-01", of: "di").status() == 201
    expect due("di", "v2") is none
    corrected = correct_release_date("v2", "2026-05-01")
    expect corrected.text_at("released_on") == "2026-05-01"
    expect corrected.text_at("counts_as_of") == "2026-03-01"
    expect is_refused(repair("v2", "v2.3", "2026-04-30"), 409, "repair_too_early")
    expect repair("v2", "v2.3", "2026-05-01").status() == 201

    // Ed bought on the same day as Di, and loses nothing by being reported late.
    expect order("o1", `{"pack":"moon-pack"}`, 3000, on: "2025-03-01", of: "ed").status() == 201
    for id in v2_and_repairs + ["v2.3"] {
      expect due("di", id) is none and due("ed", id) is none and due("ann", id) == 500
    }

    // Ann keeps what one correction gave her when another undoes it, until she has a refund.
    for date in ["2025-03-10", "2026-05-01"] {
      expect correct_release_date("v2", date).status() == 200
    }

    for id in v2_and_repairs + ["v2.3"] { expect due("ann", id) is none }
    expect refund("o1").status() == 200
    expect due("ann", "v2") == 3000
  })
}

test "whatever fails, a correction reaches all of the repairs or none, even one that it races" {
  set_time_limit(120s)
  with_moon_history(() => {
    (corrected, added) = simulate(() => {
      tasks.all(
        () => correct_release_date("v2", "2025-03-10"),
        () => repair("v2.2", "v2.3", "2027-01-01"),
      )
    })

    was_saved = anonymous().get("/releases/v2").text_at("released_on") == "2025-03-10"
    if corrected.end is :status(200) { expect was_saved }
    if added.end is not :status(201) { _ = repair("v2.2", "v2.3", "2027-01-01") }
    for id in v2_and_repairs + ["v2.3"] { expect (due("ann", id) is none) == was_saved }
  })
}

test "of two corrections at once that would put a repair too early, just one is made" {
  with_moon_history(() => {
    (release, repaired) = tasks.all(
      () => correct_release_date("v2", "2026-05-01"),
      () => correct_release_date("v2.1", "2026-04-01"),
    )
    expect [release.status(), repaired.status()].sorted() == [200, 409]
  })
}

// ## Correcting a worth

// comet's worth was mistyped as 30 cents. duo bundles it with Ann's moon for $50, and c1 is its
// release.
fn with_mistyped_comet(scene: fn()) {
  with_moon_bought(() => {
    sell_alone("comet", 30, included: 0)
    expect bundle_packs("duo", 5000, ["moon-pack", "comet-pack"]).status() == 201
    expect publish("comet-pack", "c1", "2026-12-01").status() == 201
    scene()
  })
}

const right_worth = `{"renewal_cents":500,"variant_cents":200,"worth_cents":3000}`

fn correct_comets_worth() {
  expect artist().put("/artwork/comet/prices", right_worth).status() == 204
}

fn price_of_sky(name: Str) -> Int {
  shop().get("/buyers/{name}/packs/sky/price").int_at("due_cents")
}

test "a corrected worth prices parts from then on, and an earlier quote can still be paid" {
  with_mistyped_comet(() => {
    expect shop().get("/buyers/ann/packs/duo/part").int_at("due_cents") == 50
    correct_comets_worth()

    for restarts in [false, true] {
      if restarts {
        kill()
        start([])
      }

      expect anonymous().get("/artwork/comet").int_at("worth_cents") == 3000
      expect shop().get("/buyers/ann/packs/duo/part").int_at("due_cents") == 2500
      expect shop().get("/buyers/ann/releases/c1").json_at("quote.lines")
        == `[{"item":{"pack":"duo"},"price_cents":5000,"credit_cents":3000,"due_cents":2000}]`
    }

    expect order("2", part_item("duo", ["comet"]), 50).status() == 201
    expect is_granted(shop(), "c1")
  })
}

test "a corrected worth shares the payments that are reported after it, whatever their dates" {
  with_mistyped_comet(() => {
    expect order("1", `{"pack":"duo"}`, 3030, of: "bo").status() == 201
    expect price_of_sky("bo") == 2000
    account = shop().get("/buyers/bo").body

    correct_comets_worth()
    expect order("1", `{"pack":"duo"}`, 3030, of: "bo").status() == 200
    expect price_of_sky("bo") == 2000
    expect shop().get("/buyers/bo").body == account

    expect order("1", `{"pack":"duo"}`, 3030, on: "2025-01-01", of: "cy").status() == 201
    expect price_of_sky("cy") == 3485
  })
}

test "a worth needs the artist, both prices and its usual limits, and stays if it's left out" {
  with_mistyped_comet(() => {
    path = "/artwork/comet/prices"
    for wrong in [
      `{"renewal_cents":600,"variant_cents":200,"worth_cents":0}`,
      `{"renewal_cents":600,"variant_cents":200,"worth_cents":100000001}`,
      `{"renewal_cents":600,"variant_cents":200,"worth_cents":null}`,
      `{"renewal_cents":600,"worth_cents":3000}`,
      `{"variant_cents":200,"worth_cents":3000}`,
      `{"worth_cents":3000}`,
    ] {
      expect artist().put(path, wrong).status() == 400
    }

    expect shop().put(path, right_worth).status() == 403
    expect is_refused(artist().put("/artwork/fog/prices", right_worth), 404, "no_such_artwork")
    expect anonymous().get("/artwork/comet").body == artwork_json("comet", 30, included: 0)

    expect artist().put(path, `{"renewal_cents":600,"variant_cents":200}`).status() == 204
    expect anonymous().get("/artwork/comet").body == artwork_json("comet", 30, 600, included: 0)
  })
}

// Returns a body that sets each amount of money in this one.
fn amounts_in(body: Str) -> Text {
  var amounts = json.object()
  for field in json.parse(body).root().entries() {
    if field.name.ends_with("_cents") { amounts = amounts.put(field.name, field.value.int()) }
  }

  amounts.finish()
}

// This finds the amounts by their names, so it covers any that artwork or a pack gains later.
test "whatever amounts were typed for artwork and its pack, they can be put right" (
  typed: Artwork,
  meant: Artwork,
  typed_price: Price,
  meant_price: Price,
) {
  set_time_limit(120s)
  with_server(() => {
    for (id, artwork, price) in [("typed", typed, typed_price), ("meant", meant, meant_price)] {
      body = json.encode(NamedArtwork { id: Id(id), artwork: Flat(artwork) })
      expect artist().post("/artwork", body).status() == 201
      expect artist().post("/packs", pack_json(id, price, [id])).status() == 201
    }

    for (kind, route) in [("artwork", "prices"), ("packs", "price")] {
      right = amounts_in(anonymous().get("/{kind}/meant").body)
      expect artist().put("/{kind}/typed/{route}", right).status() == 204
      expect amounts_in(anonymous().get("/{kind}/typed").body) == right
    }
  })
}

test "whatever fails, a payment that races a correction is shared by one worth or the other" {
  set_time_limit(120s)
  with_mistyped_comet(() => {
    (corrected, reported) = simulate(() => {
      tasks.all(
        () => artist().put("/artwork/comet/prices", right_worth),
        () => order("1", `{"pack":"duo"}`, 3030, of: "bo"),
      )
    })

    worth = anonymous().get("/artwork/comet").int_at("worth_cents")
    if corrected.end is :status(204) { expect worth == 3000 }
    if reported.end is not :status(201) { _ = order("1", `{"pack":"duo"}`, 3030, of: "bo") }
    price = price_of_sky("bo")
    expect price == 2000 or (price == 3485 and worth == 3000)
    correct_comets_worth()
    expect price_of_sky("bo") == price
  })
}
