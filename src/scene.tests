// Helpers for the tests that run the real server on a simulated network, disk and clock.
import json
import server/scenarios { Reply, TestClient, as_user }
import ./main

const artist_token = "the-artists-token-0123456789"
const shop_token = "the-shops-token-0123456789"

// The server's clock starts on 2027-03-01.
pub fn with_server(scene: fn()) {
  scenarios.run(
    main.main,
    settings: ["ARTIST_TOKENS=mira:{artist_token}", "SHOP_TOKENS=till:{shop_token}"],
    scene,
  )
}

pub fn artist() -> TestClient {
  as_user("artist").with_header("authorization", "Bearer {artist_token}")
}

pub fn shop() -> TestClient {
  as_user("shop").with_header("authorization", "Bearer {shop_token}")
}

// Has the shop issue a new key for this buyer.
pub fn buyer(id: Str) -> TestClient {
  as_user(id).with_login(shop().post("/buyers/{id}/key", ""), token_at: "key")
}

pub fn is_refused(reply: Reply, status: Int, code: Str) -> Bool {
  reply.status() == status and reply.text_at("error") == code
}

// Another variant costs $2.
pub fn artwork_json(
  id: Str,
  worth_cents: Int = 1000,
  renewal_cents: Int = 500,
  included: Int = 2,
) -> Text {
  json.object()
    .put("id", id)
    .put("title", "Artwork")
    .put("kind", "theme")
    .put("worth_cents", worth_cents)
    .put("included_variants", included)
    .put("renewal_cents", renewal_cents)
    .put("variant_cents", 200)
    .finish()
}

pub fn listing(id: Str, price_cents: Int) -> json.Writer {
  json.object().put("id", id).put("title", "Pack").put("price_cents", price_cents)
}

pub fn pack_json(id: Str, price_cents: Int, artwork: List<Text>) -> Text {
  listing(id, price_cents).put("artwork", artwork).finish()
}

// Adds a pack of new artwork, whose pieces are all worth the same.
pub fn sell_pack(id: Str, price_cents: Int, artwork: List<Text>) {
  for artwork_id in artwork {
    expect artist().post("/artwork", artwork_json(artwork_id)).status() == 201
  }

  expect artist().post("/packs", pack_json(id, price_cents, artwork)).status() == 201
}

pub fn reprice(pack: Str, price_cents: Int) {
  body = json.object().put("price_cents", price_cents).finish()
  expect artist().put("/packs/{pack}/price", body).status() == 204
}

pub fn merge_packs(id: Str, price_cents: Int, packs: List<Text>) -> Reply {
  artist().post("/merges", listing(id, price_cents).put("packs", packs).finish())
}

pub fn bundle_packs(id: Str, price_cents: Int, packs: List<Text>) -> Reply {
  artist().post("/bundles", listing(id, price_cents).put("packs", packs).finish())
}

// Each new pack is a `pack_json`.
pub fn split_pack(id: Str, into: List<Text>) -> Reply {
  artist().post("/splits", json.object().put("pack", id).raw_list("into", into).finish())
}

fn release_json(id: Str, date: Str) -> Text {
  json.object().put("id", id).put("released_on", date).finish()
}

pub fn publish(pack: Str, id: Str, date: Str) -> Reply {
  artist().post("/packs/{pack}/releases", release_json(id, date))
}

pub fn repair(release: Str, id: Str, date: Str) -> Reply {
  artist().post("/releases/{release}/repairs", release_json(id, date))
}

pub fn correct_release_date(release: Str, date: Str) -> Reply {
  artist().put("/releases/{release}/date", json.object().put("released_on", date).finish())
}

// These two make an order's `item`.
pub fn pack_item(pack: Str) -> Text { json.object().put("pack", pack).finish() }

pub fn part_item(pack: Str, artwork: List<Text>) -> Text {
  json.object().object("part", json.object().put("pack", pack).put("artwork", artwork)).finish()
}

// `item` is JSON, as in {"pack":"night"}. The credit and the date are only sent if they're given.
pub fn order_json(id: Str, item: Str, paid: Int, credit: Int? = none, on: Str? = none) -> Text {
  var report = json.object().put("id", id).raw("item", item).put("paid_cents", paid)
  if credit is some(cents) { report = report.put("credit_cents", cents) }
  if on is some(date) { report = report.put("purchased_on", date) }
  report.finish()
}

// The shop reports an order. It's Ann's unless another buyer is named.
pub fn order(
  id: Str,
  item: Str,
  paid: Int,
  credit: Int? = none,
  on: Str? = none,
  of: Str = "ann",
) -> Reply {
  shop().post("/buyers/{of}/orders", order_json(id, item, paid, credit, on))
}

pub fn refund(id: Str, of: Str = "ann") -> Reply {
  shop().post("/buyers/{of}/orders/{id}/refund", "")
}

// Three packs of $30 each, and bundles of them.
pub fn sell_sky() {
  sell_pack("night", 3000, ["dusk", "moon"])
  sell_pack("day", 3000, ["sun"])
  sell_pack("storm", 3000, ["rain"])
  expect bundle_packs("night-day", 5000, ["night", "day"]).status() == 201
  expect bundle_packs("night-storm", 5000, ["night", "storm"]).status() == 201
  expect bundle_packs("all", 7000, ["night", "day", "storm"]).status() == 201
}

// Ann bought moon-pack, and its updates lapsed years before the release moon-2. It costs $30, as
// sun-pack does, and their bundle is sky.
pub fn with_lapsed_moon(scene: fn()) {
  with_server(() => {
    sell_pack("moon-pack", 3000, ["moon"])
    sell_pack("sun-pack", 3000, ["sun"])
    expect bundle_packs("sky", 5000, ["moon-pack", "sun-pack"]).status() == 201
    expect publish("moon-pack", "moon-2", "2026-12-01").status() == 201
    expect order("o1", `{"pack":"moon-pack"}`, 3000, on: "2020-01-10").status() == 201
    scene()
  })
}

// p3 had a, b and c, and grew by merges into p4 with d, and p5 with e. Those are each worth $10.
// f-pack has f, which is worth $25, and `all` is the bundle of both. A renewal costs $3.
pub fn with_grown_pack(scene: fn()) {
  with_server(() => {
    for id in ["a", "b", "c", "d", "e", "f"] {
      body = artwork_json(id, if id == "f" { 2500 } else { 1000 }, renewal_cents: 300, included: 1)
      expect artist().post("/artwork", body).status() == 201
    }

    for body in [
      pack_json("p3", 3000, ["a", "b", "c"]),
      pack_json("d-pack", 1000, ["d"]),
      pack_json("e-pack", 1000, ["e"]),
      pack_json("f-pack", 3000, ["f"]),
    ] {
      expect artist().post("/packs", body).status() == 201
    }

    expect merge_packs("p4", 4000, ["p3", "d-pack"]).status() == 201
    expect merge_packs("p5", 5000, ["p4", "e-pack"]).status() == 201
    expect bundle_packs("all", 7000, ["p5", "f-pack"]).status() == 201
    expect publish("p5", "r5", "2026-12-01").status() == 201
    expect publish("f-pack", "rf", "2026-12-01").status() == 201
    scene()
  })
}

// Adds a piece, and a pack of just that for $30, which is named as in moon-pack.
pub fn sell_alone(id: Str, worth_cents: Int, included: Int) {
  expect artist().post("/artwork", artwork_json(id, worth_cents, included: included)).status()
    == 201
  expect artist().post("/packs", pack_json("{id}-pack", 3000, [id])).status() == 201
}

// moon, sun and star are each worth $30, have `included` variants and are sold alone. sky bundles
// the first two for $50, and `all` the three for $70. Ann's order 1 is moon-pack.
pub fn with_moon_bought(included: Int = 1, scene: fn()) {
  with_server(() => {
    for id in ["moon", "sun", "star"] { sell_alone(id, 3000, included) }
    expect bundle_packs("sky", 5000, ["moon-pack", "sun-pack"]).status() == 201
    expect bundle_packs("all", 7000, ["moon-pack", "sun-pack", "star-pack"]).status() == 201
    expect order("1", `{"pack":"moon-pack"}`, 3000).status() == 201
    scene()
  })
}

// Ann's artwork, as in "a b c".
pub fn owned() -> Text {
  ann = shop().get("/buyers/ann")
  List.filled_by(ann.int_at("artwork.size"), at => ann.text_at("artwork.{at}.id")).join(" ")
}

pub fn is_granted(ann: TestClient, release: Str) -> Bool {
  ann.get("/buyers/ann/releases/{release}").json_at("granted") == "true"
}
