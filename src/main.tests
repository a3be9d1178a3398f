// Tests of the whole server, which find each route by themselves.
import json
import tasks
import server/access_test { Customer }
import server/request_search
import server/scenarios { anonymous, served_routes, stored_rows }
import server/two_worlds
import ./scene {
  artist, artwork_json, bundle_packs, buyer, is_refused, listing, order, order_json, pack_item,
  pack_json, part_item, publish, refund, sell_pack, shop, split_pack, with_moon_bought, with_server,
}

with scenarios

fn with_catalog(steps: fn()) {
  with_server(() => {
    sell_pack("night", 3000, ["dusk", "moon"])
    sell_pack("day", 2000, ["sun"])
    expect bundle_packs("all", 4000, ["night", "day"]).status() == 201
    expect publish("night", "night-1", "2027-01-01").status() == 201
    expect publish("day", "day-1", "2027-01-01").status() == 201
    steps()
  })
}

fn set_up_buyer(name: Str) -> Customer {
  sell_pack("{name}-1", 600, ["{name}-left"])
  sell_pack("{name}-2", 600, ["{name}-right"])
  expect publish("{name}-1", "{name}-release", "2027-01-01").status() == 201

  client = buyer(name)
  expect order("{name}-order", pack_item("{name}-1"), 600, of: name).status() == 201
  expect order("{name}-night", `{"pack":"night"}`, 3000, of: name).status() == 201
  expect order("{name}-renewal", `{"renewal":["dusk","moon"]}`, 1000, of: name).status() == 201
  expect order("{name}-upgrade", `{"pack":"all"}`, 1000, credit: 3000, of: name).status() == 201

  expect client.get("/buyers/{name}/releases/{name}-release").status() == 200
  variant = json.object().put("artwork", "{name}-left").put("color", "#1a2b3c").finish()
  expect client.post("/buyers/{name}/variants", variant).status() == 200
  expect client.get("/buyers/{name}/packs/{name}-2/price").status() == 200

  // The tests only try a route that they can make work, so this shows them a refund and a split.
  expect order("{name}-returned", `{"pack":"day"}`, 2000, of: name).status() == 201
  expect shop().post("/buyers/{name}/orders/{name}-returned/refund", `{}`).status() == 200
  sell_pack("{name}-pair", 1000, ["{name}-up", "{name}-down"])
  into = [pack_json("{name}-3", 600, ["{name}-up"]), pack_json("{name}-4", 600, ["{name}-down"])]
  expect split_pack("{name}-pair", into).status() == 201

  sell_pack("{name}-duo", 1000, ["{name}-first", "{name}-second"])
  part = part_item("{name}-duo", ["{name}-first"])
  expect order("{name}-part", part, 500, of: name).status() == 201
  expect client.get("/buyers/{name}/packs/{name}-duo/part").status() == 200
  Customer {
    people: [client],
    staff: [artist(), shop()],
    staff_only: [
      "POST PUT DELETE /artwork/*",
      "POST PUT DELETE /packs/*",
      "POST /merges",
      "POST /splits",
      "POST DELETE /bundles/*",
      "POST PUT /releases/*",
      "POST /buyers/:buyer/key",
      "POST /buyers/:buyer/orders/*",
    ],
  }
}

test "each route keeps buyers apart" {
  set_time_limit(5m)
  access_test.run(with_catalog, set_up_buyer, [
    :shared("/artwork/*"),
    :shared("/packs/*"),
    :shared("/releases/*"),
    // The catalog is public, and the answer comes from the asker's own account.
    :shared_input("GET /buyers/:buyer/releases/:id", "id"),
    :shared_input("GET /buyers/:buyer/packs/*", "id"),
    :shared_input("GET /buyers/:buyer/artwork/:id/variants", "id"),
    :shared_input("POST /buyers/:buyer/variants", "artwork"),
  ])
}

test "no sequence of requests breaks a rule" (seed: request_search.Seed) {
  set_time_limit(120s)
  request_search.run(with_catalog, seed, set_up_buyer)
}

test "a buyer can't read another's quotes, or send a report" {
  with_catalog(() => {
    bo = buyer("bo")
    for path in [
      "packs/all/price", "packs/all/part", "packs/all/renewal", "releases/day-1",
      "artwork/sun/variants",
    ] {
      expect is_refused(bo.get("/buyers/ann/{path}"), 403, "not_your_account")
    }

    expect bo.post("/buyers/bo/orders", order_json("o1", `{"pack":"all"}`, 0)).status() == 403
  })
}

type Secret = purchase | refund | color

test "no other buyer or stranger can tell what Ann has bought, returned or chosen" {
  set_time_limit(5m)
  secret = each(Secret.all)
  two_worlds.run(with_catalog, worlds => {
    (ann, bo) = (buyer("ann"), buyer("bo"))
    red = `{"artwork":"moon","color":"#ff0000"}`
    if secret is not :purchase { expect order("o1", `{"pack":"night"}`, 3000).status() == 201 }
    _ = worlds.secretly(owner: ann, outsiders: [bo, anonymous()], () => match secret {
      :purchase => order("o1", `{"pack":"night"}`, 3000)
      :refund => refund("o1")
      :color => ann.post("/buyers/ann/variants", red)
    })

    for name in ["ann", "bo"] {
      _ = bo.post("/buyers/{name}/variants", red)
      paths = [
        "", "/packs/all/price", "/packs/all/part", "/packs/all/renewal", "/releases/night-1",
        "/artwork/moon/variants",
      ]
      worlds.also_get(paths.map(path => "/buyers/{name}{path}"))
    }
  })
}

test "neither the shop nor a buyer can change the catalog" {
  with_catalog(() => {
    posts = [
      "/artwork", "/packs", "/merges", "/splits", "/bundles", "/packs/day/releases",
      "/releases/day-1/repairs",
    ]
    for client in [shop(), buyer("ann")] {
      for path in posts { expect client.post(path, "\{}").status() == 403 }
      for path in ["/artwork/sun/prices", "/packs/day/price", "/releases/day-1/date"] {
        expect client.put(path, "\{}").status() == 403
      }

      expect client.delete("/bundles/all").status() == 403
    }
  })
}

// A method, a path and a body for each route but a GET. After `with_catalog`, each works in turn.
fn every_change() -> List<(Text, Text, Text)> {
  into = [pack_json("evening", 1, ["dusk"]), pack_json("midnight", 1, ["moon"])]
  [
    ("POST", "/artwork", artwork_json("rain")),
    ("PUT", "/artwork/rain/prices", `{"renewal_cents":1,"variant_cents":1}`),
    ("POST", "/packs", pack_json("storm", 1, ["rain"])),
    ("PUT", "/packs/storm/price", `{"price_cents":2}`),
    ("POST", "/packs/storm/releases", `{"id":"storm-1"}`),
    ("POST", "/releases/storm-1/repairs", `{"id":"storm-1.1"}`),
    ("PUT", "/releases/storm-1/date", `{"released_on":"2027-01-01"}`),
    ("POST", "/bundles", listing("both", 1).put("packs", ["day", "storm"]).finish()),
    ("DELETE", "/bundles/both", ""),
    ("POST", "/merges", listing("weather", 1).put("packs", ["day", "storm"]).finish()),
    ("POST", "/splits", json.object().put("pack", "night").raw_list("into", into).finish()),
    ("POST", "/buyers/ann/orders", order_json("o1", `{"pack":"all"}`, 1)),
    ("POST", "/buyers/ann/variants", `{"artwork":"moon","color":"#ff0000"}`),
    ("POST", "/buyers/ann/key", `{}`),
    ("POST", "/buyers/ann/orders/o1/refund", `{}`),
  ]
}

test "no POST or PUT acts on a body that has a field that it doesn't know" {
  with_catalog(() => {
    for (method, path, body) in every_change() {
      if method == "DELETE" { continue }
      with_extra = if body == `{}` { `{"extra":1}` } else { `{"extra":1,` + body[1..] }
      expect (path, artist().call(method, path, with_extra).status()) == (path, 400)
      expect 200 <= artist().call(method, path, body).status() < 300
    }
  })
}

// This runs many times, with a crash, a power loss or a disk's fault at each write and sync in
// turn.
test "whatever fails, an acknowledged report is kept, and a retry counts once" {
  set_time_limit(120s)
  with_catalog(() => {
    expect order("o1", `{"pack":"night"}`, 3000).status() == 201
    expect order("o2", `{"renewal":["moon"]}`, 500).status() == 201
    (upgraded, refunded) = simulate(
      () => tasks.all(() => order("o3", `{"pack":"all"}`, 1000, credit: 3000), () => refund("o2"))
    )

    saved = shop().get("/buyers/ann")
    if upgraded.end is :status(201) { expect saved.int_at("artwork.size") == 3 }
    if refunded.end is :status(200) { expect saved.text_at("orders.1.status") == "refunded" }

    was_saved = saved.int_at("orders.size") == 3
    expect order("o3", `{"pack":"all"}`, 1000, credit: 3000).status()
      == if was_saved { 200 } else { 201 }
    expect refund("o2").status() == 200
    ann = shop().get("/buyers/ann")
    expect ann.int_at("orders.size") == 3
    expect ann.text_at("artwork.1.updates_through") == "2028-03-01"
  })
}

// ## Queries

fn is_bad_request(reply: scenarios.Reply) -> Bool { is_refused(reply, 400, "bad_request") }

test "a refund with an amount in its query is refused, and isn't taken for a whole one" {
  with_moon_bought(() => {
    for query in ["amount_cents=100", "note=x"] {
      for body in ["", `{}`] {
        expect is_bad_request(shop().post("/buyers/ann/orders/1/refund?{query}", body))
      }
    }

    expect shop().get("/buyers/ann").text_at("orders.0.status") == "standing"
    expect refund("1").body == `{"voided_orders":[],"idle_orders":[]}`
  })
}

test "an upgrade with its credit in the query is refused, and isn't saved without it" {
  with_moon_bought(() => {
    report = order_json("2", `{"pack":"sky"}`, 2000)
    expect is_bad_request(shop().post("/buyers/ann/orders?credit_cents=3000", report))
    expect shop().get("/buyers/ann").int_at("orders.size") == 1
    expect order("2", `{"pack":"sky"}`, 2000, credit: 3000).status() == 201
  })
}

test "a query stops a release, a withdrawal or a new key, but not a GET" {
  with_moon_bought(() => {
    ann = buyer("ann")
    releases = "/packs/moon-pack/releases"
    expect is_bad_request(artist().post("{releases}?released_on=2025-01-01", `{"id":"m1"}`))
    expect anonymous().get(releases).int_at("releases.size") == 0

    expect is_bad_request(artist().delete("/bundles/sky?x=1"))
    expect anonymous().get("/packs/sky").json_at("is_on_sale") == "true"

    expect is_bad_request(shop().post("/buyers/ann/key?x=1", ""))
    expect ann.get("/buyers/ann?x=1").status() == 200
    expect anonymous().get("/packs?limit=1").int_at("packs.size") == 1
  })
}

// These also make queries that name nothing, or can't be decoded.
const query_pieces: List<Text> = ["x", "limit", "1", "=", "&", "?", ";", "+", "/", "%20", "%"]

type QueryPiece = Int where 0 <= it < query_pieces.size

test "no route but a GET acts on any query, and a bare ? is none" (
  first: QueryPiece,
  rest: [QueryPiece?; 3],
) {
  set_time_limit(120s)
  query =
    query_pieces[first] + rest.map(piece => piece.map(at => query_pieces[at]) else "").join("")
  with_catalog(() => {
    expect every_change().size == served_routes().count(((method, _)) => method != "GET")
    for (method, path, body) in every_change() {
      saved = stored_rows()
      expect (path, is_bad_request(artist().call(method, "{path}?{query}", body))) == (path, true)
      expect stored_rows() == saved
      expect 200 <= artist().call(method, "{path}?", body).status() < 300
      expect stored_rows() != saved
    }
  })
}
