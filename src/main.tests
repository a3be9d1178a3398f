// Tests of the whole server, which find each route by themselves.
import json
import server/access_test { Customer }
import server/request_search
import server/scenarios
import ./scene {
  artist, buyer, bundle_packs, order_json, pack_json, publish, sell_pack, shop, split_pack,
  with_server,
}

with scenarios

fn with_catalog(steps: fn()) {
  with_server(() => {
    sell_pack("night", 3000, ["dusk", "moon"])
    sell_pack("day", 2000, ["sun"])
    expect bundle_packs("all", 4000, ["night", "day"]).status() == 201
    expect publish("night", "night-1", "2027-01-01").status() == 201
    expect publish("day", "day-1", "2027-01-01").status() == 201
    steps()
  })
}

fn set_up_buyer(name: Str) -> Customer {
  // The test only tries a route that it can make work, so this shows it a split.
  sell_pack("{name}-pair", 1000, ["{name}-left", "{name}-right"])
  parts = [
    pack_json("{name}-1", 600, ["{name}-left"]),
    pack_json("{name}-2", 600, ["{name}-right"]),
  ]
  expect split_pack("{name}-pair", parts).status() == 201
  expect publish("{name}-pair", "{name}-release", "2027-01-01").status() == 201

  client = buyer(name)
  report = order_json("{name}-order", "\{\"pack\":\"{name}-1\"}", 600).finish()
  expect shop().post("/buyers/{name}/orders", report).status() == 201
  renewal = order_json("{name}-renewal", `{"renewal":["dusk","moon"]}`, 1000).finish()
  upgrade = order_json("{name}-upgrade", `{"pack":"all"}`, 1000).put("credit_cents", 3000).finish()
  for body in [order_json("{name}-night", `{"pack":"night"}`, 3000).finish(), renewal, upgrade] {
    expect shop().post("/buyers/{name}/orders", body).status() == 201
  }

  expect client.get("/buyers/{name}/releases/{name}-release").status() == 200
  variant = json.object().put("artwork", "{name}-left").put("color", "#1a2b3c").finish()
  expect client.post("/buyers/{name}/variants", variant).status() == 200
  expect client.get("/buyers/{name}/packs/{name}-2/price").status() == 200
  Customer {
    people: [client],
    staff: [artist(), shop()],
    staff_only: [
      "POST PUT DELETE /artwork/*",
      "POST PUT DELETE /packs/*",
      "POST /merges",
      "POST /splits",
      "POST DELETE /bundles/*",
      "POST /releases/*",
      "POST /buyers/:buyer/key",
      "POST /buyers/:buyer/orders/*",
    ],
  }
}

test "each route keeps buyers apart" {
  set_time_limit(5m)
  access_test.run(with_catalog, set_up_buyer, [
    :shared("/artwork/*"),
    :shared("/packs/*"),
    :shared("/releases/*"),
    // The catalog is public, and the answer comes from the asker's own account.
    :shared_input("GET /buyers/:buyer/releases/:id", "id"),
    :shared_input("GET /buyers/:buyer/packs/*", "id"),
    :shared_input("GET /buyers/:buyer/artwork/:id/variants", "id"),
    :shared_input("POST /buyers/:buyer/variants", "artwork"),
  ])
}

test "no sequence of requests breaks a rule" (seed: request_search.Seed) {
  request_search.run(with_catalog, seed, set_up_buyer)
}
