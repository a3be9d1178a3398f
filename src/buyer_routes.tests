import server/scenarios { TestClient, day, move_clock }
import ./scene {
  buyer, is_refused, merge_packs, order, order_on, pack_json, publish, repair, sell_pack, shop,
  split_pack, with_server,
}

with scenarios

fn is_granted(ann: TestClient, release: Str) -> Bool {
  ann.get("/buyers/ann/releases/{release}").json_at("granted") == "true"
}

test "a key opens one buyer's account, until the shop issues another" {
  with_server(() => {
    ann = buyer("ann")
    expect ann.get("/buyers/ann").status() == 200
    expect is_refused(ann.get("/buyers/bo"), 403, "not_your_account")
    expect ann.post("/buyers/ann/key", "").status() == 403

    expect buyer("ann").get("/buyers/ann").status() == 200
    expect ann.get("/buyers/ann").status() == 401
  })
}

test "a buyer keeps every release up to the last day of their updates, and its repairs" {
  with_server(() => {
    sell_pack("night", 3000, ["moon"])
    expect publish("night", "before", "2020-01-01").status() == 201
    expect publish("night", "last", "2026-06-15").status() == 201
    expect publish("night", "after", "2026-06-16").status() == 201
    ann = buyer("ann")
    expect not is_granted(ann, "before")
    expect order_on("2025-06-15", "o1", `{"pack":"night"}`, 3000).status() == 201

    move_clock(day * 3650)
    expect repair("last", "last.1", "2030-01-01").status() == 201
    expect repair("last.1", "last.2", "2035-01-01").status() == 201
    expect repair("after", "after.1", "2030-01-01").status() == 201
    for release in ["before", "last", "last.1", "last.2"] { expect is_granted(ann, release) }
    for release in ["after", "after.1"] { expect not is_granted(ann, release) }
    expect is_refused(ann.get("/buyers/ann/releases/fog"), 404, "no_such_release")
  })
}

test "a buyer's artwork and updates follow it through a split and a merge" {
  with_server(() => {
    sell_pack("night", 3000, ["dusk", "moon"])
    sell_pack("day", 2000, ["sun"])
    expect publish("night", "night-1", "2027-01-01").status() == 201
    expect order("o1", `{"pack":"night"}`, 3000).status() == 201
    parts = [pack_json("evening", 1800, ["dusk"]), pack_json("midnight", 1800, ["moon"])]
    expect split_pack("night", parts).status() == 201
    expect publish("evening", "evening-1", "2027-03-01").status() == 201
    expect merge_packs("orbs", 3500, ["midnight", "day"]).status() == 201
    expect publish("orbs", "orbs-1", "2027-03-01").status() == 201

    ann = buyer("ann")
    expect is_granted(ann, "night-1") and is_granted(ann, "evening-1")
    orbs = ann.get("/buyers/ann/releases/orbs-1")
    expect orbs.json_at("granted") == "false"
    expect orbs.json_at("granted_artwork") == `["moon"]`
    expect orbs.json_at("missing_artwork") == `["sun"]`
  })
}
