import server/scenarios { anonymous, day, move_clock }
import ./scene {
  artwork_json, order_on, is_refused, merge_packs, order, sell_pack, shop, with_server,
}

with scenarios

test "a pack gives its artwork, with a calendar year of updates" {
  with_server(() => {
    sell_pack("night", 3000, ["dusk", "moon"])
    sell_pack("day", 2000, ["sun"])
    expect shop().get("/buyers/ann").body == `{"artwork":[],"orders":[]}`
    expect order("o1", `{"pack":"night"}`, 3000).status() == 201
    expect order_on("2024-02-29", "o2", `{"pack":"day"}`, 2000).status() == 201

    ann = shop().get("/buyers/ann")
    expect ann.int_at("artwork.size") == 3
    expect ann.text_at("artwork.1.id") == "moon"
    expect ann.text_at("artwork.1.updates_through") == "2028-03-01"
    expect ann.text_at("artwork.2.updates_through") == "2025-02-28"
    expect shop().get("/buyers/bo").int_at("artwork.size") == 0
  })
}

test "an order that's reported again counts once, however late" {
  with_server(() => {
    sell_pack("night", 3000, ["moon"])
    first = order("o1", `{"pack":"night"}`, 3000)
    move_clock(day * 40)
    again = order("o1", `{"pack":"night"}`, 3000)
    expect again.status() == 200 and again.body == first.body
    expect is_refused(order("o1", `{"pack":"night"}`, 2999), 409, "order_differs")
    expect is_refused(order_on("2027-03-02", "o1", `{"pack":"night"}`, 3000), 409, "order_differs")
    expect shop().get("/buyers/ann").int_at("orders.size") == 1
  })
}

test "an order is for a known pack, which may just have gone off sale" {
  with_server(() => {
    sell_pack("night", 3000, ["moon"])
    sell_pack("day", 2000, ["sun"])
    expect merge_packs("sky", 4000, ["night", "day"]).status() == 201
    expect is_refused(order("o1", `{"pack":"fog"}`, 3000), 404, "no_such_pack")
    expect is_refused(order_on("2027-03-02", "o1", `{"pack":"night"}`, 3000), 400, "future_date")
    expect order("o1", `{"pack":"night"}`, 3000).status() == 201
  })
}

test "a stranger can't report an order, and the shop can't change the catalog" {
  with_server(() => {
    expect anonymous().post("/buyers/ann/orders", "\{}").status() == 401
    expect shop().post("/artwork", artwork_json("moon")).status() == 403
  })
}

fn updates_through() -> Text {
  shop().get("/buyers/ann").text_at("artwork.0.updates_through")
}

test "a renewal adds a year to the updates that are left, or starts a new one" {
  with_server(() => {
    sell_pack("night", 3000, ["dusk", "moon"])
    expect order_on("2020-05-05", "o1", `{"pack":"night"}`, 3000).status() == 201
    expect order_on("2020-12-24", "early", `{"renewal":["dusk"]}`, 500).status() == 201
    expect updates_through() == "2022-05-05"
    expect order("late", `{"renewal":["dusk"]}`, 500).status() == 201
    expect updates_through() == "2028-03-01"
    expect shop().get("/buyers/ann").text_at("artwork.1.updates_through") == "2021-05-05"
  })
}

test "buying a pack again doesn't cut short the years that were renewed" {
  with_server(() => {
    sell_pack("night", 3000, ["moon"])
    expect order("o1", `{"pack":"night"}`, 3000).status() == 201
    expect order("o2", `{"renewal":["moon"]}`, 500).status() == 201
    expect order("o3", `{"pack":"night"}`, 3000).status() == 201
    expect updates_through() == "2029-03-01"
  })
}

test "only artwork that's owned can be renewed" {
  with_server(() => {
    sell_pack("night", 3000, ["moon"])
    sell_pack("day", 2000, ["sun"])
    expect order("o1", `{"pack":"night"}`, 3000).status() == 201
    expect is_refused(order("o2", `{"renewal":["moon","sun"]}`, 1000), 409, "not_owned")
    expect order("o2", `{"renewal":[]}`, 0).status() == 400
  })
}
