// Fills the built server to its limits, with the longest ids, and sends each route its largest
// request. Then it kills the server, and checks that nothing is lost.
import exec
import json
import settings
import web

const token: Literal = "a-token-for-this-test-only"
const most_artwork = 500

fn start() -> exec.Child {
  program = settings.program("PROGRAM") else panic("PROGRAM isn't set")
  options = exec.Start {
    output: :pipe,
    settings: [
      exec.EnvVar { name: "ARTIST_TOKENS", value: "mira:{token}" },
      exec.EnvVar { name: "SHOP_TOKENS", value: "till:shop-{token}" },
    ],
    overrides: exec.any_environment(),
  }

  :started(server) = exec.start(program, options) else panic("the server didn't start")
  if Exec.stream(server, :output)?.next() is none { panic("the server didn't start") }
  server
}

fn long_id(name: Str) -> Text { name.pad_start(64, 'x') }

fn long_ids(prefix: Str) -> List<Text> {
  List.filled_by(most_artwork, at => long_id("{prefix}{at}"))
}

fn listing(id: Str) -> json.Writer {
  json.object().put("id", id).put("title", "t".repeat(200)).put("price_cents", 100_000_000)
}

fn post(api: web.Client, path: Url, take body: json.Writer) -> json.Tree {
  api.post_json<json.Tree>(path, body.finish())
}

fn add_pack(api: web.Client, id: Str, artwork: List<Text>) {
  for artwork_id in artwork {
    body = json.object()
      .put("id", artwork_id)
      .put("title", "t".repeat(200))
      .put("kind", "icon_set")
      .put("worth_cents", 100_000_000)
      .put("included_variants", 100)
      .put("renewal_cents", 100_000_000)
      .put("variant_cents", 100_000_000)
    _ = post(api, "/artwork", body)
  }

  _ = post(api, "/packs", listing(id).put("artwork", artwork))
  _ = post(api, "/packs/{id}/releases", json.object().put("id", "{id}-1"))
}

// Two packs of the largest size. One is split into single pieces, which are in the most bundles.
fn fill_catalog(api: web.Client) {
  add_pack(api, "whole", long_ids("w"))
  pieces = long_ids("s")
  add_pack(api, "split", pieces)
  into = pieces.map(id => listing(id).put("artwork", [id]).finish())
  _ = post(api, "/splits", json.object().put("pack", "split").raw_list("into", into))
  for at in 0..100 {
    _ = post(api, "/bundles", listing("bundle-{at}").put("packs", pieces))
  }
}

fn order(id: Str, take item: json.Writer) -> json.Writer {
  json.object().put("id", long_id(id)).object("item", item).put("paid_cents", 50_000_000_000)
}

fn pack_order(id: Str, pack: Str) -> json.Writer { order(id, json.object().put("pack", pack)) }

// Nothing is paid, so that no credit makes the whole bundle cheaper than its part.
fn part_order(id: Str, artwork: List<Text>) -> json.Writer {
  part = json.object().put("pack", "bundle-0").put("artwork", artwork)
  json.object()
    .put("id", long_id(id))
    .object("item", json.object().object("part", part))
    .put("paid_cents", 0)
}

// This leaves room for one more order, of the largest size.
fn fill_account(api: web.Client) {
  for at in 0..962 {
    _ = post(api, "/buyers/ann/orders", pack_order("small-{at}", long_id("s0")))
  }

  for at in 0..36 {
    _ = post(api, "/buyers/ann/orders", pack_order("large-{at}", "whole"))
  }

  _ = post(api, "/buyers/ann/orders", order("renewal", json.object().put("renewal", long_ids("w"))))
}

// Di has one pack, and as many renewals of it as fit. Returns their ids.
fn fill_with_renewals(api: web.Client) -> List<Text> {
  _ = post(api, "/buyers/di/orders", pack_order("pack", "whole"))
  for at in 0..999 {
    pieces = long_ids("w").first_items(if at < 962 { 1 } else { most_artwork })
    _ = post(api, "/buyers/di/orders", order("renewal-{at}", json.object().put("renewal", pieces)))
  }

  List.filled_by(999, at => long_id("renewal-{at}"))
}

// Nothing limits a release's repairs, and a correction rewrites them all.
const many_repairs = 2_000

// Each repairs the one before it. Returns the id of the last.
fn add_repairs(api: web.Client, release: Str) -> Text {
  var last: Text = release
  for at in 0..many_repairs {
    id = long_id("repair-{at}")
    _ = post(api, "/releases/{last}/repairs", json.object().put("id", id))
    last = id
  }

  last
}

fn is_granted(api: web.Client, buyer: Str, release: Str) -> Bool {
  api.get_json<json.Tree>("/buyers/{buyer}/releases/{release}").at("granted").bool()
}

// A page of large packs ends before its limit.
fn count_packs(api: web.Client) -> Int {
  var count = 0, cursor = ""
  loop {
    page = api.get_json<json.Tree>("/packs?limit=200&from={cursor}")
    count += page.at("packs").items().count()
    cursor = page.at("next").opt_text() else return count
  }
}

fn check<E>(what: Literal, is_right: fn() -> Bool fails E) {
  started = Clock.monotonic()
  if not is_right() { panic("wrong answer") }
  Console.print("{what}: {Clock.monotonic() - started}")
}

fn main() {
  url = settings.url("URL") else panic("URL isn't set")
  api = web.Client { site: web.site(url), auth: web.bearer_from_secret("{token}", url) }
  var server = start()
  fill_catalog(api)
  fill_account(api)

  check("the catalog", () => count_packs(api) == 602)
  check("a renewal's price", () => {
    api.get_json<json.Tree>("/buyers/ann/packs/whole/renewal").at("due_cents").int()
      == 50_000_000_000
  })

  check("a release's price", () => {
    api.get_json<json.Tree>("/buyers/ann/releases/split-1").at("quote").at("due_cents").int() == 0
  })

  check("a lapsed buyer's price", () => {
    _ = post(api, "/buyers/bo/orders", pack_order("old", "split").put("purchased_on", "2020-01-10"))
    api.get_json<json.Tree>("/buyers/bo/releases/split-1").at("quote").at("due_cents").int()
      == 100_000_000
  })

  check("a variant's price", () => {
    variant = json.object().put("artwork", long_id("s1")).put("color", "#1a2b3c")
    post(api, "/buyers/ann/variants", variant).at("quote").at("due_cents").int() == 0
  })

  _ = post(api, "/buyers/cy/orders", part_order("first", [long_id("s0")]))
  check("a part's price", () => {
    api.get_json<json.Tree>("/buyers/cy/packs/bundle-0/part").at("due_cents").int() == 99_800_000
  })

  check("a release's price in parts", () => {
    api.get_json<json.Tree>("/buyers/cy/releases/split-1").at("quote").at("due_cents").int()
      == 99_800_000
  })

  check("a worth", () => {
    prices = `{"renewal_cents":100000000,"variant_cents":100000000,"worth_cents":1}`
    call = web.Request { method: "PUT", body: :json(prices) }
    _ = api.request("/artwork/{long_id("s0")}/prices", call)
    api.get_json<json.Tree>("/buyers/cy/packs/bundle-0/part").at("due_cents").int() == 100_000_000
  })

  check("a part", () => {
    bought = post(api, "/buyers/cy/orders", part_order("all", long_ids("s").reversed()))
    bought.at("artwork").decode<List<Text>>() == long_ids("s")
  })

  check("an upgrade", () => {
    upgrade = pack_order("last", "bundle-0").put("credit_cents", 100_000_000)
    post(api, "/buyers/ann/orders", upgrade).at("status").text() == "standing"
  })

  check(
    "the account",
    () => api.get_json<json.Tree>("/buyers/ann").at("artwork").items().count() == 1000,
  )
  check("an order over the limit", () => {
    call = web.Request { method: "POST", body: :json(pack_order("over", "whole").finish()) }
    api.send("/buyers/ann/orders", call) is :response(response) and response.status == 409
  })

  check("a refund", () => {
    refunded = post(api, "/buyers/ann/orders/{long_id("small-0")}/refund", json.object())
    refunded.at("voided_orders").items().count() == 1
  })

  renewals = fill_with_renewals(api)
  check("a refund that leaves every other order idle", () => {
    refunded = post(api, "/buyers/di/orders/{long_id("pack")}/refund", json.object())
    refunded.at("idle_orders").decode<List<Text>>() == renewals
  })

  check("a merge", () => {
    post(api, "/merges", listing("merged").put("packs", long_ids("s")))
        .at("artwork")
        .items()
        .count()
      == most_artwork
  })

  last_repair = add_repairs(api, "split-1")
  check("a lapsed buyer's repair", () => not is_granted(api, "bo", last_repair))
  check("a correction", () => {
    call = web.Request { method: "PUT", body: :json(`{"released_on":"2021-01-10"}`) }
    api.send("/releases/split-1/date", call) is :response(response) and response.status == 200
  })

  before = api.get_json<json.Tree>("/buyers/ann")
  parts_before = api.get_json<json.Tree>("/buyers/cy")
  _ = exec.stop(server, :kill, 0s)
  server = start()
  check("after a kill", () => api.get_json<json.Tree>("/buyers/ann") == before)
  check("parts after a kill", () => api.get_json<json.Tree>("/buyers/cy") == parts_before)
  check("a correction after a kill", () => is_granted(api, "bo", last_repair))
  if exec.stop(server, :term, 10s) is not :exited(0) { panic("the server didn't stop cleanly") }
}
