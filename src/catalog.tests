// Catalog's methods can't break some of the store's rules, and no other module can edit its
// tables. So the tests that break them on purpose are here.
import server/saved_state
import ./access { artist_role }
import ./samples { listing, march, plain_artwork }
import ./state { State }

fn night_and_day() -> Catalog {
  var made = Catalog()
  for id in [Id("dusk"), "moon", "sun"] { made.add_artwork(id, plain_artwork) }
  made.add_pack(listing("night"), Set.of([Id("dusk"), "moon"]))
  made.add_pack(listing("day"), Set.of([Id("sun")]))
  made.add_bundle(listing("all"), Set.of([Id("night"), "day"]))
  made.add_release("v1", "night", march)
  made
}

// Returns the name of the rule that stops the artist from making this edit, or "" if none does.
fn stopped_by(make_edit: fn(edit Catalog)) -> Text { stopped_in(night_and_day(), make_edit) }

fn stopped_in(catalog: Catalog, make_edit: fn(edit Catalog)) -> Text {
  before = State { catalog: copy catalog }
  var after = copy before
  var tx = saved_state.fake_tx("artist:mira", march.start_of_day(), artist_role)
  make_edit(edit after.catalog)
  saved_state.run_rules(before, after, edit tx)
  if tx.broken_rule is some(broken) { "{broken.text()}" } else { "" }
}

fn Catalog.replace_night_by(edit self, artwork: ArtworkIds, origin: Origin) {
  @retire("night")
  @list(listing("new"), artwork, origin, Set.of([Id("night")]))
}

test "a pack only goes off sale if all of its artwork has a new home, which a bundle isn't" {
  both = Set.of([Id("dusk"), "moon"])
  expect stopped_by(it => it.replace_night_by(both, :split)) == ""
  expect stopped_by(it => it.withdraw_bundle("all")) == ""

  expect stopped_by(it => it.retire("night")).contains("stays on sale")
  expect stopped_by(it => it.replace_night_by(both, :bundle)).contains("stays on sale")
  for kept in both {
    expect stopped_by(it => it.replace_night_by(Set.of([kept]), :split)).contains("stays on sale")
  }
}

test "a release has a pack, and counts as of its own date, which isn't in the future" {
  release = Release { pack: "night", released_on: march, counts_as_of: march, repairs: none }
  tomorrow = march.with_day(2)
  expect stopped_by(it => it.releases.insert("v2", release)) == ""
  for wrong in [
    Release { ..release, pack: "fog" },
    Release { ..release, counts_as_of: tomorrow },
    Release { ..release, released_on: tomorrow, counts_as_of: tomorrow },
  ] {
    expect stopped_by(it => it.releases.insert("v2", wrong)).contains("a release has a pack")
  }
}

test "a repair has the pack and the date of a release that exists" {
  later = march.with_day(2)
  repair = Release { pack: "night", released_on: later, counts_as_of: march, repairs: "v1" }
  expect stopped_by(it => it.releases.insert("v1.1", repair)) == ""
  for wrong in [
    Release { ..repair, counts_as_of: later },
    Release { ..repair, pack: "day" },
    Release { ..repair, repairs: "v0" },
  ] {
    expect stopped_by(it => it.releases.insert("v1.1", wrong)).contains("a repair counts as")
  }
}

test "a release that's been made keeps its pack, and counts as of the earliest date that it's had" {
  release = night_and_day().find_release("v1")
  (earlier, earliest) = (Date { ..march, year: 2026 }, Date { ..march, year: 2025 })
  expect stopped_by(it => it.correct_date("v1", earlier)) == ""
  expect stopped_by(it => it.releases.remove("v1")).contains("never removed")
  for wrong in [
    Release { ..release, pack: "day" },
    Release { ..release, repairs: "v1" },
    Release { ..release, counts_as_of: march.with_day(2) },
  ] {
    expect stopped_by(it => it.releases.put("v1", wrong)).contains("never removed")
  }

  for wrong in [
    Release { ..release, released_on: earlier },
    Release { ..release, released_on: earlier, counts_as_of: earliest },
    Release { ..release, released_on: march.with_day(2) },
  ] {
    expect stopped_by(it => it.releases.put("v1", wrong)).contains("its earliest date")
  }
}

test "a correction can't leave a repair behind, or put it before what it repairs" {
  (january, february) = (Date { ..march, month: 1 }, Date { ..march, month: 2 })
  var repaired = night_and_day()
  repaired.add_release("v0", "night", february)
  repaired.add_repair("v0.1", "v0", february)
  (release, repair) = (repaired.find_release("v0"), repaired.find_release("v0.1"))
  expect stopped_in(repaired, it => it.correct_date("v0", january)) == ""
  for (id, wrong) in [
    ("v0", Release { ..release, released_on: january, counts_as_of: january }),
    ("v0", Release { ..release, released_on: march }),
    ("v0.1", Release { ..repair, released_on: january }),
    ("v0.1", Release { ..repair, counts_as_of: january }),
  ] {
    expect stopped_in(repaired, it => it.releases.put(id, wrong)).contains("a repair counts as")
  }
}
