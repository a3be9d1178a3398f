// The rules on the catalog. `State.rules` lists them, and says how they're guarded and proved.
part of state

// It isn't proved, since the prover doesn't know which role a route's `Artist` has.
fn only_artist_changes_catalog(before: Catalog, after: Catalog, edit tx: Tx) {
  holds = tx.role >= artist_role or is_unchanged(before, after)
  tx.guard_rule("only the artist changes the catalog", holds)
}

fn is_unchanged(before: Catalog, after: Catalog) -> Bool {
  // A new table won't compile until it's listed here.
  Catalog { artwork, packs, releases } = after
  artwork.all_changes(before.artwork, (_, _, _) => false)
    and packs.all_changes(before.packs, (_, _, _) => false)
    and releases.all_changes(before.releases, (_, _, _) => false)
}

fn artwork_is_kept(before: Catalog, after: Catalog, edit tx: Tx) {
  holds = after.artwork.all_changes(before.artwork, (_, earlier, later) => {
    earlier is none or later?.included_variants == earlier?.included_variants
  })

  kept = tx.keeps_rule("artwork is never removed, and keeps its number of variants", holds)
  proved require kept
}

fn packs_are_kept(before: Catalog, after: Catalog, edit tx: Tx) {
  holds = after.packs.all_changes(before.packs, (_, earlier, later) => {
    earlier is none or later?.artwork == earlier?.artwork
  })

  kept = tx.keeps_rule("a pack is never removed, and keeps its artwork", holds)
  proved require kept
}

fn artwork_stays_on_sale(before: Catalog, after: Catalog, edit tx: Tx) {
  holds = changed_packs_have_homes(before, after)
  tx.guard_rule("artwork that has been in a pack stays on sale", holds)
  if not tx.skips_proof {
    proved require if before.is_valid() { after.is_valid() and holds }
  }
}

fn changed_packs_have_homes(before: Catalog, after: Catalog) -> Bool {
  claim if after.sells_all() { result }

  after.packs.all_changes(before.packs, (_, _, later) => {
    pack = later else return true  // `packs_are_kept` refuses a removal.
    pack.artwork.all(id => after.packs.count_by(it => it.home, id) > 0)
  })
}

// A release that counted as of a later day would be lost to some who had it.
fn releases_are_kept(before: Catalog, after: Catalog, edit tx: Tx) {
  holds = after.releases.all_changes(before.releases, (_, earlier, later) => {
    was = earlier else return true
    later is some(release)
      and release.pack == was.pack
      and release.repairs == was.repairs
      and release.counts_as_of <= was.counts_as_of
  })

  kept = tx.keeps_rule("a release is never removed, moved or taken from a buyer", holds)
  proved require kept
}

// This also refuses a future date. Paying a quote gives every release through today, and might not
// reach a later one.
fn releases_have_pack_and_earliest_date(before: Catalog, after: Catalog, edit tx: Tx) {
  holds = after.releases.all_changes(before.releases, (_, earlier, later) => {
    release = later else return true                // `releases_are_kept` refuses a removal.
    if release.repairs is not none { return true }  // `repairs_match` covers those.
    counted_as_of = earlier?.counts_as_of else release.released_on
    (earlier is not none or after.packs.has(release.pack))
      and release.counts_as_of == min(counted_as_of, release.released_on)
      and release.released_on <= time.date(tx.now)
  })

  kept = tx.keeps_rule("a release has a pack, and counts as of its earliest date", holds)
  proved require kept
}

fn repairs_match(before: Catalog, after: Catalog, edit tx: Tx) {
  holds = changed_repairs_match(before, after)
  tx.guard_rule("a repair counts as the release that it repairs, and follows it", holds)
  if not tx.skips_proof {
    proved require if before.has_valid_releases() { after.has_valid_releases() and holds }
  }
}

// Either a repair or the release that it repairs may be what changed.
fn changed_repairs_match(before: Catalog, after: Catalog) -> Bool {
  claim if after.has_valid_releases() { result }

  after.releases.all_changes(before.releases, (id, _, later) => {
    release = later else return true  // `releases_are_kept` refuses a removal.
    its_repairs_match = after.repairs_of(id).all(repair_id => {
      after.releases.get(repair_id) is some(repair) and repair.may_repair(release)
    })

    repaired_id = release.repairs else return its_repairs_match
    its_repairs_match
      and after.releases.get(repaired_id) is some(repaired)
      and release.may_repair(repaired)
  })
}
