// The stored data, and the rules that every change has to follow, whichever route makes it.
import error
import time
import server/private_rows { Private }
import server/saved_state { Tx }
import server/store
import ./access { artist_role, shop_role }
import ./account { Account }
import ./catalog { Catalog }
import ./permission { IncludedColors }

// Only the hash of a buyer's key is stored.
pub data BuyerKey { hash: Text }
pub data KeyIndexes { hash: store.Index<Text> }

pub KeyIndexes is store.Indexes<Text, BuyerKey> {
  fn add_keys(edit self, _buyer: Text, key: BuyerKey) { @hash.add_unique(key.hash) }
}

pub type State {
  pub catalog: Catalog = Catalog(),
  pub accounts: store.Table<Text, Private<Account>> = store.Table(),                  // by buyer
  pub colors: store.Table<(Text, Text), Private<IncludedColors>> = store.Table(),     // and artwork
  pub keys: store.Table<Text, BuyerKey, store.InMemory, KeyIndexes> = store.Table(),  // by buyer
}

pub State is store.Tables

pub proof fn new_catalog_is_valid() {
  claim State {}.catalog.is_valid() and State {}.catalog.has_valid_releases()
}

pub const database = saved_state.Database<State>.new()

pub State is saved_state.Stored {
  // A key may be replaced while a request that used it is still running.
  fn check_caller(self, user: saved_state.AppUser, _now: Moment) {
    claim succeeds == (user.key_hash is none or @keys.row(user.id)?.hash == user.key_hash)

    hash = user.key_hash else return
    if @keys.get(user.id)?.hash != hash { fail error.new(401, code: "key_replaced") }
  }

  fn rules(before: State, after: State, edit tx: Tx) {
    // A new table won't compile until it's listed here.
    State { catalog, accounts, colors, keys } = after
    catalog_rules(before.catalog, catalog, edit tx)

    buyers_are_untouched = accounts.all_changes(before.accounts, (_, _, _) => false)
      and colors.all_changes(before.colors, (_, _, _) => false)
    kept_apart = tx.keeps_rule(
      "a change to the catalog touches no buyer's orders or colors",
      buyers_are_untouched or is_unchanged(before.catalog, catalog),
    )
    proved require kept_apart

    by_right = accounts.all_changes(before.accounts, (buyer, _, later) => {
      tx.role >= shop_role and later?.owner == buyer
    })

    kept_by_right =
      tx.keeps_rule("only the staff change an account, and nobody removes one", by_right)
    proved require kept_by_right

    orders_are_kept = accounts.all_changes(before.accounts, (buyer, earlier, later) => {
      reader = private_rows.read_as(buyer)
      was = earlier?.read(reader) else return true
      later?.read(reader) is some(account) and account.continues(was)
    })

    kept_orders =
      tx.keeps_rule("an order is never lost or rewritten, and a refund is final", orders_are_kept)
    proved require kept_orders

    // A rule can't tell which route marked an order as refunded, so main.stet has a claim for that.
    voided_by_refund = accounts.all_changes(before.accounts, (buyer, earlier, later) => {
      reader = private_rows.read_as(buyer)
      was = earlier?.read(reader) else return true
      later?.read(reader) is some(account) and account.voids_only_by_refund(was)
    })

    kept_voided_by_refund =
      tx.keeps_rule("only a refund of its credit voids an order", voided_by_refund)
    proved require kept_voided_by_refund

    own_colors = colors.all_changes(before.colors, ((buyer, _), _, later) => {
      (tx.role >= shop_role or tx.user_id == buyer) and later?.owner == buyer
    })

    kept_own_colors =
      tx.keeps_rule("no other buyer chooses a buyer's colors, and nobody removes them", own_colors)
    proved require kept_own_colors

    colors_fit = colors.all_changes(before.colors, ((buyer, artwork_id), _, later) => {
      later?.read(private_rows.read_as(buyer)) is some(included)
        and catalog.artwork.get(artwork_id) is some(artwork)
        and included.colors.size <= artwork.included_variants
    })

    kept_colors_fit =
      tx.keeps_rule("nobody has more included variants than the artwork comes with", colors_fit)
    proved require kept_colors_fit

    colors_are_kept = colors.all_changes(before.colors, ((buyer, _), earlier, later) => {
      reader = private_rows.read_as(buyer)
      was = earlier?.read(reader) else return true
      later?.read(reader) is some(included) and included.colors.has_all(was.colors)
    })

    kept_colors = tx.keeps_rule("a color that was chosen is never lost or swapped", colors_are_kept)
    proved require kept_colors

    keys_by_staff = keys.all_changes(before.keys, (_, _, _) => tx.role >= shop_role)
    kept_keys_by_staff = tx.keeps_rule("only the staff issue keys", keys_by_staff)
    proved require kept_keys_by_staff
  }
}

fn is_unchanged(before: Catalog, after: Catalog) -> Bool {
  Catalog { artwork, packs, releases } = after
  artwork.all_changes(before.artwork, (_, _, _) => false)
    and packs.all_changes(before.packs, (_, _, _) => false)
    and releases.all_changes(before.releases, (_, _, _) => false)
}

fn changed_packs_have_homes(before: Catalog, after: Catalog) -> Bool {
  claim if after.sells_all() { result }

  after.packs.all_changes(before.packs, (_, _, later) => {
    pack = later else return true  // Another rule refuses that.
    pack.artwork.all(id => after.packs.count_by(it => it.home, id) > 0)
  })
}

// Either a repair or the release that it repairs may be what changed.
fn changed_repairs_match(before: Catalog, after: Catalog) -> Bool {
  claim if after.has_valid_releases() { result }

  after.releases.all_changes(before.releases, (id, _, later) => {
    release = later else return true  // Another rule refuses that.
    repairs_match = after.repairs_of(id).all(repair_id => {
      after.releases.get(repair_id) is some(repair) and repair.may_repair(release)
    })

    repaired_id = release.repairs else return repairs_match
    repairs_match
      and after.releases.get(repaired_id) is some(repaired)
      and release.may_repair(repaired)
  })
}

fn catalog_rules(before: Catalog, after: Catalog, edit tx: Tx) {
  Catalog { artwork, packs, releases } = after

  by_artist = tx.role >= artist_role or is_unchanged(before, after)
  tx.guard_rule("only the artist changes the catalog", by_artist)

  artwork_is_kept = artwork.all_changes(before.artwork, (_, earlier, later) => {
    earlier is none or later?.included_variants == earlier?.included_variants
  })

  kept_artwork =
    tx.keeps_rule("artwork is never removed, and keeps its number of variants", artwork_is_kept)
  proved require kept_artwork

  packs_are_kept = packs.all_changes(before.packs, (_, earlier, later) => {
    earlier is none or later?.artwork == earlier?.artwork
  })

  kept_packs = tx.keeps_rule("a pack is never removed, and keeps its artwork", packs_are_kept)
  proved require kept_packs

  stays_on_sale = changed_packs_have_homes(before, after)
  tx.guard_rule("artwork that has been in a pack stays on sale", stays_on_sale)
  if not tx.skips_proof {
    proved require if before.is_valid() { after.is_valid() and stays_on_sale }
  }

  // A release that counted as of a later day would be lost to some who had it.
  releases_are_kept = releases.all_changes(before.releases, (_, earlier, later) => {
    was = earlier else return true
    later is some(release)
      and release.pack == was.pack
      and release.repairs == was.repairs
      and release.counts_as_of <= was.counts_as_of
  })

  kept_releases =
    tx.keeps_rule("a release is never removed, moved or taken from a buyer", releases_are_kept)
  proved require kept_releases

  // Paying a quote gives every release through today, and might not reach a later one.
  can_be_bought = releases.all_changes(before.releases, (_, earlier, later) => {
    release = later else return true
    if release.repairs is not none { return true }  // The next rule covers those.
    counted_as_of = earlier?.counts_as_of else release.released_on
    (earlier is not none or packs.has(release.pack))
      and release.counts_as_of == min(counted_as_of, release.released_on)
      and release.released_on <= time.date(tx.now)
  })

  kept_can_be_bought =
    tx.keeps_rule("a release has a pack, and counts as of its earliest date", can_be_bought)
  proved require kept_can_be_bought

  repairs_match = changed_repairs_match(before, after)
  tx.guard_rule("a repair counts as the release that it repairs, and follows it", repairs_match)
  if not tx.skips_proof {
    proved require if before.has_valid_releases() { after.has_valid_releases() and repairs_match }
  }
}
