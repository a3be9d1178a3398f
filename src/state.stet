// The stored data, and the rules that every change has to follow, whichever route makes it.
import error
import server/private_rows { Private }
import server/saved_state { Tx }
import server/store
import ./access { artist_role, shop_role }
import ./account { Account }
import ./catalog { Catalog }
import ./permission { IncludedColors }

// Only the hash of a buyer's key is stored.
pub data BuyerKey { hash: Text }
pub data KeyIndexes { hash: store.Index<Text> }

pub KeyIndexes is store.Indexes<Text, BuyerKey> {
  fn add_keys(edit self, _buyer: Text, key: BuyerKey) { @hash.add_unique(key.hash) }
}

pub type State {
  pub catalog: Catalog = Catalog(),
  pub accounts: store.Table<Text, Private<Account>> = store.Table(),                  // by buyer
  pub colors: store.Table<(Text, Text), Private<IncludedColors>> = store.Table(),     // and artwork
  pub keys: store.Table<Text, BuyerKey, store.InMemory, KeyIndexes> = store.Table(),  // by buyer
}

pub State is store.Tables

pub const database = saved_state.Database<State>.new()

pub State is saved_state.Stored {
  // A key may be replaced while a request that used it is still running.
  fn check_caller(self, user: saved_state.AppUser, _now: Moment) {
    hash = user.key_hash else return
    if @keys.get(user.id)?.hash != hash { fail error.new(401, code: "key_replaced") }
  }

  fn rules(before: State, after: State, edit tx: Tx) {
    // A new table won't compile until it's listed here.
    State { catalog, accounts, colors, keys } = after
    catalog_rules(before.catalog, catalog, edit tx)

    by_right = accounts.all_changes(before.accounts, (buyer, _, later) => {
      tx.role >= shop_role and later?.owner == buyer
    })

    tx.guard_rule("only the staff change an account, and nobody removes one", by_right)

    own_colors = colors.all_changes(before.colors, ((buyer, _), _, later) => {
      (tx.role >= shop_role or tx.user_id == buyer) and later?.owner == buyer
    })

    tx.guard_rule("no other buyer chooses a buyer's colors, and nobody removes them", own_colors)

    keys_by_staff = keys.all_changes(before.keys, (_, _, _) => tx.role >= shop_role)
    tx.guard_rule("only the staff issue keys", keys_by_staff)
  }
}

fn catalog_rules(before: Catalog, after: Catalog, edit tx: Tx) {
  Catalog { artwork, packs, releases } = after

  is_unchanged = artwork.all_changes(before.artwork, (_, _, _) => false)
    and packs.all_changes(before.packs, (_, _, _) => false)
    and releases.all_changes(before.releases, (_, _, _) => false)
  tx.guard_rule("only the artist changes the catalog", tx.role >= artist_role or is_unchanged)

  artwork_is_kept = artwork.all_changes(before.artwork, (_, earlier, later) => {
    earlier is none or later?.included_variants == earlier?.included_variants
  })

  tx.guard_rule("artwork is never removed, and keeps its number of variants", artwork_is_kept)

  packs_are_kept = packs.all_changes(before.packs, (_, earlier, later) => {
    earlier is none or later?.artwork == earlier?.artwork
  })

  tx.guard_rule("a pack is never removed, and keeps its artwork", packs_are_kept)

  stays_on_sale = packs.all_old_rows(before.packs, pack => {
    pack.artwork.all(id => packs.count_by(it => it.home, id) > 0)
  })

  tx.guard_rule("artwork that has been in a pack stays on sale", stays_on_sale)

  tx.guard_rule("a release never changes", releases.all_old_rows(before.releases, _ => false))

  repairs_match = releases.all_changes(before.releases, (_, _, later) => {
    repair = later else return true
    repaired_id = repair.repairs else return true
    releases.get(repaired_id) is some(repaired)
      and repaired.pack == repair.pack
      and repaired.counts_as_of == repair.counts_as_of
  })

  tx.guard_rule("a repair counts as the release that it repairs", repairs_match)
}
