// The stored data, and the rules that every change has to follow, whichever route makes it.
part state/catalog_rules, state/buyer_rules

import error
import time
import server/private_rows { Private }
import server/saved_state { Tx }
import server/store
import ./access { artist_role, shop_role }
import ./account { Account }
import ./catalog { Catalog }
import ./permission { IncludedColors }

// Only the hash of a buyer's key is stored.
pub data BuyerKey { hash: Text }
pub data KeyIndexes { hash: store.Index<Text> }

pub KeyIndexes is store.Indexes<Text, BuyerKey> {
  fn add_keys(edit self, _buyer: Text, key: BuyerKey) { @hash.add_unique(key.hash) }
}

pub type State {
  pub catalog: Catalog = Catalog(),
  pub accounts: store.Table<Text, Private<Account>> = store.Table(),                  // by buyer
  pub colors: store.Table<(Text, Text), Private<IncludedColors>> = store.Table(),     // and artwork
  pub keys: store.Table<Text, BuyerKey, store.InMemory, KeyIndexes> = store.Table(),  // by buyer
}

pub State is store.Tables

pub proof fn new_catalog_is_valid() {
  claim State {}.catalog.is_valid() and State {}.catalog.has_valid_releases()
}

pub const database = saved_state.Database<State>.new()

pub State is saved_state.Stored {
  // A key may be replaced while a request that used it is still running.
  fn check_caller(self, user: saved_state.AppUser, _now: Moment) {
    claim succeeds == (user.key_hash is none or @keys.row(user.id)?.hash == user.key_hash)

    hash = user.key_hash else return
    if @keys.get(user.id)?.hash != hash { fail error.new(401, code: "key_replaced") }
  }

  // Every rule is guarded: it's tested at each change, and one that breaks it saves nothing. How it
  // is proved depends on what the proof needs.
  // - Most use `keeps_rule` and `proved require`, which prove that no route can break them.
  // - `artwork_stays_on_sale` and `repairs_match` depend on rows that a change doesn't touch. They
  //   are proved of a catalog that was sound before it, along with its being sound afterward.
  // - `only_artist_changes_catalog` is just guarded, and says why.
  //
  // `tx.skips_proof` is only set for the tests that break a rule on purpose, since package.stet
  // keeps routes from setting it. `keeps_rule` allows for it, and those two have to by themselves.
  fn rules(before: State, after: State, edit tx: Tx) {
    // A new table won't compile until it's listed here.
    State { catalog, accounts: _, colors: _, keys } = after

    only_artist_changes_catalog(before.catalog, catalog, edit tx)
    artwork_is_kept(before.catalog, catalog, edit tx)
    packs_are_kept(before.catalog, catalog, edit tx)
    artwork_stays_on_sale(before.catalog, catalog, edit tx)
    releases_are_kept(before.catalog, catalog, edit tx)
    releases_have_pack_and_earliest_date(before.catalog, catalog, edit tx)
    repairs_match(before.catalog, catalog, edit tx)
    catalog_changes_touch_no_buyer(before, after, edit tx)

    only_staff_change_accounts(before, after, edit tx)
    orders_are_kept(before, after, edit tx)
    only_refunds_void_orders(before, after, edit tx)

    no_other_buyer_chooses_colors(before, after, edit tx)
    colors_fit_their_artwork(before, after, edit tx)
    colors_are_kept(before, after, edit tx)

    // This one is written out, since a function only passes its helpers' `proved require` lines on
    // to the routes if it has one of its own.
    by_staff = keys.all_changes(before.keys, (_, _, _) => tx.role >= shop_role)
    kept = tx.keeps_rule("only the staff issue keys", by_staff)
    proved require kept
  }
}
