// What each of a buyer's routes answers. They're apart from the handlers so that
// theorems/privacy.stet can call them.
import json { Json }
import time { Date }
import server/http { SignedIn }
import server/saved_state { Tx }
import ./access
import ./account { Account, Order, Variant }
import ./ownership
import ./permission { ReleaseAnswer, VariantAnswer, VariantList }
import ./pricing { Quote }
import ./rights { entitles, has_bought }
import ./state { State }
import ./updates
import ./values { Id }

pub data OwnedArtwork is Json { id: Id, updates_through: Date }
pub data AccountView is Json { artwork: List<OwnedArtwork>, orders: List<Order> }

pub fn show_account(state: State, caller: SignedIn<Text>, buyer: Id) -> AccountView {
  view_of(access.viewer_for(caller, buyer).account(state))
}

fn view_of(account: Account) -> AccountView {
  claim every id: Id {
    has_bought(account.orders, id) == any owned in result.artwork { owned.id == id }
  }

  // The day that a buyer is shown is the one that decides their releases.
  claim every owned in result.artwork, date: Date {
    entitles(account.orders, owned.id, date) == (date <= owned.updates_through)
  }

  last_days = updates.last_days(account)
  artwork = ownership.owned_artwork(account).map(id => OwnedArtwork {
    id,
    updates_through: last_days.get(id) else panic("owned artwork has updates"),
  })

  AccountView { artwork, orders: account.orders }
}

pub fn ask_for_release(state: State, caller: SignedIn<Text>, buyer: Id, id: Id) -> ReleaseAnswer {
  permission.for_release(state.catalog, access.viewer_for(caller, buyer).account(state), id)
}

pub fn quote_pack(state: State, caller: SignedIn<Text>, buyer: Id, id: Id) -> Quote {
  pricing.for_pack(state.catalog, access.viewer_for(caller, buyer).account(state), id)
}

pub fn quote_part(state: State, caller: SignedIn<Text>, buyer: Id, id: Id) -> Quote {
  pricing.for_part(state.catalog, access.viewer_for(caller, buyer).account(state), id)
}

pub fn quote_renewal(state: State, caller: SignedIn<Text>, buyer: Id, id: Id) -> Quote {
  pricing.for_renewal(state.catalog, access.viewer_for(caller, buyer).account(state), id)
}

pub fn ask_for_variant(edit state: State, tx: Tx, buyer: Id, variant: Variant) -> VariantAnswer {
  viewer = access.writer_for(tx, buyer)
  before = viewer.included_colors(state, variant.artwork)
  var included = copy before
  answer = permission.for_variant(state.catalog, viewer.account(state), edit included, variant)
  if included != before { viewer.save_colors(edit state, variant.artwork, included) }
  answer
}

pub fn list_variants(state: State, caller: SignedIn<Text>, buyer: Id, id: Id) -> VariantList {
  viewer = access.viewer_for(caller, buyer)
  included = viewer.included_colors(state, id)
  permission.list_variants(state.catalog, viewer.account(state), included, id)
}
