// The routes that say what's a buyer's.
import json { Json }
import time { Date }
import server/http { Request, SignedIn }
import server/verbs { Verbs }
import ./access
import ./account { Order }
import ./permission { ReleaseAnswer }
import ./pricing { Quote }
import ./state { database }
import ./values { Id }

pub fn add_routes(edit router: http.Router<Text>) {
  router.read("GET /buyers/:buyer", show_account)
  router.read("GET /buyers/:buyer/releases/:id", ask_for_release)
  router.read("GET /buyers/:buyer/packs/:id/price", quote_pack)
  router.read("GET /buyers/:buyer/packs/:id/renewal", quote_renewal)
}

data OwnedArtwork is Json { id: Id, updates_through: Date }
data AccountView is Json { artwork: List<OwnedArtwork>, orders: List<Order> }

fn show_account(caller: SignedIn<Text>, request: Request, buyer: Id) -> AccountView {
  database.read(request, state => {
    account = access.viewer_for(caller, buyer).account(state)
    artwork = account.owned_artwork().map(id => OwnedArtwork {
      id,
      updates_through: account.updates_through(id) else panic("owned artwork has updates"),
    })

    AccountView { artwork, orders: account.orders }
  })
}

fn ask_for_release(caller: SignedIn<Text>, request: Request, buyer: Id, id: Id) -> ReleaseAnswer {
  database.read(request, state => {
    permission.for_release(state.catalog, access.viewer_for(caller, buyer).account(state), id)
  })
}

fn quote_pack(caller: SignedIn<Text>, request: Request, buyer: Id, id: Id) -> Quote {
  database.read(request, state => {
    pricing.for_pack(state.catalog, access.viewer_for(caller, buyer).account(state), id)
  })
}

fn quote_renewal(caller: SignedIn<Text>, request: Request, buyer: Id, id: Id) -> Quote {
  database.read(request, state => {
    pricing.for_renewal(state.catalog, access.viewer_for(caller, buyer).account(state), id)
  })
}
