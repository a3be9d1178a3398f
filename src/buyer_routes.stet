// The routes that say what's a buyer's.
import json { Json }
import time { Date }
import server/http { Request, Response, SignedIn }
import server/rules
import server/verbs { Verbs }
import ./access
import ./account { Order, Variant }
import ./permission { ReleaseAnswer, VariantList }
import ./pricing { Quote }
import ./state { database }
import ./values { Id }

pub fn add_routes(edit router: http.Router<Text>) {
  router.read("GET /buyers/:buyer", show_account)
  router.read("GET /buyers/:buyer/releases/:id", ask_for_release)
  router.read("GET /buyers/:buyer/packs/:id/price", quote_pack)
  router.read("GET /buyers/:buyer/packs/:id/renewal", quote_renewal)
  router.write("POST /buyers/:buyer/variants", ask_for_variant)
  router.read("GET /buyers/:buyer/artwork/:id/variants", list_variants)
}

data OwnedArtwork is Json { id: Id, updates_through: Date }
data AccountView is Json { artwork: List<OwnedArtwork>, orders: List<Order> }

fn show_account(caller: SignedIn<Text>, request: Request, buyer: Id) -> AccountView {
  database.read(request, state => {
    account = access.viewer_for(caller, buyer).account(state)
    artwork = account.owned_artwork().map(id => OwnedArtwork {
      id,
      updates_through: account.updates_through(id) else panic("owned artwork has updates"),
    })

    AccountView { artwork, orders: account.orders }
  })
}

fn ask_for_release(caller: SignedIn<Text>, request: Request, buyer: Id, id: Id) -> ReleaseAnswer {
  database.read(request, state => {
    permission.for_release(state.catalog, access.viewer_for(caller, buyer).account(state), id)
  })
}

fn quote_pack(caller: SignedIn<Text>, request: Request, buyer: Id, id: Id) -> Quote {
  database.read(request, state => {
    pricing.for_pack(state.catalog, access.viewer_for(caller, buyer).account(state), id)
  })
}

fn quote_renewal(caller: SignedIn<Text>, request: Request, buyer: Id, id: Id) -> Quote {
  database.read(request, state => {
    pricing.for_renewal(state.catalog, access.viewer_for(caller, buyer).account(state), id)
  })
}

fn ask_for_variant(
  caller: SignedIn<Text>,
  request: Request,
  buyer: Id,
  variant: Variant,
) -> Response {
  // Asking twice is harmless, and a stored answer would be wrong after a purchase or a refund.
  database.write(request, rules.caller(caller).ignore_idempotency_key(), (state, tx) => {
    viewer = access.writer_for(tx, buyer)
    before = viewer.included_colors(state, variant.artwork)
    var included = copy before
    answer = permission.for_variant(state.catalog, viewer.account(state), edit included, variant)
    if included != before { viewer.save_colors(edit state, variant.artwork, included) }
    http.json_of(200, answer)
  })
}

fn list_variants(caller: SignedIn<Text>, request: Request, buyer: Id, id: Id) -> VariantList {
  database.read(request, state => {
    viewer = access.viewer_for(caller, buyer)
    permission.list_variants(
      state.catalog,
      viewer.account(state),
      viewer.included_colors(state, id),
      id,
    )
  })
}
