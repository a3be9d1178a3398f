// The routes that say what's a buyer's.
import server/http { Request, Response, SignedIn }
import server/rules
import server/verbs { Verbs }
import ./account { Variant }
import ./permission { ReleaseAnswer, VariantList }
import ./pricing { Quote }
import ./replies { AccountView }
import ./state { database }
import ./values { Id }

pub fn add_routes(edit router: http.Router<Text>) {
  router.read("GET /buyers/:buyer", show_account)
  router.read("GET /buyers/:buyer/releases/:id", ask_for_release)
  router.read("GET /buyers/:buyer/packs/:id/price", quote_pack)
  router.read("GET /buyers/:buyer/packs/:id/part", quote_part)
  router.read("GET /buyers/:buyer/packs/:id/renewal", quote_renewal)
  router.write("POST /buyers/:buyer/variants", ask_for_variant)
  router.read("GET /buyers/:buyer/artwork/:id/variants", list_variants)
}

fn show_account(caller: SignedIn<Text>, request: Request, buyer: Id) -> AccountView {
  database.read(request, state => replies.show_account(state, caller, buyer))
}

fn ask_for_release(caller: SignedIn<Text>, request: Request, buyer: Id, id: Id) -> ReleaseAnswer {
  database.read(request, state => replies.ask_for_release(state, caller, buyer, id))
}

fn quote_pack(caller: SignedIn<Text>, request: Request, buyer: Id, id: Id) -> Quote {
  database.read(request, state => replies.quote_pack(state, caller, buyer, id))
}

fn quote_part(caller: SignedIn<Text>, request: Request, buyer: Id, id: Id) -> Quote {
  database.read(request, state => replies.quote_part(state, caller, buyer, id))
}

fn quote_renewal(caller: SignedIn<Text>, request: Request, buyer: Id, id: Id) -> Quote {
  database.read(request, state => replies.quote_renewal(state, caller, buyer, id))
}

fn ask_for_variant(
  caller: SignedIn<Text>,
  request: Request,
  buyer: Id,
  variant: Variant,
) -> Response {
  // A stored answer would be wrong after a purchase or a refund. Reading it afresh, as a refund's
  // repeat does, isn't enough, since the repeat may now have to use up an included variant. Asking
  // twice is harmless, so this ignores the idempotency key and runs every time.
  database.write(request, rules.caller(caller).ignore_idempotency_key(), (state, tx) => {
    http.json_of(200, replies.ask_for_variant(edit state, tx, buyer, variant))
  })
}

fn list_variants(caller: SignedIn<Text>, request: Request, buyer: Id, id: Id) -> VariantList {
  database.read(request, state => replies.list_variants(state, caller, buyer, id))
}
