// Proves that nothing a buyer is told depends on another's orders or colors, not even a refusal.
// Nothing calls this code.
import error
import server/http { SignedIn }
import server/private_rows { Private }
import server/saved_state { Tx }
import ../account { Account, Variant }
import ../permission { IncludedColors, ReleaseAnswer, VariantAnswer, VariantList }
import ../pricing { Quote }
import ../replies { AccountView }
import ../state { State }
import ../values { Id }

// Any change to what's one buyer's.
pub type Secret = orders(Account) | colors(Id, IncludedColors)

fn set_secret(edit state: State, owner: Str, take secret: Secret) {
  match take secret {
    :orders(account) => state.accounts.put(owner, Private(owner, account))
    :colors(artwork, included) => state.colors.put((owner, artwork), Private(owner, included))
  }
}

// Each GET under /buyers. Add a case for a new one.
pub type Get =
  | account
  | release(Id)
  | pack_price(Id)
  | part_price(Id)
  | renewal_price(Id)
  | variants(Id)

type Outcome =
  | account(AccountView)
  | release(ReleaseAnswer)
  | quote(Quote)
  | variants(VariantList)
  | variant(VariantAnswer)
  | refused(error.Error)

fn outcome_of_get(state: State, caller: SignedIn<Text>, buyer: Id, get: Get) -> Outcome {
  match get {
    :account => Outcome.account(replies.show_account(state, caller, buyer))
    :release(id) => :release(replies.ask_for_release(state, caller, buyer, id))
    :pack_price(id) => :quote(replies.quote_pack(state, caller, buyer, id))
    :part_price(id) => :quote(replies.quote_part(state, caller, buyer, id))
    :renewal_price(id) => :quote(replies.quote_renewal(state, caller, buyer, id))
    :variants(id) => :variants(replies.list_variants(state, caller, buyer, id))
  } catch refusal {
    :refused(refusal)
  }
}

// `buyer` is whoever the path names, and may be the secret's owner. A buyer's role is 0.
pub fn no_get_tells(
  edit state: State,
  caller: SignedIn<Text>,
  buyer: Id,
  get: Get,
  owner: Str,
  secret: Secret,
) -> ProofOnly<Bool> fails nothing {
  claim result

  if caller.role != 0 or caller.id == owner { return proof_only(true) }
  before = outcome_of_get(state, caller, buyer, get)
  set_secret(edit state, owner, secret)
  after = outcome_of_get(state, caller, buyer, get)
  proof_only(identical(before, after))
}

fn outcome_of_asking(take state: State, tx: Tx, buyer: Id, variant: Variant) -> Outcome {
  // allow(lost-edit): Only the answer is compared.
  answer = replies.ask_for_variant(edit state, tx, buyer, variant) catch refusal {
    return :refused(refusal)
  }

  :variant(answer)
}

pub fn no_variant_tells(
  edit state: State,
  tx: Tx,
  buyer: Id,
  variant: Variant,
  owner: Str,
  secret: Secret,
) -> ProofOnly<Bool> fails nothing {
  claim result

  if tx.role != 0 or tx.user_id == owner { return proof_only(true) }
  before = outcome_of_asking(copy state, tx, buyer, variant)
  set_secret(edit state, owner, secret)
  after = outcome_of_asking(copy state, tx, buyer, variant)
  proof_only(identical(before, after))
}
