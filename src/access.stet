// Who is calling, and what each kind of caller may do.
import codec
import error
import server/auth
import server/config
import server/http
import server/private_rows { Private, Reader }
import server/saved_state { Tx }
import server/verbs
import ./account { Account }
import ./permission { IncludedColors }
import ./state { database, State }

// A role includes those below it. The shop and the artist are the staff.
const buyer_role = 0
pub const shop_role = 1
pub const artist_role = 2

pub type Artist = verbs.HasRole<Text, artist_role>

pub data StaffTokens { artist: config.Tokens, shop: config.Tokens }

pub fn staff_tokens_from_env() -> StaffTokens {
  StaffTokens {
    artist: config.tokens_from_env("ARTIST_TOKENS"),
    shop: config.tokens_from_env("SHOP_TOKENS"),
  }
}

pub fn sign_in(staff: StaffTokens, request: http.SignInRequest) -> auth.SignIn<Text> {
  // An Id has no colon, so no buyer can share a name with the staff.
  if auth.verify_token(request.bearer(), staff.shop) is some(proof) {
    return auth.by_proof_lookup(proof, proven => :found("shop:{proven.subject}", shop_role))
  }

  if auth.verify_token(request.bearer(), staff.artist) is some(proof) {
    return auth.by_proof_lookup(proof, proven => :found("artist:{proven.subject}", artist_role))
  }

  auth.by_hash(request.bearer(), hash => {
    (buyer, _) = database.state().keys.find(it => it.hash, codec.hex(hash)) else return :unknown
    :found(buyer, buyer_role)
  })
}

// The right to work with one buyer's account, which only that buyer and the staff have.
pub check Viewer { reader: Reader }

fn check_may_see(caller_id: Str, role: Int, buyer: Str) {
  if role < shop_role and caller_id != buyer { fail error.forbidden(code: "not_your_account") }
}

pub fn viewer_for(caller: http.SignedIn<Text>, buyer: Str) -> Viewer {
  claim succeeds == (caller.role >= shop_role or caller.id == buyer)
  claim if succeeds { result.reader.owner == buyer }

  check_may_see(caller.id, caller.role, buyer)
  Viewer { reader: private_rows.read_as(buyer) }
}

// The same for whoever a change is made for.
pub fn writer_for(tx: Tx, buyer: Str) -> Viewer {
  claim succeeds == (tx.role >= shop_role or tx.user_id == buyer)
  claim if succeeds { result.reader.owner == buyer }

  check_may_see(tx.user_id, tx.role, buyer)
  Viewer { reader: private_rows.read_as(buyer) }
}

// Someone who has bought nothing yet has an empty account.
pub fn Viewer.account(self, state: State) -> Account {
  stored = state.accounts.get(@reader.owner) else return Account()
  stored.read(@reader) else panic("an account is stored under its owner")
}

pub fn Viewer.save(self, edit state: State, take account: Account) {
  state.accounts.put(@reader.owner, Private(@reader.owner, account))
}

pub fn Viewer.included_colors(self, state: State, artwork: Str) -> IncludedColors {
  stored = state.colors.get((@reader.owner, artwork)) else return IncludedColors {}
  stored.read(@reader) else panic("colors are stored under their owner")
}

pub fn Viewer.save_colors(self, edit state: State, artwork: Str, take included: IncludedColors) {
  state.colors.put((@reader.owner, artwork), Private(@reader.owner, included))
}
