// Who is calling, and what each kind of caller may do.
import server/auth
import server/config
import server/http
import server/verbs

// A role includes those below it.
pub const artist_role = 2

pub type Artist = verbs.HasRole<Text, artist_role>

pub data StaffTokens { artist: config.Tokens }

pub fn staff_tokens_from_env() -> StaffTokens {
  StaffTokens { artist: config.tokens_from_env("ARTIST_TOKENS") }
}

pub fn sign_in(staff: StaffTokens, request: http.SignInRequest) -> auth.SignIn<Text> {
  // An Id has no colon, so no buyer can share a name with the staff.
  auth.by_proof_lookup(
    auth.verify_token(request.bearer(), staff.artist),
    proven => :found("artist:{proven.subject}", artist_role),
  )
}
