// Who is calling. Staff send a bearer token, and the list that it's in decides their role.
import settings
import server/auth
import server/config
import server/http

pub const retoucher_role = 0
pub const director_role = 1

// An art director may also do all that a retoucher may.
pub type Retoucher = http.SignedIn<Text>
pub type Director = http.Staff<Text>

pub type Roster { retouchers: config.Tokens, directors: config.Tokens }

pub fn roster_from_env() -> Roster {
  retouchers = config.tokens_from_env("RETOUCHER_TOKENS")
  directors = config.tokens_from_env("DIRECTOR_TOKENS")
  if retouchers.overlaps(directors) or retouchers.names().any(name => directors.has(name)) {
    fail settings.invalid("DIRECTOR_TOKENS", "can't share a name or a token with RETOUCHER_TOKENS")
  }

  Roster { retouchers, directors }
}

pub fn Roster.sign_in(self, request: http.SignInRequest) -> auth.SignIn<Text> {
  if auth.verify_token(request.bearer(), @directors) is some(proof) {
    return auth.by_proof(proof, director_role)
  }

  auth.by_proof(auth.verify_token(request.bearer(), @retouchers), retoucher_role)
}
