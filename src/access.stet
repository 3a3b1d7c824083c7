// Who may call. A foreman may do everything, and a winch may read and post hauls.
import settings
import server/auth
import server/config
import server/http

pub const foreman_role = 1
const winch_role = 0

pub type Foreman = http.Staff<Text>
pub type Crew = http.SignedIn<Text>

pub type Tokens { foremen: config.Tokens, winches: config.Tokens }

pub fn read_tokens() -> Tokens {
  foremen = config.tokens_from_env("FOREMAN_TOKENS")
  winches = config.tokens_from_env("WINCH_TOKENS")
  if foremen.overlaps(winches) or winches.names().any(name => foremen.has(name)) {
    fail settings.invalid("WINCH_TOKENS", "shares a name or a token with FOREMAN_TOKENS")
  }

  Tokens { foremen, winches }
}

pub fn Tokens.sign_in(self, request: http.SignInRequest) -> auth.SignIn<Text> {
  if auth.verify_token(request.bearer(), @foremen) is some(proof) {
    return auth.by_proof(proof, foreman_role)
  }

  auth.by_proof(auth.verify_token(request.bearer(), @winches), winch_role)
}
