// Who may do what. Controllers and trucks sign in with bearer tokens that the operator lists in two
// settings. A truck's token is listed under the truck's name.
import error
import settings
import server/auth
import server/config
import server/http

const truck_role = 0
pub const controller_role = 1

pub type Tokens { controllers: config.Tokens, trucks: config.Tokens }

pub fn Tokens.from_settings() -> Tokens {
  controllers = config.tokens_from_env("CONTROLLER_TOKENS")
  trucks = if settings.has("TRUCK_TOKENS") {
    config.tokens_from_env("TRUCK_TOKENS")
  } else {
    config.empty_tokens()
  }

  // Callers with one name would be sent each other's replies when they repeat a request.
  if controllers.overlaps(trucks) or trucks.names().any(name => controllers.has(name)) {
    fail settings.invalid("TRUCK_TOKENS", "shares a name or a token with CONTROLLER_TOKENS")
  }

  Tokens { controllers, trucks }
}

pub fn Tokens.sign_in(self, request: http.SignInRequest) -> auth.SignIn<Text> {
  if auth.verify_token(request.bearer(), @controllers) is some(proof) {
    return auth.by_proof(proof, controller_role)
  }

  auth.by_proof(auth.verify_token(request.bearer(), @trucks), truck_role)
}

// A controller may speak for any truck, as when its radio is out.
pub fn check_speaks_for(caller_id: Str, role: Int, truck: Str) {
  claim succeeds == (role >= controller_role or caller_id == truck)

  if role < controller_role and caller_id != truck {
    fail error.forbidden("A truck speaks only for itself.")
  }
}
