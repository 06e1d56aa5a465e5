// Who may do what. Controllers sign in with bearer tokens that the operator lists in a setting.
import server/auth
import server/config
import server/http

pub const controller_role = 1

pub type Tokens { controllers: config.Tokens }

pub fn Tokens.from_settings() -> Tokens {
  Tokens { controllers: config.tokens_from_env("CONTROLLER_TOKENS") }
}

pub fn Tokens.sign_in(self, request: http.SignInRequest) -> auth.SignIn<Text> {
  auth.by_proof(auth.verify_token(request.bearer(), @controllers), controller_role)
}
