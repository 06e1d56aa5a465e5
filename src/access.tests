import system { FakeEnv }

const kim = "kim:the-secret-token-of-kim"

fn with_tokens(trucks: Str) -> FakeEnv {
  FakeEnv { vars: Map.of_pairs([("CONTROLLER_TOKENS", Text(kim)), ("TRUCK_TOKENS", Text(trucks))]) }
}

test "a truck can't share a controller's name or token" {
  with Env = with_tokens("t1:the-secret-token-of-t1") { expect Tokens.from_settings() succeeds }
  with Env = with_tokens(each("kim:the-secret-token-of-t1", "t1:the-secret-token-of-kim")) {
    expect Tokens.from_settings() fails settings.Invalid { .. }
  }
}
