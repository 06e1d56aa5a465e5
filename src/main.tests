// These tests run the real server on a simulated network, disk and clock.
import server/scenarios { TestClient, anonymous, as_user, kill, start, stored_rows }

with scenarios

fn token_of(name: Str) -> Text { "the-secret-token-of-{name}" }

fn with_server(scene: fn()) {
  scenarios.run(main, settings: ["CONTROLLER_TOKENS=kim:{token_of("kim")}"], scene)
}

fn client(name: Str) -> TestClient {
  as_user(name).with_header("authorization", "Bearer {token_of(name)}")
}

fn controller() -> TestClient { client("kim") }

const waste_shovel = `{"material":"waste","load_seconds":180}`

test "only a controller can enter a shovel, and it survives a crash" {
  with_server(() => {
    expect anonymous().put("/shovels/w1", waste_shovel).status() == 401
    expect client("stranger").put("/shovels/w1", waste_shovel).status() == 401
    expect controller().put("/shovels/w1", waste_shovel).status() == 204
    kill()
    start([])
    expect stored_rows("places").size == 1
  })
}

test "ore needs a grade, and waste has none" {
  with_server(() => {
    for body in [
      `{"material":"ore","load_seconds":180}`,
      `{"material":"ore","grade":100.01,"load_seconds":180}`,
      `{"material":"ore","grade":62,"load_seconds":0}`,
      `{"material":"waste","grade":62,"load_seconds":180}`,
    ] {
      expect controller().put("/shovels/s1", body).status() == 400
    }
  })
}
