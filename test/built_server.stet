// Starts and calls the built server, for the scripts beside this file.
import exec
import settings
import web

const token = "a-token-for-this-test-only"

// Starts the server on a folder of data, and waits until it says that it's ready.
pub fn start(data: Text = "data") -> exec.Child {
  program = settings.program("PROGRAM") else panic("PROGRAM isn't set")
  options = exec.Start {
    output: :pipe,
    env: [
      exec.Variable { name: "CONTROLLER_TOKENS", value: "kim:{token}" },
      exec.Variable { name: "DATA", value: data },
    ],
    overrides: exec.any_environment(),
  }

  :started(server) = exec.start(program, options) else panic("the server didn't start")
  if Exec.stream(server, :output)?.next() is none { panic("the server didn't start") }
  server
}

pub fn controller() -> web.Client {
  url = settings.url("URL") else panic("URL isn't set")
  web.Client { site: web.site(url), auth: web.bearer_from_secret(copy token, url), timeout: 2m }
}

// This fails unless the reply is a 2xx.
pub fn send(api: web.Client, method: Literal, path: Url, body: Str = "\{}") {
  _ = api.request(path, web.Request { method, body: :bytes("application/json", body.bytes) })
}
