// Starts and calls the built server, for the scripts beside this file.
import exec
import json { Json }
import settings
import web

const token = "a-token-for-this-test-only"

// Starts the server on a folder of data, and waits until it says that it's ready.
pub fn start(data: Text = "data") -> exec.Child {
  program = settings.program("PROGRAM") else panic("PROGRAM isn't set")
  options = exec.Start {
    output: :pipe,
    env: [
      exec.Variable { name: "CONTROLLER_TOKENS", value: "kim:{token}" },
      exec.Variable { name: "DATA", value: data },
    ],
    overrides: exec.any_environment(),
  }

  :started(server) = exec.start(program, options) else panic("the server didn't start")
  if Exec.stream(server, :output)?.next() is none { panic("the server didn't start") }
  server
}

pub fn stop(server: exec.Child) {
  if exec.stop(server, :term, 10s) is not :exited(0) { panic("the server didn't stop cleanly") }
}

pub fn controller() -> web.Client {
  url = settings.url("URL") else panic("URL isn't set")
  web.Client { site: web.site(url), auth: web.bearer_from_secret(copy token, url), timeout: 2m }
}

// This fails unless the reply is a 2xx.
pub fn send(api: web.Client, method: Literal, path: Url, body: Str = "\{}") {
  _ = api.request(path, web.Request { method, body: :bytes("application/json", body.bytes) })
}

pub type Grade = Decimal(2)

pub fn enter_crusher(
  api: web.Client,
  min_grade: Grade,
  max_grade: Grade,
  bin_tonnes: Int,
  bin_grade: Grade,
  tip_seconds: Int = 60,
) {
  range = json.object().put("min_grade", min_grade).put("max_grade", max_grade)
  bin = range.put("bin_tonnes", bin_tonnes).put("bin_grade", bin_grade)
  send(api, "PUT", "/crusher", bin.put("tip_seconds", tip_seconds).finish())
}

pub fn enter_road(api: web.Client, from: Str, to: Str, seconds: Int) {
  send(api, "PUT", "/roads/{from}/{to}", json.object().put("seconds", seconds).finish())
}

pub fn enter_truck(api: web.Client, name: Str, payload: Int) {
  send(api, "PUT", "/trucks/{name}", json.object().put("payload_tonnes", payload).finish())
}

pub data Truck is Json { name: Text, status: Text, shovel: Text?, destination: Text? }
data Fleet is Json { trucks: List<Truck> }

pub fn fleet(api: web.Client) -> List<Truck> { api.get_json<Fleet>("/trucks").trucks }

// Counts the trucks whose destination's name starts with `prefix`.
pub fn count_bound_for(api: web.Client, prefix: Str) -> Int {
  fleet(api).count(truck => truck.destination?.starts_with(prefix) == true)
}
