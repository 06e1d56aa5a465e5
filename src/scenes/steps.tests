// The steps that scenes are made of. Entries use the API's own names for their fields.
import json { Json }
import server/scenarios { Reply, TestClient, as_user }
import ../units { Grade, Material, Tonnes }

// ## Callers

pub fn token_of(name: Str) -> Text { "the-secret-token-of-{name}" }

pub fn client(name: Str) -> TestClient {
  as_user(name).with_header("authorization", "Bearer {token_of(name)}")
}

pub fn controller() -> TestClient { client("kim") }

// ## What a controller does. All but a correction expect to be accepted.

fn enter(path: Str, body: Str) { expect controller().put(path, body).status() == 204 }

pub fn command(path: Str) { expect controller().post(path, "").status() is 200 | 204 }

pub fn remove(path: Str) { expect controller().delete(path).status() == 204 }

pub data CrusherForm is Json {
  min_grade: Grade,
  max_grade: Grade,
  bin_tonnes: Tonnes = 4_000,
  bin_grade: Grade? = none,
  tip_seconds: Int = 60,
}

pub fn enter_crusher(
  min_grade: Grade = 61,
  max_grade: Grade = 63,
  bin_tonnes: Tonnes = 4_000,
  bin_grade: Grade? = none,
) {
  enter("/crusher", json.encode(CrusherForm { min_grade, max_grade, bin_tonnes, bin_grade }))
}

fn material_form(material: Material) -> json.Writer {
  match material {
    :ore(grade) => json.object().put("material", "ore").put("grade", grade)
    :waste => json.object().put("material", "waste")
  }
}

pub fn shovel_form(material: Material, destination: Str? = none) -> Text {
  form = material_form(material).put("load_seconds", 200)
  (if destination is some(name) { form.put("destination", name) } else { form }).finish()
}

pub fn enter_shovel(name: Str, material: Material, destination: Str? = none) {
  enter("/shovels/{name}", shovel_form(material, destination))
}

data StockpileForm is Json {
  stock_tonnes: Tonnes?,
  stock_grade: Grade?,
  min_grade: Grade?,
  max_grade: Grade?,
  load_seconds: Int?,
  tip_seconds: Int = 45,
}

pub fn enter_stockpile(
  name: Str,
  stock_tonnes: Tonnes? = none,
  stock_grade: Grade? = none,
  min_grade: Grade? = none,
  max_grade: Grade? = none,
  load_seconds: Int? = none,
) {
  form = StockpileForm { stock_tonnes, stock_grade, min_grade, max_grade, load_seconds }
  enter("/stockpiles/{name}", json.encode(form))
}

// Surveys a stockpile, and leaves it with a loader.
pub fn offer_stock(name: Str, tonnes: Tonnes, grade: Grade) {
  enter_stockpile(name, stock_tonnes: tonnes, stock_grade: grade, load_seconds: 120)
}

pub fn enter_dump(name: Str, tip_seconds: Int = 45) {
  enter("/dumps/{name}", json.object().put("tip_seconds", tip_seconds).finish())
}

data RoadForm is Json { seconds: Int, return_seconds: Int? }

pub fn enter_road(from: Str, to: Str, seconds: Int, return_seconds: Int? = none) {
  enter("/roads/{from}/{to}", json.encode(RoadForm { seconds, return_seconds }))
}

pub fn enter_truck(name: Str, payload_tonnes: Tonnes) {
  enter("/trucks/{name}", json.object().put("payload_tonnes", payload_tonnes).finish())
}

pub fn correct(truck: Str, material: Material, tonnes: Tonnes = 230) -> Reply {
  controller().put("/trucks/{truck}/load", material_form(material).put("tonnes", tonnes).finish())
}

// ## What a truck reports

fn report(truck: Str, event: Str, body: Str = "") -> Reply {
  client(truck).post("/trucks/{truck}/{event}", body)
}

pub fn place_form(at: Str) -> Text { json.object().put("at", at).finish() }

pub fn ask(truck: Str, at: Str = "crusher") -> Reply { report(truck, "ask", place_form(at)) }
pub fn arrive(truck: Str, at: Str) -> Reply { report(truck, "arrive", place_form(at)) }
pub fn tipped(truck: Str) -> Reply { report(truck, "tipped") }
pub fn abort(truck: Str) -> Reply { report(truck, "abort") }
pub fn break_down(truck: Str) -> Reply { report(truck, "breakdown") }

// Returns the outcome, such as "200 loading" or "409 place_busy".
pub fn begin(truck: Str, at: Str) -> Text { outcome_of(report(truck, "begin", place_form(at))) }

pub fn loaded(truck: Str, tonnes: Tonnes) -> Reply {
  report(truck, "loaded", json.object().put("tonnes", tonnes).finish())
}

// Each event has one idempotency key, so sending it again is a repeat.
pub fn send_once(truck: Str, event: Str, body: Str) -> Reply {
  client(truck).with_header("idempotency-key", event).post("/trucks/{truck}/{event}", body)
}

// ## Several reports in a row, which all expect to be accepted

pub fn queue_at(truck: Str, place: Str) { expect arrive(truck, place).status() == 200 }

pub fn pull_in(truck: Str, place: Str) {
  queue_at(truck, place)
  expect begin(truck, place) is "200 loading" | "200 tipping"
}

// Takes an empty truck from the crusher through its loading, and returns its destination.
pub fn fetch(truck: Str, tonnes: Tonnes) -> Text {
  pull_in(truck, ask(truck).text_at("shovel"))
  loaded(truck, tonnes).text_at("destination")
}

pub fn tip_at(truck: Str, destination: Str) {
  pull_in(truck, destination)
  expect tipped(truck).status() == 200
}

// ## Reading a truck

pub fn show(truck: Str) -> Reply { client(truck).get("/trucks/{truck}") }

pub fn statuses_of(trucks: [Str]) -> List<Text> {
  trucks.map(truck => show(truck).text_at("status"))
}

// Such as "200 loading" or "409 out_of_step".
pub fn outcome_of(reply: Reply) -> Text {
  "{reply.status()} {reply.text_at(if reply.status() == 200 { "status" } else { "error" })}"
}

// Such as "north to crusher".
pub fn trip_in(reply: Reply) -> Text {
  "{reply.text_at("shovel")} to {reply.text_at("destination")}"
}

// Such as "loading: north to crusher".
pub fn task_in(reply: Reply) -> Text { "{reply.text_at("status")}: {trip_in(reply)}" }

// Such as "queued_to_tip: crusher".
pub fn haul_in(reply: Reply) -> Text { "{reply.text_at("status")}: {reply.text_at("destination")}" }

pub fn expect_trip(truck: Str, destination: Str, due: Str) {
  expect show(truck).text_at("destination") == destination and show(truck).text_at("due") == due
}

// ## Reading a place

// The place as `GET /places` shows it.
fn show_place(name: Str) -> json.Doc {
  for shown in json.parse(controller().get("/places").body).at("places").items() {
    if shown.at("name").text() == name { return json.parse(shown.json()) }
  }

  panic("there's no such place")
}

// A field's JSON, or none if the place doesn't show it.
pub fn field_of(place: Str, field: Str) -> Text? { show_place(place).root().get(field)?.json() }

// The JSON of a field in the crusher's `blend`.
pub fn blend_field(field: Str) -> Text { show_place("crusher").at("blend").at(field).json() }

pub fn destination_of(shovel: Str) -> Text? { show_place(shovel).at("destination").opt_text() }

// Such as "330.0 at 62.18", or "0.0" if it's empty.
pub fn stock_at(place: Str) -> Text {
  ["stock_tonnes", "stock_grade"].filter_map(field => field_of(place, field)).join(" at ")
}

// Such as "nobody", "t1" or "t1, blocked".
pub fn hold_on(place: Str) -> Text {
  shown = show_place(place)
  holder = shown.at("held_by").opt_text() else "nobody"
  if shown.at("is_blocked").bool() { "{holder}, blocked" } else { holder }
}
