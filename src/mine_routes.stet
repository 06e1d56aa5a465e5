// The routes by which controllers describe the mine.
import error
import json { Json }
import server/http { Request, Response, Staff }
import server/verbs { Verbs }
import ./blend { BinSize, Range }
import ./dispatch
import ./mine
import ./network { Road }
import ./place { Place }
import ./place_view { PlaceView, view_places }
import ./state { database, State }
import ./stockpile { Band, Stock, Survey }
import ./truck_view { view_truck }
import ./units { Grade, Material, Name, Payload, Seconds, Tonnes }

pub fn add_routes(edit router: http.Router<Text>) {
  router.read("GET /places", list_places)
  router.write("PUT /shovels/:name", put_shovel)
  router.write("PUT /stockpiles/:name", put_stockpile)
  router.write("PUT /dumps/:name", put_dump)
  router.write("PUT /crusher", put_crusher)
  router.write("POST /places/:name/breakdown", break_down)
  router.write("POST /places/:name/repair", repair)
  router.write("DELETE /places/:name", remove_place)
  router.read("GET /roads", list_roads)
  router.write("PUT /roads/:from/:to", put_road)
  router.write("DELETE /roads/:from/:to", remove_road)
  router.write("PUT /trucks/:name", put_truck)
  router.write("PUT /trucks/:name/load", correct_load)
  router.write("DELETE /trucks/:name", remove_truck)
}

fn change_mine(
  caller: Staff<Text>,
  request: Request,
  record: fn(edit State) fails error.Error,
) -> Response {
  database.write(request, caller, (state, tx) => {
    dispatch.change(edit state, tx.now, record)
    http.empty(204)
  })
}

type MaterialName = ore | waste

fn MaterialName.with_grade(self, grade: Grade?) -> Material {
  match self {
    :ore => :ore(error.check_field("grade", grade, "is needed for ore"))
    :waste => {
      error.check(grade is none, "Waste has no grade.")
      :waste
    }
  }
}

data ShovelForm is Json {
  material: MaterialName,
  grade: Grade?,
  load_seconds: Seconds,
  destination: Name?,
}

fn put_shovel(caller: Staff<Text>, request: Request, name: Name, form: ShovelForm) -> Response {
  material = form.material.with_grade(form.grade)
  change_mine(caller, request, state => {
    mine.put_shovel(edit state, name, material, form.load_seconds, form.destination)
  })
}

type SurveyTonnes = Tonnes where 0 <= it <= 10_000_000

data StockpileForm is Json {
  tip_seconds: Seconds,
  stock_tonnes: SurveyTonnes?,
  stock_grade: Grade?,
  min_grade: Grade?,
  max_grade: Grade?,
  load_seconds: Seconds?,
}

fn StockpileForm.band(self) -> Band {
  if @min_grade is some(low) and @max_grade is some(high) and low > high {
    fail error.bad_request("min_grade is above max_grade.")
  }

  Band { min: @min_grade, max: @max_grade }
}

fn StockpileForm.survey(self) -> Survey? {
  if @stock_tonnes is none and @stock_grade is none { return none }
  tonnes = error.check_field("stock_tonnes", @stock_tonnes, "is needed with stock_grade")
  if tonnes == 0 { return Survey { stock: none } }
  grade = error.check_field("stock_grade", @stock_grade, "is needed unless stock_tonnes is 0")
  Survey { stock: Stock { tonnes, grade } }
}

fn put_stockpile(
  caller: Staff<Text>,
  request: Request,
  name: Name,
  form: StockpileForm,
) -> Response {
  (survey, band) = (form.survey(), form.band())
  change_mine(caller, request, state => {
    mine.put_stockpile(edit state, name, survey, form.tip_seconds, band, form.load_seconds)
  })
}

data DumpForm is Json { tip_seconds: Seconds }

fn put_dump(caller: Staff<Text>, request: Request, name: Name, form: DumpForm) -> Response {
  dump = Place { kind: :dump, service_seconds: form.tip_seconds }
  change_mine(caller, request, state => mine.put_place(edit state, name, dump))
}

data CrusherForm is Json {
  min_grade: Grade,
  max_grade: Grade,
  bin_tonnes: BinSize,
  bin_grade: Grade?,
  tip_seconds: Seconds,
}

fn put_crusher(caller: Staff<Text>, request: Request, form: CrusherForm) -> Response {
  if form.min_grade > form.max_grade { fail error.bad_request("min_grade is above max_grade.") }
  range = Range { min: form.min_grade, max: form.max_grade }
  change_mine(caller, request, state => {
    mine.put_crusher(edit state, range, form.bin_tonnes, form.bin_grade, form.tip_seconds)
  })
}

fn break_down(caller: Staff<Text>, request: Request, name: Name) -> Response {
  change_mine(caller, request, state => mine.set_place_down(edit state, name, is_down: true))
}

fn repair(caller: Staff<Text>, request: Request, name: Name) -> Response {
  change_mine(caller, request, state => mine.set_place_down(edit state, name, is_down: false))
}

fn remove_place(caller: Staff<Text>, request: Request, name: Name) -> Response {
  change_mine(caller, request, state => mine.remove_place(edit state, name))
}

data PlacesView is Json { places: List<PlaceView> }

fn list_places(_: Staff<Text>, request: Request) -> PlacesView {
  now = Clock.now()
  database.read(request, state => PlacesView { places: view_places(state, now) })
}

data RoadForm is Json { seconds: Seconds, return_seconds: Seconds? }

fn put_road(
  caller: Staff<Text>,
  request: Request,
  from: Name,
  to: Name,
  form: RoadForm,
) -> Response {
  change_mine(caller, request, state => {
    mine.put_road(edit state, from, to, form.seconds, form.return_seconds else form.seconds)
  })
}

fn remove_road(caller: Staff<Text>, request: Request, from: Name, to: Name) -> Response {
  change_mine(caller, request, state => mine.remove_road(edit state, from, to))
}

data RoadsView is Json { roads: List<Road> }

fn list_roads(_: Staff<Text>, request: Request) -> RoadsView {
  database.read(request, state => RoadsView { roads: state.road_list() })
}

data TruckForm is Json { payload_tonnes: Payload }

fn put_truck(caller: Staff<Text>, request: Request, name: Name, form: TruckForm) -> Response {
  change_mine(caller, request, state => mine.put_truck(edit state, name, form.payload_tonnes))
}

data LoadForm is Json { material: MaterialName, grade: Grade?, tonnes: Payload }

fn correct_load(caller: Staff<Text>, request: Request, name: Name, form: LoadForm) -> Response {
  material = form.material.with_grade(form.grade)
  database.write(request, caller, (state, tx) => {
    dispatch.change(edit state, tx.now, corrected: name, changed => {
      mine.correct_load(edit changed, name, material, form.tonnes, tx.now)
    })

    http.json_of(200, view_truck(name, state.truck(name)))
  })
}

fn remove_truck(caller: Staff<Text>, request: Request, name: Name) -> Response {
  change_mine(caller, request, state => mine.remove_truck(edit state, name))
}
