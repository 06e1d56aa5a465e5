// The routes for one truck, which it or a controller may call.
import error
import json { Json }
import server/http { Request, Response, SignedIn, Staff }
import server/saved_state { Tx }
import server/verbs { Verbs }
import ./access
import ./cycle
import ./dispatch
import ./state { database, State }
import ./truck_view { TruckView, view_truck }
import ./units { Name, Payload }

pub fn add_routes(edit router: http.Router<Text>) {
  router.read("GET /trucks", list)
  router.read("GET /trucks/:name", show)
  router.write("POST /trucks/:name/ask", ask)
  router.write("POST /trucks/:name/arrive", arrive)
  router.write("POST /trucks/:name/begin", begin)
  router.write("POST /trucks/:name/loaded", loaded)
  router.write("POST /trucks/:name/tipped", tipped)
  router.write("POST /trucks/:name/abort", abort)
  router.write("POST /trucks/:name/breakdown", break_down)
  router.write("POST /trucks/:name/repair", repair)
}

data TrucksView is Json { trucks: List<TruckView> }

fn list(_: Staff<Text>, request: Request) -> TrucksView {
  database.read(request, state => {
    TrucksView {
      trucks: state.trucks.all().to_list().map(((name, truck)) => view_truck(name, truck)),
    }
  })
}

fn show(caller: SignedIn<Text>, request: Request, name: Name) -> TruckView {
  access.check_speaks_for(caller.id, caller.role, name)
  database.read(request, state => view_truck(name, error.found(state.trucks.get(name))))
}

// Records a report, and answers with the truck and its assignment as they then stand. `record` is
// given the name that was checked.
fn report(
  caller: SignedIn<Text>,
  request: Request,
  name: Name,
  record: fn(edit State, Name, edit Tx) fails error.Error,
) -> Response {
  database.write(request, caller, (state, tx) => {
    access.check_speaks_for(tx.user_id, tx.role, name)
    dispatch.change(edit state, tx.now, changed => record(edit changed, name, edit tx))
    http.json_of(200, view_truck(name, state.truck(name)))
  })
}

data PlaceForm is Json { at: Name }

fn ask(caller: SignedIn<Text>, request: Request, name: Name, form: PlaceForm) -> Response {
  report(caller, request, name, (state, truck, tx) => cycle.ask(edit state, truck, form.at, tx.now))
}

fn arrive(caller: SignedIn<Text>, request: Request, name: Name, form: PlaceForm) -> Response {
  report(
    caller,
    request,
    name,
    (state, truck, tx) => cycle.arrive(edit state, truck, form.at, tx.now),
  )
}

fn begin(caller: SignedIn<Text>, request: Request, name: Name, form: PlaceForm) -> Response {
  response = report(
    caller,
    request,
    name,
    (state, truck, tx) => cycle.begin(edit state, truck, form.at, tx.now),
  )

  // A repeat gets the first reply. But a truck moves in on a 200, and its hold may have ended
  // since.
  if response.is_repeat and database.state().trucks.get(name)?.held_place() != form.at {
    fail cycle.out_of_step()
  }

  response
}

data LoadForm is Json { tonnes: Payload }

fn loaded(caller: SignedIn<Text>, request: Request, name: Name, form: LoadForm) -> Response {
  report(
    caller,
    request,
    name,
    (state, truck, tx) => cycle.finish_loading(edit state, truck, form.tonnes, tx.now),
  )
}

fn tipped(caller: SignedIn<Text>, request: Request, name: Name) -> Response {
  report(
    caller,
    request,
    name,
    (state, truck, tx) => cycle.finish_tipping(edit state, truck, tx.new_id(), tx.now),
  )
}

fn abort(caller: SignedIn<Text>, request: Request, name: Name) -> Response {
  report(caller, request, name, (state, truck, tx) => cycle.abort(edit state, truck, tx.now))
}

fn break_down(caller: SignedIn<Text>, request: Request, name: Name) -> Response {
  report(caller, request, name, (state, truck, _) => cycle.break_down(edit state, truck))
}

// Only a controller can put a truck back to work.
fn repair(caller: Staff<Text>, request: Request, name: Name) -> Response {
  database.write(request, caller, (state, tx) => {
    dispatch.change(edit state, tx.now, changed => cycle.repair(edit changed, name, tx.now))
    http.json_of(200, view_truck(name, state.truck(name)))
  })
}
