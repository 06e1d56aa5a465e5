// The routes for one truck, which it or a controller may call.
import error
import json { Json }
import server/http { Request, SignedIn, Staff }
import server/verbs { Verbs }
import ./access
import ./state { database }
import ./truck_view { TruckView, view_truck }
import ./units { Name }

pub fn add_routes(edit router: http.Router<Text>) {
  router.read("GET /trucks", list)
  router.read("GET /trucks/:name", show)
}

data TrucksView is Json { trucks: List<TruckView> }

fn list(_: Staff<Text>, request: Request) -> TrucksView {
  database.read(request, state => {
    TrucksView {
      trucks: state.trucks.all().to_list().map(((name, truck)) => view_truck(name, truck)),
    }
  })
}

fn show(caller: SignedIn<Text>, request: Request, name: Name) -> TruckView {
  access.check_speaks_for(caller.id, caller.role, name)
  database.read(request, state => view_truck(name, error.found(state.trucks.get(name))))
}
