// The routes that show what has been moved.
import json { Json }
import time { Date }
import server/http { Request, Staff }
import server/verbs { Verbs }
import ./report { Report }
import ./shift { Half, Shift }
import ./state { database }
import ./truck_view { LoadView, view_load }
import ./units { Name, Tonnes }

pub fn add_routes(edit router: http.Router<Text>) {
  router.read("GET /shifts/current", show_current)
  router.read("GET /shifts/:date/:half", show)
  router.read("GET /shifts/:date/:half/tips", list_tips)
  router.read("GET /tonnes", show_tonnes)
}

fn show_current(_: Staff<Text>, request: Request) -> Report {
  now = Clock.now()
  database.read(request, state => report.for_shift(state, Shift.at(now), now))
}

fn show(_: Staff<Text>, request: Request, date: Date, half: Half) -> Report {
  now = Clock.now()
  database.read(request, state => report.for_shift(state, Shift.on(date, half), now))
}

type PageSize = Int where 1 <= it <= 1_000
data Wanted is http.Query { from: Text = "", limit: PageSize = 200 }

data TipView is Json { time: Moment, truck: Name, destination: Name, load: LoadView }
data TipsView is Json { tips: List<TipView>, next: Text? }

fn list_tips(_: Staff<Text>, request: Request, date: Date, half: Half, wanted: Wanted) -> TipsView {
  shift = Shift.on(date, half)
  database.read(request, state => {
    rows = state.tips.all().from(shift.starts).before(shift.ends())
    page = rows.page(wanted.from, wanted.limit, ((tipped_at, _), tip) => {
      some(TipView {
        time: tipped_at,
        truck: tip.truck,
        destination: tip.destination,
        load: view_load(tip.load),
      })
    })

    TipsView { tips: page.items, next: page.next }
  })
}

// Where all that has ever been loaded is now. `tipped` is by destination.
data TonnesView is Json { loaded: Tonnes, on_trucks: Tonnes, tipped: Map<Name, Tonnes> }

fn show_tonnes(_: Staff<Text>, request: Request) -> TonnesView {
  database.read(request, state => TonnesView {
    loaded: state.tonnes_loaded,
    on_trucks: state.trucks.all().values().sum(truck => truck.tonnes_on_board()),
    tipped: state.tonnes_tipped.all().to_map(),
  })
}
