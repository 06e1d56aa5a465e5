// A mine dispatcher. It answers each empty truck with a shovel and a destination.
//
// A request changes the State through mine.stet (a controller's entries) or cycle.stet (a truck's
// reports), and then calls `dispatch.settle`. That withdraws the assignments that no longer hold
// (review.stet), and makes new ones (planner.stet, from forecast.stet and outlook.stet).
//
// What must never happen, and what stops it:
// - Waste is sent to the crusher, or a load that breaks the blend rule. Every caller of
//   `State.put_truck` has to prove otherwise, and nothing else can assign a truck.
// - A load that's corrected to waste stays on its way to the crusher. The caller of
//   `State.replace_load` has to prove that the truck's destination takes the new load.
// - A load on board is altered by anything but a correction. `State.put_truck` and `State.end_hold`
//   can't alter one, and the claims below say which route can. `State.drop_directed_to` only drops
//   a destination that's been removed.
// - A truck is let in where another is loading or tipping. That's proved at `State.put_truck` too,
//   and the route for `begin` checks a stored reply before it repeats one.
// - A place is freed while a truck is still being served there. `State.put_truck` can't end a hold,
//   and the claims below say which routes can.
// - A truck that's queued at a free place is turned away, or any other valid report is refused.
//   Each one in cycle.stet claims that it isn't. `dispatch.settle` claims that a truck which it
//   doesn't send elsewhere keeps its progress, and so its order in the queue.
// - A load is turned away while one that it relies on is between assignments. The callers of
//   `review.check_blend` have to prove that the work has been handed out.
// - A load on board is turned away from the crusher for a plan. `review.next_to_divert` claims that
//   it picks no such load, and `dispatch.next_status` that one which has lost its trip goes back.
// - A truck drives further to dodge a queue than that's worth, or gets no trip because it's a long
//   one. `Planner.choose_trip` claims that neither happens.
// - Direct feed gets ore into the crusher that wouldn't suit the bin. `Planner.choose_destination`
//   claims just when it picks the crusher, and naming that place plays no part.
// - A repair, or any other valid change, is refused for its CPU time. That's only tested, by
//   test/slowest_changes.stet, and slow/slowest_change.sh allows the slowest a quarter of the
//   limit.
// - A wait gets too long to end. The callers of `shift.split` have to prove a limit on the span.
//
// `State.rules` is proved for every route, and stops the rest:
// - A tonne goes missing, or a recorded load changes.
// - A load is labelled as something that its shovel wasn't digging, or is relabelled later by
//   anyone but a controller.
// - The bin that the blend rule reads drifts from what was tipped.
// - A load stays on its way to the crusher once the blend has no room for it.
// - A truck is left heading for a place that has broken down, or that a broken truck holds.
// - A truck is left idle while there's work for it, or a load is left for a stockpile while another
//   has a nearer band, unless its shovel directed it there.
// - A load or a plan leaves the stockpile or dump that its shovel gave it, or is sent elsewhere,
//   while that place can take it. For the crusher, `dispatch.assign_trucks` claims that it moves
//   none.
// - A truck heads to reclaim for anywhere but the crusher, or is let in without enough to fill it.
// - A stock is changed by anything but a tip, a loading or a controller. Its type can't be
//   negative.
// - A truck changes the mine, or speaks for another. access.stet gives the refusal.

import cores
import settings
import system
import server/config
import server/http
import server/saved_state
import server/saved_state_disk
import ./access
import ./cycle
import ./mine
import ./mine_routes
import ./report_routes
import ./state { database, State }
import ./truck_routes

// Only `loaded`, `tipped` and `abort` end a truck's hold on a place, each from its own route.
claim never uses State.end_hold except [cycle.finish_loading, cycle.finish_tipping, cycle.abort]
claim never uses cycle.finish_loading except [truck_routes.loaded]
claim never uses cycle.finish_tipping except [truck_routes.tipped]
claim never uses cycle.abort except [truck_routes.abort]

// Only the route for a correction alters a load on board.
claim never uses State.replace_load except [mine.correct_load]
claim never uses mine.correct_load except [mine_routes.correct_load]

fn add_routes(edit router: http.Router<Text>) {
  mine_routes.add_routes(edit router)
  truck_routes.add_routes(edit router)
  report_routes.add_routes(edit router)
  router.health("/healthz", () => true)
}

fn main() {
  system.private_file_modes()  // so that this machine's other users can't read what it saves
  host = settings.host("HOST") else "127.0.0.1"
  port = settings.port("PORT") else 8080
  tokens = access.Tokens.from_settings()
  http_config = http.Config {
    max_body: 65_536,
    cpu: 60s,  // Any change may reassign the whole fleet, and must never be cut short.
    staff_role: access.controller_role,
    logged_params: ["name", "from", "to"],
  }

  // Check the settings first, since opening the data may upgrade it, and that can't be undone.
  http_config.validate(host)
  with saved_state.Store = saved_state_disk.open(database) {
    cores.each(config.core_count(port), _ => {
      http.serve(
        host,
        port,
        http_config,
        request => tokens.sign_in(request),
        http.coded_errors,
        add_routes,
        store: database.upkeep(),
      )
    })
  }
}
