// A mine dispatcher. README.md says what it does, and NOTES.md numbers the rules that must hold.
//
// A route that writes calls `dispatch.change`. That records the request by mine.stet (a
// controller's entries) or cycle.stet (a truck's reports). Then review.stet withdraws the
// assignments that no longer hold, and assignment.stet makes new ones, in the order that
// priority.stet gives and as planner.stet chooses.
//
// What guards the brief's rules:
//  1. Waste       `State.put_truck` and `State.replace_load`, which every caller has to prove
//  2. The blend   `State.put_truck` when a load is sent, and `State.rules` after each change
//  3. Tonnes      `State.rules`, and the claims below on who may alter a load
//
// What guards the other rules:
//  4. Breakdowns  `State.rules`
//  5. Access      access.stet refuses, and `State.rules` checks the change
//  6. Holds       `State.put_truck`, `cycle.begin`, its route, and the claims below
//  7. Refusals    cycle.stet, `mine.set_place_down`, and for CPU time test/slowest_changes.stet
//  8. Idle trucks `State.rules` by way of work.stet, and `Planner.choose_trip`
//  9. Reclaiming  `State.rules`
// 10. Stock       `State.rules`, and the type `Stock`
// 11. Directions  `State.rules`, and for the crusher `dispatch.assign_trucks`
// 12. Direct feed `Planner.choose_destination`
// 13. Plans       `review.next_to_divert` and `assignment.reassigned`
//
// What guards the workings that those rely on:
// - Loads have true labels, and the bin follows what's tipped: `State.rules`.
// - A truck that stays in a queue keeps its place there: `dispatch.settle`.
// - The blend isn't judged while a load is between assignments: `review.check_blend`.
// - No wait is too long to record: `shift.split`.

import cores
import settings
import system
import server/config
import server/http
import server/saved_state
import server/saved_state_disk
import ./access
import ./cycle
import ./mine
import ./mine_routes
import ./report_routes
import ./state { database, State }
import ./truck_routes

// Only `loaded`, `tipped` and `abort` end a truck's hold on a place, each from its own route.
claim never uses State.end_hold except [cycle.finish_loading, cycle.finish_tipping, cycle.abort]
claim never uses cycle.finish_loading except [truck_routes.loaded]
claim never uses cycle.finish_tipping except [truck_routes.tipped]
claim never uses cycle.abort except [truck_routes.abort]

// Only the route for a correction alters a load on board.
claim never uses State.replace_load except [mine.correct_load]
claim never uses mine.correct_load except [mine_routes.correct_load]

fn add_routes(edit router: http.Router<Text>) {
  mine_routes.add_routes(edit router)
  truck_routes.add_routes(edit router)
  report_routes.add_routes(edit router)
  router.health("/healthz", () => true)
}

fn main() {
  system.private_file_modes()  // so that this machine's other users can't read what it saves
  host = settings.host("HOST") else "127.0.0.1"
  port = settings.port("PORT") else 8080
  tokens = access.Tokens.from_settings()
  http_config = http.Config {
    max_body: 65_536,
    cpu: 60s,  // Any change may reassign the whole fleet, and must never be cut short.
    staff_role: access.controller_role,
    logged_params: ["name", "from", "to"],
  }

  // Check the settings first, since opening the data may upgrade it, and that can't be undone.
  http_config.validate(host)
  with saved_state.Store = saved_state_disk.open(database) {
    cores.each(config.core_count(port), _ => {
      http.serve(
        host,
        port,
        http_config,
        request => tokens.sign_in(request),
        http.coded_errors,
        add_routes,
        store: database.upkeep(),
      )
    })
  }
}
