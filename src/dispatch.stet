// Keeps every working truck assigned. Each route that writes goes through `change`, which ends with
// `settle`, so the other modules only record what has happened.
import error
import ./assignment
import ./history { FleetHistory }
import ./network { Network }
import ./planner { Planner }
import ./priority
import ./review
import ./state { State, TruckTable }
import ./truck { is_going_as_directed }
import ./units { Name }
import ./work

// Loads could go on displacing each other from the crusher. After this many rounds no more are sent
// there, so that a change comes to an end.
const feeding_rounds = 3

// Has `record` say what has happened, and then reassigns the trucks. `corrected` is the truck whose
// load it corrects, if any.
pub fn change(
  edit state: State,
  now: Moment,
  corrected: Name? = none,
  record: fn(edit State) fails error.Error,
) {
  before_request = copy state.trucks
  record(edit state)
  settle(edit state, before_request, now, corrected)
}

// Withdraws the assignments that no longer hold, and makes new ones.
pub fn settle(edit state: State, before_request: TruckTable, now: Moment, corrected: Name? = none) {
  claim succeeds  // It never refuses the change that it follows.
  claim state.has_only_reassigned(old state)
  claim state.is_clear_for_all()
  claim state.is_labelled_since(old state)
  claim work.owes_no_assignment(state)
  claim state.should_still_accept_all()
  claim state.is_ready_to_reclaim()
  claim state.has_kept_progress((old state).trucks)
  claim work.follows_directions(state, (old state).trucks)

  network = state.network()
  before_review = copy state.trucks
  history = FleetHistory { before_request, before_review }
  review.check_trips(edit state, network, now)
  review.check_stocks(edit state, now)

  var round = 0
  loop {
    invariant state.has_only_reassigned(old state)
    invariant state.is_clear_for_all()
    invariant state.is_labelled_since(old state)
    invariant state.reclaims_only_for_crusher() and state.has_stock_for_all()
    invariant state.is_mapped_by(network)
    invariant work.follows_directions(state, before_review)

    // One truck's load may make room in the blend for another that has just been passed over.
    while assign_trucks(edit state, history, network, now, may_feed: round < feeding_rounds) {
      invariant state.has_only_reassigned(old state)
      invariant state.is_clear_for_all()
      invariant state.is_labelled_since(old state)
      invariant state.reclaims_only_for_crusher() and state.has_stock_for_all()
      invariant state.is_mapped_by(network)
      invariant work.follows_directions(state, before_review)
    }

    // The change itself, or a new assignment, may have left an earlier load unwanted.
    spec assigned = state
    has_diverted = review.check_blend(edit state, now, corrected)
    proof work.still_follows_directions(state, assigned, before_review)
    if not has_diverted { break }
    round += 1
  }

  state.record_waits(before_request, now)
}

// Returns whether any truck's assignment changed. Without `may_feed`, none is sent to the crusher.
fn assign_trucks(
  edit state: State,
  history: FleetHistory,
  network: Network,
  now: Moment,
  may_feed: Bool,
) -> Bool {
  proved require state.is_clear_for_all() and state.is_mapped_by(network)
  proved require state.reclaims_only_for_crusher() and state.has_stock_for_all()
  claim state.reclaims_only_for_crusher() and state.has_stock_for_all()
  claim state.has_only_reassigned(old state)
  claim state.is_clear_for_all()
  claim state.has_kept_labels(old state)
  claim if (old state).has_kept_progress(history.before_review) {
    state.has_kept_progress(history.before_review)
  }

  claim if work.follows_directions(old state, history.before_review) {
    work.follows_directions(state, history.before_review)
  }

  claim every name: Name {
    if (old state).trucks.row(name) is some(was) and is_going_as_directed(was) {
      state.trucks.row(name) == was
    }
  }

  claim result or work.owes_no_assignment(state)

  var planner = planner_for(state, network, now, may_feed), has_assigned = false
  names = priority.trucks_in_order(state, history)
  for done, name in names {
    invariant has_assigned or identical(state, old state)
    invariant has_assigned or every i in 0..done {
      (old state).trucks.row(names[i]) is some(skipped)
        and not work.is_owed_assignment(old state, skipped)
    }

    invariant state.has_only_reassigned(old state)
    invariant state.is_mapped_by(planner.network) and state.is_mapped_by(network)
    invariant planner.outlook is none or planner.outlook == state.outlook()
    invariant state.is_shown_by(planner.forecast)
    invariant state.is_clear_for_all()
    invariant state.has_kept_labels(old state)
    invariant state.reclaims_only_for_crusher() and state.has_stock_for_all()
    invariant if (old state).has_kept_progress(history.before_review) {
      state.has_kept_progress(history.before_review)
    }

    invariant if work.follows_directions(old state, history.before_review) {
      work.follows_directions(state, history.before_review)
    }

    invariant every other: Name {
      if (old state).trucks.row(other) is some(was) and is_going_as_directed(was) {
        state.trucks.row(other) == was
      }
    }

    truck = state.truck(name)
    proof {
      if not has_assigned { assignment.planner_sees_work(state, planner, truck) }
    }

    past = history.of(name)
    sent = assignment.reassigned(planner, truck, past) else continue
    spec earlier = state
    proof assignment.planner_sees_directions(state, planner, sent)
    state.put_truck(name, sent, past.before_request)
    proof work.still_follows_directions(state, earlier, history.before_review)
    planner = planner_for(state, network, now, may_feed)
    has_assigned = true
  }

  has_assigned
}

fn planner_for(state: State, network: Network, now: Moment, may_feed: Bool) -> Planner {
  outlook = if may_feed { state.outlook() } else { none }
  Planner { network, forecast: state.forecast(network, now), outlook }
}
