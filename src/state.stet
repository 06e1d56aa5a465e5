// The stored data, and the rules that every change to it has to follow.
import server/saved_state { Tx }
import server/store
import ./access
import ./blend { Crusher }
import ./place { crusher_name, Place }
import ./units { Name }

pub type State { pub places: store.Table<Name, Place> = store.Table() }
pub State is store.Tables

pub fn State.crusher(self) -> Crusher? { @places.get(crusher_name)?.crusher() }

pub const database = saved_state.Database<State>.new()

pub State is saved_state.Stored {
  // This runs after every change. If a rule is broken, nothing is saved.
  fn rules(before: State, after: State, edit tx: Tx) {
    // A new table won't compile until it's listed here.
    State { places } = after
    is_controller = tx.role >= access.controller_role

    places_untouched = places.all_changes(before.places, (_, _, _) => false)
    tx.guard_rule("only a controller changes the mine", is_controller or places_untouched)
  }
}
