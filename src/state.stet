// The stored data, and the rules that every change to it has to follow.
import server/saved_state { Tx }
import server/store
import ./access
import ./blend { Crusher }
import ./network { Road }
import ./outlook { Outlook }
import ./place { crusher_name, Place }
import ./truck { Truck }
import ./units { Name, Seconds }

pub type State {
  pub places: store.Table<Name, Place> = store.Table(),
  pub roads: store.Table<(Name, Name), Seconds> = store.Table(),  // by where from and where to
  pub readonly trucks: store.Table<Name, Truck> = store.Table(),
}

pub State is store.Tables

pub fn State.crusher(self) -> Crusher? { @places.get(crusher_name)?.crusher() }

pub fn State.road_list(self) -> List<Road> {
  @roads.all().to_list().map((((from, to), seconds)) => Road { from, to, seconds })
}

// For a name that has come from the table itself.
pub fn State.truck(self, name: Name) -> Truck { @trucks.get(name) else panic("that truck exists") }

pub fn State.outlook(self) -> Outlook? { Outlook(try @crusher(), @trucks.all().values()) }

// Every change to a truck goes through here.
pub fn State.put_truck(edit self, name: Name, truck: Truck) { @trucks.put(name, truck) }

pub const database = saved_state.Database<State>.new()

pub State is saved_state.Stored {
  // This runs after every change. If a rule is broken, nothing is saved.
  fn rules(before: State, after: State, edit tx: Tx) {
    // A new table won't compile until it's listed here.
    State { places, roads, trucks } = after
    is_controller = tx.role >= access.controller_role

    mine_untouched = places.all_changes(before.places, (_, _, _) => false)
      and roads.all_changes(before.roads, (_, _, _) => false)
      and trucks.all_changes(before.trucks, (_, was, truck) => was?.payload == truck?.payload)
    tx.guard_rule("only a controller changes the mine", is_controller or mine_untouched)
  }
}
