// The tests behind `State.rules`, each on the State before and after one change. They don't call
// the dispatcher's helpers, since a slip in one of those would then be in its rule too.
import ./place { Place }
import ./state { State, Tip }

// The bin keeps its size, and has the grade that comes of stirring in what this change tipped at
// the crusher. Its iron is a whole number, so that may be rounded by less than one.
pub fn bin_follows_tips(before: State, after: State) -> Bool {
  was = before.crusher()?.bin else return true
  bin = after.crusher()?.bin else return false
  mass = was.tonnes.units + after.tips.total_change(before.tips, crushed_mass)
  iron = was.iron + after.tips.total_change(before.tips, crushed_iron)
  bin.tonnes == was.tonnes and -mass < bin.iron * mass - iron * bin.tonnes.units < mass
}

pub fn crushed_nothing(before: State, after: State) -> Bool {
  after.tips.total_change(before.tips, crushed_mass) == 0
}

fn crushed_mass(tip: Tip) -> Int {
  if tip.destination == "crusher" { tip.load.tonnes.units } else { 0 }
}

fn crushed_iron(tip: Tip) -> Int {
  if tip.load.material is :ore(grade) { crushed_mass(tip) * grade.units } else { 0 }
}

// The places, roads and fleet are as they were, apart from the bin, and no truck has been repaired.
pub fn leaves_mine_alone(before: State, after: State) -> Bool {
  after.places.all_changes(before.places, (_, was, place) => differs_only_in_bin(was, place))
    and after.roads.all_changes(before.roads, (_, _, _) => false)
    and after.trucks.all_changes(before.trucks, (_, was, truck) => {
      was?.payload == truck?.payload and (truck?.is_down == true or was?.is_down == false)
    })
}

fn differs_only_in_bin(was: Place?, place: Place?) -> Bool {
  place?.crusher() is some(crusher) and was?.with_bin(crusher.bin) == place
}

// One truck's report may get another reassigned. But it never loads or empties that one, begins or
// ends its hold, or says that it has broken down.
pub fn leaves_others_alone(before: State, after: State, caller: Str) -> Bool {
  after.trucks.all_changes(before.trucks, (name, was, truck) => {
    name == caller
      or (was?.on_board() == truck?.on_board()
        and was?.held_place() == truck?.held_place()
        and was?.is_down == truck?.is_down)
  })
}
