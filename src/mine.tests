test "a mine has at most 500 trucks" {
  var state = State()
  for i in 0..500 { put_truck(edit state, Name("t{i}"), 200) }
  expect put_truck(edit state, "t500", 200) fails error.Error { code: "too_many_trucks", .. }
  put_truck(edit state, "t0", 250)
  expect state.trucks.size() == 500
}
