fn moment(text: Str) -> Moment { time.parse(text) else panic("that's a time") }

fn shift_at(text: Str) -> Text {
  shift = Shift.at(moment(text))
  "{shift.date()} {shift.half()}"
}

test "shifts change at six, by the clock in Western Australia" {
  expect shift_at("2027-03-01T05:59:59+08:00") == "2027-02-28 night"
  expect shift_at("2027-03-01T06:00:00+08:00") == "2027-03-01 day"
  expect shift_at("2027-03-01T17:59:59+08:00") == "2027-03-01 day"
  expect shift_at("2027-03-01T18:00:00+08:00") == "2027-03-01 night"
}

test "a shift is found again by its name" (date: Date, half: Half) {
  shift = Shift.on(date, half)
  expect shift.date() == date and shift.half() == half
  expect Shift.at(shift.starts) == shift and Shift.at(shift.ends() - 1us) == shift
}

test "a wait across a handover is shared between the shifts" {
  (from, to) = (moment("2027-03-01T17:50:00+08:00"), moment("2027-03-02T06:05:00+08:00"))
  expect split(from, to).map(((_, part)) => part) == [10m, 12h, 5m]
  expect split(to, from).is_empty() and split(from, from).is_empty()
}
