test "tips that are too small to show by themselves still add up" {
  var pile = Stockpile { stock: Stock { tonnes: 10_000_000, grade: 60 } }
  expect pile.after_tip(250, 64).stock?.grade == 60
  for _ in 0..10_000 { pile = pile.after_tip(250, 64) }
  expect pile.stock == Stock { tonnes: 12_500_000, grade: 60.8 }
}

test "a stock has the average grade of its loads" (loads: List<(Payload, Grade)>) {
  var pile = Stockpile {}
  for (tonnes, grade) in loads { pile = pile.after_tip(tonnes, grade) }
  expect pile.tonnes() == loads.sum(((tonnes, _)) => Tonnes(tonnes))

  stock = pile.stock else return
  average = loads.sum(((tonnes, grade)) => F64(tonnes) * F64(grade)) / F64(stock.tonnes)
  expect (F64(stock.grade) - average).abs() < 0.005 + 1e-9
}

test "a band includes its ends, and a missing end is open" {
  band = Band { min: 60, max: 62 }
  expect band.distance(60) == 0 and band.distance(62) == 0
  expect band.distance(59.99) == 0.01 and band.distance(100) == 38
  expect Band { min: 60 }.distance(100) == 0 and Band { max: 62 }.distance(0) == 0
}

test "what a loading leaves is mixed with the next tip at its own grade" {
  pile = Stockpile {}.after_tip(1_000, 62).after_tip(900, 62.01).after_loading(1_000)
  expect pile.stock?.grade == 62 and pile.after_tip(100, 62.01).stock?.grade == 62.01

  nearly_empty = pile.after_loading(899.9)
  expect nearly_empty.stock == Stock { tonnes: 0.1, grade: 62 }
  expect nearly_empty.after_loading(0.1).stock is none
}
