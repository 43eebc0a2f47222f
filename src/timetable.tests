import ./fixtures { moored, moorings }

test "a jump is noticed wherever it is in the round, even behind an opening" {
  var timetable = moorings(["S"])
  edit route = timetable.routes[Int(Trader.seller)]
  route.opening = List.filled(each(0, round_turns), Square { x: 0, y: 0 })
  step = Square { x: 1, y: 0 }
  square = each(step, Square { x: 2, y: 0 }, Square { x: 1, y: 1 })
  route.round[each(0, 11, round_turns - 1)] = square
  expect timetable.is_orderly() == (square == step)
}

test "a jump from the opening to the round is noticed" {
  var timetable = moorings([])
  timetable.routes[Int(Trader.customer)] = Route {
    ..moored(2, 0),
    opening: [Square { x: 0, y: 0 }],
  }

  expect not timetable.is_orderly()
}

test "two boats may be side by side, but not on one square" {
  var timetable = moorings(["KZ"])
  expect timetable.is_orderly()
  timetable.routes[Int(Trader.nets)].round[each(0, round_turns - 1)] = Square { x: 1, y: 0 }
  expect not timetable.is_orderly()
}
