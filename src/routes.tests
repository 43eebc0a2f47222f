fn square(x: i16, y: i16) -> Square { Square { x, y } }

fn moored(at: Square) -> Route { Route { round: [at; round_turns] } }

test "only squares that share an edge are side by side" {
  here = square(3, 3)
  expect here.is_beside(each(square(2, 3), square(4, 3), square(3, 2), square(3, 4)))
  expect not here.is_beside(each(here, square(4, 4), square(2, 4), square(5, 3)))
}

test "an opening is paddled once, and the round for ever" {
  var route = Route { ..moored(square(0, 0)), opening: [square(2, 0), square(1, 0)] }
  route.round[5] = square(0, 1)

  expect route.at(0) == square(2, 0) and route.at(1) == square(1, 0)
  expect route.at(2) == square(0, 0) and route.at(24) == square(0, 0)
  expect route.at(each(5, 29, 24_000_005)) == square(0, 1)
}

test "a meeting in an opening doesn't come again" {
  leaver = Route { ..moored(square(0, 0)), opening: [square(1, 0)] }
  neighbor = moored(square(2, 0))

  expect leaver.next_meeting(neighbor, 0) == 0
  expect leaver.next_meeting(neighbor, 1) is none
}

test "a meeting is found even if an opening hides it for a whole round" {
  var latecomer = Route { ..moored(square(0, 0)), opening: List.filled(round_turns, square(0, 0)) }
  latecomer.round[23] = square(1, 0)

  expect latecomer.next_meeting(moored(square(2, 0)), 0) == 47
  expect latecomer.next_meeting(moored(square(2, 0)), 48) == 71
}
