import ./fixtures { moored, moorings }
import ./routes { Square }

test "a pass moves you to the boat alongside, and takes a turn" {
  var errand = Errand.new()
  errand.pass(moorings(["SK"]), :nets)
  expect errand.carrier() == :nets and errand.turn == 1
}

test "a boat that's further off, or only touches a corner, is out of reach" {
  var errand = Errand.new()
  expect errand.pass(moorings(["S.K", ".P."]), each(:nets, :peppers, :seller)) fails :not_alongside
  expect errand == Errand.new()
}

test "a moving boat is in reach only on the turn when it's alongside" {
  var timetable = moorings(["S"]), errand = Errand.new()
  edit route = timetable.routes[Int(Trader.nets)]
  route = moored(2, 0)
  route.round[3] = Square { x: 1, y: 0 }

  errand.wait_until(each(2, 4, 26))
  expect errand.pass(timetable, :nets) fails :not_alongside
  errand.wait_until(27)
  errand.pass(timetable, :nets)
}

test "a boat that helped on the way out won't help on the way home" {
  timetable = moorings(["SKZ"])
  var errand = Errand.new()
  errand.pass(timetable, :nets)
  errand.pass(timetable, :customer)
  expect errand.pass(timetable, :nets) fails :no_favor_left
}
