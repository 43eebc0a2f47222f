import ./fixtures { moored, moorings }
import ./routes { Square }

test "a pass moves you to the boat alongside, and takes a turn" {
  var errand = Errand.new()
  errand.pass(moorings(["SK"]), :nets)
  expect errand.carrier() == :nets and errand.turn == 1
}

test "a boat that's further off, only touches a corner or is your own can't take you" {
  var errand = Errand.new()
  timetable = moorings(["S.K", ".P."])
  expect errand.pass(timetable, :nets) fails :not_alongside(:nets)
  expect errand.pass(timetable, :peppers) fails :not_alongside(:peppers)
  expect errand.pass(timetable, :seller) fails :already_aboard(:seller)
  expect errand == Errand.new()
}

test "a moving boat is in reach only on the turn when it's alongside" {
  var timetable = moorings(["S"]), errand = Errand.new()
  edit route = timetable.routes[Int(Trader.nets)]
  route = moored(2, 0)
  route.round[3] = Square { x: 1, y: 0 }

  errand.wait_until(each(2, 4, 26))
  expect errand.pass(timetable, :nets) fails :not_alongside(:nets)
  errand.wait_until(27)
  errand.pass(timetable, :nets)
}

test "a boat that helped on the way out won't help on the way home" {
  timetable = moorings(["SKZ"])
  var errand = Errand.new()
  errand.pass(timetable, :nets)
  errand.pass(timetable, :customer)
  expect errand.pass(timetable, :nets) fails :no_favor_left(:nets)
}

test "cargo marks the loaf on the way out, and leaves the change alone" {
  timetable = moorings(["ST", "FZ"])
  var errand = Errand.new()
  errand.pass(timetable, :school)
  expect not errand.is_change() and errand.destination() == :customer

  errand.pass(timetable, :customer)
  expect errand.is_change() and errand.destination() == :seller and not errand.is_home()

  errand.pass(timetable, :fish)
  errand.pass(timetable, :seller)
  expect errand.is_home() and errand.loaf.price() == 1350
}

test "a loaf that's handed back isn't home, and has used the seller's favor" {
  timetable = moorings(["SK"])
  var errand = Errand.new()
  errand.pass(timetable, :nets)
  errand.pass(timetable, :seller)
  expect not errand.is_home() and not errand.has_favor(:seller)
}
