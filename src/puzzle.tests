fn check(puzzle: Puzzle) {
  var errand = Errand.new()
  for handoff in puzzle.best.handoffs {
    errand.wait_until(handoff.turn)
    errand.pass(puzzle.timetable, handoff.receiver)
  }

  expect errand.is_home() and errand == puzzle.best.end

  ways = planner.ways_to_destination(puzzle.timetable, Errand.new())
  hasty = ways.min_by(way => way.end.turn) else panic("a round trip has a way out")
  expect planner.is_stranded(puzzle.timetable, hasty.end)
}

test "each seed has a round trip of its own, and it isn't by the quickest way out" {
  puzzle = deal(each(1, 2, 3, 4, 5, -1, Int.max_value(), Int.min_value()))
  check(puzzle)
  expect puzzle.timetable != deal(spare_seed).timetable
}

test "a seed that runs out of attempts gets the spare" {
  puzzle = deal(1, attempts: 0)
  check(puzzle)
  expect puzzle.timetable == deal(spare_seed).timetable
}

test "the seed decides the map" {
  expect deal(7).timetable == deal(7).timetable
  expect deal(7).timetable != deal(8).timetable
}
