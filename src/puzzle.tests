import ./fixtures { moorings }

fn check(puzzle: Puzzle) {
  var errand = Errand.new()
  for handoff in puzzle.best.handoffs {
    errand.wait_until(handoff.turn)
    errand.pass(puzzle.timetable, handoff.receiver)
  }

  expect errand.is_home() and errand == puzzle.best.end

  ways = planner.ways_to_destination(puzzle.timetable, Errand.new())
  hasty = ways.min_by(way => way.end.turn) else panic("a round trip has a way out")
  expect planner.is_stranded(puzzle.timetable, hasty.end)
}

test "each seed has a round trip of its own, and it isn't by the quickest way out" {
  puzzle = deal(each(1, 2, 3, 4, 5, -1, Int.max_value(), Int.min_value()))
  check(puzzle)
  expect puzzle.timetable != deal(spare_seed).timetable
}

test "a seed that runs out of attempts gets the spare" {
  puzzle = deal(1, attempts: 0)
  check(puzzle)
  expect puzzle.timetable == deal(spare_seed).timetable
}

test "a race is on the same map, and can be won" {
  puzzle = deal(each(1, 2, 3, -1))
  race = puzzle.with_dusk()
  check(race)
  expect puzzle.dusk is none and race.timetable == puzzle.timetable
  expect race.dusk is some(dusk) and race.best.end.turn <= dusk
}

test "on seed 1, dusk is turn 142, which makes ₦1,400 the best" {
  race = deal(1).with_dusk()
  expect race.dusk == 142 and race.best.end.loaf.price() == 1400 and race.best.end.turn == 130
}

test "a chosen dusk decides which trip is the best, on the same map" {
  (dusk, price, home) = each((130, 1400, 130), (177, 1400, 130), (178, 1900, 178), (999, 1900, 178))
  puzzle = deal(1)
  race = puzzle.with_dusk_at(dusk) else panic("a trip is in time")
  check(race)
  expect race.dusk == dusk and race.timetable == puzzle.timetable
  expect race.best.end.loaf.price() == price and race.best.end.turn == home
}

test "dusk can fall as the quickest round trip gets home, and no sooner" {
  (seed, soonest) = each((1, 130), (3, 141), (7, 114))
  puzzle = deal(seed)
  expect puzzle.soonest_home() == soonest and puzzle.with_dusk_at(soonest) is not none
  expect puzzle.with_dusk_at(soonest - 1) is none and puzzle.with_dusk_at(1) is none
}

test "the seed decides the map" {
  expect deal(7).timetable == deal(7).timetable
  expect deal(7).timetable != deal(8).timetable
}

test "a map is worth playing with three safe prices, and not with two" {
  // On both maps, the straight line from S to Z cuts off every way back.
  expect is_worth_playing(moorings([".DT.", ".KPN", "SAGZ", "FCB."]))
  expect not is_worth_playing(moorings(["BAG.", "ZCPS", ".KTD"]))
}

test "a map isn't worth playing if a quickest delivery is safe, even in a tie" {
  // Each of these has three safe prices.
  expect not is_worth_playing(moorings(["..A.", "PCTG", ".BZS"]))
  expect not is_worth_playing(moorings(["GSD", "CBK", "ZA."]))
}

test "a map isn't worth playing without a way out, or without a way back" {
  expect not is_worth_playing(moorings([each("S.Z", "SKZ")]))
}

// Players pass seeds on, so this should only change on purpose. README.md's examples use seed 1.
test "a seed gives the same map as it always has" {
  expect summary(1) == "B1 K8 P29 N47 W69 R81 F102 Z120 C128 D144 A154 T166 S177"
  expect summary(39) == "G23 K33 N43 B48 A55 Z62 T67 P73 R90 D107 W128 S137"
  expect summary(-1) == "A15 N23 D31 C49 F62 Z76 G91 B101 R114 K130 S144"
}

fn summary(seed: Int) -> Text {
  best = deal(seed).best
  best.handoffs.map(handoff => "{handoff.receiver.letter}{handoff.turn}").join(" ")
}
