import ./fixtures { follow, moored, moorings }
import ./puzzle
import ./routes { Square }

test "a boat goes exactly where its printed route says, round after round" {
  timetable = puzzle.deal(each(1, 2, 3)).timetable
  for trader in Trader.all {
    for now in 0..50 {
      printed = itinerary(timetable, trader, now)
      written = printed.trim_prefix("{label(trader)}, from turn {now}: ")
        .trim_suffix(", and around again every 24 turns.")
      (first, rest) = written.cut_text(". Then ")

      var trail: List<Square> = [timetable.position(trader, now)]
      follow(first, edit trail)
      for _ in 0..3 { follow(rest else first, edit trail) }
      expect trail == List.filled_by(trail.size, index => timetable.position(trader, now + index))
    }
  }
}

// The seller starts beside Kossi, and then moves off to where Folake calls twice in each round.
fn small_lagoon() -> Timetable {
  var timetable = moorings(["K"]), caller = moored(4, 0)
  for turn in [5, 6, 7, 20] { caller.round[turn] = Square { x: 3, y: 0 } }
  timetable.routes[Int(Trader.fish)] = caller
  timetable.routes[Int(Trader.seller)] = Route { ..moored(2, 0), opening: [Square { x: 1, y: 0 }] }
  timetable
}

test "a route lists every turn when a pass could be made" {
  expect encounters(small_lagoon(), Errand.new(), :seller)
    == ["  Meets K Kossi on turn 0", "  Meets F Folake on turn 5-7, 20, 29-31, 44"]
}

test "a route doesn't cut its last meeting short" {
  var errand = Errand.new()
  errand.wait_until(6)
  expect encounters(small_lagoon(), errand, :seller)
    == ["  Meets F Folake on turn 6-7, 20, 29-31, 44, 53-55"]
}

test "the list of boats shows effects, used favors and meetings that won't come again" {
  var errand = Errand.new()
  expect boats(small_lagoon(), errand)
    .any(line => line.starts_with("@ S") and line.ends_with(" K* F"))

  errand.wait_until(5)
  errand.pass(small_lagoon(), :fish)
  lines = boats(small_lagoon(), errand)
  expect lines.has("@ f Folake (smoked fish)          smoked -₦400            S")
  expect lines.any(line => line.starts_with("  S") and line.ends_with("   f"))
}

test "a loaf is warned off the seller, and the change is sent to her" {
  timetable = moorings(["SK", "Z"])
  var loaf = Errand.new(), change = Errand.new()
  loaf.pass(timetable, :nets)
  change.pass(timetable, :customer)

  expect prospects(timetable, loaf)
    == ["  S Mama Senami (bread) is alongside now, but save her for the change"]
  expect prospects(timetable, change) == ["  S Mama Senami (bread) is alongside now: `pass S`"]
}

test "the list of boats gives each cargo's effect" {
  lines = boats(moorings([]), Errand.new())
  for trader in Trader.all {
    expected = match trader {
      :school => "shorter -₦150"
      :fish => "smoked -₦400"
      :water => "damp -₦300"
      :timber => "flatter -₦200"
      :provisions => "bagged: no smoke, damp"
      :corn => "warm +₦100, dries"
      :beans => "with beans +₦300"
      else => ""
    }

    expect lines.any(
      line => line[2..].trim_end() == "{label(trader).pad_end(32)}{expected}".trim_end()
    )
  }
}

test "the list of boats goes from west to east" {
  lines = boats(moorings(["WZPFTSKARBNCGD"]), Errand.new())
  expect lines[1..15].map(line => "{line[2..3]}").join("") == "WZPFTSKARBNCGD"
}

test "the status line has the loaf's marks, and only the price of the change" {
  timetable = moorings(["STFZ"])
  var errand = Errand.new()
  errand.pass(timetable, :school)
  errand.pass(timetable, :fish)
  expect status(errand) == "Turn 2 | Loaf, shorter, smoked, ₦950 | With F Folake (smoked fish)"
  errand.pass(timetable, :customer)
  expect status(errand) == "Turn 3 | Change, ₦950 | With Z Mr. Zosu (boat repairs)"
}
