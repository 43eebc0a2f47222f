import random
import ./fixtures { moorings }
import ./routes { Route, Square, round_turns }

fn letters(plan: Plan?) -> Text {
  found = plan else return "none"
  found.handoffs.map(handoff => "{handoff.receiver.letter}").join("")
}

fn best_on(picture: [Str]) -> Text { letters(best_way_home(moorings(picture), Errand.new())) }

test "one chain of boats is a way out, but not a round trip" {
  expect best_on(["SKZ"]) == "none"
  expect not is_stranded(moorings(["SKZ"]), Errand.new())
}

test "the fish are saved for the way home" {
  expect best_on(["SF", "KZ"]) == "KZFS"
  expect best_on(["SK", "FZ"]) == "KZFS"
}

test "a better price is worth a longer trip" { expect best_on(["SZ", "BK"]) == "BKZS" }

test "a better price isn't worth missing dusk, whose own turn is in time" {
  timetable = moorings(["SZ", "BK"])
  expect letters(quickest_way_home(timetable, Errand.new())) == "ZS"
  expect letters(best_way_home(timetable, Errand.new(), dusk: 4)) == "BKZS"
  expect letters(best_way_home(timetable, Errand.new(), dusk: each(2, 3))) == "ZS"
  expect letters(best_way_home(timetable, Errand.new(), dusk: 1)) == "none"
}

test "the change is stranded once the only way home is used up" {
  timetable = moorings(["SKZ"])
  var errand = Errand.new()
  errand.pass(timetable, :nets)
  errand.pass(timetable, :customer)
  expect is_stranded(timetable, errand)
}

// Six boats that hop about a small pond, so that some pairs meet often, and some once or never.
fn pond(seed: Int) -> Timetable {
  var rng = random.new(seed), timetable = moorings([])
  side = rng.between(4, 11)
  for trader in [Trader.seller, :customer, :fish, :provisions, :water, :corn] {
    squares = List.filled_by(2 * round_turns, _ => Square {
      x: i16(rng.below(side)),
      y: i16(rng.below(side)),
    })

    var route = Route { round: [squares[0]; round_turns] }
    for turn in 0..round_turns { route.round[turn] = squares[turn] }
    route.opening = copy squares[round_turns..round_turns + rng.below(round_turns + 1)]
    timetable.routes[Int(trader)] = route
  }

  timetable
}

// Plays every legal move on every turn, for long enough to use all six boats. Returns each errand
// that can come about, on the first turn that it does.
fn play_everything(timetable: Timetable, start: Errand) -> List<Errand> {
  var found: List<Errand> = [start], seen = Set.of([start.favors])
  for turn in start.turn..start.turn + 8 * round_turns {
    for errand in copy found {
      if errand.is_home() { continue }
      for receiver in [Trader.seller, :customer, :fish, :provisions, :water, :corn] {
        var next = errand
        next.wait_until(turn)
        next.pass(timetable, receiver) catch _ { continue }
        if not seen.has(next.favors) {
          seen.add(next.favors)
          found.push(next)
        }
      }
    }
  }

  found
}

fn score(errand: Errand) -> (Int, Int) { (-errand.loaf.price(), errand.turn) }

test "the planner agrees with playing every move on every turn" {
  seed = each(0..40)
  timetable = pond(seed)
  reachable = play_everything(timetable, Errand.new())
  for start in [reachable[0], reachable[seed % reachable.size], reachable[reachable.size / 2]] {
    outcomes = play_everything(timetable, start)
    best = outcomes.filter(errand => errand.is_home()).map(errand => score(errand)).min()
    expect best_way_home(timetable, start).map(plan => score(plan.end)) == best

    scores = outcomes.filter(errand => errand.is_home()).map(errand => score(errand))
    soonest = scores.map(((_, turn)) => turn).min()
    expect quickest_way_home(timetable, start).map(plan => plan.end.turn) == soonest
    for later in [-1, 0, 12] {
      dusk = (soonest else 50) + later
      if dusk < 0 { continue }
      expect best_way_home(timetable, start, dusk).map(plan => score(plan.end))
        == scores.filter(((_, turn)) => turn <= dusk).min()
    }

    arrival = outcomes
      .filter(errand => errand.carrier() == start.destination())
      .map(errand => errand.turn)
      .min()
    for dusk in [0, max((arrival else 0) - 1, 0), arrival else 999] {
      expect misses_dusk(timetable, start, dusk) == not (arrival is some(turn) and turn <= dusk)
    }

    can_deliver = outcomes.any(errand => errand.is_change() and errand.has_favor(:seller))
    can_finish_leg = if start.is_change() { best is not none } else { can_deliver }
    expect is_stranded(timetable, start) == not can_finish_leg
  }
}
