fn new_game() -> Game { Game(puzzle.deal(1), :plain) }

fn Game.say(edit self, line: Str) -> Text { @respond(line).join(" ") }

test "an empty line waits one turn" {
  var game = new_game()
  expect game.say("").contains("Turn 1 | Loaf, ₦1,500 | With S Mama Senami (bread)")
}

test "looking, mistakes and refused passes take no time" {
  var game = new_game()
  _ = game.say(
    each(
      "map",
      "boats",
      "route",
      "route z",
      "help",
      "swim",
      "pass x",
      "pass z",
      "pass s",
      "wait z",
      "wait s",
    )
  )
  expect game.errand == Errand.new() and not game.is_over()
}

test "next stops at the first turn when a pass would work" {
  var game = new_game()
  _ = game.say("next")
  for turn in 1..=game.errand.turn {
    var errand = Errand.new()
    errand.wait_until(turn)
    can_pass = Trader.all.any(trader => errand.refusal(game.puzzle.timetable, trader) is none)
    expect can_pass == (turn == game.errand.turn)
  }
}

test "a trader who has helped says no" {
  var game = new_game()
  for handoff in copy game.puzzle.best.handoffs[..2] {
    _ = game.say("wait {handoff.receiver.letter}")
    _ = game.say("pass {handoff.receiver.letter}")
  }

  first = game.errand.favors[0]
  expect game.say("wait {first.letter}").contains("alongside now, but has no favor left")
  expect game.say("pass {first.letter}").contains("has done you one favor already")
}

test "the quickest way out is only called stranded on delivery" {
  var game = new_game()
  ways = planner.ways_to_destination(game.puzzle.timetable, game.errand)
  hasty = ways.min_by(way => way.end.turn) else panic("there's a way out")
  for handoff in hasty.handoffs {
    _ = game.say("wait {handoff.receiver.letter}")
    reply = game.say("pass {handoff.receiver.letter}")
    expect reply.contains("No chain of favors") == (handoff.receiver == :customer)
  }

  expect not game.is_over()
}
