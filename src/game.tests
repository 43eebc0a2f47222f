// Tests of waiting, passing, clues and going back. The helpers at the top are also for
// game_naming.tests, game_narration.tests, game_traces.tests and game_races.tests.
import random
import ./commands { Verb }

pub fn new_game(seed: Int) -> Game { Game(puzzle.deal(seed), :plain) }

// Types a line, and returns the reply as one text.
pub fn say(edit game: Game, line: Str) -> Text { game.respond(line).join(" ") }

// Waits for each of the boats in turn, and is passed to it. Returns the last reply.
pub fn ride(edit game: Game, letters: Str) -> Text {
  var reply = ""
  for letter in letters.chars {
    _ = say(edit game, "wait {letter}")
    reply = say(edit game, "pass {letter}")
  }

  reply
}

// Moves the clock on without a command, so that the narrator doesn't count it as a wait.
pub fn skip_to(edit game: Game, turn: Turn) { game.errand.wait_until(turn) }

// Does what the clue says, using only what's printed.
fn follow_clue(edit game: Game) -> Text {
  letter = "{say(edit game, "clue")[..1]}"
  _ = say(edit game, "wait {letter}")
  say(edit game, "pass {letter}")
}

test "an empty line waits one turn" {
  var game = new_game(1)
  expect say(edit game, "").contains("Turn 1 | Loaf, ₦1,500 | With S Mama Senami (bread)")
}

test "looking, mistakes and refused passes take no time" {
  var game = new_game(1)
  _ = say(
    edit game,
    each(
      "map",
      "boats",
      "clue",
      "route",
      "route z",
      "trace b k",
      "help",
      "swim",
      "pass x",
      "pass z",
      "pass s",
      "wait z",
      "wait s",
    ),
  )
  expect game.errand == Errand.new() and not game.is_over()
}

test "next stops at the first turn when a pass would work" {
  var game = new_game(1)
  _ = say(edit game, "next")
  for turn in 1..=game.errand.turn {
    var errand = Errand.new()
    errand.wait_until(turn)
    can_pass = Trader.all.any(trader => errand.refusal(game.puzzle.timetable, trader) is none)
    expect can_pass == (turn == game.errand.turn)
  }
}

test "next and plain pass are enough to get along, and the reports keep up" {
  var game = new_game(1)
  expect say(edit game, "pass K") == "Kossi isn't alongside, and nobody here throws food or money."
  expect say(edit game, "next").contains("B Iya Bisi (hot beans) is alongside now: `pass B`")
  expect say(edit game, "wait B") == "Iya Bisi is alongside now."
  expect say(edit game, "pass").contains("Turn 2 | Loaf, with beans, ₦1,800 | With B ")
  expect say(edit game, "n").contains("6 turns go by. You go on being bread.")
  expect say(edit game, "p").contains("Turn 9 | Loaf, with beans, ₦1,800 | With K ")
  expect game.respond("b").has("{"@ k Kossi (nets)".pad_end(58)}S* T P b")
  expect say(edit game, "route").contains("K Kossi (nets), from turn 9: west 3, north 4, ")
  expect say(edit game, "").contains("Turn 10 | ")
}

test "next says so when no boat with a favor is coming" {
  var game = new_game(39)
  expect ride(edit game, "DW").contains("You have become ballast.")
  expect say(edit game, "clue").starts_with("There's no way home from here.")
  expect say(edit game, "start").contains("That didn't happen. Bread has a short memory.")
  expect ride(edit game, "DSW").contains("You have become stock.")
  expect say(edit game, "next") == "No boat with a favor is coming, however long you wait."
}

test "a trader who has helped says no" {
  var game = new_game(1)
  _ = ride(edit game, "BK")
  expect say(edit game, "wait B").contains("alongside now, but has no favor left")
  expect say(edit game, "pass B").contains("has done you one favor already")
}

test "following the clues makes the best trip" {
  var game = new_game(each(1..6)), reply = ""
  for _ in 0..game.puzzle.best.handoffs.size { reply = follow_clue(edit game) }
  expect game.is_over() and reply.contains("No loaf could have brought more, or brought it sooner.")
}

test "undo gives back the favor and the loaf, a pass at a time" {
  var game = new_game(1)
  _ = follow_clue(edit game)
  _ = say(edit game, "wait {say(edit game, "clue")[..1]}")
  before = game.errand
  _ = follow_clue(edit game)
  _ = say(edit game, "wait")

  _ = say(edit game, "undo")
  expect game.errand == before
  _ = say(edit game, "undo")
  expect game.errand.favors.is_empty() and game.errand.loaf.marks.is_empty()
  _ = say(edit game, "undo")
  expect game.errand == Errand.new()
    and say(edit game, "undo") == "Nothing has happened to you yet."
}

test "a new game has nothing to take back, but does have a hint" {
  var game = new_game(1)
  expect say(edit game, each("undo", "start")) == "Nothing has happened to you yet."
  expect say(edit game, "hint")
    == "B Iya Bisi (hot beans) can take you in 1 turn. That way, ₦1,900 gets home on turn 178."
}

test "starting again leaves nothing to undo" {
  var game = new_game(1)
  for _ in 0..3 { _ = follow_clue(edit game) }
  _ = say(edit game, "start")
  expect game.errand == Errand.new()
    and say(edit game, "undo") == "Nothing has happened to you yet."
}

test "a lone s doesn't throw the errand away" {
  var game = new_game(1)
  _ = ride(edit game, "K")
  before = game
  expect game.respond(each("s", " S ", "s k"))
    == ["Type `start` in full to begin again, or `pass S` for Mama Senami."]
  expect game == before
  expect say(edit game, "undo").contains("Turn 14 | Loaf, ₦1,500 | With S ")

  _ = say(edit game, "p k")
  expect say(edit game, "restart").contains("Turn 0 | Loaf, ₦1,500 | With S ")
  _ = say(edit game, "w k")
  expect say(edit game, "start").contains("Turn 0 | Loaf, ₦1,500 | With S ")
}

test "help lists every command, and map explains the map" {
  var game = new_game(1)
  lines = game.respond("help")
  expect Verb.all.all(verb => lines.any(line => line.starts_with("  {verb.name}")))
  expect lines.join(" ").contains("except `start`, which takes the whole word.")
  expect lines.join(" ").contains("With `--dusk`, the game is a race")
  expect lines.join(" ").contains("`--dusk-at 178` is the race with dusk on turn 178")
  expect say(edit game, "map").contains("@ is the canoe you're in.")
}

test "help and a question mark print the same page" {
  var game = new_game(1)
  page = """
      pass F        get handed to boat F (just `pass` if only one can take you)
      wait, wait F  wait one turn (or press Enter), or until F is alongside
      next          wait until any boat with a favor is alongside
      boats         list the traders, their cargo and who they meet
      route F       show where F goes and when (just `route` for your boat)
      trace B K P   show what passing to those boats in order would do
      map           show the map again, with its key
      undo          go back to just before your last pass
      start         start this errand again
      clue          ask for the next pass on the best way home
      help          show this list
      quit          stop being bread
    A command can be just its first letter, as in `p f`, except `start`, which
    takes the whole word. Boats are alongside when their squares share an edge. A
    pass takes a turn, and uses up the receiver's favor for the whole errand,
    there and back. Looking is free. With `--dusk`, the game is a race to be home
    by the turn that the status line gives as dusk. `--dusk-at 178` is the race
    with dusk on turn 178, or on any other up to 999 that leaves time for a round
    trip.
    """

  expect game.respond(each("help", "?")).join("\n") == page
}

test "quit only ends the game on a line by itself" {
  var game = new_game(1)
  expect say(edit game, each("quit f", "next k")) == "That command goes on a line by itself."
  expect not game.is_over()
  expect say(edit game, "q") == "You stop. It makes no visible difference." and game.is_over()
}

test "whatever is typed, the lines fit the screen, and the errand can still be won" {
  var rng = random.new(each(0..8)), game = new_game(rng.below(100))
  for _ in 0..120 {
    if game.is_over() { return }
    verb = rng.choice(Verb.all.filter(each => each != :quit)) else panic("there are verbs")
    boat = rng.choice(Trader.all) else panic("there are traders")
    line = match rng.below(4) {
      0 => "next"
      1 => "pass"
      _ if verb is :pass | :wait | :route | :trace => "{verb.name} {boat.letter}"
      else => "{verb.name}"
    }

    expect game.respond(line).all(printed => printed.char_count() <= 80)
  }

  _ = say(edit game, "start")
  for _ in 0..game.puzzle.best.handoffs.size { _ = follow_clue(edit game) }
  expect game.errand.is_home()
}
