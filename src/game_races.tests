// Tests of the race against dusk: its clues and endings, then its warning, then a chosen dusk.
import ./game { Game, ride, say, skip_to }
import ./planner
import ./puzzle
import ./routes { Turn }

fn new_race(seed: Int) -> Game { Game(puzzle.deal(seed).with_dusk(), :plain) }

fn new_race_until(seed: Int, dusk: Turn) -> Game {
  Game(puzzle.deal(seed).with_dusk_at(dusk) else panic("a trip is in time"), :plain)
}

const warning: Str =
  "You can't be home by dusk. `undo` takes back a pass, and `start` begins again."

fn is_warned_after(edit game: Game, line: Str) -> Bool { game.respond(line).last() == warning }

test "in a race, the clues and the ending go by the best trip that's in time" {
  var game = new_race(1)
  expect say(edit game, "trace B K P G F Z C D A T S")
    .ends_with("on turn 130, at ₦1,400 That gets you home by dusk.")
  expect say(edit game, "clue")
    == "B Iya Bisi (hot beans) can take you in 1 turn. That way, ₦1,400 gets home on turn 130."

  _ = ride(edit game, "BKP")
  expect say(edit game, "clue")
    == "G Gbemi (tailoring) can take you in 14 turns. That way, ₦1,400 gets home on turn 130."
  expect ride(edit game, "GFZCDATS").ends_with(
    "You are home: ₦1,400, in 130 turns, on the strength of 11 favors. No loaf could have brought more by dusk, or brought it sooner. You were carried the whole way. The cat has moved in with Mr. Zosu."
  )
}

test "a late trip still gets clues, and can be finished" {
  var game = new_race(1)
  expect say(edit game, "trace B K P N W R F Z C D A T S")
    .ends_with("on turn 178, at ₦1,900 That gets you home 36 turns after dusk.")

  _ = ride(edit game, "BKPN")
  expect game.respond("clue") == [
    "You can't be home by dusk. W Wale (drinking water) can take you in 21 turns.",
    "That way, ₦1,900 gets home on turn 178.",
  ]

  _ = ride(edit game, "WRFZ")
  expect say(edit game, "trace C D A T").ends_with("has you on turn 167, at ₦1,900")
  expect say(edit game, "trace C D A T S").ends_with("That gets you home 36 turns after dusk.")
  expect ride(edit game, "CDATS").ends_with(
    "You are home: ₦1,900, in 178 turns, on the strength of 13 favors. That is 36 turns after dusk. The takings have been counted without you."
  )
}

test "being home on dusk's own turn is in time" {
  var game = new_race(1201)
  expect say(edit game, "trace A T R P Z F B W K G N S")
    .ends_with("on turn 137, at ₦1,450 That gets you home by dusk.")

  reply = ride(edit game, "ATRPZFBWKGNS")
  expect reply.contains("Turn 137 (dusk 137) | Change, ₦1,450 | With S ")
  expect reply.ends_with(
    "No loaf could have brought more by dusk, though one could have done it in 125 turns."
  )
}

test "being home a turn later is late" {
  var game = new_race(77)
  expect say(edit game, "trace C W P R Z N T B F D S")
    .ends_with("on turn 137, at ₦1,600 That gets you home 1 turn after dusk.")
  expect ride(edit game, "CWPRZNTBFDS")
    .ends_with("That is 1 turn after dusk. The takings have been counted without you.")
}

test "a loaf that's bound to be late isn't warned until delivery, and then in every scene" {
  var game = new_race(1)
  for letter in "BKPNWRFZCDATS".chars {
    expect is_warned_after(edit game, "wait {letter}") == "CDATS".contains("{letter}")
    expect is_warned_after(edit game, "pass {letter}") == "ZCDAT".contains("{letter}")
  }
}

test "missing a boat can bring on the warning, and undo takes it away" {
  var game = new_race(1)
  _ = ride(edit game, "BKPGFZ")
  expect not is_warned_after(edit game, "w c")
  expect is_warned_after(edit game, "wait") and is_warned_after(edit game, "map")
  expect say(edit game, "clue")
    == "You can't be home by dusk. C Chidi (phone repairs) can take you in 23 turns. That way, ₦1,400 gets home on turn 154."

  expect not is_warned_after(edit game, "undo")
  expect say(edit game, "clue")
    == "Z Mr. Zosu (boat repairs) can take you now. That way, ₦1,400 gets home on turn 130."
  expect say(edit game, "start").contains("Turn 0 (dusk 142) | Loaf, ₦1,500 | With S ")
}

test "a loaf is warned once Mr. Zosu can't have it by dusk, and can still go on" {
  var game = new_race(1)
  _ = ride(edit game, "K")
  for _ in 0..3 {
    expect not is_warned_after(edit game, "w p") and not is_warned_after(edit game, "wait")
  }

  expect is_warned_after(edit game, "w p") and game.errand.turn == 101
  expect say(edit game, "trace P G F Z").ends_with("(boat repairs) has you on turn 145, at ₦1,100")
  expect is_warned_after(edit game, "wait")
  expect say(edit game, "clue")
    == "You can't be home by dusk. P Peace (peppers) can take you in 23 turns. That way, ₦1,600 gets home on turn 274."

  expect is_warned_after(edit game, "w p") and is_warned_after(edit game, "p p")
  expect game.errand.carrier() == :peppers and not is_warned_after(edit game, "start")
}

test "a loaf isn't warned while Mr. Zosu could have it by dusk through the seller" {
  var game = new_race(186)
  _ = ride(edit game, "W")
  skip_to(edit game, 72)
  ways = planner.ways_to_destination(game.puzzle.timetable, game.errand)
  expect ways.map(way => way.end.turn).min() == 148 and game.puzzle.dusk == 143
  expect not is_warned_after(edit game, "map")
  expect say(edit game, "clue").starts_with("You can't be home by dusk.")
}

test "a clue can say that you'll be late before any warning does" {
  var game = new_race(186)
  _ = ride(edit game, "W")
  for _ in 0..4 { expect not is_warned_after(edit game, "next") }
  expect say(edit game, "clue")
    == "You can't be home by dusk. R Risi (roast corn) can take you in 13 turns. That way, ₦1,900 gets home on turn 208."
  expect is_warned_after(edit game, "next") and game.errand.turn == 95
}

test "in a race, being stranded gets its own message alone, before dusk and after" {
  var game = new_race(1)
  stranded = "You have become savings. `undo` takes back a pass, and `start` begins again."
  no_way = "There's no way home from here. `undo` takes back a pass, and `start` begins again."
  expect say(edit game, "trace B K T A D C Z").ends_with("has you on turn 57, at ₦1,450")
  expect ride(edit game, "BKTADCZ").ends_with(stranded)

  skip_to(edit game, each(57, 143))
  reply = say(edit game, "map")
  expect reply.ends_with(stranded) and not reply.contains("by dusk")
  expect say(edit game, "clue") == no_way
  expect not is_warned_after(edit game, "undo") and say(edit game, "clue") == no_way
}

test "with dusk on turn 178, seed 1's ₦1,900 trip is in time" {
  var game = new_race_until(1, dusk: 178)
  expect say(edit game, "trace B K P N W R F Z C D A T S").ends_with("That gets you home by dusk.")
  expect say(edit game, "clue")
    == "B Iya Bisi (hot beans) can take you in 1 turn. That way, ₦1,900 gets home on turn 178."
  expect ride(edit game, "BKPNWRFZCDATS").ends_with(
    "No loaf could have brought more by dusk, or brought it sooner. You were carried the whole way."
  )
}

test "with dusk on turn 177, seed 1's best trip is for ₦1,400" {
  var game = new_race_until(1, dusk: 177)
  expect say(edit game, "trace B K P N W R F Z C D A T S").ends_with("home 1 turn after dusk.")
  expect say(edit game, "clue")
    == "B Iya Bisi (hot beans) can take you in 1 turn. That way, ₦1,400 gets home on turn 130."
  expect ride(edit game, "BKPGFZCDATS").contains("more by dusk, or brought it sooner.")
}

test "the ending counts a richer trip that a later dusk leaves time for" {
  var game = new_race_until(1, dusk: 200)
  expect say(edit game, "clue").ends_with("₦1,900 gets home on turn 178.")
  expect ride(edit game, "BKPGFZCDATS").contains("Another loaf could have brought ₦1,900.")
}

test "an earlier dusk makes a trip late that `--dusk` leaves time for" {
  var game = new_race_until(7, dusk: 116)
  expect say(edit game, "clue").ends_with("gets home on turn 114.")
  expect not ride(edit game, "TCRKZNGBA").ends_with(warning)
  expect say(edit game, "trace W S").ends_with("That gets you home by dusk.")
  expect say(edit game, "trace S").ends_with("That gets you home 1 turn after dusk.")
  expect say(edit game, "clue").starts_with("W Wale (drinking water) can take you in 7 turns.")

  expect is_warned_after(edit game, "w s")
  expect say(edit game, "clue").starts_with("You can't be home by dusk.")
  expect ride(edit game, "S")
    .ends_with("That is 1 turn after dusk. The takings have been counted without you.")
}

test "undo and start keep the chosen dusk" {
  var game = new_race_until(3, dusk: 999)
  _ = ride(edit game, "T")
  expect say(edit game, "undo").contains("Turn 6 (dusk 999) | Loaf, ₦1,500 | With S ")
  expect say(edit game, "start").contains("Turn 0 (dusk 999) | Loaf, ₦1,500 | With S ")
}
