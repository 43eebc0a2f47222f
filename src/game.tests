import random

fn new_game() -> Game { Game(puzzle.deal(1), :plain) }

fn Game.say(edit self, line: Str) -> Text { @respond(line).join(" ") }

test "an empty line waits one turn" {
  var game = new_game()
  expect game.say("").contains("Turn 1 | Loaf, ₦1,500 | With S Mama Senami (bread)")
}

test "looking, mistakes and refused passes take no time" {
  var game = new_game()
  _ = game.say(
    each(
      "map",
      "boats",
      "clue",
      "route",
      "route z",
      "trace b k",
      "help",
      "swim",
      "pass x",
      "pass z",
      "pass s",
      "wait z",
      "wait s",
    )
  )
  expect game.errand == Errand.new() and not game.is_over()
}

test "next stops at the first turn when a pass would work" {
  var game = new_game()
  _ = game.say("next")
  for turn in 1..=game.errand.turn {
    var errand = Errand.new()
    errand.wait_until(turn)
    can_pass = Trader.all.any(trader => errand.refusal(game.puzzle.timetable, trader) is none)
    expect can_pass == (turn == game.errand.turn)
  }
}

test "a trader who has helped says no" {
  var game = new_game()
  for handoff in copy game.puzzle.best.handoffs[..2] {
    _ = game.say("wait {handoff.receiver.letter}")
    _ = game.say("pass {handoff.receiver.letter}")
  }

  first = game.errand.favors[0]
  expect game.say("wait {first.letter}").contains("alongside now, but has no favor left")
  expect game.say("pass {first.letter}").contains("has done you one favor already")
}

test "the quickest way out is only called stranded on delivery" {
  var game = new_game()
  ways = planner.ways_to_destination(game.puzzle.timetable, game.errand)
  hasty = ways.min_by(way => way.end.turn) else panic("there's a way out")
  for handoff in hasty.handoffs {
    _ = game.say("wait {handoff.receiver.letter}")
    reply = game.say("pass {handoff.receiver.letter}")
    expect reply.contains("No chain of favors") == (handoff.receiver == :customer)
  }

  expect not game.is_over()
}

// Waits for each of the boats in turn, and is passed to it. Returns the last reply.
fn Game.ride(edit self, letters: Str) -> Text {
  var reply = ""
  for letter in letters.chars {
    _ = @say("wait {letter}")
    reply = @say("pass {letter}")
  }

  reply
}

test "a loaf whose only way on is through the seller isn't told that the customer is out of reach" {
  var game = Game(puzzle.deal(39), :plain)
  expect game.ride("DW").contains("No chain of favors leads to Mr. Zosu and back.")
  expect game.ride("S").contains("Mama Senami has no favor left for the change.")
  expect game.ride("GKFBACNPTZ").contains("No chain of favors leads back to Mama Senami.")
  expect game.errand.is_change()
}

// Does what the clue says, using only what's printed.
fn Game.follow_clue(edit self) -> Text {
  letter = "{@say("clue")[..1]}"
  _ = @say("wait {letter}")
  @say("pass {letter}")
}

test "following the clues makes the best trip" {
  var game = Game(puzzle.deal(each(1..6)), :plain), reply = ""
  for _ in 0..game.puzzle.best.handoffs.size { reply = game.follow_clue() }
  expect game.is_over() and reply.contains("No loaf could have brought more, or brought it sooner.")
}

test "undo gives back the favor and the loaf, a pass at a time" {
  var game = new_game()
  _ = game.follow_clue()
  _ = game.say("wait {game.say("clue")[..1]}")
  before = game.errand
  _ = game.follow_clue()
  _ = game.say("wait")

  _ = game.say("undo")
  expect game.errand == before
  _ = game.say("undo")
  expect game.errand.favors.is_empty() and game.errand.loaf.marks.is_empty()
  _ = game.say("undo")
  expect game.errand == Errand.new() and game.say("undo") == "Nothing has happened to you yet."
}

test "starting again leaves nothing to undo" {
  var game = new_game()
  for _ in 0..3 { _ = game.follow_clue() }
  _ = game.say("start")
  expect game.errand == Errand.new() and game.say("undo") == "Nothing has happened to you yet."
}

test "whatever is typed, the lines fit the screen, and the errand can still be won" {
  var rng = random.new(each(0..8)), game = Game(puzzle.deal(rng.below(100)), :plain)
  for _ in 0..120 {
    if game.is_over() { return }
    verb = rng.choice(Verb.all.filter(each => each != :quit)) else panic("there are verbs")
    boat = rng.choice(Trader.all) else panic("there are traders")
    line = match rng.below(4) {
      0 => "next"
      1 => "pass"
      else => if verb.takes_boat { "{verb.name} {boat.letter}" } else { "{verb.name}" }
    }

    expect game.respond(line).all(printed => printed.char_count() <= 80)
  }

  _ = game.say("start")
  for _ in 0..game.puzzle.best.handoffs.size { _ = game.follow_clue() }
  expect game.errand.is_home()
}

test "the narrator doesn't repeat a remark on the next wait, whatever the turn" {
  var game = new_game()
  first = game.say("wait")
  game.errand.wait_until(7)
  expect first.contains("It is your main skill.") and not game.say("wait").contains("main skill")
}

test "a pass is narrated as the loaf was before it" {
  var game = new_game()
  expect game.ride("BKPNW").contains("The bag takes care of it.")
  expect game.ride("RFZ").contains("He counts out ₦1,900 in small notes")
  expect game.ride("C").contains("Chidi could have sent you by phone")
}

test "help lists every command, and map explains the map" {
  var game = new_game()
  lines = game.respond("help")
  expect Verb.all.all(verb => lines.any(line => line.starts_with("  {verb.name}")))
  expect lines.join(" ").contains("except `start`, which takes the whole word.")
  expect lines.join(" ").contains("With `--dusk`, the game is a race")
  expect lines.join(" ").contains("`--dusk-at 178` is the race with dusk on turn 178")
  expect game.say("map").contains("@ is the canoe you're in.")
}

test "a boat alongside takes you when it's named as the help names it" {
  var game = new_game()
  _ = game.say("wait K")
  _ = game.say("pass to boat K")
  expect game.errand.favors == [:nets]
}

test "asking for a canoe doesn't spend Nurse Amina's favor" {
  var game = new_game()
  _ = game.ride("T")
  _ = game.say("wait A")
  _ = game.say("pass to a canoe")
  expect game.errand.favors == [:school]
}

test "boat A can be named as the others can" {
  var game = Game(puzzle.deal(5), :plain)
  for line in ["route (A) canoe", "route the A boat"] {
    expect game.say(line).contains("A Nurse Amina (clinic canoe), from turn 0:")
  }

  expect game.say("wait A's boat").contains("Turn 3 | ")
  expect game.say("pass to A's boat").contains("Turn 4 | Loaf, ₦1,500 | With A ")
}

const no_such_boat: Str = "There's no such boat. Name one by its letter, its trader or its cargo."

test "a fish boat is Folake's, unless Nurse Amina is named too" {
  var game = Game(puzzle.deal(5), :plain)
  _ = game.say("wait A")
  for line in ["pass to a boat", "pass A boat", "pass A F", "pass A, F"] {
    expect game.say(line) == no_such_boat
  }

  expect game.say("wait for a smoked fish canoe").contains("Turn 31 | ")
  for line in ["pass A F", "pass A Folake's boat", "pass A's fish boat"] {
    expect game.say(line) == no_such_boat
  }

  expect game.say("pass to a fish boat").contains("Turn 32 | Loaf, smoked, ₦1,100 | With F ")
}

test "ordinary punctuation doesn't hide Kossi" {
  var game = new_game()
  _ = game.say("wait K")
  line = each("pass the bread, to K", "pass, K,", "pass Kossi’s boat", "pass (Kossi)'s boat")
  expect game.say(line).contains("Turn 15 | Loaf, ₦1,500 | With K Kossi (nets)")
  expect game.say("undo,").contains("Turn 14 | Loaf, ₦1,500 | With S ")
  expect game.say("trace, K") == "  K Kossi (nets) has you on turn 15, at ₦1,500"
  expect game.say("pass K,T") == no_such_boat
}

test "naming both kinds of repairs doesn't hand you to Chidi" {
  var game = new_game()
  _ = game.ride("BKPNWRFZ")
  _ = game.say("wait C")
  expect game.say("pass to phone repairs, boat repairs") == no_such_boat
}

test "the customer answers to Mr Zosu without the period" {
  var game = new_game()
  _ = game.ride("BKPNWRF")
  _ = game.say("wait Z")
  _ = game.say("pass to Mr Zosu")
  expect game.errand.is_change()
}

test "the change isn't told that the seller has left a place where she is" {
  var game = Game(puzzle.deal(197), :plain)
  reply = game.ride("GCABZ")
  route = game.puzzle.timetable.route(:seller)
  expect route.at(game.errand.turn) == route.at(game.before_passes[0].turn)
  expect not reply.contains("is not where you left her")
  expect reply.contains("has been all the way around since you left her.")
}

const came_around: Str = "Mama Senami (S) has been all the way around since you left her."
const moved_on: Str = "Mama Senami (S) is not where you left her."

test "a loaf that was handed back to the seller left her the second time" {
  (seed, chain, news) = each((364, "DKSCNATRZ", came_around), (49, "DSARBFPZ", moved_on))
  var game = Game(puzzle.deal(seed), :plain)
  expect game.ride(chain).contains(news)
}

test "`pass the bread` asks which boat, and doesn't hand you back to the seller" {
  var game = Game(puzzle.deal(27), :plain)
  _ = game.ride("R")
  expect game.say("pass the bread") == "More than one boat could take you. Say which."
  expect game.say("pass bread to T").contains("Turn 17 | Loaf, shorter, warm, ₦1,450 | With T ")
}

test "`pass the bread to K` hands you to Kossi" {
  var game = new_game()
  expect game.say("pass the bread") == "No boat with a favor is alongside. `next` waits for one."
  _ = game.say("wait K")
  line = each("pass the bread to K", "P me to Kossi.", "pass the change to K")
  expect game.say(line).contains("Turn 15 | Loaf, ₦1,500 | With K Kossi (nets)")
}

test "a pass that says what's passed is still refused unless it names one boat" {
  var game = new_game()
  _ = game.say("wait K")
  before = game
  line = each("pass the bread to", "pass the bread to K P", "pass K the loaf", "wait for me")
  expect game.say(line) == no_such_boat
  expect game == before
}

test "the bread boat is still the seller's" {
  var game = Game(puzzle.deal(7), :plain)
  expect game.say("pass the loaf").contains("Turn 1 | Loaf, shorter, ₦1,350 | With T ")
  expect game.say("pass to the bread boat").contains("Turn 2 | Loaf, shorter, ₦1,350 | With S ")
  _ = game.say("undo")
  expect game.say("route bread").contains("S Mama Senami (bread), from turn 1:")
}

test "what's passed can be said at delivery, and all the way home" {
  var game = new_game()
  _ = game.ride("BKPNWRF")
  _ = game.say("w z")
  expect game.say("pass the bread to Mr. Zosu").contains("Turn 121 | Change, ₦1,900 | With Z ")
  _ = game.say("w c")
  expect game.say("pass the change to C").contains("Turn 129 | Change, ₦1,900 | With C ")
  _ = game.ride("DAT")
  _ = game.say("w s")
  expect game.say("pass me to S Mama Senami (bread)").contains("You are home: ₦1,900, in 178 turns")
}

test "a lone s doesn't throw the errand away" {
  var game = new_game()
  _ = game.ride("K")
  before = game
  expect game.respond(each("s", " S ", "s k"))
    == ["Type `start` in full to begin again, or `pass S` for Mama Senami."]
  expect game == before
  expect game.say("undo").contains("Turn 14 | Loaf, ₦1,500 | With S ")

  _ = game.say("p k")
  expect game.say("restart").contains("Turn 0 | Loaf, ₦1,500 | With S ")
  _ = game.say("w k")
  expect game.say("start").contains("Turn 0 | Loaf, ₦1,500 | With S ")
}

test "a trace gives the turn and the price after each pass, and ignores letters after home" {
  var game = new_game()
  expected: List<Text> = [
    "  B Iya Bisi (hot beans) has you on turn 2, at ₦1,800",
    "  K Kossi (nets) has you on turn 9, at ₦1,800",
    "  P Peace (peppers) has you on turn 30, at ₦1,800",
    "  N Ngozi (provisions) has you on turn 48, at ₦1,800",
    "  W Wale (drinking water) has you on turn 70, at ₦1,800",
    "  R Risi (roast corn) has you on turn 82, at ₦1,900",
    "  F Folake (smoked fish) has you on turn 103, at ₦1,900",
    "  Z Mr. Zosu (boat repairs) has you on turn 121, at ₦1,900",
    "  C Chidi (phone repairs) has you on turn 129, at ₦1,900",
    "  D Dossou (timber) has you on turn 145, at ₦1,900",
    "  A Nurse Amina (clinic canoe) has you on turn 155, at ₦1,900",
    "  T Teacher Tunde (school canoe) has you on turn 167, at ₦1,900",
    "  S Mama Senami (bread) has you on turn 178, at ₦1,900",
    "That gets you home.",
  ]

  expect game.respond("trace B K P") == expected[..3]
  expect game.respond("t b,k,p,n,w,r,f,z,c,d,a,t,s{each("", ",k", ",g")}") == expected
}

test "a trace of anything but letters only says how to ask" {
  var game = new_game()
  line = each("trace", "trace B X", "trace B Kossi", "t b,k,p,n,w,r,f,z,c,d,a,t,s,x")
  expect game.respond(line) == ["Give the boats' letters in order, as in `trace B K P`."]
}

test "a trace stops at the first boat that couldn't take you" {
  var game = new_game()
  spent: List<Text> = ["Iya Bisi has done you one favor already, and has work to do."]
  expect game.respond("trace S") == ["You are with Mama Senami already."]
  expect game.respond("trace B B K") == game.respond("trace B") + ["You are with Iya Bisi already."]
  expect game.respond("trace B K B") == game.respond("trace B K") + spent
  expect game.respond("trace B K P N B") == game.respond("trace B K P N") + spent
  expect game.respond("trace K Z T") == [
    "  K Kossi (nets) has you on turn 15, at ₦1,500",
    "Mr. Zosu won't be coming alongside Kossi. You'd go stale.",
  ]
}

test "a trace starts from where you are, and doesn't say that you'd be stranded" {
  var game = new_game()
  _ = game.say("wait K")
  school = "  T Teacher Tunde (school canoe) has you on turn 18, at ₦1,350"
  expect game.say("trace B") == "Iya Bisi won't be coming alongside Mama Senami. You'd go stale."
  expect game.respond("TRACE K, T") == ["  K Kossi (nets) has you on turn 15, at ₦1,500", school]
  _ = game.say("pass K")
  expect game.respond("t T S") == [school, "  S Mama Senami (bread) has you on turn 34, at ₦1,350"]
  expect game.say("undo").contains("Turn 14 | Loaf, ₦1,500 | With S ")
}

fn new_race(seed: Int) -> Game { Game(puzzle.deal(seed).with_dusk(), :plain) }

test "in a race, the clues and the ending go by the best trip that's in time" {
  var game = new_race(1)
  expect game.say("trace B K P G F Z C D A T S")
    .ends_with("on turn 130, at ₦1,400 That gets you home by dusk.")
  expect game.say("clue")
    == "B Iya Bisi (hot beans) can take you in 1 turn. That way, ₦1,400 gets home on turn 130."

  _ = game.ride("BKP")
  expect game.say("clue")
    == "G Gbemi (tailoring) can take you in 14 turns. That way, ₦1,400 gets home on turn 130."
  expect game.ride("GFZCDATS").ends_with(
    "You are home: ₦1,400, in 130 turns, on the strength of 11 favors. No loaf could have brought more by dusk, or brought it sooner. You were carried the whole way. The cat has moved in with Mr. Zosu."
  )
}

test "a late trip still gets clues, and can be finished" {
  var game = new_race(1)
  expect game.say("trace B K P N W R F Z C D A T S")
    .ends_with("on turn 178, at ₦1,900 That gets you home 36 turns after dusk.")

  _ = game.ride("BKPN")
  expect game.respond("clue") == [
    "You can't be home by dusk. W Wale (drinking water) can take you in 21 turns.",
    "That way, ₦1,900 gets home on turn 178.",
  ]

  _ = game.ride("WRFZ")
  expect game.say("trace C D A T").ends_with("has you on turn 167, at ₦1,900")
  expect game.say("trace C D A T S").ends_with("That gets you home 36 turns after dusk.")
  expect game.ride("CDATS").ends_with(
    "You are home: ₦1,900, in 178 turns, on the strength of 13 favors. That is 36 turns after dusk. The takings have been counted without you."
  )
}

test "being home on dusk's own turn is in time" {
  var game = new_race(1201)
  expect game.say("trace A T R P Z F B W K G N S")
    .ends_with("on turn 137, at ₦1,450 That gets you home by dusk.")

  reply = game.ride("ATRPZFBWKGNS")
  expect reply.contains("Turn 137 (dusk 137) | Change, ₦1,450 | With S ")
  expect reply.ends_with(
    "No loaf could have brought more by dusk, though one could have done it in 125 turns."
  )
}

test "being home a turn later is late" {
  var game = new_race(77)
  expect game.say("trace C W P R Z N T B F D S")
    .ends_with("on turn 137, at ₦1,600 That gets you home 1 turn after dusk.")
  expect game.ride("CWPRZNTBFDS")
    .ends_with("That is 1 turn after dusk. The takings have been counted without you.")
}

const warning: Str =
  "You can't be home by dusk. `undo` takes back a pass, and `start` begins again."

fn Game.is_warned_after(edit self, line: Str) -> Bool { @respond(line).last() == warning }

test "a loaf that's bound to be late isn't warned until delivery, and then in every scene" {
  var game = new_race(1)
  for letter in "BKPNWRFZCDATS".chars {
    expect game.is_warned_after("wait {letter}") == "CDATS".contains("{letter}")
    expect game.is_warned_after("pass {letter}") == "ZCDAT".contains("{letter}")
  }
}

test "missing a boat can bring on the warning, and undo takes it away" {
  var game = new_race(1)
  _ = game.ride("BKPGFZ")
  expect not game.is_warned_after("w c")
  expect game.is_warned_after("wait") and game.is_warned_after("map")
  expect game.say("clue")
    == "You can't be home by dusk. C Chidi (phone repairs) can take you in 23 turns. That way, ₦1,400 gets home on turn 154."

  expect not game.is_warned_after("undo")
  expect game.say("clue")
    == "Z Mr. Zosu (boat repairs) can take you now. That way, ₦1,400 gets home on turn 130."
  expect game.say("start").contains("Turn 0 (dusk 142) | Loaf, ₦1,500 | With S ")
}

test "a loaf is warned once Mr. Zosu can't have it by dusk, and can still go on" {
  var game = new_race(1)
  _ = game.ride("K")
  for _ in 0..3 {
    expect not game.is_warned_after("w p") and not game.is_warned_after("wait")
  }

  expect game.is_warned_after("w p") and game.errand.turn == 101
  expect game.say("trace P G F Z").ends_with("(boat repairs) has you on turn 145, at ₦1,100")
  expect game.is_warned_after("wait")
  expect game.say("clue")
    == "You can't be home by dusk. P Peace (peppers) can take you in 23 turns. That way, ₦1,600 gets home on turn 274."

  expect game.is_warned_after("w p") and game.is_warned_after("p p")
  expect game.errand.carrier() == :peppers and not game.is_warned_after("start")
}

test "a loaf isn't warned while Mr. Zosu could have it by dusk through the seller" {
  var game = new_race(186)
  _ = game.ride("W")
  game.errand.wait_until(72)
  ways = planner.ways_to_destination(game.puzzle.timetable, game.errand)
  expect ways.map(way => way.end.turn).min() == 148 and game.puzzle.dusk == 143
  expect not game.is_warned_after("map")
  expect game.say("clue").starts_with("You can't be home by dusk.")
}

test "in a race, being stranded gets its own message alone, before dusk and after" {
  var game = new_race(1)
  stranded = "You have become savings. `undo` takes back a pass, and `start` begins again."
  no_way = "There's no way home from here. `undo` takes back a pass, and `start` begins again."
  expect game.say("trace B K T A D C Z").ends_with("has you on turn 57, at ₦1,450")
  expect game.ride("BKTADCZ").ends_with(stranded)

  game.errand.wait_until(each(57, 143))
  reply = game.say("map")
  expect reply.ends_with(stranded) and not reply.contains("by dusk")
  expect game.say("clue") == no_way
  expect not game.is_warned_after("undo") and game.say("clue") == no_way
}

fn new_race_until(seed: Int, dusk: Turn) -> Game {
  Game(puzzle.deal(seed).with_dusk_at(dusk) else panic("a trip is in time"), :plain)
}

test "with dusk on turn 178, seed 1's ₦1,900 trip is in time" {
  var game = new_race_until(1, dusk: 178)
  expect game.say("trace B K P N W R F Z C D A T S").ends_with("That gets you home by dusk.")
  expect game.say("clue")
    == "B Iya Bisi (hot beans) can take you in 1 turn. That way, ₦1,900 gets home on turn 178."
  expect game.ride("BKPNWRFZCDATS").ends_with(
    "No loaf could have brought more by dusk, or brought it sooner. You were carried the whole way."
  )
}

test "with dusk on turn 177, seed 1's best trip is for ₦1,400" {
  var game = new_race_until(1, dusk: 177)
  expect game.say("trace B K P N W R F Z C D A T S").ends_with("home 1 turn after dusk.")
  expect game.say("clue")
    == "B Iya Bisi (hot beans) can take you in 1 turn. That way, ₦1,400 gets home on turn 130."
  expect game.ride("BKPGFZCDATS").contains("more by dusk, or brought it sooner.")
}

test "the ending counts a richer trip that a later dusk leaves time for" {
  var game = new_race_until(1, dusk: 200)
  expect game.say("clue").ends_with("₦1,900 gets home on turn 178.")
  expect game.ride("BKPGFZCDATS").contains("Another loaf could have brought ₦1,900.")
}

test "an earlier dusk makes a trip late that `--dusk` leaves time for" {
  var game = new_race_until(7, dusk: 116)
  expect game.say("clue").ends_with("gets home on turn 114.")
  expect not game.ride("TCRKZNGBA").ends_with(warning)
  expect game.say("trace W S").ends_with("That gets you home by dusk.")
  expect game.say("trace S").ends_with("That gets you home 1 turn after dusk.")
  expect game.say("clue").starts_with("W Wale (drinking water) can take you in 7 turns.")

  expect game.is_warned_after("w s")
  expect game.say("clue").starts_with("You can't be home by dusk.")
  expect game.ride("S")
    .ends_with("That is 1 turn after dusk. The takings have been counted without you.")
}

test "undo and start keep the chosen dusk" {
  var game = new_race_until(3, dusk: 999)
  _ = game.ride("T")
  expect game.say("undo").contains("Turn 6 (dusk 999) | Loaf, ₦1,500 | With S ")
  expect game.say("start").contains("Turn 0 (dusk 999) | Loaf, ₦1,500 | With S ")
}
