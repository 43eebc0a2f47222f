// Tests that the boat a player names is the one that the game acts on. commands.tests tries many
// more ways to write a name.
import ./game { new_game, ride, say }

const no_such_boat: Str = "There's no such boat. Name one by its letter, its trader or its cargo."

test "a boat alongside takes you when it's named as the help names it" {
  var game = new_game(1)
  _ = say(edit game, "wait K")
  _ = say(edit game, "pass to boat K")
  expect game.errand.favors == [:nets]
}

test "asking for a canoe doesn't spend Nurse Amina's favor" {
  var game = new_game(1)
  _ = ride(edit game, "T")
  _ = say(edit game, "wait A")
  _ = say(edit game, "pass to a canoe")
  expect game.errand.favors == [:school]
}

test "boat A can be named as the others can" {
  var game = new_game(5)
  for line in ["route (A) canoe", "route the A boat"] {
    expect say(edit game, line).contains("A Nurse Amina (clinic canoe), from turn 0:")
  }

  expect say(edit game, "wait A's boat").contains("Turn 3 | ")
  expect say(edit game, "pass to A's boat").contains("Turn 4 | Loaf, ₦1,500 | With A ")
}

test "a fish boat is Folake's, unless Nurse Amina is named too" {
  var game = new_game(5)
  _ = say(edit game, "wait A")
  for line in ["pass to a boat", "pass A boat", "pass A F", "pass A, F"] {
    expect say(edit game, line) == no_such_boat
  }

  expect say(edit game, "wait for a smoked fish canoe").contains("Turn 31 | ")
  for line in ["pass A F", "pass A Folake's boat", "pass A's fish boat"] {
    expect say(edit game, line) == no_such_boat
  }

  expect say(edit game, "pass to a fish boat").contains("Turn 32 | Loaf, smoked, ₦1,100 | With F ")
}

test "a comma doesn't turn a bare a into Nurse Amina, as a period does" {
  var game = new_game(5)
  _ = say(edit game, "wait F")
  expect say(edit game, "pass a. fish boat") == no_such_boat
  line = each("pass boat A, boat F", "pass A, fish boat")
  expect say(edit game, line).contains("Turn 32 | Loaf, smoked, ₦1,100 | With F ")
}

test "ordinary punctuation doesn't hide Kossi" {
  var game = new_game(1)
  _ = say(edit game, "wait K")
  line = each("pass the bread, to K", "pass, K,", "pass Kossi’s boat", "pass (Kossi)'s boat")
  expect say(edit game, line).contains("Turn 15 | Loaf, ₦1,500 | With K Kossi (nets)")
  expect say(edit game, "undo,").contains("Turn 14 | Loaf, ₦1,500 | With S ")
  expect say(edit game, "trace, K") == "  K Kossi (nets) has you on turn 15, at ₦1,500"
  expect say(edit game, "pass K,T") == no_such_boat
}

test "naming both kinds of repairs doesn't hand you to Chidi" {
  var game = new_game(1)
  _ = ride(edit game, "BKPNWRFZ")
  _ = say(edit game, "wait C")
  expect say(edit game, "pass to phone repairs, boat repairs") == no_such_boat
}

test "route needs words that fit just one boat" {
  var game = new_game(1)
  for name in [
    "repairs",
    "phone repairs boat repairs",
    "Chidi, boat repairs",
    "a seller boat",
    "K .",
  ] {
    expect say(edit game, "route {name}") == no_such_boat
  }

  expect say(edit game, "route (boat repairs)").contains("Z Mr. Zosu (boat repairs), from turn 0:")
  expect say(edit game, "route a smoked boat").contains("F Folake (smoked fish), from turn 0:")
}

test "the customer answers to Mr Zosu without the period" {
  var game = new_game(1)
  _ = ride(edit game, "BKPNWRF")
  _ = say(edit game, "wait Z")
  _ = say(edit game, "pass to Mr Zosu")
  expect game.errand.is_change()
}

test "`pass the bread` asks which boat, and doesn't hand you back to the seller" {
  var game = new_game(27)
  _ = ride(edit game, "R")
  expect say(edit game, "pass the bread") == "More than one boat could take you. Say which."
  expect say(edit game, "pass bread to T")
    .contains("Turn 17 | Loaf, shorter, warm, ₦1,450 | With T ")
}

test "`pass the bread to K` hands you to Kossi" {
  var game = new_game(1)
  expect say(edit game, "pass the bread")
    == "No boat with a favor is alongside. `next` waits for one."
  _ = say(edit game, "wait K")
  line = each("pass the bread to K", "P me to Kossi.", "pass the change to K")
  expect say(edit game, line).contains("Turn 15 | Loaf, ₦1,500 | With K Kossi (nets)")
}

test "a pass that says what's passed is still refused unless it names one boat" {
  var game = new_game(1)
  _ = say(edit game, "wait K")
  before = game
  line = each("pass the bread to", "pass the bread to K P", "pass K the loaf", "wait for me")
  expect say(edit game, line) == no_such_boat
  expect game == before
}

test "the bread boat is still the seller's" {
  var game = new_game(7)
  expect say(edit game, "pass the loaf").contains("Turn 1 | Loaf, shorter, ₦1,350 | With T ")
  expect say(edit game, "pass to the bread boat")
    .contains("Turn 2 | Loaf, shorter, ₦1,350 | With S ")
  _ = say(edit game, "undo")
  expect say(edit game, "route bread").contains("S Mama Senami (bread), from turn 1:")
}

test "bread with periods is you, and with other punctuation it's the seller" {
  var game = new_game(7)
  line = each("pass (bread)", "pass the bread's canoe")
  expect say(edit game, line) == "You are with Mama Senami already."
  expect say(edit game, "pass me THE. bread.").contains("Turn 1 | Loaf, shorter, ₦1,350 | With T ")
  expect say(edit game, line).contains("Turn 2 | Loaf, shorter, ₦1,350 | With S ")
}

test "what's passed can be said at delivery, and all the way home" {
  var game = new_game(1)
  _ = ride(edit game, "BKPNWRF")
  _ = say(edit game, "w z")
  expect say(edit game, "pass the bread to Mr. Zosu")
    .contains("Turn 121 | Change, ₦1,900 | With Z ")
  _ = say(edit game, "w c")
  expect say(edit game, "pass the change to C").contains("Turn 129 | Change, ₦1,900 | With C ")
  _ = ride(edit game, "DAT")
  _ = say(edit game, "w s")
  expect say(edit game, "pass me to S Mama Senami (bread)")
    .contains("You are home: ₦1,900, in 178 turns")
}
