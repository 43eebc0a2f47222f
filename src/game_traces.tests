// Tests of `trace`.
import ./game { new_game, say }

test "a trace gives the turn and the price after each pass, and ignores letters after home" {
  var game = new_game(1)
  expected: List<Text> = [
    "  B Iya Bisi (hot beans) has you on turn 2, at ₦1,800",
    "  K Kossi (nets) has you on turn 9, at ₦1,800",
    "  P Peace (peppers) has you on turn 30, at ₦1,800",
    "  N Ngozi (provisions) has you on turn 48, at ₦1,800",
    "  W Wale (drinking water) has you on turn 70, at ₦1,800",
    "  R Risi (roast corn) has you on turn 82, at ₦1,900",
    "  F Folake (smoked fish) has you on turn 103, at ₦1,900",
    "  Z Mr. Zosu (boat repairs) has you on turn 121, at ₦1,900",
    "  C Chidi (phone repairs) has you on turn 129, at ₦1,900",
    "  D Dossou (timber) has you on turn 145, at ₦1,900",
    "  A Nurse Amina (clinic canoe) has you on turn 155, at ₦1,900",
    "  T Teacher Tunde (school canoe) has you on turn 167, at ₦1,900",
    "  S Mama Senami (bread) has you on turn 178, at ₦1,900",
    "That gets you home.",
  ]

  expect game.respond("trace B K P") == expected[..3]
  expect game.respond("t b,k,p,n,w,r,f,z,c,d,a,t,s{each("", ",k", ",g")}") == expected
}

test "a trace of anything but letters only says how to ask" {
  var game = new_game(1)
  line = each("trace", "trace B X", "trace B Kossi", "t b,k,p,n,w,r,f,z,c,d,a,t,s,x")
  expect game.respond(line) == ["Give the boats' letters in order, as in `trace B K P`."]
}

test "a trace stops at the first boat that couldn't take you" {
  var game = new_game(1)
  spent: List<Text> = ["Iya Bisi has done you one favor already, and has work to do."]
  expect game.respond("trace S") == ["You are with Mama Senami already."]
  expect game.respond("trace B B K") == game.respond("trace B") + ["You are with Iya Bisi already."]
  expect game.respond("trace B K B") == game.respond("trace B K") + spent
  expect game.respond("trace B K P N B") == game.respond("trace B K P N") + spent
  expect game.respond("trace K Z T") == [
    "  K Kossi (nets) has you on turn 15, at ₦1,500",
    "Mr. Zosu won't be coming alongside Kossi. You'd go stale.",
  ]
}

test "a trace starts from where you are, and doesn't say that you'd be stranded" {
  var game = new_game(1)
  _ = say(edit game, "wait K")
  school = "  T Teacher Tunde (school canoe) has you on turn 18, at ₦1,350"
  expect say(edit game, "trace B")
    == "Iya Bisi won't be coming alongside Mama Senami. You'd go stale."
  expect game.respond("TRACE K, T") == ["  K Kossi (nets) has you on turn 15, at ₦1,500", school]
  _ = say(edit game, "pass K")
  expect game.respond("t T S") == [school, "  S Mama Senami (bread) has you on turn 34, at ₦1,350"]
  expect say(edit game, "undo").contains("Turn 14 | Loaf, ₦1,500 | With S ")
}
