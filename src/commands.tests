import ./reports

type Reading = understood(Command) | refused(Mistake)

// Returns the command or the mistake that a line is read as, which is all that the game sees of it.
fn reading(line: Str) -> Reading {
  command = parse(line) catch mistake { return :refused(mistake) }
  :understood(command)
}

fn boat_in(line: Str) -> Trader? {
  match parse(line) {
    :pass(boat) | :wait(boat) | :route(boat) => boat
    else => none
  }
}

test "an empty line waits a turn" {
  expect parse(each("", "  ", "w", "wait", " WAIT ")) == :wait(none)
}

test "a boat answers to its letter, its trader and its cargo" {
  line = each("p f", "PASS F", "pass folake", "pass to the smoked fish", "p\tfish ")
  expect parse(line) == :pass(:fish)
}

test "every boat can be named" {
  trader = each(Trader.all)
  name = each("{trader.letter}", "{trader.called}", "{trader.trade}")
  expect parse("wait for {name}") == :wait(trader)
}

test "any boat can be called a boat or a canoe" {
  trader = each(Trader.all)
  name = each("{trader.letter}", "{trader.called}", "{trader.trade}")
  vessel = each("boat", "canoe")
  line = each("pass to {vessel} {name}", "pass to the {trader.trade} {vessel}")
  expect parse(line) == :pass(trader)
}

test "a name is understood as the game prints it, or with no punctuation" {
  trader = each(Trader.all)
  printed = each(reports.label(trader), "{trader.called}'s canoe", "{trader.called}.")
  name = each(printed, printed.replace(".", "").replace("(", "").replace(")", ""))
  expect parse("pass to {name}") == :pass(trader)
}

test "whatever shows that a letter is a name works for every letter" {
  verb = each("pass", "pass me to", "wait for", "route")
  name = each("#'s", "(#)", "#.", "the #", "the #'s")
  vessel = each("boat", "canoe")
  for trader in Trader.all {
    for letter in [trader.letter, trader.letter.lower_ascii()] {
      for cargo in ["", trader.trade] {
        expect boat_in("{verb} {name.replace("#", "{letter}")} {cargo} {vessel}") == trader
      }
    }
  }
}

test "before any cargo's boat, a bare a is the ordinary word" {
  trader = each(Trader.all)
  cargo = each("{trader.trade}", "({trader.trade})", "{trader.trade}'s")
  expect boat_in("pass to {each("a", "A")} {cargo} {each("boat", "canoe.")}") == trader
}

test "one word for a cargo will do after a" {
  cargo = each("fish", "smoked", "beans", "corn", "water", "school", "phone", "phones", "cloth")
  expect parse("pass to a {cargo} boat") == parse("pass to {cargo}")
}

test "anywhere else, a is Nurse Amina, so another boat on the line makes two" {
  other = each(Trader.all.filter(trader => trader != :clinic))
  rest = each(
    "a {other.letter} boat",
    "a {other.called}'s boat",
    "a {other.name}",
    "a {other.name} {other.letter} boat",
    "a the {other.trade} boat",
    "the a {other.trade} boat",
    "a's {other.trade} boat",
    "(a) {other.trade} boat",
    "a. {other.trade} boat",
    "{other.trade} boat a",
    "a's boat {other.letter}",
    "{other.letter} the a canoe",
  )

  expect parse("pass to {rest}") fails :unknown_boat
}

test "the seller and the customer aren't cargo" {
  expect parse("pass a {each("seller", "customer")} boat") fails :unknown_boat
}

test "two boats on one line are refused, however they're named" {
  one = each(Trader.all)
  other = each(Trader.all.filter(trader => trader != one))
  name = each("{other.letter}", "{other.called}", reports.label(other))
  expect parse("pass {each("{one.letter}", "{one.called}")} {name}") fails :unknown_boat
}

fn ways_to_name(trader: Trader) -> List<Text> {
  [
    "the {trader.letter}",
    "{trader.letter}’s boat",
    "{trader.called}",
    "{trader.trade}",
    "a {trader.trade} canoe",
  ]
}

test "any way to name one boat, beside any way to name another, is refused" {
  one = each(Trader.all)
  for first in ways_to_name(one) {
    expect boat_in("pass to {first}") == one
    for other in Trader.all.filter(trader => trader != one) {
      for second in ways_to_name(other) {
        expect parse("pass to {first}, {second}") fails :unknown_boat
      }
    }
  }
}

test "words that fit every boat don't pick one" {
  verb = each("pass", "pass to", "wait for", "route")
  expect parse("{verb} {each("", "a", "the")} {each("boat", "canoe")}") fails :unknown_boat
}

fn each_name_for_the_player() -> Text {
  "{each("", "the ", "THE. ")}{each("bread", "loaf", "change", "me", "Bread.", "ME...")}"
}

test "saying what's passed doesn't change who gets it" {
  start = "{each("pass", "P")} {each_name_for_the_player()}"
  expect parse(start) == :pass(none)
  for trader in Trader.all {
    for name in ["{trader.letter}", "to the {trader.trade}", reports.label(trader)] {
      expect parse("{start} {name}") == :pass(trader)
    }
  }
}

type Word = to | the | a | boat | bread | loaf | change | me | s | k | senami | nets | swim

test "saying what's passed doesn't change how the rest of any line is read" (words: List<Word>) {
  player = each_name_for_the_player()
  for size in 0..=min(words.size, 5) {
    rest = words[..size].map(word => "{word.name}").join(" ")
    expect reading("pass {player} {rest}") == reading("pass {rest}")
  }
}

test "a comma counts as a space anywhere in any command" (words: List<Word>) {
  comma = each(",", ", ", " ,,")
  for first in Verb.all.map(verb => "{verb.name}") + ["p", "t", "s", "?", "restart", "swim"] {
    for size in 0..=min(words.size, 4) {
      line = ([first] + words[..size].map(word => "{word.name}")).join(" ")
      expect reading(line.replace(" ", comma)) == reading(line)
      expect reading("{comma}{line}{comma}") == reading(line)
    }
  }
}

test "commas with no word at all don't wait a turn" {
  expect parse(each(",", ", ,", " ,,\t")) fails :unknown_verb
}

table Punctuation | before: Str | after: Str {
  period          | ""          | "."
  periods         | "."         | "."
  opening         | "("         | ""
  closing         | ""          | ")"
  parentheses     | "("         | ")"
  straight        | ""          | "'s"
  curly           | ""          | "’S"
}

test "punctuation around a name doesn't matter, in any order" (layers: List<Punctuation>) {
  for trader in Trader.all {
    for plain in ["{trader.letter}", "{trader.called}", "{trader.trade}"] {
      var name = copy plain
      for layer in layers.first_items(5) {
        name = "{layer.before}{name}{layer.after}"
        expect boat_in("pass to {name}") == trader
        expect boat_in("wait {name} boat") == trader
      }
    }
  }
}

test "saying twice what's passed doesn't name the seller" {
  expect parse(each("pass me the bread", "pass the loaf bread")) == :pass(none)
}

test "anywhere else, bread is the seller's cargo, and the player's other names mean nothing" {
  start = each("pass to", "pass me to the", "pass S", "wait", "wait for the", "route", "r the")
  expect boat_in("{start} bread") == :seller
  expect parse("{start} {each("loaf", "change", "me")}") fails :unknown_boat
}

test "bread in parentheses or with a possessive is still the seller" {
  expect boat_in(each("pass (bread)", "pass the bread's canoe", "pass bread’s")) == :seller
}

test "a line that could mean several things, or nothing, is refused" {
  expect parse(each("swim", "pas f", "é")) fails :unknown_verb
  expect parse(each("pass x", "pass canoe", "pass f k", "pass to", "wait 3")) fails :unknown_boat
  expect parse("quit f") fails :extra_words
}

test "every verb can be given in full, and all but start by their first letter" {
  verb = each(Verb.all)
  rest = if verb == :trace { " b" } else { "" }
  command = parse("{verb.name}{rest}")
  match verb {
    :pass => expect command == :pass(none)
    :wait => expect command == :wait(none)
    :route => expect command == :route(none)
    :trace => expect command == :trace([:beans])
    else => expect "{command}" == verb.name
  }

  if verb != :start { expect parse("{verb.name[..1]}{rest}") == command }
}

test "a chain is letters in either case, with spaces or commas between" {
  line = each("trace B K P", "t b,k,p", "TRACE B, k ,P", "T\tb,,k , p,")
  expect parse(line) == :trace([:beans, :nets, :peppers])
}

test "every boat's letter can be in a chain, even twice" {
  trader = each(Trader.all)
  expect parse("t {trader.letter} {trader.letter}") == :trace([trader, trader])
}

test "a chain with no letters, or with any other word, is refused" {
  rest =
    each("", ",", "B X", "B Kossi", "BK", "B.", "to B", "boat B", "B é", "B;K", "K’s", "K's", "(K)")
  expect parse("trace {rest}") fails :bad_chain
}

test "a line that begins with the word s is refused, whatever follows" (rest: Text) {
  expect parse("{each("s", "S", "\ts")} {rest}") fails :stray_s
}

test "hint, restart and a question mark are other words for commands" {
  expect parse("hint") == :clue
  expect parse("restart") == :start
  expect parse("?") == :help
}
