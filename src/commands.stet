// Reads what the player types.
import ./naming { find_boat }
import ./traders { Trader }

// Every verb but `start` can be shortened to its first letter, so no two begin with the same one.
pub type Verb = pass | wait | next | boats | route | trace | map | undo | start | clue | help | quit

// A verb, with whatever may follow it.
pub type Command =
  | pass(Trader?)
  | wait(Trader?)
  | next
  | boats
  | route(Trader?)
  | trace(List<Trader>)
  | map
  | undo
  | start
  | clue
  | help
  | quit

pub type Mistake = unknown_verb | unknown_boat | extra_words | stray_s | bad_chain

// Straight after `pass`, these say what's being passed, and not who gets it.
const player_words: List<Text> = ["bread", "loaf", "change", "me"]

spec fn begins_with(line: Str, word: Str) -> Bool {
  line.lower_ascii().replace("’", "'").replace(",", " ").words().list().first() is some(first)
    and first == word
}

pub spec fn says_start(line: Str) -> Bool {
  begins_with(line, "start") or begins_with(line, "restart")
}

pub spec fn says_undo(line: Str) -> Bool { begins_with(line, "undo") or begins_with(line, "u") }

pub spec fn says_trace(line: Str) -> Bool { begins_with(line, "trace") or begins_with(line, "t") }

pub fn parse(line: Str) -> Command {
  claim if succeeds { (result is :start) == says_start(line) }
  claim if succeeds { (result is :undo) == says_undo(line) }
  claim if succeeds { (result is :trace(_)) == says_trace(line) }

  plain = line.lower_ascii().replace("’", "'").replace(",", " ")
  words = plain.words().list()
  first = words.first() else {
    if line.has(',') { fail Mistake.unknown_verb }
    return :wait(none)
  }

  if first == "s" { fail Mistake.stray_s }
  verb = find_verb(first) else fail Mistake.unknown_verb
  rest = words[1..]
  match verb {
    :pass => :pass(parse_boat(skip_player(rest)))
    :wait => :wait(parse_boat(rest))
    :route => :route(parse_boat(rest))
    :trace => :trace(parse_chain(rest))
    _ if not rest.is_empty() => fail Mistake.extra_words
    :next => :next
    :boats => :boats
    :map => :map
    :undo => :undo
    :start => :start
    :clue => :clue
    :help => :help
    :quit => :quit
  }
}

fn find_verb(word: Str) -> Verb? {
  match word {
    "?" => :help
    "hint" => :clue
    "restart" => :start
    else => Verb.all.first_where(verb => verb.name == word or verb.name[..1] == word)
  }
}

// Returns none if there are no words.
fn parse_boat(words: [Str]) -> Trader? {
  if words.is_empty() { return none }
  find_boat(words) else fail Mistake.unknown_boat
}

fn parse_chain(words: [Str]) -> List<Trader> {
  if words.is_empty() { fail Mistake.bad_chain }
  words.map(word => find_letter(word) else fail Mistake.bad_chain)
}

fn find_letter(word: Str) -> Trader? {
  [letter] = word.bytes else return none
  Trader.all.first_where(trader => trader.letter.lower_ascii() == Char(letter))
}

// Skips every leading name for the player, so that "pass me the bread" doesn't name the seller.
// Only periods are ignored here, since "(bread)" and "the bread's canoe" do name her.
fn skip_player(words: [Str]) -> [Str] {
  var rest = words
  loop {
    match rest.first_items(2).map(word => Text(word.trim_chars("."))) {
      [word, ..] if player_words.has(word) => rest = rest[1..]
      ["the", word] if player_words.has(word) => rest = rest[2..]
      else => return rest
    }
  }
}
