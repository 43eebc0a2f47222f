// Works out which boat some words name. Each word that counts has to fit it, and no other boat may
// fit them all.
import ./traders { Trader }

const filler_words: List<Text> = ["to", "for", "the"]

// These go for every boat, so they pick none, even though some trades have them in their names.
const boat_words: List<Text> = ["boat", "canoe"]

// The words have to be in lower case.
pub fn find_boat(typed: [Str]) -> Trader? {
  words = typed.map(word => unpunctuated(word))
  var names = List<Str>()
  for index, word in words {
    is_article = typed[index] == "a" and is_place_for_article(words, index)
    if not is_article and is_name(words, index) { names.push(word) }
  }

  [only] = Trader.all.filter(trader => names.all(name => answers_to(trader, name))) else return none
  only
}

// The words of each trade that begins with a word for a boat. In "boat repairs", it's "boat" that
// tells Mr. Zosu's trade from Chidi's.
const boat_trades: List<List<Text>> = Trader.all
  .map(trader => trader.trade.words().map(word => Text(word)))
  .filter(trade => boat_words.has(trade[0]))

fn is_name(words: [Str], index: Int) -> Bool {
  if boat_words.has(words[index]) {
    return boat_trades.any(trade => begins_with_trade(words[index..], trade))
  }

  not filler_words.has(words[index])
}

fn begins_with_trade(words: [Str], trade: [Text]) -> Bool {
  trade.size <= words.size and every index, word in trade { words[index] == word }
}

// Returns whether a bare "a" here is the ordinary word, as in "a boat" and "a fish boat". Anywhere
// else, as in "the A boat", it's Nurse Amina's letter.
fn is_place_for_article(words: [Str], index: Int) -> Bool {
  if index > 0 and words[index - 1] == "the" { return false }
  words[index + 1..].first_where(word => not is_cargo(word)) is some(noun) and boat_words.has(noun)
}

fn is_cargo(word: Str) -> Bool {
  if boat_words.has(word) { return false }
  Trader.all.any(
    trader => (trader.name_is_cargo and trader.name == word) or trader.trade.words().has(word)
  )
}

fn answers_to(trader: Trader, word: Str) -> Bool {
  names = "{trader.letter} {trader.name} {trader.called} {trader.trade}".lower_ascii()
  names.words().any(name => unpunctuated(name) == word)
}

const punctuation = ascii_set(".()")

fn unpunctuated(word: Str) -> Str {
  var name = word.trim_chars(punctuation)
  while name.strip_suffix("'s") is some(owner) { name = owner.trim_chars(punctuation) }
  name
}
