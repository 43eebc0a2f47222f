// How the model player reads what the game prints. Its wording repeats that of reports.stet on
// purpose, so that a slip there can't change both.
import ./errand { Errand }
import ./fixtures { follow }
import ./game { Game }
import ./routes { Route, Square, round_turns }
import ./timetable { Timetable }
import ./traders { Trader }

pub fn name(trader: Trader) -> Text { "{trader.letter} {trader.called} ({trader.trade})" }

pub fn letter(trader: Trader, errand: Errand) -> Char {
  if errand.favors.has(trader) { trader.letter.lower_ascii() } else { trader.letter }
}

pub fn from_now(turns: Int) -> Text {
  match turns {
    0 => "now"
    1 => "in 1 turn"
    else => "in {turns} turns"
  }
}

// Finds a boat on the map at the top of a reply.
pub fn drawn_at(reply: [Text], trader: Trader, errand: Errand) -> Square {
  sign = if trader == errand.carrier() { '@' } else { letter(trader, errand) }
  for y, row in reply[1..16] {
    if row.char_list().find(sign) is some(column) {
      return Square { x: i16(column / 2), y: i16(y) }
    }
  }

  panic("a boat isn't on the map")
}

// Returns where a reply to `route` says that the boat will be, for at least two rounds.
pub fn printed_trail(reply: [Text], trader: Trader, errand: Errand) -> List<Square> {
  text = reply[16..].join(" ")
  heading = "{name(trader)}, from turn {errand.turn}: "
  expect text.starts_with(heading)
  (moves, _) = text[heading.size..].cut_text(", and around again every 24 turns.")
  (first, rest) = moves.cut_text(". Then ")

  var trail: List<Square> = [drawn_at(reply, trader, errand)]
  follow(first, edit trail)
  for _ in 0..2 { follow(rest else first, edit trail) }
  trail
}

// Asks a new game for every route, and returns the timetable that its replies describe.
pub fn printed_timetable(take game: Game) -> Timetable {
  var routes = List<Route>()
  for trader in Trader.all {
    reply = game.respond("route {trader.letter}")
    trail = printed_trail(reply, trader, Errand.new())
    var route = Route { round: [trail[0]; round_turns], opening: copy trail[..round_turns] }
    for turn in 0..round_turns { route.round[turn] = trail[round_turns + turn] }
    routes.push(route)
  }

  Timetable { routes }
}

// Returns the turns in a list such as "5-7, 20".
pub fn listed_turns(list: Str) -> List<Int> {
  var turns = List<Int>()
  for span in list.split_text(", ") {
    (first, last) = span.cut('-')
    start = first.to_int() else panic("a span starts with a turn")
    end = (last else first).to_int() else panic("a span ends with a turn")
    for turn in start..=end { turns.push(turn) }
  }

  turns
}
