// The facts that the player plans by.
import ./errand { Errand }
import ./loaf { Mark, mark_from }
import ./narrator { after_dusk, naira }
import ./planner { Plan }
import ./routes { Route, Turn, round_turns }
import ./timetable { Timetable }
import ./traders { Trader }

pub fn label(trader: Trader) -> Text { "{trader.letter} {trader.called} ({trader.trade})" }

pub fn status(errand: Errand, dusk: Turn? = none) -> Text {
  marks = Mark.all.filter(mark => errand.loaf.marks.has(mark)).map(mark => ", {mark.word}").join("")
  form = if errand.is_change() { "Change" } else { "Loaf{marks}" }
  deadline = if dusk is some(turn) { " (dusk {turn})" } else { "" }
  "Turn {errand.turn}{deadline} | {form}, {naira(errand.loaf.price())} | With {label(errand.carrier())}"
}

pub fn when(turn: Turn, now: Turn) -> Text {
  if turn == now { "now" } else { "in {(turn - now).with_noun("turn", "turns")}" }
}

// Lists the boats that yours will meet, soonest first.
pub fn prospects(timetable: Timetable, errand: Errand) -> List<Text> {
  timetable.meetings(errand.carrier(), errand.turn).map(meeting => {
    note = if not errand.has_favor(meeting.trader) {
      ", but has no favor left"
    } else if meeting.trader == :seller and not errand.is_change() {
      ", but save her for the change"
    } else if meeting.turn == errand.turn {
      ": `pass {meeting.trader.letter}`"
    } else {
      ""
    }

    "  {label(meeting.trader)} is alongside {when(meeting.turn, errand.turn)}{note}"
  })
}

// Gives the first pass of a way home, and how that way ends.
pub fn clue(plan: Plan, now: Turn) -> Text {
  next = plan.handoffs.first() else return "You are home."
  "{label(next.receiver)} can take you {when(next.turn, now)}. That way,"
    + " {naira(plan.end.loaf.price())} gets home on turn {plan.end.turn}."
}

// Gives a trace's line for the pass that led to this errand.
pub fn traced_pass(errand: Errand) -> Text {
  "  {label(errand.carrier())} has you on turn {errand.turn}, at {naira(errand.loaf.price())}"
}

// Gives the last line of a trace that ends at home.
pub fn homecoming(errand: Errand, dusk: Turn?) -> Text {
  turn = dusk else return "That gets you home."
  "That gets you home {if errand.is_late(dusk) { after_dusk(errand, turn) } else { "by dusk" }}."
}

// A small letter is a trader with no favor left, as on the map.
fn letter(errand: Errand, trader: Trader) -> Char {
  if errand.has_favor(trader) { trader.letter } else { trader.letter.lower_ascii() }
}

fn effect(trader: Trader) -> Text {
  mark = mark_from(trader) else return ""
  if mark == :bagged { return "{mark.word}: no smoke, damp" }
  sign = if mark.naira < 0 { "-" } else { "+" }
  "{mark.word} {sign}{naira(mark.naira.abs())}{if mark == :warm { ", dries" } else { "" }}"
}

// Lists every boat, from west to east, with the boats that it's still going to meet.
pub fn boats(timetable: Timetable, errand: Errand) -> List<Text> {
  var lines: List<Text> = ["  {"Trader".pad_end(32)}{"Effect on a loaf".pad_end(24)}Meets"]
  for trader in Trader.all.sorted_by(
    each => timetable.route(each).round.sum(square => Int(square.x))
  ) {
    met = timetable.meetings(trader, errand.turn).map(meeting => {
      // No opening lasts longer than a round, so a meeting after that one comes around again.
      comes_again = timetable.next_meeting(trader, meeting.trader, round_turns) is not none
      "{letter(errand, meeting.trader)}{if comes_again { "" } else { "*" }}"
    })

    name = "{letter(errand, trader)} {trader.called} ({trader.trade})"
    here = if trader == errand.carrier() { "@" } else { " " }
    lines.push("{here} {name.pad_end(32)}{effect(trader).pad_end(24)}{met.join(" ")}")
  }

  lines.push("West to east. A small letter has no favor left. * is only while S is moving.")
  lines
}

// Describes the moves from `start` up to `end`, as in "east 3, stop 2".
fn moves(route: Route, start: Turn, end: Turn) -> Text {
  headings = List.filled_by(end - start, index => route.heading(start + index))
  headings.chunks_by(heading => heading).map(run => "{run[0].name} {run.size}").join(", ")
}

// Gives every move that the boat will ever make, at a square a turn.
pub fn itinerary(timetable: Timetable, trader: Trader, now: Turn) -> Text {
  route = timetable.route(trader)
  settled = route.settled_from(now)
  opening = if settled > now { " {moves(route, now, settled)}. Then" } else { "" }
  round = moves(route, settled, settled + round_turns)
  "{label(trader)}, from turn {now}:{opening} {round}, and around again every {round_turns} turns."
}

// Lists this boat's meetings that begin in the next two rounds. A third shows when the last one
// ends.
pub fn encounters(timetable: Timetable, errand: Errand, trader: Trader) -> List<Text> {
  horizon = errand.turn + 2 * round_turns
  turns = List.filled_by(3 * round_turns, index => errand.turn + index)
  timetable.meetings(trader, errand.turn).map(meeting => {
    other = meeting.trader
    spans = turns
      .chunks_by(turn => timetable.are_side_by_side(trader, other, turn))
      .filter(span => span[0] < horizon and timetable.are_side_by_side(trader, other, span[0]))
      .map(span => if span.size == 1 { "{span[0]}" } else { "{span[0]}-{span[span.size - 1]}" })
    "  Meets {letter(errand, other)} {other.called} on turn {spans.join(", ")}"
  })
}
