// The facts that the player plans by.
import ./errand { Errand }
import ./loaf { Mark }
import ./narrator { naira }
import ./routes { Turn }
import ./timetable { Timetable }
import ./traders { Trader }

pub fn label(trader: Trader) -> Text { "{trader.letter} {trader.called} ({trader.trade})" }

pub fn status(errand: Errand) -> Text {
  marks = Mark.all.filter(mark => errand.loaf.marks.has(mark)).map(mark => ", {mark.word}").join("")
  form = if errand.is_change() { "Change" } else { "Loaf{marks}" }
  "Turn {errand.turn} | {form}, {naira(errand.loaf.price())} | With {label(errand.carrier())}"
}

pub fn when(turn: Turn, now: Turn) -> Text {
  if turn == now { "now" } else { "in {(turn - now).with_noun("turn", "turns")}" }
}

// Lists the boats that yours will meet, soonest first.
pub fn prospects(timetable: Timetable, errand: Errand) -> List<Text> {
  timetable.meetings(errand.carrier(), errand.turn).map(meeting => {
    note = if not errand.has_favor(meeting.trader) {
      ", but has no favor left"
    } else if meeting.turn == errand.turn {
      ": `pass {meeting.trader.letter}`"
    } else {
      ""
    }

    "  {label(meeting.trader)} is alongside {when(meeting.turn, errand.turn)}{note}"
  })
}
