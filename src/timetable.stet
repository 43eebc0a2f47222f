// Everybody's routes together.
import ./routes { Route, Square, Turn }
import ./traders { Trader, trader_count }

// The routes are in the order of `Trader.all`.
pub data Timetable { routes: List<Route> } where routes.size == trader_count

pub fn Timetable.route(self, trader: Trader) -> read Route { @routes[Int(trader)] }

pub fn Timetable.position(self, trader: Trader, turn: Turn) -> Square { @route(trader).at(turn) }

pub fn Timetable.are_side_by_side(self, one: Trader, other: Trader, turn: Turn) -> Bool {
  @position(one, turn).is_beside(@position(other, turn))
}

pub fn Timetable.next_meeting(self, one: Trader, other: Trader, start: Turn) -> Turn? {
  claim if result is some(turn) { turn >= start and @are_side_by_side(one, other, turn) }
  claim every turn: Turn {
    if turn >= start and @are_side_by_side(one, other, turn) {
      result is some(first) and first <= turn
    }
  }

  @route(one).next_meeting(@route(other), start)
}

pub data Meeting { trader: Trader, turn: Turn }

// Returns this trader's next meeting with each of the others, if there's one, soonest first.
pub fn Timetable.meetings(self, trader: Trader, start: Turn) -> List<Meeting> {
  Trader.all
    .filter_map(other => @next_meeting(trader, other, start)
      .map(turn => Meeting { trader: other, turn }))
    .sorted_by(meeting => meeting.turn)
}
