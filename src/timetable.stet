// Everybody's routes together.
import ./routes { Route, Square, Turn, round_turns }
import ./traders { Trader, trader_count }

// The routes are in the order of `Trader.all`.
pub data Timetable { routes: List<Route> } where routes.size == trader_count

pub fn Timetable.route(self, trader: Trader) -> read Route { @routes[Int(trader)] }

pub fn Timetable.position(self, trader: Trader, turn: Turn) -> Square { @route(trader).at(turn) }

pub fn Timetable.are_side_by_side(self, one: Trader, other: Trader, turn: Turn) -> Bool {
  @position(one, turn).is_beside(@position(other, turn))
}

pub fn Timetable.next_meeting(self, one: Trader, other: Trader, start: Turn) -> Turn? {
  claim if result is some(turn) { turn >= start and @are_side_by_side(one, other, turn) }
  claim every turn: Turn {
    if turn >= start and @are_side_by_side(one, other, turn) {
      result is some(first) and first <= turn
    }
  }

  @route(one).next_meeting(@route(other), start)
}

// On this turn, no boat shares a square with another, or moves more than one square.
pub spec fn Timetable.is_orderly_on(self, turn: Turn) -> Bool {
  every one: Trader, other: Trader {
    here = @position(one, turn)
    next = @position(one, turn + 1)
    (next == here or next.is_beside(here)) and (other == one or @position(other, turn) != here)
  }
}

// Returns whether no boat ever jumps or collides. Everything repeats after two rounds.
pub fn Timetable.is_orderly(self) -> Bool {
  claim if result {
    every turn in 0..Int.max_value() { @is_orderly_on(turn) }
  }

  for turn in 0..2 * round_turns {
    invariant every done in 0..turn { @is_orderly_on(done) }

    if not Trader.all.all(trader => @keeps_order(trader, turn)) { return false }
  }

  prove every turn in 2 * round_turns..Int.max_value() { @is_orderly_on(turn) } by {
    earlier = round_turns + turn % round_turns
    prove @is_orderly_on(earlier)
  }

  true
}

fn Timetable.keeps_order(self, trader: Trader, turn: Turn) -> Bool {
  here = @position(trader, turn)
  here.distance(@position(trader, turn + 1)) <= 1
    and Trader.all.all(other => other == trader or @position(other, turn) != here)
}

pub data Meeting { trader: Trader, turn: Turn }

// Returns this trader's next meeting with each of the others, if there's one, soonest first.
pub fn Timetable.meetings(self, trader: Trader, start: Turn) -> List<Meeting> {
  claim every meeting in result {
    meeting.turn >= start and @are_side_by_side(trader, meeting.trader, meeting.turn)
  }

  // Nobody is left out or listed twice.
  claim every other: Trader, turn: Turn {
    if turn >= start and @are_side_by_side(trader, other, turn) {
      any meeting in result { meeting.trader == other and meeting.turn <= turn }
    }
  }

  claim result.all_distinct(meeting => meeting.trader)
  claim every later, meeting in result {
    every earlier in result[..later] { earlier.turn <= meeting.turn }
  }

  var found = List<Meeting>()
  for index, other in Trader.all {
    invariant every meeting in found {
      Int(meeting.trader) < index
        and meeting.turn >= start
        and @are_side_by_side(trader, meeting.trader, meeting.turn)
    }

    invariant every done: Trader, turn: Turn {
      if Int(done) < index and turn >= start and @are_side_by_side(trader, done, turn) {
        any meeting in found { meeting.trader == done and meeting.turn <= turn }
      }
    }

    if @next_meeting(trader, other, start) is some(turn) {
      found.push(Meeting { trader: other, turn })
    }
  }

  found.sorted_by(meeting => meeting.turn)
}
