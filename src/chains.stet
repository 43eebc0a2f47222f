// Goes from boat to boat, taking each at the first chance. `trace` shows one such chain, and the
// planner's searches are made of the same step.
import ./errand { Errand }
import ./routes { Turn }
import ./timetable { Timetable }
import ./traders { Trader }

// The receiver can take you on this turn, if you wait for it.
spec fn can_take(timetable: Timetable, errand: Errand, receiver: Trader, turn: Turn) -> Bool {
  turn >= errand.turn
    and timetable.are_side_by_side(errand.carrier(), receiver, turn)
    and not errand.favors.has(receiver)
}

// One errand follows from the other by a pass to the receiver, on the first turn when that works.
pub spec fn is_first_chance(
  timetable: Timetable,
  before: Errand,
  receiver: Trader,
  after: Errand,
) -> Bool {
  after.favors == before.favors + [receiver]
    and after.turn > before.turn
    and can_take(timetable, before, receiver, after.turn - 1)
    and every turn: Turn {
      if can_take(timetable, before, receiver, turn) { turn >= after.turn - 1 }
    }
}

// Returns the errand after a pass to the receiver at the first chance, or none if there's no
// chance.
pub fn at_first_chance(timetable: Timetable, errand: Errand, receiver: Trader) -> Errand? {
  claim match result {
    some(after) => is_first_chance(timetable, errand, receiver, after)
    none => every turn: Turn { not can_take(timetable, errand, receiver, turn) }
  }

  if not errand.has_favor(receiver) { return none }
  var after = errand
  after.wait_until(try timetable.next_meeting(errand.carrier(), receiver, errand.turn))
  after.pass(timetable, receiver) catch _ { panic("a pass was refused at a meeting") }
  after
}

spec fn errand_after(errand: Errand, stops: [Errand], count: Int) -> Errand {
  if 0 < count <= stops.size { stops[count - 1] } else { errand }
}

// Returns the errand after each pass along the chain, as far as that can be ridden.
pub fn follow_chain(timetable: Timetable, errand: Errand, chain: [Trader]) -> List<Errand> {
  claim result.size <= chain.size
  claim every index, stop in result {
    before = errand_after(errand, result, index)
    not before.is_home() and is_first_chance(timetable, before, chain[index], stop)
  }

  // It only stops early at home, or at a boat that could never take you.
  claim if result.size < chain.size {
    end = errand_after(errand, result, result.size)
    end.is_home() or every turn: Turn { not can_take(timetable, end, chain[result.size], turn) }
  }

  var stops = List<Errand>()
  for receiver in chain {
    here = stops.last() else errand
    if here.is_home() { break }
    stops.push(at_first_chance(timetable, here, receiver) else break)
  }

  stops
}
