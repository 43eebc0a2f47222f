// Goes from boat to boat, taking each at the first chance. `trace` shows one such chain, and the
// planner's searches are made of the same step.
import ./errand { Errand, Refusal }
import ./routes { Turn }
import ./timetable { Timetable }
import ./traders { Trader }

// The receiver can take you on this turn, if you wait for it.
spec fn can_take(timetable: Timetable, errand: Errand, receiver: Trader, turn: Turn) -> Bool {
  turn >= errand.turn
    and timetable.are_side_by_side(errand.carrier(), receiver, turn)
    and not errand.favors.has(receiver)
}

// One errand follows from the other by a pass to the receiver, on the first turn when that works.
pub spec fn is_first_chance(
  timetable: Timetable,
  before: Errand,
  receiver: Trader,
  after: Errand,
) -> Bool {
  after.favors == before.favors + [receiver]
    and after.turn > before.turn
    and can_take(timetable, before, receiver, after.turn - 1)
    and every turn: Turn {
      if can_take(timetable, before, receiver, turn) { turn >= after.turn - 1 }
    }
}

// Returns the errand after a pass to the receiver at the first chance. If there's no chance, it
// fails with the refusal that passing or waiting gives.
pub fn at_first_chance(timetable: Timetable, errand: Errand, receiver: Trader) -> Errand {
  claim if succeeds {
    is_first_chance(timetable, errand, receiver, result)
  } else {
    every turn: Turn { not can_take(timetable, errand, receiver, turn) }
  }

  if errand.lasting_refusal(receiver) is some(reason) { fail reason }
  turn = errand.next_meeting(timetable, receiver)
  var after = errand
  after.wait_until(turn)
  after.pass(timetable, receiver) catch _ { panic("a pass was refused at a meeting") }
  after
}

// The errand after each pass along a chain, and the refusal that cut it short, if one did.
pub data Ride { after_passes: List<Errand>, refusal: Refusal? = none }

spec fn errand_after(errand: Errand, after_passes: [Errand], count: Int) -> Errand {
  if 0 < count <= after_passes.size { after_passes[count - 1] } else { errand }
}

// Goes along the chain as far as it can be ridden.
pub fn follow_chain(timetable: Timetable, errand: Errand, chain: [Trader]) -> Ride {
  claim result.after_passes.size <= chain.size
  claim every index, after in result.after_passes {
    before = errand_after(errand, result.after_passes, index)
    not before.is_home() and is_first_chance(timetable, before, chain[index], after)
  }

  // It only ends early at home, or at a boat that could never take you.
  claim if result.after_passes.size < chain.size {
    count = result.after_passes.size
    end = errand_after(errand, result.after_passes, count)
    end.is_home() or every turn: Turn { not can_take(timetable, end, chain[count], turn) }
  }

  var after_passes = List<Errand>()
  for receiver in chain {
    here = after_passes.last() else errand
    if here.is_home() { break }
    next = at_first_chance(timetable, here, receiver) catch refusal {
      return Ride { after_passes, refusal }
    }

    after_passes.push(next)
  }

  Ride { after_passes }
}
