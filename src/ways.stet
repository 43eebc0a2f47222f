// What it means for there to be a way. Only claims use these definitions. They're taken from the
// rules, and don't call `Errand.pass` or the planner, so that a slip there can't change them too.
import ./errand { Errand }
import ./routes { Turn }
import ./timetable { Timetable }
import ./traders { Trader }

pub data Handoff { turn: Turn, receiver: Trader }

// Returns whose canoe you're in after the first `count` handoffs.
pub spec fn carrier_after(errand: Errand, way: [Handoff], count: Int) -> Trader {
  if 0 < count <= way.size { way[count - 1].receiver } else { errand.carrier() }
}

// Returns the turn after the first `count` handoffs.
pub spec fn turn_after(errand: Errand, way: [Handoff], count: Int) -> Int {
  if 0 < count <= way.size { way[count - 1].turn + 1 } else { errand.turn }
}

pub spec fn favors_after(errand: Errand, way: [Handoff]) -> [Trader] {
  errand.favors + way.map(handoff => handoff.receiver)
}

// The handoffs come in order, and each is to a boat alongside whose trader still has a favor. There
// may be any amount of waiting between them.
pub spec fn is_playable(timetable: Timetable, errand: Errand, way: [Handoff]) -> Bool {
  every index, handoff in way {
    handoff.turn >= turn_after(errand, way, index)
      and timetable.are_side_by_side(
        carrier_after(errand, way, index),
        handoff.receiver,
        handoff.turn,
      )
      and not errand.favors.has(handoff.receiver)
      and every earlier in 0..index { way[earlier].receiver != handoff.receiver }
  }
}

// The handoffs can be played from here, and end with the seller after the customer has had you.
pub spec fn is_way_home(timetable: Timetable, errand: Errand, way: [Handoff]) -> Bool {
  is_playable(timetable, errand, way)
    and carrier_after(errand, way, way.size) == :seller
    and (errand.favors.has(:customer) or any handoff in way { handoff.receiver == :customer })
}
