// What it means for there to be a way. Only claims use these definitions. They're taken from the
// rules, and don't call `Errand.pass` or the planner, so that a slip there can't change them too.
import ./errand { Errand }
import ./routes { Turn }
import ./timetable { Timetable }
import ./traders { Trader }

pub data Handoff { turn: Turn, receiver: Trader }

// Returns whose canoe you're in after the first `count` handoffs.
pub spec fn carrier_after(errand: Errand, way: [Handoff], count: Int) -> Trader {
  if 0 < count <= way.size { way[count - 1].receiver } else { errand.carrier() }
}

// Returns the turn after the first `count` handoffs.
pub spec fn turn_after(errand: Errand, way: [Handoff], count: Int) -> Int {
  if 0 < count <= way.size { way[count - 1].turn + 1 } else { errand.turn }
}

pub spec fn favors_after(errand: Errand, way: [Handoff]) -> [Trader] {
  errand.favors + way.map(handoff => handoff.receiver)
}

// The handoffs come in order, and each is to a boat alongside whose trader still has a favor. There
// may be any amount of waiting between them.
pub spec fn is_playable(timetable: Timetable, errand: Errand, way: [Handoff]) -> Bool {
  every index, handoff in way {
    handoff.turn >= turn_after(errand, way, index)
      and timetable.are_side_by_side(
        carrier_after(errand, way, index),
        handoff.receiver,
        handoff.turn,
      )
      and not errand.favors.has(handoff.receiver)
      and every earlier in 0..index { way[earlier].receiver != handoff.receiver }
  }
}

// The handoffs can be played from here, and end with the seller after the customer has had you.
pub spec fn is_way_home(timetable: Timetable, errand: Errand, way: [Handoff]) -> Bool {
  is_playable(timetable, errand, way)
    and carrier_after(errand, way, way.size) == :seller
    and (errand.favors.has(:customer) or any handoff in way { handoff.receiver == :customer })
}

// The handoffs can be played from here, and end with `destination`. If that isn't the seller, they
// leave her a favor for the change.
pub spec fn is_leg(
  timetable: Timetable,
  errand: Errand,
  way: [Handoff],
  destination: Trader,
) -> Bool {
  is_playable(timetable, errand, way)
    and carrier_after(errand, way, way.size) == destination
    and (destination == :seller or not favors_after(errand, way).has(:seller))
}

// The last of the handoffs is over by dusk, if there is one. That very turn is in time.
pub spec fn ends_by(errand: Errand, way: [Handoff], dusk: Turn?) -> Bool {
  if dusk is some(turn) { turn_after(errand, way, way.size) <= turn } else { true }
}

// The handoffs can be played from here, and put you with the trader by dusk, whatever they spend.
pub spec fn arrives_by(
  timetable: Timetable,
  errand: Errand,
  way: [Handoff],
  trader: Trader,
  dusk: Turn,
) -> Bool {
  is_playable(timetable, errand, way)
    and carrier_after(errand, way, way.size) == trader
    and turn_after(errand, way, way.size) <= dusk
}

// Returns how many of the handoffs it takes to reach the customer.
pub spec fn steps_out(way: [Handoff]) -> Int {
  claim 0 <= result <= way.size

  index = way.find_where(handoff => handoff.receiver == :customer) else return 0
  index + 1
}

// A loaf's way home begins with a leg to the customer.
pub proof fn split_at_delivery(timetable: Timetable, errand: Errand, way: [Handoff]) {
  require not errand.is_change() and is_way_home(timetable, errand, way)
  claim is_leg(timetable, errand, way[..steps_out(way)], :customer)
}

// Arriving early never hurts. Whoever has had the first `count` of a way's favors, and no later,
// can wait for the rest of it.
pub proof fn rest_of_way(
  timetable: Timetable,
  errand: Errand,
  way: [Handoff],
  count: Int,
  early: Errand,
) {
  require 0 <= count <= way.size and is_playable(timetable, errand, way)
  require early.favors == favors_after(errand, way[..count])
  require early.turn <= turn_after(errand, way, count)
  claim is_playable(timetable, early, way[count..])
  claim favors_after(early, way[count..]) == favors_after(errand, way)
  claim carrier_after(early, way[count..], way.size - count) == carrier_after(errand, way, way.size)
  claim turn_after(early, way[count..], way.size - count) <= turn_after(errand, way, way.size)
}

// The clock never runs backward along a way.
pub proof fn turns_rise(timetable: Timetable, errand: Errand, way: [Handoff], count: Int) {
  require 0 <= count <= way.size and is_playable(timetable, errand, way)
  claim turn_after(errand, way, count) <= turn_after(errand, way, way.size)
  decreases way.size - count

  if count < way.size { turns_rise(timetable, errand, way, count + 1) }
}
