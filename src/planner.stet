// Searches for ways across. It tries every order of boats, but only the first meeting of each pair:
// a ride's length doesn't affect the price, and arriving early never hurts, since you can wait.
import ./errand { Errand }
import ./timetable { Timetable }
import ./traders { Trader }
import ./ways { Handoff, carrier_after, favors_after, is_playable, is_way_home, turn_after }

// Some handoffs, and the errand as it stands after them.
pub data Plan { handoffs: List<Handoff>, end: Errand }

// Returns every way to finish this leg of the errand: to the customer as a loaf, or to the seller
// as the change.
pub fn ways_to_destination(timetable: Timetable, errand: Errand) -> List<Plan> {
  var ways = List<Plan>()
  extend(timetable, Plan { handoffs: [], end: errand }, errand.destination(), edit ways)
  ways
}

fn extend(timetable: Timetable, plan: Plan, destination: Trader, edit ways: List<Plan>) {
  here = plan.end
  if here.carrier() == destination {
    ways.push(plan)
    return
  }

  // Without the seller's favor, nothing leads home.
  if not here.has_favor(:seller) { return }

  for receiver in Trader.all {
    if not here.has_favor(receiver) { continue }
    turn = timetable.next_meeting(here.carrier(), receiver, here.turn) else continue
    var next = plan
    next.handoffs.push(Handoff { turn, receiver })
    next.end.wait_until(turn)
    next.end.pass(timetable, receiver) catch _ { panic("a pass was refused at a meeting") }
    extend(timetable, next, destination, edit ways)
  }
}

// Returns whether this leg can't be finished. A loaf that can still be delivered isn't stranded
// yet, even if the change would be, since seeing that coming is the puzzle.
pub fn is_stranded(timetable: Timetable, errand: Errand) -> Bool {
  ways_to_destination(timetable, errand).is_empty()
}

// Returns the way home that brings the most money, and of those, the quickest.
pub fn best_way_home(timetable: Timetable, errand: Errand) -> Plan? {
  ways = ways_to_destination(timetable, errand)
  trips = if errand.is_change() {
    ways
  } else {
    ways.flat_map(out => ways_to_destination(timetable, out.end).map(back => joined(out, back)))
  }

  trips.min_by(trip => (-trip.end.loaf.price(), trip.end.turn))
}

fn joined(first: Plan, second: Plan) -> Plan {
  Plan { handoffs: first.handoffs + second.handoffs, end: second.end }
}

// Plays the handoffs from the start by the game's own rules, and returns whether they end at home.
pub fn is_round_trip(timetable: Timetable, handoffs: [Handoff]) -> Bool {
  claim result == is_way_home(timetable, Errand.new(), handoffs)

  var errand = Errand.new()
  for index, handoff in handoffs {
    invariant is_playable(timetable, Errand.new(), handoffs[..index])
    invariant errand.favors == favors_after(Errand.new(), handoffs[..index])
    invariant errand.turn == turn_after(Errand.new(), handoffs, index)

    if handoff.turn < errand.turn { return false }
    errand.wait_until(handoff.turn)
    errand.pass(timetable, handoff.receiver) catch _ { return false }
  }

  errand.is_home()
}
