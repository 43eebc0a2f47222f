// Searches for ways across. It tries every order of boats, but only the first meeting of each pair:
// a ride's length doesn't affect the price, and arriving early never hurts, since you can wait.
import ./chains { at_first_chance }
import ./errand { Errand, price_follows_favors }
import ./routes { Turn }
import ./timetable { Timetable }
import ./traders { Trader }
import ./ways {
  Handoff, arrives_by, carrier_after, ends_by, favors_after, is_leg, is_playable, is_way_home,
  rest_of_way, split_at_delivery, steps_out, turn_after, turns_rise,
}
import ./worth { worth_after }

// Some handoffs, and the errand as it stands after them.
pub data Plan { handoffs: List<Handoff>, end: Errand }

// The plan can be played from `errand`, and ends as it says.
pub spec fn Plan.starts_from(self, timetable: Timetable, errand: Errand) -> Bool {
  is_playable(timetable, errand, @handoffs)
    and @end.favors == favors_after(errand, @handoffs)
    and @end.turn == turn_after(errand, @handoffs, @handoffs.size)
}

// The plan ends with the favors that this way would, and no later.
pub spec fn Plan.is_as_good_as(self, errand: Errand, way: [Handoff]) -> Bool {
  @end.favors == favors_after(errand, way) and @end.turn <= turn_after(errand, way, way.size)
}

// The way brings less money than the plan, or the same and no sooner.
pub spec fn Plan.is_unbeaten_by(self, errand: Errand, way: [Handoff]) -> Bool {
  price = worth_after(@end.favors)
  other_price = worth_after(favors_after(errand, way))
  other_price < price or (other_price == price and turn_after(errand, way, way.size) >= @end.turn)
}

// Returns every way to finish this leg of the errand: to the customer as a loaf, or to the seller
// as the change.
pub fn ways_to_destination(timetable: Timetable, errand: Errand) -> List<Plan> {
  claim every plan in result {
    plan.starts_from(timetable, errand)
      and is_leg(timetable, errand, plan.handoffs, errand.destination())
  }

  // No way is missed, however long it waits between passes.
  claim every way: List<Handoff> {
    if is_leg(timetable, errand, way, errand.destination()) {
      any plan in result { plan.is_as_good_as(errand, way) }
    }
  }

  var ways = List<Plan>()
  extend(timetable, Plan { handoffs: [], end: errand }, errand.destination(), edit ways)
  ways
}

// Adds each way of going on from the plan to the destination.
fn extend(timetable: Timetable, plan: Plan, destination: Trader, edit ways: List<Plan>) {
  proved require if plan.end.carrier() == destination {
    plan.end.has_favor(:seller) == (destination != :seller)
  }

  // What's added is real.
  claim every found in ways[(old ways).size..] {
    found.end.carrier() == destination and (destination == :seller or found.end.has_favor(:seller))
  }

  claim every start: Errand {
    if plan.starts_from(timetable, start) {
      every found in ways[(old ways).size..] { found.starts_from(timetable, start) }
    }
  }

  // Nothing is lost or missed.
  claim (old ways).is_prefix_of(ways)
  claim every way: List<Handoff> {
    if is_leg(timetable, plan.end, way, destination) {
      any found in ways { found.is_as_good_as(plan.end, way) }
    }
  }

  here = plan.end
  if here.carrier() == destination {
    ways.push(plan)
    return
  }

  // Without the seller's favor, nothing leads home.
  if not here.has_favor(:seller) { return }

  for index, receiver in Trader.all {
    invariant every way: List<Handoff> {
      if is_leg(timetable, here, way, destination) and Int(way[0].receiver) < index {
        any found in ways { found.is_as_good_as(here, way) }
      }
    }

    end = at_first_chance(timetable, here, receiver) catch _ { continue }
    var handoffs = copy plan.handoffs
    handoffs.push(Handoff { turn: end.turn - 1, receiver })
    next = Plan { handoffs, end }
    extend(timetable, next, destination, edit ways)
    prove every way: List<Handoff> {
      if is_leg(timetable, here, way, destination) and way[0].receiver == receiver {
        any found in ways { found.is_as_good_as(here, way) }
      }
    } by {
      rest_of_way(timetable, here, way, 1, next.end)
    }
  }
}

// Returns whether this leg can't be finished. A loaf that can still be delivered isn't stranded
// yet, even if the change would be, since seeing that coming is the puzzle.
pub fn is_stranded(timetable: Timetable, errand: Errand) -> Bool {
  claim result
    == every way: List<Handoff> { not is_leg(timetable, errand, way, errand.destination()) }

  // Nobody who could still get home is given up on.
  claim every way: List<Handoff> {
    if is_way_home(timetable, errand, way) { not result }
  } by {
    if not errand.is_change() { split_at_delivery(timetable, errand, way) }
  }

  ways_to_destination(timetable, errand).is_empty()
}

// Returns whether your present destination can't have you by dusk. For a loaf this looks no further
// than the customer, so even a way to him that spends the seller's favor counts.
pub fn misses_dusk(timetable: Timetable, errand: Errand, dusk: Turn) -> Bool {
  claim result == every way: List<Handoff> {
    not arrives_by(timetable, errand, way, errand.destination(), dusk)
  }

  // Nobody who could still be home in time is given up on.
  claim every way: List<Handoff> {
    if is_way_home(timetable, errand, way) and ends_by(errand, way, dusk) { not result }
  } by {
    if not errand.is_change() {
      split_at_delivery(timetable, errand, way)

      // A loaf that's home in time was delivered no later than that.
      turns_rise(timetable, errand, way, steps_out(way))
    }
  }

  way_by(timetable, errand, errand.destination(), dusk) is none
}

// Returns some way for the trader to have you by dusk.
fn way_by(timetable: Timetable, errand: Errand, trader: Trader, dusk: Turn) -> List<Handoff>? {
  claim if result is some(found) { arrives_by(timetable, errand, found, trader, dusk) }
  claim every way: List<Handoff> {
    if arrives_by(timetable, errand, way, trader, dusk) { result is not none }
  }

  prove every way: List<Handoff> {
    if arrives_by(timetable, errand, way, trader, dusk) { errand.turn <= dusk }
  } by {
    turns_rise(timetable, errand, way, 0)
  }

  if errand.is_late(dusk) { return none }
  if errand.carrier() == trader { return [] }
  for index, receiver in Trader.all {
    invariant every way: List<Handoff> {
      if arrives_by(timetable, errand, way, trader, dusk) { Int(way[0].receiver) >= index }
    }

    next = at_first_chance(timetable, errand, receiver) catch _ { continue }
    prove every way: List<Handoff> {
      if arrives_by(timetable, errand, way, trader, dusk) and way[0].receiver == receiver {
        arrives_by(timetable, next, way[1..], trader, dusk)
      }
    } by {
      rest_of_way(timetable, errand, way, 1, next)
    }

    rest = way_by(timetable, next, trader, dusk) else continue
    return [Handoff { turn: next.turn - 1, receiver }] + rest
  }

  none
}

// Returns the way home that brings the most money, and of those, the quickest. With a dusk, only
// the ways that are in time count.
pub fn best_way_home(timetable: Timetable, errand: Errand, dusk: Turn? = none) -> Plan? {
  claim if result is some(best) {
    best.starts_from(timetable, errand)
      and is_way_home(timetable, errand, best.handoffs)
      and ends_by(errand, best.handoffs, dusk)
  }

  claim every way: List<Handoff> {
    if is_way_home(timetable, errand, way) and ends_by(errand, way, dusk) {
      result is some(best) and best.is_unbeaten_by(errand, way)
    }
  }

  var trips = ways_home(timetable, errand)
  trips.retain(trip => not trip.end.is_late(dusk))
  prove every trip in trips { trip.end.loaf.price() == worth_after(trip.end.favors) } by {
    price_follows_favors(trip.end)
  }

  trips.min_by(trip => (-trip.end.loaf.price(), trip.end.turn))
}

// Returns a way home that no other is sooner than, whatever it brings.
pub fn quickest_way_home(timetable: Timetable, errand: Errand) -> Plan? {
  claim if result is some(quickest) {
    quickest.starts_from(timetable, errand) and is_way_home(timetable, errand, quickest.handoffs)
  }

  claim every way: List<Handoff> {
    if is_way_home(timetable, errand, way) {
      result is some(quickest) and quickest.end.turn <= turn_after(errand, way, way.size)
    }
  }

  ways_home(timetable, errand).min_by(trip => trip.end.turn)
}

fn ways_home(timetable: Timetable, errand: Errand) -> List<Plan> {
  claim every trip in result {
    trip.starts_from(timetable, errand) and is_way_home(timetable, errand, trip.handoffs)
  }

  claim every way: List<Handoff> {
    if is_way_home(timetable, errand, way) {
      any trip in result { trip.is_as_good_as(errand, way) }
    }
  }

  ways = ways_to_destination(timetable, errand)
  if errand.is_change() { return ways }

  var trips = List<Plan>()
  for index, out in ways {
    invariant every way: List<Handoff> {
      if is_way_home(timetable, errand, way)
          and (any done in ways[..index] { done.is_as_good_as(errand, way[..steps_out(way)]) }) {
        any trip in trips { trip.is_as_good_as(errand, way) }
      }
    }

    trips.append(ways_home_after(timetable, out))
  }

  prove every way: List<Handoff> {
    if is_way_home(timetable, errand, way) {
      any trip in trips { trip.is_as_good_as(errand, way) }
    }
  } by {
    split_at_delivery(timetable, errand, way)
  }

  trips
}

// Returns each way of going on from a delivery.
fn ways_home_after(timetable: Timetable, out: Plan) -> List<Plan> {
  proved require out.end.is_change()
  claim every start: Errand {
    if out.starts_from(timetable, start) {
      every trip in result {
        trip.starts_from(timetable, start) and is_way_home(timetable, start, trip.handoffs)
      }
    }
  }

  claim every start: Errand, way: List<Handoff> {
    if is_way_home(timetable, start, way) and out.is_as_good_as(start, way[..steps_out(way)]) {
      any trip in result { trip.is_as_good_as(start, way) }
    }
  } by {
    rest_of_way(timetable, start, way, steps_out(way), out.end)
  }

  ways_to_destination(timetable, out.end).map(back => joined(out, back))
}

fn joined(first: Plan, second: Plan) -> Plan {
  claim every timetable: Timetable, start: Errand {
    if first.starts_from(timetable, start) and second.starts_from(timetable, first.end) {
      result.starts_from(timetable, start)
    }
  }

  Plan { handoffs: first.handoffs + second.handoffs, end: second.end }
}
