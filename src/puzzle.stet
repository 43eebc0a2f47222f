// Turns a seed into a timetable that allows a round trip, and that takes some thought.
import random { Rng }
import ./errand { Errand, price_follows_favors }
import ./layout
import ./planner { Plan }
import ./routes { Turn }
import ./timetable { Timetable }
import ./traders { Trader }
import ./ways {
  Handoff, ends_by, favors_after, is_leg, is_way_home, rest_of_way, split_at_delivery, steps_out,
  turn_after,
}
import ./worth { change_keeps_its_worth, worth_after }

pub type Puzzle {
  pub readonly timetable: Timetable,
  pub readonly best: Plan,
  // The last turn that's in time, if this is a race.
  pub readonly dusk: Turn? = none,
}
  // There's no such thing as a puzzle without a round trip, or a race that can't be won.
  claim is_way_home(@timetable, Errand.new(), @best.handoffs)
  claim ends_by(Errand.new(), @best.handoffs, @dusk)

  // The trip that the ending compares yours with is a real one, and no other in time is better.
  claim @best.starts_from(@timetable, Errand.new())
  claim every way: List<Handoff> {
    if is_way_home(@timetable, Errand.new(), way) and ends_by(Errand.new(), way, @dusk) {
      @best.is_unbeaten_by(Errand.new(), way)
    }
  }

  // No boat ever jumps, or shares a square with another.
  claim every turn in 0..Int.max_value() { @timetable.is_orderly_on(turn) }

  // It takes some thought.
  claim offers_three_prices(@timetable)
  claim punishes_haste(@timetable)

spec fn can_bring_home(timetable: Timetable, price: Int) -> Bool {
  any way: List<Handoff> {
    is_way_home(timetable, Errand.new(), way)
      and worth_after(favors_after(Errand.new(), way)) == price
  }
}

spec fn offers_three_prices(timetable: Timetable) -> Bool {
  any a: Int, b: Int, c: Int {
    a != b
      and b != c
      and a != c
      and can_bring_home(timetable, a)
      and can_bring_home(timetable, b)
      and can_bring_home(timetable, c)
  }
}

// Some delivery is made sooner than that of any round trip.
spec fn punishes_haste(timetable: Timetable) -> Bool {
  start = Errand.new()
  any hasty: List<Handoff> {
    is_leg(timetable, start, hasty, :customer) and every way: List<Handoff> {
      if is_way_home(timetable, start, way) {
        turn_after(start, hasty, hasty.size) < turn_after(start, way, steps_out(way))
      }
    }
  }
}

// About one layout in nine makes a puzzle, so about one seed in ten billion uses up its attempts.
const max_attempts = 200

// Such a seed gets this seed's puzzle, which a test shows to exist.
const spare_seed = 0

pub fn deal(seed: Int, attempts: Int = max_attempts) -> Puzzle {
  search(seed, attempts) else search(spare_seed, max_attempts) else panic("the spare seed has none")
}

const turns_to_spare = 12

// Returns the same map as a race against dusk.
pub fn Puzzle.with_dusk(self) -> Puzzle {
  claim identical(result.timetable, @timetable)

  // The 12 is written out on purpose, so that a slip in `turns_to_spare` can't change the claim
  // too.
  claim result.dusk is some(dusk) and is_soonest_home(@timetable, dusk - 12)

  // Choosing that turn yourself gives exactly the same race.
  claim result.dusk is some(dusk) and @with_dusk_at(dusk) is some(race) and identical(race, result)

  @with_dusk_at(@soonest_home() + turns_to_spare) else panic("the quickest trip is in time")
}

// Returns the same map as a race with dusk on this turn, or none if nobody could win it.
pub fn Puzzle.with_dusk_at(self, dusk: Turn) -> Puzzle? {
  claim if result is some(race) { identical(race.timetable, @timetable) and race.dusk == dusk }

  // No race that could be won is turned down.
  claim every way: List<Handoff> {
    if is_way_home(@timetable, Errand.new(), way) and ends_by(Errand.new(), way, dusk) {
      result is not none
    }
  }

  best = try planner.best_way_home(@timetable, Errand.new(), dusk)
  Puzzle { timetable: @timetable, best, dusk }
}

// Returns the turn when the quickest round trip gets home.
pub fn Puzzle.soonest_home(self) -> Turn {
  claim is_soonest_home(@timetable, result)

  quickest =
    planner.quickest_way_home(@timetable, Errand.new()) else panic("every puzzle has a round trip")

  quickest.end.turn
}

// Some round trip gets home on this turn, and none does sooner.
spec fn is_soonest_home(timetable: Timetable, turn: Int) -> Bool {
  start = Errand.new()
  (any way: List<Handoff> {
    is_way_home(timetable, start, way) and turn_after(start, way, way.size) == turn
  })
    and every way: List<Handoff> {
      if is_way_home(timetable, start, way) { turn_after(start, way, way.size) >= turn }
    }
}

fn search(seed: Int, attempts: Int) -> Puzzle? {
  var rng = random.new(seed)
  for _ in 0..attempts {
    if attempt(edit rng) is some(puzzle) { return puzzle }
  }

  none
}

fn attempt(edit rng: Rng) -> Puzzle? {
  timetable = layout.random_timetable(edit rng)
  if not is_worth_playing(timetable) { return none }
  best = try planner.best_way_home(timetable, Errand.new())
  if not timetable.is_orderly() { panic("the layout broke a rule") }
  Puzzle { timetable, best }
}

// The quickest delivery has to leave the change stranded, and the deliveries that don't have to
// offer a choice of prices.
fn is_worth_playing(timetable: Timetable) -> Bool {
  claim if result { offers_three_prices(timetable) and punishes_haste(timetable) }

  deliveries = planner.ways_to_destination(timetable, Errand.new())
  quickest = deliveries.min_by(delivery => delivery.end.turn) else return false
  var prices = Set<Int>()
  for index, delivery in deliveries {
    invariant every price in prices { can_bring_home(timetable, price) }
    invariant every done in deliveries[..index] {
      done.end.turn > quickest.end.turn or is_dead_end(timetable, done)
    }

    if not is_safe(timetable, delivery) { continue }
    if delivery.end.turn == quickest.end.turn { return false }
    prices.add(delivery.end.loaf.price())
  }

  prove every way: List<Handoff> {
    if is_way_home(timetable, Errand.new(), way) {
      quickest.end.turn < turn_after(Errand.new(), way, steps_out(way))
    }
  } by {
    split_at_delivery(timetable, Errand.new(), way)
  }

  prove if prices.size >= 3 { offers_three_prices(timetable) } by {
    keys = prices.keys()
    prove can_bring_home(timetable, keys[0])
      and can_bring_home(timetable, keys[1])
      and can_bring_home(timetable, keys[2])
  }

  prices.size >= 3
}

// No round trip begins with this delivery's favors, unless it delivers sooner.
spec fn is_dead_end(timetable: Timetable, delivery: Plan) -> Bool {
  every way: List<Handoff> {
    not (is_way_home(timetable, Errand.new(), way)
      and delivery.is_as_good_as(Errand.new(), way[..steps_out(way)]))
  }
}

// Returns whether the change can get home after this delivery.
fn is_safe(timetable: Timetable, delivery: Plan) -> Bool {
  proved require delivery.starts_from(timetable, Errand.new()) and delivery.end.is_change()
  claim if result { can_bring_home(timetable, delivery.end.loaf.price()) }
  claim if not result { is_dead_end(timetable, delivery) }

  prove every way: List<Handoff> {
    if is_way_home(timetable, Errand.new(), way)
        and delivery.is_as_good_as(Errand.new(), way[..steps_out(way)]) {
      is_leg(timetable, delivery.end, way[steps_out(way)..], :seller)
    }
  } by {
    // This delivery is no later, so the change can wait for the rest of that way.
    rest_of_way(timetable, Errand.new(), way, steps_out(way), delivery.end)
  }

  prove every back: List<Handoff> {
    if is_leg(timetable, delivery.end, back, :seller) {
      can_bring_home(timetable, delivery.end.loaf.price())
    }
  } by {
    price_gets_home(timetable, delivery, back)
  }

  not planner.is_stranded(timetable, delivery.end)
}

proof fn price_gets_home(timetable: Timetable, delivery: Plan, back: [Handoff]) {
  require delivery.starts_from(timetable, Errand.new()) and delivery.end.is_change()
  require is_leg(timetable, delivery.end, back, :seller)
  claim can_bring_home(timetable, delivery.end.loaf.price())

  way = delivery.handoffs + back
  price_follows_favors(delivery.end)
  prove is_way_home(timetable, Errand.new(), way)

  // A way has to fit in a List, and does since nobody is in it twice.
  pigeonhole(way, handoff => handoff.receiver, Trader.all)
  change_keeps_its_worth(delivery.end.favors, back.map(handoff => handoff.receiver))
}
