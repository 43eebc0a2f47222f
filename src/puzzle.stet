// Turns a seed into a timetable that allows a round trip, and that takes some thought.
import random { Rng }
import ./errand { Errand }
import ./layout
import ./planner { Plan }
import ./timetable { Timetable }
import ./ways { Handoff, is_way_home }

pub type Puzzle { pub readonly timetable: Timetable, pub readonly best: Plan }
  // There's no such thing as a puzzle without a round trip.
  claim is_way_home(@timetable, Errand.new(), @best.handoffs)

  // The trip that the ending compares yours with is a real one, and no other is better.
  claim @best.starts_from(@timetable, Errand.new())
  claim every way: List<Handoff> {
    if is_way_home(@timetable, Errand.new(), way) { @best.is_unbeaten_by(Errand.new(), way) }
  }

// About one layout in nine makes a puzzle, so about one seed in ten billion uses up its attempts.
const max_attempts = 200

// Such a seed gets this seed's puzzle, which a test shows to exist.
const spare_seed = 0

pub fn deal(seed: Int, attempts: Int = max_attempts) -> Puzzle {
  search(seed, attempts) else search(spare_seed, max_attempts) else panic("the spare seed has none")
}

fn search(seed: Int, attempts: Int) -> Puzzle? {
  var rng = random.new(seed)
  for _ in 0..attempts {
    if attempt(edit rng) is some(puzzle) { return puzzle }
  }

  none
}

fn attempt(edit rng: Rng) -> Puzzle? {
  timetable = layout.random_timetable(edit rng)
  if not is_worth_playing(timetable) { return none }
  best = try planner.best_way_home(timetable, Errand.new())
  if not planner.is_round_trip(timetable, best.handoffs) { panic("the planner broke a rule") }
  Puzzle { timetable, best }
}

// The quickest delivery has to leave the change stranded, and the deliveries that don't have to
// offer a choice of prices.
fn is_worth_playing(timetable: Timetable) -> Bool {
  deliveries = planner.ways_to_destination(timetable, Errand.new()).map(way => way.end)
  quickest = deliveries.map(delivery => delivery.turn).min() else return false
  safe = deliveries.filter(delivery => not planner.is_stranded(timetable, delivery))
  prices = Set.of(safe.map(delivery => delivery.loaf.price()))
  safe.all(delivery => delivery.turn > quickest) and prices.size >= 3
}
