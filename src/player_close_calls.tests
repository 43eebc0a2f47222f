// Searches for deliveries at which the game could easily be wrong about where you left the seller,
// and has the model player make them.
import random
import ./errand { Errand }
import ./player { Player }
import ./routes { Route }
import ./timetable { Timetable }
import ./ways { Handoff }

// Returns every delivery that takes each boat at the first chance, even those that spend the
// seller.
fn all_deliveries(timetable: Timetable, errand: Errand, so_far: [Handoff]) -> List<List<Handoff>> {
  if errand.is_change() { return [so_far] }
  var ways = List<List<Handoff>>()
  for meeting in timetable.meetings(errand.carrier(), errand.turn) {
    if not errand.has_favor(meeting.trader) { continue }
    var next = copy errand
    next.wait_until(meeting.turn)
    next.pass(timetable, meeting.trader)
    handoff = Handoff { turn: meeting.turn, receiver: meeting.trader }
    ways.append(all_deliveries(timetable, next, so_far + [handoff]))
  }

  ways
}

// Returns whether the loaf goes back to the seller, and delivery finds her on a square where it was
// passed into or out of her canoe.
fn is_close_call(seller: Route, way: [Handoff]) -> Bool {
  back = way.find_where(handoff => handoff.receiver == :seller) else return false
  on_delivery = seller.at(way[way.size - 1].turn + 1)
  [0, back, back + 1].any(index => seller.at(way[index].turn) == on_delivery)
}

test "what delivery says of the seller agrees with the maps, after a return to her" (seed: Int) {
  set_time_limit(120s)

  // Close calls are rare, so this draws maps until one has some.
  var rng = random.new(seed)
  loop {
    var player = Player(rng.below(1_000_000))
    ways = all_deliveries(player.timetable, player.errand, [])
      .filter(way => is_close_call(player.timetable.route(:seller), way))

    // They're played in one game, so that passes that were taken back could mislead it.
    for way in ways.first_items(3) {
      for handoff in way { player.board(handoff.receiver) }
      while player.errand != Errand.new() { player.undo() }
    }

    if not ways.is_empty() { return }
  }
}
