// Ties ways.stet to the game. The planner is proved to find what ways.stet calls a way home, and
// the claim here shows that `Errand.pass` gets a new loaf home by exactly those ways. It's only
// here to be proved and tested, and the game never calls it.
import ./errand { Errand }
import ./timetable { Timetable }
import ./ways { Handoff, favors_after, is_playable, is_way_home, turn_after }

// Plays the handoffs from the start by the game's own rules, and returns whether they end at home.
pub fn is_round_trip(timetable: Timetable, handoffs: [Handoff]) -> Bool {
  claim result == is_way_home(timetable, Errand.new(), handoffs)

  var errand = Errand.new()
  for index, handoff in handoffs {
    invariant is_playable(timetable, Errand.new(), handoffs[..index])
    invariant errand.favors == favors_after(Errand.new(), handoffs[..index])
    invariant errand.turn == turn_after(Errand.new(), handoffs, index)

    if handoff.turn < errand.turn { return false }
    errand.wait_until(handoff.turn)
    errand.pass(timetable, handoff.receiver) catch _ { return false }
  }

  errand.is_home()
}
