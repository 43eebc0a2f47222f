// Tests that the narrator is given the right things to tell, as a game is played.
import ./game { new_game, ride, say, skip_to }
import ./planner

const came_around: Str = "Mama Senami (S) has been all the way around since you left her."
const moved_on: Str = "Mama Senami (S) is not where you left her."

test "the narrator doesn't repeat a remark on the next wait, whatever the turn" {
  var game = new_game(1)
  first = say(edit game, "wait")
  skip_to(edit game, 7)
  expect first.contains("It is your main skill.")
    and not say(edit game, "wait").contains("main skill")
}

test "a pass is narrated as the loaf was before it" {
  var game = new_game(1)
  expect ride(edit game, "BKPNW").contains("The bag takes care of it.")
  expect ride(edit game, "RFZ").contains("He counts out ₦1,900 in small notes")
  expect ride(edit game, "C").contains("Chidi could have sent you by phone")
}

test "the change isn't told that the seller has left a place where she is" {
  var game = new_game(197)
  _ = say(edit game, "wait G")
  left_on = game.errand.turn
  reply = ride(edit game, "GCABZ")
  route = game.puzzle.timetable.route(:seller)
  expect route.at(game.errand.turn) == route.at(left_on)
  expect not reply.contains("is not where you left her")
  expect reply.contains("has been all the way around since you left her.")
}

test "a loaf that was handed back to the seller left her the second time" {
  (seed, chain, news) = each((364, "DKSCNATRZ", came_around), (49, "DSARBFPZ", moved_on))
  var game = new_game(seed)
  expect ride(edit game, chain).contains(news)
}

test "the quickest way out is only called stranded on delivery" {
  var game = new_game(1)
  ways = planner.ways_to_destination(game.puzzle.timetable, game.errand)
  hasty = ways.min_by(way => way.end.turn) else panic("there's a way out")
  for handoff in hasty.handoffs {
    reply = ride(edit game, "{handoff.receiver.letter}")
    expect reply.contains("No chain of favors") == (handoff.receiver == :customer)
  }

  expect not game.is_over()
}

test "a loaf whose only way on is through the seller isn't told that the customer is out of reach" {
  var game = new_game(39)
  expect ride(edit game, "DW").contains("No chain of favors leads to Mr. Zosu and back.")
  expect ride(edit game, "S").contains("Mama Senami has no favor left for the change.")
  expect ride(edit game, "GKFBACNPTZ").contains("No chain of favors leads back to Mama Senami.")
  expect game.errand.is_change()
}
