// The games that the model player plays. Each of its moves checks the reply, so a test here checks
// more than it expects.
import ./planner
import ./player { Player }
import ./routes { round_turns }
import ./traders { Trader }

test "every reply agrees with the routes that were printed on turn 0" (seed: Int) {
  set_time_limit(120s)
  var player = Player(seed)
  player.wander(seed, 100)
}

test "every reply in a race agrees with those routes too" (seed: Int) {
  set_time_limit(120s)
  var player = Player(seed, :usual_dusk)
  player.wander(seed, 100)
}

test "every reply goes by the dusk that was chosen" (seed: Int, turns_to_spare: u8) {
  set_time_limit(120s)
  var player = Player(seed, :chosen_dusk(turns_to_spare))
  player.wander(seed, 100)
}

// Chance may not bring about the cases below, so each has a test of its own.

test "a race with no turns to spare can be won" {
  var player = Player(each(1, 3, 7), :chosen_dusk(turns_to_spare: 0))
  while not player.errand.is_home() { player.follow_clue() }
  expect player.errand.turn == player.dusk
}

test "plain pass doesn't choose between two boats" {
  var player = Player(2), choices = 0
  while not player.errand.is_home() {
    var idler = copy player
    for turn in player.errand.turn + 1..=player.errand.turn + round_turns {
      idler.wait_until("wait", turn)
      if idler.offers(turn).count(((_, first)) => first == turn) > 1 {
        idler.is_told("pass", "More than one boat could take you. Say which.")
        choices += 1
      }
    }

    player.follow_clue()
  }

  expect choices > 0
}

test "undo takes back the last real pass, whatever has been refused since" {
  var player = Player(1)
  player.board(:beans)
  player.wait_for(:nets)
  before = player.errand
  player.pass_to_whoever()
  for trader in [Trader.beans, :nets, :customer] { player.pass("pass {trader.letter}", trader) }
  expect player.errand.favors == [:beans, :nets]
  player.go_back("undo", before)
}

test "each delivery says truly whether the seller is where you left her" {
  set_time_limit(120s)
  start = Player(each(49, 197))
  var answers = Set<Bool>()
  for delivery in planner.ways_to_destination(start.timetable, start.errand) {
    var player = copy start
    for handoff in delivery.handoffs { player.board(handoff.receiver) }
    answers.add(player.has_seller_moved())
  }

  expect answers.size == 2
}

test "the ending doesn't call a slower trip the best" {
  var player = Player(1)
  while not player.errand.is_change() { player.follow_clue() }
  for _ in 0..round_turns { player.wait_until("wait", player.errand.turn + 1) }
  while not player.errand.is_home() { player.follow_clue() }
  expect player.game.respond("map").join(" ").contains("one could have done it in 178 turns.")
}

test "the ending doesn't call a poorer trip the best" {
  var player = Player(1)
  deliveries = planner.ways_to_destination(player.timetable, player.errand)
  poorest = deliveries
      .filter(way => not planner.is_stranded(player.timetable, way.end))
      .min_by(way => way.end.loaf.price())
    else panic("there's a round trip")

  for handoff in poorest.handoffs { player.board(handoff.receiver) }
  while not player.errand.is_home() { player.follow_clue() }
  expect player.game.respond("map").join(" ").contains("Another loaf could have brought ₦1,900.")
}

test "an ending in time is compared only with trips that are in time" {
  player = Player(1201, :usual_dusk)
  deliveries = planner.ways_to_destination(player.timetable, player.errand)
  var prices = Set<Int>()
  for delivery in deliveries {
    if planner.best_way_home(player.timetable, delivery.end, player.dusk) is none { continue }
    var racer = copy player
    for handoff in delivery.handoffs { racer.board(handoff.receiver) }
    while not racer.errand.is_home() { racer.follow_clue() }
    prices.add(racer.errand.loaf.price())
  }

  expect prices.size > 1
}

test "a clue's price and turn come true" {
  var player = Player(each(1, 2, 3))
  clue = player.game.respond("clue").join(" ")
  while not player.errand.is_home() { player.follow_clue() }
  price = player.errand.loaf.price().with_commas()
  expect clue.ends_with("₦{price} gets home on turn {player.errand.turn}.")
}

test "any boat's route can be inspected partway through the errand" {
  var player = Player(1)
  player.board(:beans)
  for trader in Trader.all { player.check_route("route {trader.letter}", trader) }
}

test "a route's meetings are right on whichever turn it's inspected" {
  var player = Player(1)
  for turn in 1..2 * round_turns {
    player.wait_until("wait", turn)
    for trader in Trader.all { player.check_route("route {trader.letter}", trader) }
  }
}

test "a trace agrees with the ride, whichever boat comes next at each stage of a trip" {
  var player = Player(1)
  while not player.errand.is_home() {
    for trader in Trader.all { player.check_trace(2, _ => trader) }
    player.check_trace(14, rider => rider.likely_boat() else :nets)
    player.follow_clue()
  }
}
