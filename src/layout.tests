fn timetable_for(seed: Int) -> Timetable {
  var rng = random.new(seed)
  random_timetable(edit rng)
}

test "boats stay on the map, move a square at a time and never collide" (seed: Int) {
  timetable = timetable_for(seed)
  for turn in 0..2 * round_turns {
    squares = Trader.all.map(trader => timetable.position(trader, turn))
    expect Set.of(squares).size == squares.size
    for trader in Trader.all {
      here = timetable.position(trader, turn)
      expect 0 <= here.x < map_width and 0 <= here.y < map_height
      expect here.distance(timetable.position(trader, turn + 1)) <= 1
    }
  }
}

test "the seller leaves her starting place at once, and never goes back" (seed: Int) {
  timetable = timetable_for(seed)
  start = timetable.position(:seller, 0)
  for turn in 1..2 * round_turns { expect timetable.position(:seller, turn) != start }
}

test "the customer is always on the far side of the map" (seed: Int) {
  timetable = timetable_for(seed)
  for turn in 0..2 * round_turns {
    expect timetable.position(:customer, turn).x - timetable.position(:seller, turn).x > 25
  }
}

test "only the seller has an opening, which takes 16 turns and stays off her round" (seed: Int) {
  timetable = timetable_for(seed)
  for trader in Trader.all {
    route = timetable.route(trader)
    expect route.opening.size == if trader == :seller { 16 } else { 0 }
    expect route.opening.all(square => not route.round.has(square))
  }
}
