import random
import ./layout
import ./routes { round_turns }
import ./traders { Trader }

test "no boat ever crosses a house" (seed: Int) {
  var rng = random.new(seed)
  timetable = layout.random_timetable(edit rng)
  scenery = Scenery(timetable)
  expect scenery.columns.all(grounds => grounds.size == map_height)
  for turn in 0..2 * round_turns {
    expect Trader.all.all(trader => scenery.at(timetable.position(trader, turn)) == :channel)
  }
}
