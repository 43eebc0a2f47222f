// Draws up a random timetable. The map is cut into plots, laid like bricks, and each trader paddles
// around the edge of one. So boats can't collide, and neighbors share a channel two boats wide.
import random { Rng }
import ./routes { Route, Square, round_turns }
import ./timetable { Timetable }
import ./traders { Trader }

pub const map_width = 36
pub const map_height = 15

// From west to east: a column of houses, the seller's strip, three rows of four plots, the
// customer's strip, and another column of houses.
const strip_width = 4
const strip_plot_height = 7
const rows_left = 1 + strip_width
const rows_right = map_width - rows_left

// The largest plot, 8 by 6, takes a whole round to paddle around.
const row_heights: List<List<Int>> = [[5, 5, 5], [4, 5, 6]]
const plot_widths: List<List<Int>> = [[6, 6, 7, 7], [5, 6, 7, 8], [6, 6, 6, 8], [5, 7, 7, 7]]

const seller_opening_turns = 16

// Each trader tries this many rounds, and keeps the one that meets the most neighbors. More tries
// give a map with more handoffs.
const tries_for_each_round = 60

data Plot { left: Int, top: Int, width: Int, height: Int }

fn square(x: Int, y: Int) -> Square { Square { x: i16(x), y: i16(y) } }

// Returns the squares around the plot, clockwise from the northwest. Some corners are cut, which
// bends the channel without changing its length.
fn Plot.lane(self, edit rng: Rng) -> List<Square> {
  right = @left + @width - 1
  bottom = @top + @height - 1
  var lane = List<Square>()
  for x in @left..right { lane.push(square(x, @top)) }
  for y in @top..bottom { lane.push(square(right, y)) }
  for x in reverse @left + 1..right + 1 { lane.push(square(x, bottom)) }
  for y in reverse @top + 1..bottom + 1 { lane.push(square(@left, y)) }

  for edit each in lane {
    is_corner = (each.x == @left or each.x == right) and (each.y == @top or each.y == bottom)
    if is_corner and rng.below(6) == 0 {
      each =
        square(Int(each.x).clamp(@left + 1, right - 1), Int(each.y).clamp(@top + 1, bottom - 1))
    }
  }

  lane
}

// Stretches a path to this many turns, with stops for trade at a few squares after its first.
fn with_stops(path: [Square], turns: Int, edit rng: Rng) -> List<Square> {
  stops = List.filled_by(3, _ => rng.between(1, path.size - 1))
  var stays = List.filled(path.size, 1)
  for _ in path.size..turns { stays[stops[rng.below(stops.size)]] += 1 }

  var squares = List<Square>()
  for index, stay in stays { squares.grow_by(stay, path[index]) }
  squares
}

// Returns a route along the lane, in either direction, that's at `lane[start]` on `start_turn`.
fn round_along(lane: [Square], start: Int, start_turn: Int, edit rng: Rng) -> Route {
  step = if rng.below(2) == 0 { 1 } else { -1 }
  path = List.filled_by(lane.size, index => lane[(start + step * index).floor_mod(lane.size)])
  var route = Route { round: [lane[start]; round_turns] }
  for index, each in with_stops(path, round_turns, edit rng) {
    route.round[(start_turn + index) % round_turns] = each
  }

  route
}

// The seller starts at one end of the western channel, and paddles to a plot at the other for good.
fn seller_route(edit rng: Rng) -> Route {
  channel = rows_left - 1
  top = map_height - strip_plot_height
  lane = Plot { left: 1, top, width: strip_width, height: strip_plot_height }.lane(edit rng)
  entrance = square(channel, top)

  // The opening runs on into the plot's corner if the lane cuts that off.
  var path = List.filled_by(top - 1, index => square(channel, 1 + index))
  if not lane.has(entrance) { path.push(entrance) }
  start = lane.find_min_by(each => each.distance(entrance)) else panic("a lane isn't empty")

  var route = round_along(lane, start, seller_opening_turns, edit rng)
  route.opening = with_stops(path, seller_opening_turns, edit rng)
  if rng.below(2) == 0 { route } else { upside_down(route) }
}

fn upside_down(take route: Route) -> Route {
  for edit each in route.round { each.y = map_height - 1 - each.y }
  for edit each in route.opening { each.y = map_height - 1 - each.y }
  route
}

fn shuffled_choice(choices: [List<Int>], edit rng: Rng) -> List<Int> {
  var sizes = copy choices[rng.below(choices.size)]
  rng.shuffle(edit sizes)
  sizes
}

// Returns a plot for each trader but the seller, with the customer's last.
fn plots(edit rng: Rng) -> List<Plot> {
  var all = List<Plot>(), top = 0
  for height in shuffled_choice(row_heights, edit rng) {
    var left = rows_left
    for width in shuffled_choice(plot_widths, edit rng) {
      all.push(Plot { left, top, width, height })
      left += width
    }

    top += height
  }

  all.push(Plot {
    left: rows_right,
    top: rng.between(0, map_height - strip_plot_height),
    width: strip_width,
    height: strip_plot_height,
  })

  all
}

fn sociable_round(lane: [Square], neighbors: [Route], edit rng: Rng) -> Route {
  tries = List.filled_by(
    tries_for_each_round,
    _ => round_along(lane, 0, rng.below(round_turns), edit rng),
  )
  tries.max_by(route => neighbors.count(other => route.next_meeting(other, 0) is not none))
    else panic("there's at least one try")
}

// The result may not allow a round trip.
pub fn random_timetable(edit rng: Rng) -> Timetable {
  var routes: List<Route> = [seller_route(edit rng)]
  for plot in plots(edit rng) {
    routes.push(sociable_round(plot.lane(edit rng), routes, edit rng))
  }

  // The seller and the customer keep their sides of the map, and the rest trade places.
  rng.shuffle(edit routes[Int(Trader.seller) + 1..Int(Trader.customer)])
  Timetable { routes }
}
