// Builds stilt houses wherever no boat ever goes, so that no route can cross one.
import ./layout { map_height, map_width }
import ./routes { Square, Turn }
import ./timetable { Timetable }
import ./traders { Trader }

pub type Ground = channel | weeds | walkway | roof | wall | stilts

pub type Scenery { columns: List<List<Ground>> }

pub fn Scenery.new(timetable: Timetable) -> Scenery {
  claim every trader: Trader, turn: Turn { result.at(timetable.position(trader, turn)) == :channel }

  var is_channel = List.filled(map_width, List.filled(map_height, false))
  for route in timetable.routes {
    dig(edit is_channel, route.round)
    dig(edit is_channel, route.opening)
  }

  Scenery { columns: List.filled_by(map_width, x => column(x, is_channel[x])) }
}

spec fn is_dug(is_channel: [List<Bool>], square: Square) -> Bool {
  0 <= square.x < is_channel.size
    and 0 <= square.y < is_channel[square.x].size
    and is_channel[square.x][square.y]
}

spec fn covers(is_channel: [List<Bool>], squares: [Square]) -> Bool {
  every square in squares { is_dug(is_channel, square) }
}

fn dig(edit is_channel: List<List<Bool>>, squares: [Square]) {
  claim is_channel.size == (old is_channel).size and covers(is_channel, squares)
  claim every square: Square {
    if is_dug(old is_channel, square) { is_dug(is_channel, square) }
  }

  for square in squares { is_channel[square.x][square.y] = true }
}

pub fn Scenery.at(self, square: Square) -> Ground { @columns[square.x][square.y] }

// Fills a column of the map from north to south, a building at a time.
fn column(x: Int, is_channel: [Bool]) -> List<Ground> {
  claim result.size == is_channel.size
  claim every y, ground in result { (ground == :channel) == is_channel[y] }

  var grounds = List<Ground>()
  while grounds.size < is_channel.size {
    y = grounds.size
    room = is_channel[y..].find(true) else is_channel.size - y
    grounds.append(building(room, is_gap: (x + y / 2) % 3 == 2))
  }

  grounds
}

// Returns something that fits in this many free squares. Gaps keep the houses from merging.
table building(room: Int, is_gap: Bool) -> List<Ground> {
  0      | _     => [:channel]
  1      | _     => [:weeds]
  2 or 4 | false => [:roof, :stilts]
  2 or 4 | true  => [:walkway, :stilts]
  _      | false => [:roof, :wall, :stilts]
  _      | true  => [:weeds, :walkway, :stilts]
}
