// Builds stilt houses wherever no boat ever goes, so that no route can cross one.
import ./layout { map_height, map_width }
import ./routes { Square }
import ./timetable { Timetable }

pub type Ground = channel | weeds | walkway | roof | wall | stilts

pub type Scenery { columns: List<List<Ground>> }

pub fn Scenery.new(timetable: Timetable) -> Scenery {
  var is_channel = List.filled(map_width, List.filled(map_height, false))
  for route in timetable.routes {
    for square in route.round { is_channel[square.x][square.y] = true }
    for square in route.opening { is_channel[square.x][square.y] = true }
  }

  Scenery { columns: List.filled_by(map_width, x => column(x, is_channel[x])) }
}

pub fn Scenery.at(self, square: Square) -> Ground { @columns[square.x][square.y] }

// Fills a column of the map from north to south, a building at a time.
fn column(x: Int, is_channel: [Bool]) -> List<Ground> {
  var grounds = List<Ground>()
  while grounds.size < is_channel.size {
    y = grounds.size
    room = is_channel[y..].find(true) else is_channel.size - y
    grounds.append(building(room, is_gap: (x + y / 2) % 3 == 2))
  }

  grounds
}

// Returns something that fits in this many free squares. Gaps keep the houses from merging.
table building(room: Int, is_gap: Bool) -> List<Ground> {
  0      | _     => [:channel]
  1      | _     => [:weeds]
  2 or 4 | false => [:roof, :stilts]
  2 or 4 | true  => [:walkway, :stilts]
  _      | false => [:roof, :wall, :stilts]
  _      | true  => [:weeds, :walkway, :stilts]
}
