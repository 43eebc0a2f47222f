// Small hand-made timetables, and other helpers for tests.
import ./routes { Route, Square, round_turns }
import ./timetable { Timetable }
import ./traders { Trader }

pub fn moored(x: Int, y: Int) -> Route {
  Route { round: [Square { x: i16(x), y: i16(y) }; round_turns] }
}

// Moors each boat where its letter is in the picture, and the rest far from everybody.
pub fn moorings(picture: [Str], far_row: Int = 100) -> Timetable {
  var routes = Trader.all.map(trader => moored(2 * Int(trader), far_row))
  for y, row in picture {
    for x, letter in row.char_list() {
      if Trader.all.find_where(trader => trader.letter == letter) is some(index) {
        routes[index] = moored(x, y)
      }
    }
  }

  Timetable { routes }
}

// Follows written moves, such as "east 3, stop 2", and adds the square after each turn.
pub fn follow(written: Str, edit trail: List<Square>) {
  for move in written.split_text(", ") {
    (direction, some(count)) = move.cut(' ') else panic("a move has two words")
    for _ in 0..(count.to_int() else panic("a move has a count")) {
      var square = trail[trail.size - 1]
      match direction {
        "north" => square.y -= 1
        "south" => square.y += 1
        "east" => square.x += 1
        "west" => square.x -= 1
        else => expect direction == "stop"
      }

      trail.push(square)
    }
  }
}
