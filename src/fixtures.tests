// Small hand-made timetables for tests.
import ./routes { Route, Square, round_turns }
import ./timetable { Timetable }
import ./traders { Trader }

pub fn moored(x: Int, y: Int) -> Route {
  Route { round: [Square { x: i16(x), y: i16(y) }; round_turns] }
}

// Moors each boat where its letter is in the picture, and the rest far from everybody.
pub fn moorings(picture: [Str]) -> Timetable {
  var routes = Trader.all.map(trader => moored(2 * Int(trader), 100))
  for y, row in picture {
    for x, letter in row.char_list() {
      if Trader.all.find_where(trader => trader.letter == letter) is some(index) {
        routes[index] = moored(x, y)
      }
    }
  }

  Timetable { routes }
}
