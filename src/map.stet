// Draws the lagoon in blocks two characters wide. The characters tell everything that the colors
// do, so the map still reads without them.
import ./errand { Errand }
import ./layout { map_height, map_width }
import ./routes { Square, round_turns }
import ./scenery { Ground, Scenery }
import ./timetable { Timetable }
import ./traders { Trader }

pub type Palette = colored | plain

// These are in the order of their terminal codes.
type Color = black | red | green | yellow | blue | magenta | cyan | white

data Block { text: Text, ink: Color, paper: Color }

fn Block.text_in(self, palette: Palette) -> Text {
  match palette {
    :colored => "\u{1b}[3{Int(@ink)};4{Int(@paper)}m{@text}"
    :plain => @text
  }
}

fn ground_block(ground: Ground, square: Square) -> Block {
  has_ripple = (3 * Int(square.x) + 5 * Int(square.y)) % 11 == 0
  match ground {
    :channel => Block { text: if has_ripple { "~ " } else { "  " }, ink: :cyan, paper: :blue }
    :weeds => Block { text: ",,", ink: :green, paper: :blue }
    :walkway => Block { text: "==", ink: :yellow, paper: :blue }
    :roof => Block { text: `/\`, ink: :black, paper: :red }
    :wall => Block { text: "[]", ink: :black, paper: :yellow }
    :stilts => Block { text: "||", ink: :yellow, paper: :blue }
  }
}

// A boat is its trader's letter and its next move.
fn boat_block(timetable: Timetable, errand: Errand, trader: Trader) -> Block {
  letter = trader.letter
  arrow = timetable.route(trader).heading(errand.turn).arrow
  if trader == errand.carrier() {
    Block { text: "@{arrow}", ink: :black, paper: :magenta }
  } else if not errand.has_favor(trader) {
    Block { text: "{letter.lower_ascii()}{arrow}", ink: :white, paper: :black }
  } else {
    paper: Color = if trader == errand.destination() { :green } else { :white }
    Block { text: "{letter}{arrow}", ink: :black, paper }
  }
}

// With `route_of`, this also marks where that trader's boat is going to go.
pub fn draw(
  timetable: Timetable,
  errand: Errand,
  palette: Palette,
  route_of: Trader? = none,
) -> List<Text> {
  scenery = Scenery(timetable)
  var rows = List.filled_by(map_height, y => List.filled_by(map_width, x => {
    square = Square { x: i16(x), y: i16(y) }
    ground_block(scenery.at(square), square)
  }))

  if route_of is some(trader) {
    route = timetable.route(trader)
    for turn in errand.turn..route.settled_from(errand.turn) + round_turns {
      // A square shows the way that the boat leaves it, after a dot if it stops there first.
      square = route.at(turn)
      has_stopped = turn > 0 and route.heading(turn - 1) == :stop
      text = "{if has_stopped { '.' } else { ' ' }}{route.heading(turn).arrow}"
      if route.heading(turn) != :stop {
        rows[square.y][square.x] = Block { text, ink: :black, paper: :cyan }
      }
    }
  }

  for trader in Trader.all {
    square = timetable.position(trader, errand.turn)
    rows[square.y][square.x] = boat_block(timetable, errand, trader)
  }

  reset = if palette == :colored { "\u{1b}[0m" } else { "" }
  rows.map(row => row.map(block => block.text_in(palette)).join("") + reset)
}
