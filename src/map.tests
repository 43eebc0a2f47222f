import ./fixtures { moorings }
import ./puzzle

fn arrow_for(here: Square, next: Square) -> Text {
  match (Int(next.x - here.x), Int(next.y - here.y)) {
    (1, 0) => ">"
    (-1, 0) => "<"
    (0, 1) => "v"
    (0, -1) => "^"
    else => "."
  }
}

test "each boat is drawn where it is, with its favor and its next move" {
  dealt = puzzle.deal(1)
  var errand = Errand.new()
  for handoff in dealt.best.handoffs {
    errand.wait_until(handoff.turn)
    errand.pass(dealt.timetable, handoff.receiver)
    rows = draw(dealt.timetable, errand, :plain)
    expect rows.size == 15 and rows.all(row => row.size == 72)

    for trader in Trader.all {
      here = dealt.timetable.position(trader, errand.turn)
      next = dealt.timetable.position(trader, errand.turn + 1)
      letter = if errand.favors.has(trader) { trader.letter.lower_ascii() } else { trader.letter }
      arrow = arrow_for(here, next)
      shown = rows[here.y][2 * here.x..2 * here.x + 2]
      expect shown == if trader == handoff.receiver { "@{arrow}" } else { "{letter}{arrow}" }
    }
  }
}

test "color adds only the eight standard colors, and ends with each line" {
  timetable = puzzle.deal(1).timetable
  plain = draw(timetable, Errand.new(), :plain)
  for y, row in draw(timetable, Errand.new(), :colored) {
    var text = row.strip_suffix("\u{1b}[0m").map(rest => "{rest}") else panic("color leaks")
    for ink in 0..8 {
      for paper in 0..8 { text = text.replace("\u{1b}[3{ink};4{paper}m", "") }
    }

    expect text == plain[y]
  }
}

test "a drawn route marks the squares that the boat will visit, and no others" {
  timetable = puzzle.deal(1).timetable
  trader = each(Trader.all)
  var errand = Errand.new()
  errand.wait_until(each(0, 9, 30))
  plain = draw(timetable, errand, :plain)
  with_route = draw(timetable, errand, :plain, route_of: trader)
  future = List.filled_by(3 * round_turns, index => timetable.position(trader, errand.turn + index))
  boats = Trader.all.map(boat => timetable.position(boat, errand.turn))

  for y in 0..map_height {
    for x in 0..map_width {
      square = Square { x: i16(x), y: i16(y) }
      is_marked = with_route[y][2 * x..2 * x + 2] != plain[y][2 * x..2 * x + 2]
      expect is_marked == (future.has(square) and not boats.has(square))
    }
  }
}

test "a route's square shows the way that the boat leaves it, and whether it stops there" {
  timetable = puzzle.deal(1).timetable
  trader = each(Trader.all)
  with_route = draw(timetable, Errand.new(), :plain, route_of: trader)
  boats = Trader.all.map(boat => timetable.position(boat, 0))
  for turn in 1..2 * round_turns {
    here = timetable.position(trader, turn)
    next = timetable.position(trader, turn + 1)
    if next == here or boats.has(here) { continue }
    dot = if timetable.position(trader, turn - 1) == here { "." } else { " " }
    expect with_route[here.y][2 * here.x..2 * here.x + 2] == "{dot}{arrow_for(here, next)}"
  }
}

test "the colors show your canoe, your destination and who has a favor" {
  timetable = moorings(["SKZF"], far_row: 10)
  var errand = Errand.new()
  errand.pass(timetable, :nets)
  expect draw(timetable, errand, :colored)[0]
    .starts_with("\u{1b}[30;47mS.\u{1b}[30;45m@.\u{1b}[30;42mZ.\u{1b}[30;47mF.")

  errand.pass(timetable, :customer)
  expect draw(timetable, errand, :colored)[0]
    .starts_with("\u{1b}[30;42mS.\u{1b}[37;40mk.\u{1b}[30;45m@.\u{1b}[30;47mF.")
}
