// Where a boat is on each turn. A route is fixed before the errand starts, and depends on nothing
// but the turn.

// Every round takes this many turns, counting its stops.
pub const round_turns = 24

pub type Turn = Int where it >= 0

// A square of the map. x grows to the east, and y to the south.
pub data Square { x: i16, y: i16 }

pub fn Square.distance(self, other: Square) -> Int {
  (Int(@x) - other.x).abs() + (Int(@y) - other.y).abs()
}

// Squares that only touch at a corner aren't side by side.
pub fn Square.is_beside(self, other: Square) -> Bool {
  claim result
    == ((@x == other.x and (@y == other.y + 1 or @y == other.y - 1))
      or (@y == other.y and (@x == other.x + 1 or @x == other.x - 1)))

  @distance(other) == 1
}

// A boat repeats its round all day. If it has an opening, that takes the place of the first turns
// of the first round, which is how the seller starts in one place and ends up in another.
pub data Route { round: [Square; round_turns], opening: List<Square> = [] }
  where opening.size <= round_turns

pub fn Route.at(self, turn: Turn) -> Square {
  if turn < @opening.size { @opening[turn] } else { @round[turn % round_turns] }
}

pub table Heading | arrow: Char {
  north           | '^'
  south           | 'v'
  east            | '>'
  west            | '<'
  stop            | '.'
}

// Returns the move that the boat makes at the end of this turn.
pub fn Route.heading(self, turn: Turn) -> Heading {
  from = @at(turn)
  to = @at(turn + 1)
  if to.x != from.x {
    return if to.x > from.x { :east } else { :west }
  }

  if to.y != from.y {
    return if to.y > from.y { :south } else { :north }
  }

  :stop
}

// Returns the first turn, from `start` on, when the opening is over.
pub fn Route.settled_from(self, start: Turn) -> Turn { max(start, @opening.size) }

// Returns the first turn, from `start` on, when the two boats are side by side. Two rounds are far
// enough to look: one outlasts any opening, and everything repeats after the other.
pub fn Route.next_meeting(self, other: Route, start: Turn) -> Turn? {
  claim if result is some(turn) { turn >= start and @at(turn).is_beside(other.at(turn)) }

  // No meeting is missed, however far off it is.
  claim every turn: Turn {
    if turn >= start and @at(turn).is_beside(other.at(turn)) {
      result is some(first) and first <= turn
    }
  }

  for turn in start..start + 2 * round_turns {
    if @at(turn).is_beside(other.at(turn)) { return turn }
  }

  prove every turn: Turn {
    if turn >= start + 2 * round_turns { not @at(turn).is_beside(other.at(turn)) }
  } by {
    // This boat repeats an earlier turn, on which the loop found the two apart.
    repeats(self, start, turn)

    // So does the other, and it's the same turn.
    repeats(other, start, turn)
  }

  none
}

// Long after `start`, a boat only goes where it went in the second round after `start`.
proof fn repeats(route: Route, start: Turn, turn: Turn) {
  claim if turn >= start + 2 * round_turns {
    route.at(turn) == route.at(start + round_turns + (turn - start) % round_turns)
  }
}
