import ./fixtures { moorings }
import ./routes { Turn }
import ./traders { Trader }

fn is_trip(steps: [(Turn, Trader)]) -> Bool {
  handoffs = steps.map(((turn, receiver)) => Handoff { turn, receiver })
  is_round_trip(moorings(["SF", "KZ"]), handoffs)
}

test "the check of a round trip rejects each kind of cheating" {
  expect is_trip([(0, :nets), (1, :customer), (5, :fish), (6, :seller)])
  expect not is_trip([])
  expect not is_trip([(0, :nets), (1, :seller)])
  expect not is_trip([(0, :nets), (1, :customer), (2, :fish)])
  expect not is_trip([(0, :nets), (1, :customer), (2, :nets), (3, :seller)])
  expect not is_trip([(0, :nets), (1, :customer), (2, :seller)])
  expect not is_trip([(0, :nets), (0, :customer), (2, :fish), (3, :seller)])
}
