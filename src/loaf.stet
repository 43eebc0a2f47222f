// What the cargoes do to a loaf, and what the customer pays for the result.
import ./traders { Trader }

pub const full_price = 1500

// `naira` is what the mark adds to the price.
pub table Mark | naira: Int | word: Str {
  shorter      | -150       | "shorter"
  smoked       | -400       | "smoked"
  damp         | -300       | "damp"
  flatter      | -200       | "flatter"
  bagged       | 0          | "bagged"
  warm         | 100        | "warm"
  with_beans   | 300        | "with beans"
}

// Returns the mark that a ride with this trader leaves, unless a bag keeps it off.
pub table mark_from(trader: Trader) -> Mark? {
  :school     => :shorter
  :fish       => :smoked
  :water      => :damp
  :timber     => :flatter
  :provisions => :bagged
  :corn       => :warm
  :beans      => :with_beans
  else        => none
}

pub data Loaf { marks: Set<Mark> = Set() }

pub fn Loaf.is_protected_from(self, mark: Mark) -> Bool {
  @marks.has(:bagged) and mark is :smoked | :damp
}

// Errand's claim says which marks any order of rides leaves.
pub fn Loaf.ride_with(edit self, trader: Trader) {
  mark = mark_from(trader) else return
  if @is_protected_from(mark) { return }
  if mark == :warm { @marks.retain(each => each != :damp) }
  @marks.add(mark)
}

pub fn Loaf.price(self) -> Int {
  // However the trip went, there's some change to become.
  claim result > 0

  full_price + Mark.all.sum(mark => if @marks.has(mark) { mark.naira } else { 0 })
}
