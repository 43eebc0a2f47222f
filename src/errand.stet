// The rules of one errand: waiting, being passed, and the favors that passes use up.
import ./loaf { Loaf, Mark }
import ./routes { Turn }
import ./timetable { Timetable }
import ./traders { Trader }
import ./worth { is_marked, worth_after }

pub type Errand {
  pub readonly turn: Turn = 0,
  // Everybody who has received you, in order. The seller isn't here at first, since starting in her
  // canoe isn't a favor.
  pub readonly favors: List<Trader> = [],
  // After delivery, this is the loaf that was paid for.
  pub readonly loaf: Loaf = Loaf {},
}
  // Nobody does two favors.
  claim every trader in @favors { @favors.count(each => each == trader) == 1 }

  // Only the order of the boats decides your marks, and not how long you rode.
  claim every mark: Mark { @loaf.marks.has(mark) == is_marked(@favors, mark) }

pub proof fn price_follows_favors(errand: Errand) {
  claim errand.loaf.price() == worth_after(errand.favors)
}

// Why you can't be passed to a trader, or wait for one.
pub type Refusal =
  | already_aboard(Trader)
  | no_favor_left(Trader)
  | not_alongside(Trader)
  | not_coming(Trader, carrier: Trader)

pub fn Errand.new() -> Errand {
  claim result.turn == 0 and result.favors.is_empty() and result.loaf.marks.is_empty()

  Errand {}
}

// Returns whose canoe you're in.
pub fn Errand.carrier(self) -> Trader { @favors.last() else :seller }

pub fn Errand.has_favor(self, trader: Trader) -> Bool { not @favors.has(trader) }

pub fn Errand.is_change(self) -> Bool { @favors.has(:customer) }

pub fn Errand.is_home(self) -> Bool { @is_change() and @carrier() == :seller }

// Returns who you're trying to reach.
pub fn Errand.destination(self) -> Trader {
  if @is_change() { :seller } else { :customer }
}

// Dusk's own turn is in time, and without a dusk, any turn is.
pub fn Errand.is_late(self, dusk: Turn?) -> Bool { dusk is some(turn) and @turn > turn }

pub fn Errand.wait_until(edit self, turn: Turn) {
  require turn >= @turn
  claim identical(self, Errand { ..old self, turn })

  @turn = turn
}

// Returns the first turn, from this one on, when the trader is alongside.
pub fn Errand.next_meeting(self, timetable: Timetable, trader: Trader) -> Turn {
  carrier = @carrier()
  if trader == carrier { fail Refusal.already_aboard(trader) }
  timetable.next_meeting(carrier, trader, @turn) else fail Refusal.not_coming(trader, carrier)
}

// Returns why a pass wouldn't work wherever the boats were, so that waiting can't help.
pub fn Errand.lasting_refusal(self, receiver: Trader) -> Refusal? {
  if receiver == @carrier() { return :already_aboard(receiver) }
  if not @has_favor(receiver) { return :no_favor_left(receiver) }
  none
}

// Returns why a pass wouldn't work on this turn, or none if it would.
pub fn Errand.refusal(self, timetable: Timetable, receiver: Trader) -> Refusal? {
  if @lasting_refusal(receiver) is some(reason) { return reason }
  if not timetable.are_side_by_side(@carrier(), receiver, @turn) { return :not_alongside(receiver) }
  none
}

// Hands you to the receiver, which takes the turn.
pub fn Errand.pass(edit self, timetable: Timetable, receiver: Trader) {
  spec from = timetable.position(old @carrier(), old @turn)
  spec to = timetable.position(receiver, old @turn)
  claim succeeds == (from.is_beside(to) and not (old @favors).has(receiver))
  claim if succeeds {
    @carrier() == receiver and @favors == old @favors + [receiver] and @turn == old @turn + 1
  }

  claim if fails { identical(self, old self) }
  claim if succeeds { @is_change() == (old @is_change() or receiver == :customer) }
  claim if succeeds { @is_home() == (old @is_change() and receiver == :seller) }

  // Nothing on the way home changes what you're worth.
  claim if old @is_change() { identical(@loaf, old @loaf) }

  if @refusal(timetable, receiver) is some(reason) { fail reason }
  if not @is_change() { @loaf.ride_with(receiver) }
  @favors.push(receiver)
  @turn += 1
}
