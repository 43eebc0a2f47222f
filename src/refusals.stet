// What the game says when it turns a line down.
import ./commands { Mistake }
import ./errand { Refusal }
import ./traders { Trader }

pub table not_understood(mistake: Mistake) -> Str {
  :unknown_verb => "Bread can't do that. `help` lists what it can."
  :unknown_boat => "There's no such boat. Name one by its letter, its trader or its cargo."
  :extra_words  => "That command goes on a line by itself."
  :stray_s      => "Type `start` in full to begin again, or `pass S` for Mama Senami."
  :bad_chain    => "Give the boats' letters in order, as in `trace B K P`."
}

pub fn not_possible(refusal: Refusal) -> Text {
  match refusal {
    :already_aboard(trader) => "You are with {trader.called} already."
    :no_favor_left(trader) => "{trader.called} has done you one favor already, and has work to do."
    :not_alongside(trader) =>
      "{trader.called} isn't alongside, and nobody here throws food or money."
    :not_coming(trader, carrier) =>
      "{trader.called} won't be coming alongside {carrier.called}. You'd go stale."
  }
}

pub fn no_need_to_wait(trader: Trader) -> Text { "{trader.called} is alongside now." }

pub const nobody_alongside: Str = "No boat with a favor is alongside. `next` waits for one."
pub const several_alongside: Str = "More than one boat could take you. Say which."
pub const nobody_coming: Str = "No boat with a favor is coming, however long you wait."
pub const nothing_to_undo: Str = "Nothing has happened to you yet."
