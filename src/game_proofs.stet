// Rules about several commands in a row. A claim can't run commands itself, so a function runs
// them, and is proved to return true. The game never calls it.
part of game

// `wait F` and `pass F` do just what a trace of F shows. A longer chain is this step over again, as
// `follow_chain` claims.
pub fn ride_matches_trace(take game: Game, trader: Trader) -> Bool {
  claim result

  if game.errand.is_home() { return true }
  before = game.errand
  ride = chains.follow_chain(game.puzzle.timetable, before, [trader])
  _ = game.wait_for(trader)
  _ = game.pass(trader)
  ridden = game.errand
  traced = ride.after_passes.first() else return ridden.favors == before.favors
  proof price_follows_favors(ridden)
  ridden.favors == traced.favors
    and ridden.turn == traced.turn
    and ridden.loaf.price() == traced.loaf.price()
}
