// A player who sees only what the game prints. They read every route on turn 0, keep their own
// record of the errand, and check each reply against what those routes and the rules predict. They
// use the errand and the planner, which are proved, and none of the code that writes the replies.
// The tests that use them are in player_games.tests and player_close_calls.tests.
import random
import ./errand { Errand }
import ./game { Game }
import ./planner
import ./player_screen {
  drawn_at, from_now, letter, listed_turns, name, printed_timetable, printed_trail,
}
import ./puzzle
import ./routes { Square, Turn, round_turns }
import ./timetable { Timetable }
import ./traders { Trader }

pub data Player {
  game: Game,
  timetable: Timetable,
  dusk: Turn?,
  errand: Errand = Errand.new(),
  before_passes: List<Errand> = [],
  // For each pass that still stands, where a map had last shown them in the seller's canoe.
  left_seller_at: List<Square> = [],
  // How they begin a pass, which should make no difference to it.
  pass_words: Text = "pass",
}

// A chosen dusk leaves the quickest round trip this many turns to spare.
pub type Race = no_dusk | usual_dusk | chosen_dusk(turns_to_spare: Turn)

// The routes are read before any race is set up, so a race that changed them would be caught.
pub fn Player.new(seed: Int, race: Race = :no_dusk) -> Player {
  dealt = puzzle.deal(seed)
  timetable = printed_timetable(Game(dealt, :plain))
  quickest = planner.quickest_way_home(timetable, Errand.new()) else panic("there's a round trip")
  match race {
    :no_dusk => Player { game: Game(dealt, :plain), timetable, dusk: none }
    :usual_dusk => Player {
      game: Game(dealt.with_dusk(), :plain),
      timetable,
      dusk: quickest.end.turn + 12,
    }
    :chosen_dusk(turns_to_spare) => {
      dusk = quickest.end.turn + turns_to_spare
      chosen = dealt.with_dusk_at(dusk) else panic("the quickest trip is in time")
      Player { game: Game(chosen, :plain), timetable, dusk }
    }
  }
}

// What the player works out for themselves.

// Returns a phrase such as "3 turns after dusk", or none if this turn is in time.
fn Player.lateness(self) -> Text? {
  match @errand.turn - (try @dusk) {
    1 => "1 turn after dusk"
    turns if turns > 1 => "{turns} turns after dusk"
    else => none
  }
}

fn Player.by_dusk(self) -> Text {
  if @dusk is none { "" } else { " by dusk" }
}

fn Player.are_alongside(self, one: Trader, other: Trader, turn: Turn) -> Bool {
  @timetable.position(one, turn).distance(@timetable.position(other, turn)) == 1
}

// Returns the first turn when each other boat is alongside this one, soonest first.
fn Player.first_meetings(self, trader: Trader, start: Turn) -> Map<Trader, Turn> {
  var found = Map<Trader, Turn>()
  for turn in start..start + 3 * round_turns {
    for other in Trader.all {
      if not found.has(other) and @are_alongside(trader, other, turn) { found[other] = turn }
    }
  }

  found
}

// Returns the boats with a favor that are going to come alongside, soonest first.
pub fn Player.offers(self, start: Turn) -> List<(Trader, Turn)> {
  @first_meetings(@errand.carrier(), start)
    .map((trader, turn) => (trader, turn))
    .filter(((trader, _)) => not @errand.favors.has(trader))
}

// Returns the next boat on the best way home, or else any boat that's coming.
pub fn Player.likely_boat(self) -> Trader? {
  planner.best_way_home(@timetable, @errand)?.handoffs.first()?.receiver
    else @offers(@errand.turn).first().map(((trader, _)) => trader)
}

fn Player.look_for_seller(edit self) -> Square { drawn_at(@game.respond("map"), :seller, @errand) }

fn Player.where_seller_was_left(self) -> Square {
  @left_seller_at.last() else panic("the first pass leaves her")
}

pub fn Player.has_seller_moved(edit self) -> Bool { @look_for_seller() != @where_seller_was_left() }

// Checks of a scene, and of a reply that should change nothing.

fn Player.check_scene(self, reply: [Text]) {
  errand = @errand
  for trader in Trader.all {
    expect drawn_at(reply, trader, errand) == @timetable.position(trader, errand.turn)
  }

  text = reply[16..].join(" ")
  deadline = if @dusk is some(dusk) { " (dusk {dusk})" } else { "" }
  expect text.starts_with(
    "Turn {errand.turn}{deadline} | {if errand.is_change() { "Change," } else { "Loaf," }}"
  )
  expect text.contains(" ₦{errand.loaf.price().with_commas()} | With {name(errand.carrier())} ")
  expect text.contains("You are home:") == errand.is_home()
  is_stranded = planner.is_stranded(@timetable, errand)
  is_warned = not is_stranded
    and not errand.is_home()
    and @dusk is some(dusk)
    and planner.misses_dusk(@timetable, errand, dusk)
  expect text.contains("`undo` takes back") == (is_stranded or is_warned)
  expect text.contains("can't be home by dusk") == is_warned
  if is_warned {
    expect planner.best_way_home(@timetable, errand, @dusk) is none
  }

  if errand.is_home() { @check_ending(text) } else { @check_prospects(reply[16..]) }
}

fn Player.check_prospects(self, lines: [Text]) {
  expected = @first_meetings(@errand.carrier(), @errand.turn).map((trader, turn) => {
    note = if @errand.favors.has(trader) {
      ", but has no favor left"
    } else if trader == :seller and not @errand.is_change() {
      ", but save her for the change"
    } else if turn == @errand.turn {
      ": `pass {trader.letter}`"
    } else {
      ""
    }

    "  {name(trader)} is alongside {from_now(turn - @errand.turn)}{note}"
  })

  expect lines.filter(line => line.starts_with("  ")) == expected
}

fn Player.check_ending(self, text: Str) {
  best = (planner.best_way_home(@timetable, Errand.new(), @dusk) else panic("one's in time")).end
  price = @errand.loaf.price()
  expect text.contains(
    "You are home: ₦{price.with_commas()}, in {@errand.turn} turns, on the strength of {@errand.favors.size} favors."
  )

  if @lateness() is some(late) {
    expect text.contains("favors. That is {late}. The takings have been counted without you.")
    expect not text.contains("could have")
    return
  }

  is_richest = price == best.loaf.price()
  expect not text.contains("after dusk")
  expect text.contains("could have brought more{@by_dusk()}, ") == is_richest
  expect text.contains("could have brought ₦{best.loaf.price().with_commas()}.") == not is_richest
  expect text.contains("done it in {best.turn} turns") == (is_richest and @errand.turn > best.turn)
  expect text.contains("or brought it sooner") == (is_richest and @errand.turn == best.turn)
}

// Types a line that should be turned down with these words, and cost nothing.
pub fn Player.is_told(edit self, line: Str, words: Str) {
  before = @game
  expect @game.respond(line).join(" ").contains(words)
  expect @game == before
}

// Moves. Each types a line, and checks the reply.

pub fn Player.pass(edit self, line: Str, receiver: Trader) {
  if receiver == @errand.carrier() { return @is_told(line, "with {receiver.called} already") }
  if @errand.favors.has(receiver) { return @is_told(line, "{receiver.called} has done you one") }
  if not @are_alongside(@errand.carrier(), receiver, @errand.turn) {
    return @is_told(line, "{receiver.called} isn't alongside")
  }

  @left_seller_at.push(
    if @errand.carrier() == :seller { @look_for_seller() } else { @where_seller_was_left() }
  )

  @before_passes.push(@errand)
  @errand.pass(@timetable, receiver)
  reply = @game.respond(line)
  @check_scene(reply)
  text = reply.join(" ")
  expect text.contains("is not where you left her")
    == (receiver == :customer and @has_seller_moved())
  expect text.contains("all the way around since you left her")
    == (receiver == :customer and not @has_seller_moved())
}

pub fn Player.pass_to_whoever(edit self) {
  match @offers(@errand.turn).filter(((_, turn)) => turn == @errand.turn) {
    [] => @is_told(@pass_words, "No boat with a favor is alongside.")
    [(only, _)] => @pass(@pass_words, only)
    else => @is_told(@pass_words, "More than one boat could take you.")
  }
}

pub fn Player.wait_until(edit self, line: Str, turn: Turn) {
  turns = turn - @errand.turn
  @errand.wait_until(turn)
  reply = @game.respond(line)
  @check_scene(reply)
  expect reply.any(printed => printed.starts_with("{turns} turns go by.")) == (turns > 1)
}

pub fn Player.wait_for(edit self, trader: Trader) {
  line = "wait {trader.letter}"
  if trader == @errand.carrier() { return @is_told(line, "with {trader.called} already") }
  match @first_meetings(@errand.carrier(), @errand.turn).get(trader) {
    none => @is_told(line, "{trader.called} won't be coming alongside")
    some(turn) if turn == @errand.turn => @is_told(line, "{trader.called} is alongside now.")
    some(turn) => @wait_until(line, turn)
  }
}

fn Player.wait_for_anybody(edit self) {
  match @offers(@errand.turn + 1) {
    [] => @is_told("next", "No boat with a favor is coming")
    [(_, turn), ..] => @wait_until("next", turn)
  }
}

pub fn Player.board(edit self, trader: Trader) {
  @wait_for(trader)
  @pass("{@pass_words} {trader.letter}", trader)
}

pub fn Player.go_back(edit self, line: Str, errand: Errand) {
  if errand == @errand { return @is_told(line, "Nothing has happened to you yet.") }
  @errand = errand
  @left_seller_at.truncate(errand.favors.size)
  @check_scene(@game.respond(line))
}

pub fn Player.undo(edit self) { @go_back("undo", @before_passes.pop() else Errand.new()) }

pub fn Player.follow_clue(edit self) {
  timely = planner.best_way_home(@timetable, @errand, @dusk)
  is_late = timely is none
  found = timely else planner.best_way_home(@timetable, @errand)
  expect @game.respond("clue")[0].starts_with("You can't be home by dusk. ")
    == (is_late and found is not none)

  plan = found else return @is_told("clue", "There's no way home from here.")
  next = plan.handoffs[0]
  @is_told(
    "clue",
    "{name(next.receiver)} can take you {from_now(next.turn - @errand.turn)}. That way, ₦{plan.end.loaf.price().with_commas()} gets home on turn {plan.end.turn}.",
  )

  @board(next.receiver)
}

// Checks of the commands that only look.

pub fn Player.check_route(edit self, line: Str, trader: Trader) {
  @is_told(line, name(trader))
  reply = @game.respond(line)
  now = @errand.turn
  trail = printed_trail(reply, trader, @errand)
  expect trail == List.filled_by(trail.size, index => @timetable.position(trader, now + index))

  // The map marks this boat's route, and no other.
  plain = @game.respond("map")
  for y in 0..15 {
    for x in 0..36 {
      square = Square { x: i16(x), y: i16(y) }
      is_marked = reply[1 + y][2 * x..2 * x + 2] != plain[1 + y][2 * x..2 * x + 2]
      has_boat = Trader.all.any(boat => @timetable.position(boat, now) == square)
      expect is_marked == (trail.has(square) and not has_boat)
    }
  }

  lines = reply.filter(printed => printed.starts_with("  Meets "))
  others = @first_meetings(trader, now).keys()
  expect lines.size == others.size
  for index, other in others {
    list = lines[index].trim_prefix("  Meets {letter(other, @errand)} {other.called} on turn ")

    // It has every meeting that begins in the next two rounds, right to its end.
    var end = now + 47
    while @are_alongside(trader, other, end) { end += 1 }
    expect listed_turns(list) == List
      .filled_by(end - now, later => now + later)
      .filter(turn => @are_alongside(trader, other, turn))
  }
}

fn Player.check_boats(edit self) {
  @is_told("boats", "West to east.")
  reply = @game.respond("boats")
  for trader in Trader.all {
    row = reply.first_where(line => line.contains("{trader.called} ("))
      else panic("a boat is missing")
    here = if trader == @errand.carrier() { "@" } else { " " }
    expect row.starts_with("{here} {letter(trader, @errand)} {trader.called} ({trader.trade}) ")

    for_ever = @first_meetings(trader, 10 * round_turns)
    met = @first_meetings(trader, @errand.turn)
      .map((other, _) => "{letter(other, @errand)}{if for_ever.has(other) { "" } else { "*" }}")
    expect row.trim_end().ends_with("  {met.join(" ")}") or met.is_empty()
  }
}

// Traces a chain, and checks the reply by riding it in a copy of the game. `choose` gives each boat
// from where that ride has got to.
pub fn Player.check_trace(edit self, size: Int, choose: fn(Player) -> Trader) {
  var rider = copy self, line = "trace", expected = List<Text>(), has_stopped = false
  for _ in 0..size {
    trader = choose(rider)
    line.add(" {trader.letter}")
    if has_stopped { continue }

    before = rider.errand
    rider.board(trader)
    has_stopped = rider.errand.favors == before.favors or rider.errand.is_home()
    if rider.errand.favors == before.favors {
      verb = if before.favors.has(trader) or trader == before.carrier() { "pass" } else { "wait" }
      expected.append(rider.game.respond("{verb} {trader.letter}"))
    } else {
      price = rider.errand.loaf.price().with_commas()
      expected.push("  {name(trader)} has you on turn {rider.errand.turn}, at ₦{price}")
      time = if rider.lateness() is some(late) { " {late}" } else { @by_dusk() }
      if rider.errand.is_home() { expected.push("That gets you home{time}.") }
    }
  }

  game = @game
  expect @game.respond(line) == expected
  expect @game == game
}

// Random play.

const ways_to_say_pass: List<Text> = [
  "pass", "pass the bread", "p loaf", "pass the change", "P me.",
]

// Plays until they're home, with a mix of good moves, bad moves and mistakes.
pub fn Player.wander(edit self, seed: Int, steps: Int) {
  var rng = random.new(seed)
  @check_scene(@game.opening())
  for _ in 0..steps {
    anybody = Trader.all[rng.below(Trader.all.size)]
    @pass_words = ways_to_say_pass[rng.below(ways_to_say_pass.size)]
    match rng.below(21) {
      0..=5 => @follow_clue()
      6 | 7 => if rng.choice(@offers(@errand.turn)) is some((trader, _)) { @board(trader) }
      8 => @pass("{@pass_words} {anybody.letter}", anybody)
      9 => @pass_to_whoever()
      10 => @wait_until("", @errand.turn + 1)
      11 => @wait_for(anybody)
      12 => @wait_for_anybody()
      13 | 14 => @undo()
      15 => @check_route("route {anybody.letter}", anybody)
      16 => @check_route("route", @errand.carrier())
      17 => @check_boats()
      18 => @check_scene(@game.respond("map"))
      19 => @check_trace(rng.between(1, 14), rider => {
        stray = Trader.all[rng.below(Trader.all.size)]
        if rng.below(8) == 0 { stray } else { rider.likely_boat() else stray }
      })
      else => if rng.below(4) == 0 {
        @before_passes.clear()
        @go_back("start", Errand.new())
      } else {
        @is_told("s", "Type `start` in full to begin again, or `pass S` for Mama Senami.")
      }
    }

    expect @game.is_over() == @errand.is_home()
    if @game.is_over() { return }
  }
}
