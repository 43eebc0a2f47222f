// One sitting of the game. It takes a line from the player, and returns the lines to print.
// None of the wording is here. narrator.stet tells the story, reports.stet gives the facts to plan
// by, refusals.stet turns a line down, and help.stet says how to play.
import unicode/wrapping
import ./chains
import ./commands { says_start, says_trace, says_undo }
import ./errand { Errand, price_follows_favors }
import ./help
import ./map { Palette }
import ./narrator
import ./planner
import ./puzzle { Puzzle }
import ./refusals
import ./reports
import ./routes { Turn }
import ./timetable { Meeting }
import ./traders { Trader }
import ./ways { Handoff, ends_by, is_way_home }

part game_proofs

const text_width = 78.0

pub type Game {
  pub readonly puzzle: Puzzle,
  palette: Palette,
  pub readonly errand: Errand = Errand.new(),
  before_passes: List<Errand> = [],
  wait_count: Int = 0,
  has_quit: Bool = false,
}
  // There's one state to go back to for each real pass, and it has the favors from before that
  // pass.
  claim @before_passes.size == @errand.favors.size
  claim every index, before in @before_passes { before.favors == @errand.favors[..index] }

  // Nothing that the player does changes a route, or moves dusk.
  claim every method { identical(@puzzle, old @puzzle) }

pub fn Game.new(take puzzle: Puzzle, palette: Palette) -> Game { Game { puzzle, palette } }

pub fn Game.is_over(self) -> Bool { @has_quit or @errand.is_home() }

pub fn Game.opening(self) -> List<Text> {
  @scene(narrator.opening(@puzzle.dusk)) + [help.first_steps]
}

pub fn Game.respond(edit self, line: Str) -> List<Text> {
  // Only a whole word begins again. Short of that, `undo` takes back one pass at most, and no other
  // line loses a turn or anything that could be undone.
  claim if not says_start(line) {
    if says_undo(line) {
      @before_passes.size >= (old @before_passes).size - 1
    } else {
      @errand.turn >= old @errand.turn and (old @before_passes).is_prefix_of(@before_passes)
    }
  }

  // A line that isn't understood costs nothing.
  claim if commands.parse failed _ { identical(self, old self) }

  // Nor does any other refusal, since only a reply that shows a new scene can change the errand.
  claim Game.scene called or identical(self, Game { ..old self, has_quit: @has_quit })

  // Tracing a chain changes nothing.
  claim if says_trace(line) { identical(self, old self) }

  command = commands.parse(line) catch mistake {
    return paragraph(refusals.not_understood(mistake))
  }

  match command {
    :pass(boat) => @pass(boat)
    :wait(some(boat)) => @wait_for(boat)
    :wait(none) => @wait_until(@errand.turn + 1)
    :next => @wait_for_anybody()
    :boats => reports.boats(@puzzle.timetable, @errand)
    :route(boat) => @route(boat else @errand.carrier())
    :trace(chain) => @trace_chain(chain)
    :map => @scene(help.map_key())
    :undo => @go_back_to(@before_passes.last() else Errand.new())
    :start => @go_back_to(Errand.new())
    :clue => paragraph(@clue())
    :help => help.command_list() + paragraph(help.notes)
    :quit => {
      @has_quit = true
      paragraph(narrator.farewell())
    }
  }
}

fn paragraph(text: Str) -> List<Text> {
  wrapping.at_spaces(text, text_width, word => F64(word.char_count()))
}

// Shows the map, what has just happened, and what can happen next.
fn Game.scene(self, narration: Str) -> List<Text> {
  // The player is never told that they're stranded while there's still a way home.
  claim before narrator.stranding(_) {
    every way: List<Handoff> { not is_way_home(@puzzle.timetable, @errand, way) }
  }

  // Nor that they can't be home by dusk while they still can.
  claim before narrator.too_late() { not @can_be_home_in_time() }

  var lines: List<Text> = [""]
  lines.append(map.draw(@puzzle.timetable, @errand, @palette))
  lines.append(paragraph(reports.status(@errand, @puzzle.dusk)))
  lines.append(paragraph(narration))
  if @errand.is_home() {
    return lines + paragraph(narrator.ending(@errand, @puzzle.best.end, @puzzle.dusk))
  }

  lines.append(reports.prospects(@puzzle.timetable, @errand))
  if @warning() is some(warning) { lines.append(paragraph("{warning} {help.ways_back}")) }
  lines
}

// A player who's stranded is told only that, even if they're late too.
fn Game.warning(self) -> Text? {
  if planner.is_stranded(@puzzle.timetable, @errand) { return narrator.stranding(@errand) }
  dusk = try @puzzle.dusk
  if planner.misses_dusk(@puzzle.timetable, @errand, dusk) { narrator.too_late() } else { none }
}

fn Game.route(self, trader: Trader) -> List<Text> {
  timetable = @puzzle.timetable
  var lines: List<Text> = [""]
  lines.append(map.draw(timetable, @errand, @palette, route_of: trader))
  lines.append(paragraph(reports.itinerary(timetable, trader, @errand.turn)))
  lines + reports.encounters(timetable, @errand, trader)
}

fn Game.trace_chain(self, chain: [Trader]) -> List<Text> {
  ride = chains.follow_chain(@puzzle.timetable, @errand, chain)
  var lines = ride.after_passes.map(after => reports.traced_pass(after))
  end = ride.after_passes.last() else @errand
  if end.is_home() { lines.push(reports.homecoming(end, @puzzle.dusk)) }
  if ride.refusal is some(refusal) { lines.append(paragraph(refusals.not_possible(refusal))) }
  lines
}

// Returns the next meeting, from `start` on, with each boat that could take you.
fn Game.offers(self, start: Turn) -> List<Meeting> {
  claim every offer in result { offer.turn >= start and @can_take(offer.trader, offer.turn) }
  claim every trader: Trader, turn: Turn {
    if turn >= start and @can_take(trader, turn) {
      any offer in result { offer.trader == trader and offer.turn <= turn }
    }
  }

  claim result.all_distinct(offer => offer.trader)
  claim every offer in result { result[0].turn <= offer.turn }

  meetings = @puzzle.timetable.meetings(@errand.carrier(), start)
  meetings.filter(meeting => @errand.has_favor(meeting.trader))
}

spec fn Game.is_alongside(self, trader: Trader, turn: Turn) -> Bool {
  @puzzle.timetable.are_side_by_side(@errand.carrier(), trader, turn)
}

// The rule for a pass, as the spec gives it.
spec fn Game.can_take(self, trader: Trader, turn: Turn) -> Bool {
  @is_alongside(trader, turn) and not @errand.favors.has(trader)
}

// The trader can take you, and was either named, or is the only one who can.
spec fn Game.is_receiver(self, named: Trader?, trader: Trader) -> Bool {
  @can_take(trader, @errand.turn) and match named {
    some(name) => trader == name
    none => every other: Trader { other == trader or not @can_take(other, @errand.turn) }
  }
}

// This is the game after one pass to the trader, which can be undone.
spec fn Game.is_one_pass_after(self, before: Game, trader: Trader) -> Bool {
  @errand.favors == before.errand.favors + [trader]
    and @errand.turn == before.errand.turn + 1
    and identical(@before_passes, before.before_passes + [before.errand])
}

fn Game.pass(edit self, named: Trader?) -> List<Text> {
  claim every trader: Trader {
    if (old self).is_receiver(named, trader) { @is_one_pass_after(old self, trader) }
  }

  // A refused pass costs nothing.
  claim if every trader: Trader { not (old self).is_receiver(named, trader) } {
    identical(self, old self)
  }

  if named is some(receiver) { return @pass_to(receiver) }
  match @offers(@errand.turn).filter(offer => offer.turn == @errand.turn) {
    [] => paragraph(refusals.nobody_alongside)
    [only] => @pass_to(only.trader)
    else => paragraph(refusals.several_alongside)
  }
}

fn Game.pass_to(edit self, receiver: Trader) -> List<Text> {
  claim if (old self).can_take(receiver, old @errand.turn) {
    @is_one_pass_after(old self, receiver)
  } else {
    identical(self, old self)
  }

  before = @errand
  @errand.pass(@puzzle.timetable, receiver) catch refusal {
    return paragraph(refusals.not_possible(refusal))
  }

  @before_passes.push(before)
  @scene(@narrate_pass(before))
}

fn Game.narrate_pass(self, before: Errand) -> Text {
  story = narrator.handoff(before, @errand)
  if @errand.carrier() != :customer { return story }

  leaving = @before_passes.last_where(errand => errand.carrier() == :seller)
    else panic("the first pass is out of the seller's canoe")

  route = @puzzle.timetable.route(:seller)
  "{story} {narrator.seller_whereabouts(route.at(leaving.turn), route.at(@errand.turn))}"
}

// Nothing has changed in the errand but the turn, and there's the same to undo.
spec fn Game.has_only_waited_since(self, before: Game) -> Bool {
  @errand.favors == before.errand.favors
    and identical(@errand.loaf, before.errand.loaf)
    and identical(@before_passes, before.before_passes)
}

fn Game.wait_until(edit self, turn: Turn) -> List<Text> {
  claim @has_only_waited_since(old self) and @errand.turn == turn

  turns = turn - @errand.turn
  @errand.wait_until(turn)
  remark = narrator.waited(turns, @errand, @wait_count)
  @wait_count += 1
  @scene(remark)
}

fn Game.wait_for(edit self, trader: Trader) -> List<Text> {
  claim @has_only_waited_since(old self)

  // It stops at the first meeting, and costs nothing if there's none.
  claim every turn: Turn {
    if turn >= old @errand.turn and @is_alongside(trader, turn) {
      old @errand.turn <= @errand.turn <= turn and @is_alongside(trader, @errand.turn)
    }
  }

  claim identical(self, old self) or @is_alongside(trader, @errand.turn)

  turn = @errand.next_meeting(@puzzle.timetable, trader) catch refusal {
    return paragraph(refusals.not_possible(refusal))
  }

  if turn == @errand.turn { return paragraph(refusals.no_need_to_wait(trader)) }
  @wait_until(turn)
}

fn Game.wait_for_anybody(edit self) -> List<Text> {
  claim @has_only_waited_since(old self)

  // It doesn't wait past any chance of a pass, and stops at one.
  claim every trader: Trader, turn: Turn {
    if turn > old @errand.turn and (old self).can_take(trader, turn) {
      old @errand.turn < @errand.turn <= turn
    }
  }

  claim identical(self, old self) or any trader: Trader { @can_take(trader, @errand.turn) }

  offer = @offers(@errand.turn + 1).first() else return paragraph(refusals.nobody_coming)

  @wait_until(offer.turn)
}

fn Game.go_back_to(edit self, take errand: Errand) -> List<Text> {
  proved require errand.favors.is_prefix_of(@errand.favors)

  if errand == @errand { return paragraph(refusals.nothing_to_undo) }
  @before_passes.truncate(errand.favors.size)
  @errand = errand
  @scene(narrator.went_back())
}

fn Game.clue(self) -> Text {
  claim before narrator.too_late() { not @can_be_home_in_time() }

  if planner.best_way_home(@puzzle.timetable, @errand, @puzzle.dusk) is some(plan) {
    return reports.clue(plan, @errand.turn)
  }

  late_plan = planner.best_way_home(@puzzle.timetable, @errand)
    else return "{narrator.no_way_home()} {help.ways_back}"

  "{narrator.too_late()} {reports.clue(late_plan, @errand.turn)}"
}

spec fn Game.can_be_home_in_time(self) -> Bool {
  any way: List<Handoff> {
    is_way_home(@puzzle.timetable, @errand, way) and ends_by(@errand, way, @puzzle.dusk)
  }
}
