// Reads the player's lines from standard input, and prints the game's.
import cli
import io
import ./game { Game }
import ./puzzle { Puzzle }

// Cross Makoko as a loaf of bread, and come back as the change. In the game, `trace B K P` shows
// what a chain of boats would do, and `help` lists the other commands.
data Options {
  seed: Int?,            // which map to play (a random one if it's left out)
  plain: Bool,           // print without color
  dusk: Bool,            // race to be home by dusk, 12 turns after the quickest round trip
  dusk_at: ChosenDusk?,  // race with dusk on this turn, if a trip can be home by then
}

Options is cli.Cli { seed as "SEED", dusk_at as "--dusk-at TURN" }

type ChosenDusk = Int where 1 <= it <= 999

// A random seed is short, so that it's easy to play again or to pass on.
const random_seeds = 1_000_000

// About one map in 60 can be finished by this turn, and a test shows that there's one.
const earliest_random_dusk = 110

// Returns the puzzle that the options ask for, with its seed.
fn choose_puzzle(options: Options) -> (Int, Puzzle) {
  // Luck never decides whether a game starts. With no seed, there's one plain limit. The 110 is
  // written out on purpose, so that a slip in `earliest_random_dusk` can't change the claim too.
  claim if options.seed is none { fails == (options.dusk_at is some(turn) and turn < 110) }
  claim if options.seed is not none { Random.below never called }

  // Going by that limit takes no search.
  claim if options.seed is none and fails { puzzle.deal never called }

  if options.seed is none and options.dusk_at is some(turn) and turn < earliest_random_dusk {
    fail too_early(turn, "the earliest without a seed is {earliest_random_dusk}")
  }

  seed = options.seed else Random.below(random_seeds)
  match options.dusk_at {
    none if options.dusk => (seed, puzzle.deal(seed).with_dusk())
    none => (seed, puzzle.deal(seed))
    some(dusk) if options.seed is none => first_race_from(seed, dusk)
    some(dusk) => (seed, race_on(seed, dusk))
  }
}

fn too_early(dusk: ChosenDusk, reason: LogLine) -> cli.Error {
  cli.invalid("bread", "--dusk-at {dusk} is too early: {reason}")
}

// Fails if this seed's map can't be finished by dusk.
fn race_on(seed: Int, dusk: ChosenDusk) -> Puzzle {
  dealt = puzzle.deal(seed)
  dealt.with_dusk_at(dusk) else fail too_early(
    dusk,
    "on seed {seed}, no trip gets home before turn {dealt.soonest_home()}",
  )
}

// Counts on from a seed until a map can be finished by this dusk. Unlike drawing again and again,
// that's sure to reach one.
fn first_race_from(first: Int, dusk: ChosenDusk) -> (Int, Puzzle) {
  for step in 0..random_seeds {
    seed = (first + step) % random_seeds
    if puzzle.deal(seed).with_dusk_at(dusk) is some(race) { return (seed, race) }
  }

  panic("some map can be finished by the earliest dusk")
}

fn print(lines: [Text]) {
  for line in lines { Console.print(line) }
}

fn main() -> u8 {
  options = cli.read<Options>("bread") catch e { return cli.report(e) }
  (seed, dealt) = choose_puzzle(options) catch e { return cli.report(e) }
  is_plain = options.plain or Env.get("NO_COLOR") is some(value) and not value.is_empty()
  var game = Game(dealt, if is_plain { :plain } else { :colored }), input = io.stdin()

  Console.print("BREAD OUT, CHANGE BACK (seed {seed})")
  print(game.opening())
  while not game.is_over() {
    line = input.read_line() catch e { return io.report(2, "bread: {e}") }
    print(game.respond((line else break).utf8_lossy()))
  }

  0
}
