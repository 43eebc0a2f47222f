// Reads the player's lines from standard input, and prints the game's.
import cli
import io
import ./game { Game }
import ./puzzle

// Cross Makoko as a loaf of bread, and come back as the change. In the game, `trace B K P` shows
// what a chain of boats would do, and `help` lists the other commands.
data Options {
  seed: Int?,   // which map to play (a random one if it's left out)
  plain: Bool,  // print without color
  dusk: Bool,   // race to be home by dusk, 12 turns after the quickest round trip
}

Options is cli.Cli { seed as "SEED" }

// A random seed is short, so that it's easy to play again or to pass on.
const random_seeds = 1_000_000

fn print(lines: [Text]) {
  for line in lines { Console.print(line) }
}

fn main() -> u8 {
  options = cli.read<Options>("bread") catch e { return cli.report(e) }
  seed = options.seed else Random.below(random_seeds)
  is_plain = options.plain or Env.get("NO_COLOR") is some(value) and not value.is_empty()
  dealt = if options.dusk { puzzle.deal(seed).with_dusk() } else { puzzle.deal(seed) }
  var game = Game(dealt, if is_plain { :plain } else { :colored }), input = io.stdin()

  Console.print("BREAD OUT, CHANGE BACK (seed {seed})")
  print(game.opening())
  while not game.is_over() {
    line = input.read_line() catch e { return io.report(2, "bread: {e}") }
    print(game.respond((line else break).utf8_lossy()))
  }

  0
}
