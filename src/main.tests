// These tests run the real main on a simulated machine.
import server/scenarios { CommandResult, run_command }

fn with_program(scene: fn()) { scenarios.run(main, autostart: false, scene) }

fn printed_seed(played: CommandResult) -> Text {
  played.stdout.lines()[0].trim_prefix("BREAD OUT, CHANGE BACK (seed ").trim_suffix(")")
}

fn refusal(reason: Str) -> CommandResult {
  CommandResult { exit_code: 2, stderr: "bread: --dusk-at {reason} (see --help)\n" }
}

// Every draw gives the same seed.
type LoadedDice { seed: Int }

LoadedDice is Random {
  fn below(self, _n: Int) -> Int { @seed }
  fn bytes(self, _n: Int) -> List<u8> { panic("only seeds are drawn") }
}

fn unseeded_race(dusk: ChosenDusk) -> Options {
  Options { seed: none, plain: true, dusk: false, dusk_at: dusk }
}

test "a round trip ends the program, whatever is typed after it" with scenarios {
  best = puzzle.deal(1).best
  moves = best.handoffs.map(each => "wait {each.receiver.letter}\npass {each.receiver.letter}\n")
  with_program(() => {
    played = run_command("1 --plain", input: moves.join(""))
    expect played.exit_code == 0 and played.stderr == ""
    expect played.stdout.contains("You are home: ₦{best.end.loaf.price().with_commas()}")
    expect run_command("1 --plain", input: moves.join("") + "help\n") == played
  })
}

test "the map is in color unless it's asked not to be" with scenarios {
  with_program(() => {
    expect run_command("1").stdout.contains("\u{1b}[30;45m@")
    expect not run_command("1 --plain").stdout.contains("\u{1b}")
  })
}

test "a random seed is printed, and plays the same map again" with scenarios {
  with_program(() => {
    first = run_command("")
    expect run_command(printed_seed(first)) == first
  })
}

test "a bad seed is refused, and a line that isn't text isn't fatal" with scenarios {
  with_program(() => {
    expect run_command("rye").exit_code == 2
    played = run_command("1", input: [0xff, '\n', 'q'])
    expect played.exit_code == 0 and played.stdout.contains("Bread can't do that.")
    expect played.stdout.ends_with("no visible difference.\n")
  })
}

test "--dusk makes a race of the same map, and --help says so" with scenarios {
  with_program(() => {
    race = run_command(each("1 --plain --dusk", "--dusk --plain 1")).stdout.lines()
    plain = run_command("1 --plain").stdout.lines()
    expect race[..17] == plain[..17] and not plain.join(" ").contains("dusk")
    expect race[17] == "Turn 0 (dusk 142) | Loaf, ₦1,500 | With S Mama Senami (bread)"
    expect race[21] == "no arms. Mama Senami counts her takings at dusk, on turn 142."

    help = run_command("--help").stdout
    expect help.contains("--dusk") and help.contains("`trace B K P`")
  })
}

test "a number after --dusk is the seed" with scenarios {
  with_program(() => {
    printed = run_command("--plain --dusk 178", input: "clue\n").stdout
    expect printed.contains("(seed 178)") and printed.contains("Turn 0 (dusk 133) | ")
    expect printed.ends_with("That way, ₦1,000 gets home on turn\n121.\n")
  })
}

test "--dusk-at sets dusk on the same map, in any order, and wins over --dusk" with scenarios {
  with_program(() => {
    arguments = each(
      "1 --plain --dusk-at 178",
      "--dusk-at 178 1 --plain",
      "1 --plain --dusk --dusk-at 178",
      "--plain --dusk-at 178 --dusk 1",
    )

    race = run_command(arguments).stdout.lines()
    expect race[..17] == run_command("1 --plain").stdout.lines()[..17]
    expect race[17] == "Turn 0 (dusk 178) | Loaf, ₦1,500 | With S Mama Senami (bread)"
    expect race[21] == "no arms. Mama Senami counts her takings at dusk, on turn 178."
    expect run_command("--help").stdout.contains("--dusk-at TURN")
  })
}

test "choosing the turn that --dusk would pick gives the same game" with scenarios {
  moves = "BKPGFZCDATS".char_list().map(letter => "clue\nwait {letter}\npass {letter}\n").join("")
  with_program(() => {
    chosen = run_command("1 --dusk-at 142", input: moves)
    expect chosen.stdout.contains("You are home")
      and chosen == run_command("1 --dusk", input: moves)
  })
}

test "the earliest and the latest dusk can both be chosen" with scenarios {
  with_program(() => {
    dusk = each(130, 999)
    expect run_command("1 --dusk-at {dusk}").stdout.contains("Turn 0 (dusk {dusk}) | ")
  })
}

test "a dusk that's missing or can't be used is a bad argument" with scenarios {
  with_program(() => {
    expect run_command("1 --plain --dusk-at") == refusal("needs a value after it: TURN")
    for value in ["soon", "1.5"] {
      expect run_command("1 --plain --dusk-at {value}") == refusal("has to be an integer")
    }

    for value in [-1, 0, 1000] {
      expect run_command("1 --plain --dusk-at {value}") == refusal("must be 1 to 999")
    }
  })
}

test "a dusk that nobody could be home by is a bad argument" with scenarios {
  with_program(() => {
    dusk = each(1, 129)
    expect run_command("1 --dusk --dusk-at {dusk}")
      == refusal("{dusk} is too early: on seed 1, no trip gets home before turn 130")
  })
}

test "with no seed, a dusk before turn 110 is a bad argument" with scenarios {
  with_program(() => {
    dusk = each(1, 105, 109)
    expect run_command("{each("--plain", "--dusk")} --dusk-at {dusk}")
      == refusal("{dusk} is too early: the earliest without a seed is 110")
  })
}

test "with a seed, dusk can be before turn 110" with scenarios {
  with_program(() => {
    played = run_command("118291 --plain --dusk-at 105", input: "clue\n")
    expect played.exit_code == 0 and played.stdout.ends_with("₦1,050 gets home on\nturn 105.\n")
  })
}

test "--dusk-at needs no seed, and the one that's printed plays the same race" with scenarios {
  with_program(() => {
    first = run_command("--dusk-at 140")
    expect first.stdout.contains("Turn 0 (dusk 140) | ")
    expect run_command("{printed_seed(first)} --dusk-at 140") == first
  })
}

test "a random race passes over maps that can't be finished by dusk"
    with Random = LoadedDice { seed: each(3, 7, 999_999) } {
  // Seed 7's quickest round trip gets home on turn 114. The last seed is followed by the first.
  (seed, race) = choose_puzzle(unseeded_race(120))
  expect seed == 7 and race.dusk == 120 and race.timetable == puzzle.deal(7).timetable
}

test "with no seed, dusk on turn 110 starts a game however unlucky the draws are"
    with Random = LoadedDice { seed: 73 } {
  expect puzzle.deal(73).soonest_home() > 110
  (seed, race) = choose_puzzle(unseeded_race(110))
  expect race.dusk == 110 and race.timetable == puzzle.deal(seed).timetable
}

test "with no seed, dusk on turn 109 is refused however lucky the draw would be"
    with Random = LoadedDice { seed: 118291 } {
  expect puzzle.deal(118291).soonest_home() == 105
  expect choose_puzzle(unseeded_race(109)) fails _
}
