// These tests run the real main on a simulated machine.
import server/scenarios { run_command }

fn with_program(scene: fn()) { scenarios.run(main, autostart: false, scene) }

test "a round trip ends the program, whatever is typed after it" with scenarios {
  best = puzzle.deal(1).best
  moves = best.handoffs.map(each => "wait {each.receiver.letter}\npass {each.receiver.letter}\n")
  with_program(() => {
    played = run_command("1 --plain", input: moves.join(""))
    expect played.exit_code == 0 and played.stderr == ""
    expect played.stdout.contains("You are home: ₦{best.end.loaf.price().with_commas()}")
    expect run_command("1 --plain", input: moves.join("") + "help\n") == played
  })
}

test "the map is in color unless it's asked not to be" with scenarios {
  with_program(() => {
    expect run_command("1").stdout.contains("\u{1b}[30;45m@")
    expect not run_command("1 --plain").stdout.contains("\u{1b}")
  })
}

test "a random seed is printed, and plays the same map again" with scenarios {
  with_program(() => {
    first = run_command("")
    seed = first.stdout.lines()[0].trim_prefix("BREAD OUT, CHANGE BACK (seed ").trim_suffix(")")
    expect run_command(seed) == first
  })
}

test "a bad seed is refused, and a line that isn't text isn't fatal" with scenarios {
  with_program(() => {
    expect run_command("rye").exit_code == 2
    played = run_command("1", input: [0xff, '\n', 'q'])
    expect played.exit_code == 0 and played.stdout.contains("Bread can't do that.")
    expect played.stdout.ends_with("no visible difference.\n")
  })
}

test "--dusk makes a race of the same map, and --help says so" with scenarios {
  with_program(() => {
    race = run_command(each("1 --plain --dusk", "--dusk --plain 1")).stdout.lines()
    plain = run_command("1 --plain").stdout.lines()
    expect race[..17] == plain[..17] and not plain.join(" ").contains("dusk")
    expect race[17] == "Turn 0 (dusk 142) | Loaf, ₦1,500 | With S Mama Senami (bread)"
    expect race[21] == "no arms. Mama Senami counts her takings at dusk, on turn 142."

    help = run_command("--help").stdout
    expect help.contains("--dusk") and help.contains("`trace B K P`")
  })
}
