#!/usr/bin/env python3
"""Plays the built program through pipes, a line at a time, and wins many seeds by its clues."""
import os
import re
import signal
import subprocess

signal.alarm(300)  # A reply that's never flushed would otherwise hang the test.


def play(seed, options):
    game = subprocess.Popen(
        [os.environ["PROGRAM"], str(seed), "--plain", *options],
        stdin=subprocess.PIPE, stdout=subprocess.PIPE, encoding="utf-8", bufsize=1,
    )
    used = set()
    while "S" not in used:
        game.stdin.write("clue\n")
        clue = next(line for line in game.stdout if re.search(r"\) can take you|be home by", line))
        assert "be home by" not in clue, f"seed {seed}: {clue}"
        assert clue[0] not in used, f"seed {seed}: {clue}"
        used.add(clue[0])
        game.stdin.write(f"wait {clue[0]}\npass {clue[0]}\n")

    ending = " ".join(game.stdout.read().split())
    assert "Z" in used and "or brought it sooner" in ending, f"seed {seed}: {ending}"
    is_race = "--dusk" in options or "--dusk-at" in options
    assert ("more by dusk" in ending) == is_race, f"seed {seed}: {ending}"
    assert game.wait() == 0


for seed in [*range(100), -1, 2**63 - 1, -(2**63)]:
    play(seed, [])
    play(seed, ["--dusk"])
    play(seed, ["--dusk-at", "999"])
