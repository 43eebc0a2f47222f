#!/usr/bin/env python3
"""Plays the example in README.md through the built program, and checks that it runs as shown."""
import pathlib
import re
import subprocess

MAP = r"\n(?:.{72}\n){15}"

readme = (pathlib.Path(__file__).parent.parent / "README.md").read_text(encoding="utf-8")
example = "".join(re.findall(r"^```text\n(.*?)^```$", readme, re.MULTILINE | re.DOTALL))
sittings = re.split(r"^\$ ", example, flags=re.MULTILINE)[1:]
assert sittings, "README.md has no example"

for sitting in sittings:
    command, *lines = sitting.splitlines(keepends=True)
    typed = "".join(line[2:] for line in lines if line.startswith("> "))
    shown = [line for line in lines if not line.startswith("> ")]
    printed = subprocess.run(
        command.replace("tmp/main", '"$PROGRAM"'),
        shell=True, input=typed, stdout=subprocess.PIPE, encoding="utf-8", check=True, timeout=60,
    ).stdout
    pattern = "".join(MAP if line == "...\n" else re.escape(line) for line in shown)
    assert re.fullmatch(pattern, printed), f"{command}printed this instead:\n{printed}"
