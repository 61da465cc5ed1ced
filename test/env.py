#!/usr/bin/env python3
"""Checks how the survey reads env's words against the real env, on random lines.

Each command is a copy of echo, so a script has started just if its own path is printed last.
"""
import collections, itertools, random, subprocess
from host import ECHO, ENV
from reports import Report
from systems import LIVE, build_live, build_stage, program, script

PROGRAMS = {"/env": program(ENV), "/old/behind-mac": script("#!/bin/sh" + "\rls" * 99),
            **{path: program(ECHO) for path in ["/a/in-a", "/b/in-b", "/a/two words", "/a/behind-mac"]}}

OPTIONS = ["-i", "-", "--", "-- -", "-v", "-u X", "-u PATH", "--unset PATH", "-u A=B", "-u ''", "--ignore-environment",
           "-S", "-vS", "-S'-i'", "X=1", "'X=a b'", "PATH=~/b", "PATH=", "PATH=~/old:~/a", "~/env", "#", "''"]
COMMANDS = ["in-a", "in-b", "~/b/in-b", "b/in-b", "'two words'", "two words", "in'-'\"a\"", "'in-a", "in-a#",
            "behind-mac", "gone"]


def random_line(rng):
    words = rng.choices(OPTIONS, k=rng.randrange(4)) + [rng.choice(COMMANDS)] + rng.choice([[], [], ["x"], ["#x"]])
    split = rng.choice(["-S "] * 5 + ["-S", "-vS ", "--split-string=", ""])
    return "#!~/env " + split + rng.choice([" ", " ", "\t", "  "]).join(words) + "\n"


def first_option_lines():
    """Every cluster of up to three of env's short options, and every start of its long name for -S."""
    clusters = ["-" + "".join(letters) for size in (1, 2, 3) for letters in itertools.product("iv0uS", repeat=size)]
    starts = ["--split-string"[:size] + end for size in range(2, 15) for end in ("=", "")]
    return [f"#!~/env {option} ~/b/in-b x\n" for option in clusters + starts]


def starts(path, should_start):
    """With no command, env starts the script again for ever."""
    try:
        run = subprocess.run([LIVE + path], cwd=LIVE, env={"PATH": LIVE + "/a"}, stdin=subprocess.DEVNULL,
                             capture_output=True, text=True, timeout=30 if should_start else 0.1)
        return run.returncode == 0 and run.stdout.endswith(LIVE + path + "\n")
    except subprocess.TimeoutExpired:
        return False


rng = random.Random(1)
lines = ["#!~/env -S PATH=~/old:~/a behind-mac\n"] + [random_line(rng) for _ in range(1000)] + first_option_lines()
# The live copy's lines are longer, and have to fit in what Linux reads too.
scripts = {f"/s/{n}": line for n, line in enumerate(lines) if len(line.replace("~", LIVE)) <= 256}
system = {**PROGRAMS, **{path: script(line) for path, line in scripts.items()}}
build_stage(system)
build_live(system)
report = Report("/s", "--path", "/a")
assert report.run.returncode == 1 and not report.run.stderr, report

tally, wrong = collections.Counter(), []
for path, (heading, _, _) in report.findings.items():
    tally[heading] += 1
    if heading != "Can't tell" and starts(path, heading == "Will start") != (heading == "Will start"):
        wrong.append(f"{heading}: {scripts[path]!r}")
print(dict(tally))
assert not wrong, "\n".join(wrong)
assert sum(tally.values()) == len(scripts) and tally["Will start"] >= 100 and tally["Can't tell"] <= len(scripts) / 5
