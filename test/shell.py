#!/usr/bin/env python3
"""Checks the survey against a real shell, which reads its script, as `true` and `echo` don't.

Every script's body is sound, so one that's said to start has to run to its end, and one that's
doomed mustn't. Each is tried by itself, and as a wrapper on env's search path.
"""
import collections, itertools, subprocess
from host import BASH, ENV, SH
from reports import Report
from systems import LIVE, build_live, build_stage, program, script

PROGRAMS = {"/env": program(ENV), "/bin/sh": program(SH), "/bin/dash": program(SH), "/bin/bash": program(BASH)}

LINES = ["#!~/bin/sh", "#!~/bin/sh -e", "#!~/env sh", "#!~/env sh -e", "#!~/env ~/bin/sh", "#!~/env -S sh",
         "#!~/env -S sh -e", "#!~/env -vS X=1 sh -e", "#!~/env --split-string=sh -e", "#!~/env -S ~/env sh",
         "#!~/env -S sh # a remark", "#!~/env -S bash -euo pipefail"]
LINES += [f"#!~/bin/{shell} {first}{rest}" for shell in ("sh", "dash", "bash") for first in ("-eu", "+e", "-")
          for rest in ("", " ", " -u", "\t-u ", " # a remark")]
LINES += ["#!~/bin/bash -euo pipefail", "#!~/bin/bash --norc -e", "#!~/bin/sh # a remark"]
# Linux can't use these. Whether env then turns to /bin/sh depends on the kiosk's C library.
UNUSABLE = ["", "#!", "#! \t", "\n#!~/bin/sh", " #!~/bin/sh", "\ufeff#!~/bin/sh", "#!" + "/" * 260 + "~/bin/sh"]
ENDINGS = ["\n", "\r\n", "\r"]


def runs(path):
    try:
        run = subprocess.run([LIVE + path], cwd=LIVE, env={"PATH": LIVE + "/bin"}, stdin=subprocess.DEVNULL,
                             capture_output=True, timeout=30)
        return (run.returncode, run.stdout) == (0, b"ran\n")
    except OSError:
        return False


scripts, doubtful = {}, set()
for n, (line, ending) in enumerate(itertools.product(LINES + UNUSABLE, ENDINGS)):
    scripts[f"/bin/w{n}"] = f"{line}\n\necho ran\n".replace("\n", ending)
    scripts[f"/s/w{n}"] = f"#!~/env w{n}\n"
    if line in UNUSABLE:
        doubtful.add(f"/s/w{n}")
system = {**PROGRAMS, **{path: script(contents) for path, contents in scripts.items()}}
build_stage(system)
build_live(system)
report = Report("--path", "/bin")
assert report.run.returncode == 1 and not report.run.stderr, report

tally, wrong = collections.Counter(), []
for path, (heading, _, _) in report.findings.items():
    tally[heading] += 1
    is_right = path in doubtful if heading == "Can't tell" else runs(path) == (heading == "Will start")
    if not is_right:
        wrong.append(f"{heading}: {path}, by {scripts[path.replace('/s/', '/bin/')]!r}")
print(dict(tally))
assert not wrong, f"{len(wrong)} are wrong:\n" + "\n".join(wrong)
assert sum(tally.values()) == len(scripts)
