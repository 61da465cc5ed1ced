#!/usr/bin/env python3
"""Checks the survey against a real shell, which reads its script, as `true` and `echo` don't.

Every script's body is sound, so one that's said to start has to run to its end, and one that's
doomed mustn't. Each is tried by itself, and as a wrapper on env's search path. As in kernel.py, @
stands for the root of the copy that's surveyed, or of the one that's started.
"""
import collections, itertools, os, re, shutil, subprocess
from host import RUNTIME

LIVE = os.path.abspath("live")
SH, BASH, ENV = (open(shutil.which(name), "rb").read() for name in ("sh", "bash", "env"))
PROGRAMS = {"/env": ENV, "/bin/sh": SH, "/bin/dash": SH, "/bin/bash": BASH, **RUNTIME}

LINES = ["#!@/bin/sh", "#!@/bin/sh -e", "#!@/env sh", "#!@/env sh -e", "#!@/env @/bin/sh", "#!@/env -S sh",
         "#!@/env -S sh -e", "#!@/env -vS X=1 sh -e", "#!@/env --split-string=sh -e", "#!@/env -S @/env sh",
         "#!@/env -S sh # a remark", "#!@/env -S bash -euo pipefail"]
LINES += [f"#!@/bin/{shell} {first}{rest}" for shell in ("sh", "dash", "bash") for first in ("-eu", "+e", "-")
          for rest in ("", " ", " -u", "\t-u ", " # a remark")]
LINES += ["#!@/bin/bash -euo pipefail", "#!@/bin/bash --norc -e", "#!@/bin/sh # a remark"]
# Linux can't use these. Whether env then turns to /bin/sh depends on the kiosk's C library.
UNUSABLE = ["", "#!", "#! \t", "\n#!@/bin/sh", " #!@/bin/sh", "\ufeff#!@/bin/sh", "#!" + "/" * 260 + "@/bin/sh"]
ENDINGS = ["\n", "\r\n", "\r"]


def build(top, root, scripts):
    texts = {path: text.replace("@", root).encode() for path, text in scripts.items()}
    for path, contents in {**PROGRAMS, **texts}.items():
        os.makedirs(os.path.dirname(top + path), exist_ok=True)
        with open(top + path, "wb") as file:
            file.write(contents)
        os.chmod(top + path, 0o755)


def runs(script):
    try:
        run = subprocess.run([LIVE + script], cwd=LIVE, env={"PATH": LIVE + "/bin"}, stdin=subprocess.DEVNULL,
                             capture_output=True, timeout=30)
        return (run.returncode, run.stdout) == (0, b"ran\n")
    except OSError:
        return False


scripts, doubtful = {}, set()
for n, (line, ending) in enumerate(itertools.product(LINES + UNUSABLE, ENDINGS)):
    scripts[f"/bin/w{n}"] = f"{line}\n\necho ran\n".replace("\n", ending)
    scripts[f"/s/w{n}"] = f"#!@/env w{n}\n"
    if line in UNUSABLE:
        doubtful.add(f"/s/w{n}")
build("stage", "", scripts)
build(LIVE, LIVE, scripts)
run = subprocess.run([os.environ["PROGRAM"], "stage", "--all", "--path", "/bin"], capture_output=True, text=True)
assert run.returncode == 1 and not run.stderr, run

tally, wrong = collections.Counter(), []
for heading, body in re.findall(r"^== (.*) \([\d,]+\) ==\n((?:.+\n)+)", run.stdout, re.M):
    for script in re.findall(r"^/.*", body, re.M):
        tally[heading] += 1
        is_right = script in doubtful if heading == "Can't tell" else runs(script) == (heading == "Will start")
        if not is_right:
            wrong.append(f"{heading}: {script}, by {scripts[script.replace('/s/', '/bin/')]!r}")
print(dict(tally))
assert not wrong, f"{len(wrong)} are wrong:\n" + "\n".join(wrong)
assert sum(tally.values()) == len(scripts)
