#!/usr/bin/env python3
"""Checks the survey against the real kernel and the real env, on random systems.

Each system is built twice. The copy in stage/ is surveyed. The copy in live/ has its own location
in front of every absolute path, and its scripts are really started. Then each ranked repair is
really made, to see which scripts come back, and so is each script's list of needs. Every chain is
compared, line by line, with the one that chains.py works out.

Usage: kernel.py [number of systems]
"""
import collections, errno, functools, os, random, re, shutil, subprocess, sys
import chains
from host import RUNTIME

PROGRAM = os.environ["PROGRAM"]
LIVE = os.path.abspath("live").encode()
TRUE, ENV = (open(shutil.which(name), "rb").read() for name in ("true", "env"))
LOADER = re.search(rb"/lib[^\0]*/ld-[^\0]*", TRUE).group()
BASE = {b"/true": ("program", TRUE, 0o755), b"/env": ("program", ENV, 0o755)}
SPOTS = [b"/s/1", b"/s/2", b"/s/3", b"/s/4", b"/a/py", b"/b/py", b"/a/sh", b"/b/sh"]

ERRORS = {
    errno.EACCES: ["Missing execute bit", "Not a file"],
    errno.ENOENT: ["Missing file", "Broken link", "Missing loader", "Carriage return"],
    errno.ENOTDIR: ["File in place of a folder"],
    errno.ELOOP: ["Circular links", "Too many links", "Circular wrappers", "Too many wrappers"],
    errno.ENOEXEC: ["Something before the #!", "No #! line", "Empty #! line", "#! line too long",
                    "Not a program"],
}


# A system maps each path to (kind, bytes, mode). In a link or a script, @ stands for the root.
def random_name(rng):
    spot = rng.choice(SPOTS + [b"/true"] * 3)
    return rng.choice([b"@" + spot] * 6 + [spot[1:], b"@/s/.." + spot, b"@" + spot + b"/", b"@/to_a/py"])


def random_line(rng):
    name, command = random_name(rng), rng.choice([b"py", b"sh"])
    ending = rng.choice([b"\n"] * 5 + [b"\r\n"])
    return rng.choice([b"#!" + name + ending] * 8 + [b"#!@/env " + command + ending] * 6 + [
        b"#! \t" + name + b" -x y \n",
        b"#!@/env " + command + b" -u" + ending,
        b"#!@/env -S '" + command + b"' -u" + ending,
        b"#!@/env -S PATH=@/b " + command + ending,
        b"#!@/env " + name + ending,
        b"#!@/env\n",
        b"\xef\xbb\xbf#!" + name + ending,
        b"#!\n",
        b"",
    ])


def random_system(rng):
    system = {b"/to_a": ("link", b"a", 0)}
    for spot in SPOTS:
        mode = rng.choice([0o755] * 5 + [0o644])
        entry = rng.choice([("script", random_line(rng) + b"exit 7\n", mode)] * 9 + [
            ("program", TRUE, mode),
            ("program", TRUE, mode),
            ("program", TRUE.replace(LOADER, b"ld".ljust(len(LOADER), b"\0")), mode),
            ("link", b"@" + rng.choice(SPOTS), 0),
            ("link", b".." + rng.choice(SPOTS), 0),
            ("link", b"gone", 0),
            ("folder", b"", 0),
            None,
        ])
        if entry:
            system[spot] = entry
    return system


def system_at_the_limits():
    lines = {b"/s/depth0": b"#!true\n", b"/s/40": b"#!link39\n", b"/s/41": b"#!link40\n",
             b"/s/unended": b"#!env ./true ", b"/s/zero": b"#!true\0junk\n", b"/s/no_folder": b"#!gone/bin/./sh\n"}
    lines.update({b"/s/depth%d" % n: b"#!s/depth%d\n" % (n - 1) for n in range(1, 7)})
    for slashes in range(246, 252):
        for index, ending in enumerate([b"", b"\n", b" -x\n"]):
            lines[b"/s/long%d_%d" % (slashes, index)] = b"#!." + b"/" * slashes + b"true" + ending
    system = {path: ("script", line, 0o755) for path, line in lines.items()}
    system.update({b"/link%d" % n: ("link", b"link%d" % (n - 1) if n else b"true", 0) for n in range(41)})
    return system


def put(top, root, path, entry):
    kind, contents, mode = entry
    contents = contents if kind == "program" else contents.replace(b"@", root)
    if root and kind == "script":
        # `true` never reads its script, so `-S absent` stands in for a shell that trips over the line
        # endings. shell.py tries a real one.
        contents = re.sub(rb"-S .*\r\n", b"-S absent\n", contents)
    os.makedirs(os.path.dirname(top + path), exist_ok=True)
    if kind == "folder":
        os.mkdir(top + path)
    elif kind == "link":
        os.symlink(contents, top + path)
    else:
        with open(top + path, "wb") as file:
            file.write(contents)
        os.chmod(top + path, mode)


def build(top, root, system):
    shutil.rmtree(top, ignore_errors=True)
    for path, entry in {**BASE, **system}.items():
        put(top, root, path, entry)


def after_repair(system, words):
    path = re.search(r"/\S*", words).group().encode()
    if words.startswith("put "):
        return {**system, path: ("program", open(LOADER, "rb").read() if path == b"/ld" else TRUE, 0o755)}
    kind, text, mode = system[path]
    return {**system, path: {
        "make": (kind, text, 0o755),
        "convert": (kind, text.replace(b"\r\n", b"\n"), mode),
        "remove": (kind, text.removeprefix(b"\xef\xbb\xbf"), mode),
        "add": (kind, text.replace(b"env ", b"env -S ", 1), mode),
        "give": (kind, b"#!@/true\n", mode),
    }[words.split()[0]]}


def survey(system):
    """Returns each script's heading and chain, and each repair's scripts."""
    build(b"stage", b"", {**system, **{path.encode(): ("program", file, 0o755) for path, file in RUNTIME.items()}})
    run = subprocess.run([PROGRAM, "stage", "--all", "--path", "/a:/b"], capture_output=True, text=True)
    assert run.returncode in (0, 1, 3) and not run.stderr, run
    scripts, repairs = {}, {}
    for section in run.stdout.split("\n== ")[1:]:
        heading, body = section.split(" ==\n")
        if heading.startswith("Repairs"):
            repairs = dict(re.findall(r"^ *\d+  (.*)\n((?: +[a-zA-Z].*\n)*)", body, re.M))
        for script, chain in re.findall(r"^(/.*)\n((?:    .*\n)+)", body, re.M):
            assert script not in scripts and script in chain, run.stdout
            scripts[script] = (heading.rsplit(" (")[0], chain)
    staged = [path.decode() for path, (kind, text, mode) in system.items()
              if kind == "script" and (b"#!" in text or mode == 0o755)]
    assert sorted(scripts) == sorted(staged), run.stdout
    return run.stdout, scripts, repairs


def start(script, should_start):
    """Returns "started", "failed" or execve's error. A circle through env never ends by itself."""
    try:
        run = subprocess.run([LIVE + script.encode()], cwd=LIVE, env={"PATH": LIVE + b"/a:" + LIVE + b"/b"},
                             stdin=subprocess.DEVNULL, capture_output=True, timeout=30 if should_start else 0.05)
        return "started" if run.returncode == 0 else "failed"
    except subprocess.TimeoutExpired:
        return "failed"
    except OSError as error:
        return error.errno


def shown_lines(chain):
    """Leaves out the needs, and the words that follow the name of what's blamed."""
    lines = [line[4:] for line in chain.splitlines() if not line.startswith("    NEEDS: ")]
    return [re.sub(r"^((?:FAILS:|UNKNOWN:|env moves on, since) \S+) .*", r"\1", line) for line in lines]


def check(label, system, tally):
    report, scripts, repairs = survey(system)
    for script, (heading, chain) in scripts.items():
        expected = chains.expected({**BASE, **system}, script, "/a:/b")
        assert (heading, shown_lines(chain)) == expected, f"{label}: {script} should be {expected}\n{report}"

    known = {script: found for script, found in scripts.items() if found[0] != "Can't tell"}
    build(LIVE, LIVE, system)
    for script, (heading, chain) in known.items():
        outcome = start(script, heading == "Will start")
        assert (outcome == "started") == (heading == "Will start"), f"{label}: {script} {outcome}\n{report}"
        assert outcome not in ERRORS or heading in ERRORS[outcome], f"{label}: {script} {outcome}\n{report}"
        tally[heading] += 1

    for words, effects in repairs.items():
        repaired = after_repair(system, words)
        build(LIVE, LIVE, repaired)
        for script, (heading, chain) in known.items():
            should_start = f"brings back {script}\n" in effects or (
                heading == "Will start" and f"BUT STOPS {script}\n" not in effects)
            outcome = start(script, should_start)
            assert (outcome == "started") == should_start, f"{label}: {words}: {script} {outcome}\n{report}"
        tally[words.split()[0]] += 1

    for script, (heading, chain) in known.items():
        for needs in re.findall(r"^    NEEDS: (.*; .*)", chain, re.M):
            build(LIVE, LIVE, functools.reduce(after_repair, needs.split("; "), system))
            assert start(script, True) == "started", f"{label}: {script} needs more\n{report}"
            tally["several needs"] += 1


tally = collections.Counter()
check("the limits", system_at_the_limits(), tally)
for seed in range(int(sys.argv[1]) if len(sys.argv) > 1 else 60):
    check(f"seed {seed}", random_system(random.Random(seed)), tally)
print(dict(tally))
for kind in ["Will start", "Broken link", "Circular wrappers", "make", "convert", "remove", "add", "put", "give",
             "several needs"]:
    assert tally[kind] > 0, f"no system had the case {kind}"
