#!/usr/bin/env python3
"""Checks the survey against the real kernel and the real env, on random systems.

Each system's scripts are really started. Then each ranked repair is really made, to see which
scripts come back, and so is each script's list of needs. Every chain is compared, line by line,
with the one that chains.py works out.

Usage: kernel.py [number of systems]
"""
import collections, errno, functools, random, re, subprocess, sys
import chains
from host import ENV, TRUE
from reports import Report
from systems import FOLDER, LIVE, build_live, build_stage, link, program, script

LOADER = re.search(rb"/lib[^\0]*/ld-[^\0]*", TRUE).group()
BASE = {"/true": program(TRUE), "/env": program(ENV)}
SPOTS = ["/s/1", "/s/2", "/s/3", "/s/4", "/a/py", "/b/py", "/a/sh", "/b/sh"]

ERRORS = {
    errno.EACCES: ["Missing execute bit", "Not a file"],
    errno.ENOENT: ["Missing file", "Broken link", "Missing loader", "Carriage return"],
    errno.ENOTDIR: ["File in place of a folder"],
    errno.ELOOP: ["Circular links", "Too many links", "Circular wrappers", "Too many wrappers"],
    errno.ENOEXEC: ["Something before the #!", "No #! line", "Empty #! line", "#! line too long",
                    "Not a program"],
}


def random_name(rng):
    spot = rng.choice(SPOTS + ["/true"] * 3)
    return rng.choice(["~" + spot] * 6 + [spot[1:], "~/s/.." + spot, "~" + spot + "/", "~/to_a/py"])


def random_line(rng):
    name, command = random_name(rng), rng.choice(["py", "sh"])
    ending = rng.choice(["\n"] * 5 + ["\r\n"])
    return rng.choice(["#!" + name + ending] * 8 + ["#!~/env " + command + ending] * 6 + [
        "#! \t" + name + " -x y \n",
        "#!~/env " + command + " -u" + ending,
        "#!~/env -S '" + command + "' -u" + ending,
        "#!~/env -S PATH=~/b " + command + ending,
        "#!~/env " + name + ending,
        "#!~/env\n",
        "\ufeff#!" + name + ending,
        "#!\n",
        "",
    ])


def random_system(rng):
    system = {"/to_a": link("a")}
    for spot in SPOTS:
        mode = rng.choice([0o755] * 5 + [0o644])
        entry = rng.choice([script(random_line(rng) + "exit 7\n", mode)] * 9 + [
            program(TRUE, mode),
            program(TRUE, mode),
            program(TRUE.replace(LOADER, b"ld".ljust(len(LOADER), b"\0")), mode),
            link("~" + rng.choice(SPOTS)),
            link(".." + rng.choice(SPOTS)),
            link("gone"),
            FOLDER,
            None,
        ])
        if entry:
            system[spot] = entry
    return system


def system_at_the_limits():
    lines = {"/s/depth0": "#!true\n", "/s/40": "#!link39\n", "/s/41": "#!link40\n",
             "/s/unended": "#!env ./true ", "/s/zero": "#!true\0junk\n", "/s/no_folder": "#!gone/bin/./sh\n"}
    lines.update({"/s/depth%d" % n: "#!s/depth%d\n" % (n - 1) for n in range(1, 7)})
    for slashes in range(246, 252):
        for index, ending in enumerate(["", "\n", " -x\n"]):
            lines["/s/long%d_%d" % (slashes, index)] = "#!." + "/" * slashes + "true" + ending
    system = {path: script(line) for path, line in lines.items()}
    system.update({"/link%d" % n: link("link%d" % (n - 1) if n else "true") for n in range(41)})
    return system


def go_live(system):
    # `true` never reads its script, so `-S absent` stands in for a shell that trips over the line
    # endings. shell.py tries a real one.
    tripped = {path: entry._replace(contents=re.sub(r"-S .*\r\n", "-S absent\n", entry.contents))
               for path, entry in system.items() if entry.kind == "script"}
    build_live({**system, **tripped})


def after_repair(system, words):
    path = re.search(r"/\S*", words).group()
    if words.startswith("put "):
        return {**system, path: program(open(LOADER, "rb").read() if path == "/ld" else TRUE)}
    entry = system[path]
    if words.startswith("make "):
        return {**system, path: entry._replace(mode=0o755)}
    edit = {
        "convert": lambda text: text.replace("\r\n", "\n"),
        "remove": lambda text: text.removeprefix("\ufeff"),
        "add": lambda text: text.replace("env ", "env -S ", 1),
        "give": lambda text: "#!~/true\n",
    }[words.split()[0]]
    return {**system, path: entry._replace(contents=edit(entry.contents))}


def survey(system):
    """Returns the report, and its findings for the scripts."""
    build_stage(system)
    report = Report("--path", "/a:/b")
    assert report.run.returncode in (0, 1, 3) and not report.run.stderr, report
    scripts = {path: finding for path, finding in report.findings.items() if finding.chain}
    assert all(path in "\n".join(finding.chain) for path, finding in scripts.items()), report
    staged = [path for path, (kind, text, mode) in system.items()
              if kind == "script" and ("#!" in text or mode == 0o755)]
    assert sorted(scripts) == sorted(staged), report
    return report, scripts


def start(path, should_start):
    """Returns "started", "failed" or execve's error. A circle through env never ends by itself."""
    try:
        run = subprocess.run([LIVE + path], cwd=LIVE, env={"PATH": f"{LIVE}/a:{LIVE}/b"},
                             stdin=subprocess.DEVNULL, capture_output=True, timeout=30 if should_start else 0.05)
        return "started" if run.returncode == 0 else "failed"
    except subprocess.TimeoutExpired:
        return "failed"
    except OSError as error:
        return error.errno


def shown_lines(chain):
    """Leaves out the words that follow the name of what's blamed."""
    return [re.sub(r"^((?:FAILS:|UNKNOWN:|env moves on, since) \S+) .*", r"\1", line) for line in chain]


def check(label, drawn, tally):
    system = {**BASE, **drawn}
    report, scripts = survey(system)
    for path, (heading, chain, _) in scripts.items():
        expected = chains.expected(system, path, "/a:/b")
        assert (heading, shown_lines(chain)) == expected, f"{label}: {path} should be {expected}\n{report}"

    known = {path: finding for path, finding in scripts.items() if finding.heading != "Can't tell"}
    go_live(system)
    for path, (heading, _, _) in known.items():
        outcome = start(path, heading == "Will start")
        assert (outcome == "started") == (heading == "Will start"), f"{label}: {path} {outcome}\n{report}"
        assert outcome not in ERRORS or heading in ERRORS[outcome], f"{label}: {path} {outcome}\n{report}"
        tally[heading] += 1

    for repair in report.repairs:
        go_live(after_repair(system, repair.words))
        for path, (heading, _, _) in known.items():
            should_start = repair.should_start(path, heading == "Will start")
            outcome = start(path, should_start)
            assert (outcome == "started") == should_start, f"{label}: {repair.words}: {path} {outcome}\n{report}"
        tally[repair.words.split()[0]] += 1

    for path, (_, _, needs) in known.items():
        if len(needs) > 1:
            go_live(functools.reduce(after_repair, needs, system))
            assert start(path, True) == "started", f"{label}: {path} needs more\n{report}"
            tally["several needs"] += 1


tally = collections.Counter()
check("the limits", system_at_the_limits(), tally)
for seed in range(int(sys.argv[1]) if len(sys.argv) > 1 else 60):
    check(f"seed {seed}", random_system(random.Random(seed)), tally)
print(dict(tally))
for kind in ["Will start", "Broken link", "Circular wrappers", "make", "convert", "remove", "add", "put", "give",
             "several needs"]:
    assert tally[kind] > 0, f"no system had the case {kind}"
