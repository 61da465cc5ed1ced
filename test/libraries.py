#!/usr/bin/env python3
"""Checks the survey against the real loader, on random systems of libraries that gcc has linked.

Each name is staged at most once, in a folder that the loader is told to search, so the survey's rule
should be exact. The paths in a script or a program are relative, so one copy serves both for the
survey and for really starting the scripts. Each ranked repair is really made, and so is each
script's list of needs.

Usage: libraries.py [number of systems]
"""
import collections, functools, os, random, subprocess, sys
from host import ENV
from reports import Report
from systems import build_stage, library, link, program, put, script, text

NAMES = ["liba.so", "libb.so.1", "libd.so", "opt/libp.so"]
FOLDERS = ["usr/lib", "opt/deep/down"]
SCRIPTS = {"/s/first": "#!a/py", "/s/second": "#!b/py -u", "/s/wrapped": "#!s/second", "/s/searched": "#!env py"}
BASE = {"/env": program(ENV), **{path: script(line + "\n") for path, line in SCRIPTS.items()}}


@functools.cache
def linked(kind, needs=()):
    inputs = [name if "/" in name else "-l:" + name for name in needs]
    subprocess.run(["gcc", *kind.split(), "-o", "out", "main.c", "-L.", "-Wl,--no-as-needed", *inputs],
                   cwd="build", check=True)
    return open("build/out", "rb").read()


def random_system(rng):
    def needs():
        return tuple(sorted(rng.sample(NAMES, rng.choice([0, 1, 1, 2]))))

    system = {path: program(linked(rng.choice(["-pie -fPIE", "-no-pie"]), needs())) for path in ["/a/py", "/b/py"]}
    for index, name in enumerate(NAMES):
        path = name if "/" in name else rng.choice(FOLDERS) + "/" + name
        sound = linked("-shared", needs())
        contents = rng.choice([sound] * 10 + [None] * 3 + [
            b"INPUT(libc.so.6)\n", sound[:18] + b"\x08\0" + sound[20:], sound[:2000],
            linked("-pie -fPIE"), linked("-no-pie")])
        if rng.random() < 0.3:
            system["/" + path] = link("../" * path.count("/") + f"store/{index}")
            path = f"store/{index}"
        if contents:
            system["/" + path] = library(contents)
    return {**BASE, **system}


def starting():
    settings = {"PATH": "a:b", "LD_LIBRARY_PATH": ":".join(["added"] + FOLDERS)}
    return {path for path in SCRIPTS
            if subprocess.run([path[1:]], cwd="stage", env=settings, capture_output=True, timeout=30).returncode == 0}


def starting_after(system, repairs):
    build_stage(system)
    for words in repairs:
        name = words.removeprefix("add the library ")
        put(os.path.realpath("stage/" + (name if "/" in name else "added/" + name)), library(linked("-shared")))
    return starting()


def check(label, system, tally):
    build_stage(system)
    report = Report("/s", "--path", "/a:/b")
    started = starting()
    headings = {path: finding.heading for path, finding in report.findings.items()}
    assert headings == {path: "Will start" if path in started else "Missing library"
                        for path in SCRIPTS}, f"{label}: {started} start\n{report}"
    tally.update(headings.values())

    for words, revived, _ in report.repairs:
        assert starting_after(system, [words]) == started | revived, f"{label}: {words}\n{report}"
        tally["by path" if "/" in words else "by name"] += 1

    needs = {path: finding.needs for path, finding in report.findings.items() if finding.needs}
    assert len(needs) == len(SCRIPTS) - len(started), f"{label}\n{report}"
    for path, repairs in needs.items():
        assert path in starting_after(system, repairs), f"{label}: {path} needs more\n{report}"
        tally["several needs"] += len(repairs) > 1


put("build/main.c", text("int main(void) { return 0; }\n"))
for name in NAMES:
    put("build/" + name, library(linked("-shared")))

tally = collections.Counter()
for seed in range(int(sys.argv[1]) if len(sys.argv) > 1 else 80):
    check(f"seed {seed}", random_system(random.Random(seed)), tally)
print(dict(tally))
for kind in ["Will start", "Missing library", "by name", "by path", "several needs"]:
    assert tally[kind] > 0, f"no system had the case {kind}"
