#!/usr/bin/env python3
"""Checks the survey against the real loader, on random systems of libraries that gcc has linked.

Each name is staged at most once, in a folder that the loader is told to search, so the survey's rule
should be exact. The paths in a script or a program are relative, so one copy serves both for the
survey and for really starting the scripts. Each ranked repair is really made, and so is each
script's list of needs.

Usage: libraries.py [number of systems]
"""
import collections, functools, os, random, re, shutil, subprocess, sys
from host import RUNTIME

NAMES = ["liba.so", "libb.so.1", "libd.so", "opt/libp.so"]
FOLDERS = ["usr/lib", "opt/deep/down"]
SCRIPTS = {"s/first": "#!a/py", "s/second": "#!b/py -u", "s/wrapped": "#!s/second", "s/searched": "#!env py"}
ENV = open(shutil.which("env"), "rb").read()


def put(top, path, contents, mode=0o644):
    path = os.path.join(top, path)
    os.makedirs(os.path.dirname(path), exist_ok=True)
    if isinstance(contents, str):
        return os.symlink(contents, path)
    with open(path, "wb") as file:
        file.write(contents)
    os.chmod(path, mode)


@functools.cache
def linked(kind, needs=()):
    inputs = [name if "/" in name else "-l:" + name for name in needs]
    subprocess.run(["gcc", *kind.split(), "-o", "out", "main.c", "-L.", "-Wl,--no-as-needed", *inputs],
                   cwd="build", check=True)
    return open("build/out", "rb").read()


def random_system(rng):
    def needs():
        return tuple(sorted(rng.sample(NAMES, rng.choice([0, 1, 1, 2]))))

    system = {path: linked(rng.choice(["-pie -fPIE", "-no-pie"]), needs()) for path in ["a/py", "b/py"]}
    for index, name in enumerate(NAMES):
        path = name if "/" in name else rng.choice(FOLDERS) + "/" + name
        library = linked("-shared", needs())
        contents = rng.choice([library] * 10 + [None] * 3 + [
            b"INPUT(libc.so.6)\n", library[:18] + b"\x08\0" + library[20:], library[:2000],
            linked("-pie -fPIE"), linked("-no-pie")])
        if rng.random() < 0.3:
            system[path] = "../" * path.count("/") + f"store/{index}"
            path = f"store/{index}"
        if contents:
            system[path] = contents
    return system


def build(system):
    shutil.rmtree("stage", ignore_errors=True)
    for path, contents in {**RUNTIME, "env": ENV, **system}.items():
        put("stage", path.lstrip("/"), contents, 0o755 if path in [*RUNTIME, "env", "a/py", "b/py"] else 0o644)
    for path, line in SCRIPTS.items():
        put("stage", path, line.encode() + b"\n", 0o755)


def starting():
    settings = {"PATH": "a:b", "LD_LIBRARY_PATH": ":".join(["added"] + FOLDERS)}
    return {"/" + script for script in SCRIPTS
            if subprocess.run([script], cwd="stage", env=settings, capture_output=True, timeout=30).returncode == 0}


def starting_after(system, repairs):
    build(system)
    for words in repairs:
        name = words.removeprefix("add the library ")
        path = os.path.realpath("stage/" + (name if "/" in name else "added/" + name))
        put("", path, linked("-shared"))
    return starting()


def check(label, system, tally):
    build(system)
    run = subprocess.run([os.environ["PROGRAM"], "stage", "/s", "--all", "--path", "/a:/b"],
                         capture_output=True, text=True)
    started = starting()
    headings = {script: heading for heading, body in re.findall(r"^== (.*) \(\d+\) ==\n((?:.+\n)+)", run.stdout, re.M)
                for script in re.findall(r"^/.*", body, re.M)}
    assert headings == {"/" + script: "Will start" if "/" + script in started else "Missing library"
                        for script in SCRIPTS}, f"{label}: {started} start\n{run.stdout}{run.stderr}"
    tally.update(headings.values())

    for words, effects in re.findall(r"^ *\d+  (.*)\n((?: +[a-zA-Z].*\n)*)", run.stdout, re.M):
        revived = set(re.findall(r"brings back (.*)", effects))
        assert starting_after(system, [words]) == started | revived, f"{label}: {words}\n{run.stdout}"
        tally["by path" if "/" in words else "by name"] += 1

    needs = re.findall(r"^(/.*)\n(?:    .*\n)*?    NEEDS: (.*)", run.stdout, re.M)
    assert len(needs) == len(SCRIPTS) - len(started), f"{label}\n{run.stdout}"
    for script, repairs in needs:
        assert script in starting_after(system, repairs.split("; ")), f"{label}: {script} needs more\n{run.stdout}"
        tally["several needs"] += "; " in repairs


put("build", "main.c", b"int main(void) { return 0; }\n")
for name in NAMES:
    put("build", name, linked("-shared"))

tally = collections.Counter()
for seed in range(int(sys.argv[1]) if len(sys.argv) > 1 else 80):
    check(f"seed {seed}", random_system(random.Random(seed)), tally)
print(dict(tally))
for kind in ["Will start", "Missing library", "by name", "by path", "several needs"]:
    assert tally[kind] > 0, f"no system had the case {kind}"
