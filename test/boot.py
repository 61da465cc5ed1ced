#!/usr/bin/env python3
"""Checks --boot against a plain model of systemd's units, and the real kernel and env.

The model works from the settings that were drawn, and never reads a unit's text. Each service's
commands are really started, with its own PATH, and a real shell opens their scripts. Then each
ranked repair is really made, to see which come back.

Usage: boot.py [number of systems]
"""
import collections, os, random, re, subprocess, sys
from host import ENV, SH, TRUE
from reports import Report
from systems import LIVE, build_live, build_stage, link, program, script, text

FOLDERS = ["/etc/systemd/system", "/usr/local/lib/systemd/system", "/usr/lib/systemd/system"]
TARGETS = ["default.target", "more.target"]
SERVICES = ["a.service", "b.service", "c.service"]
PULLED = TARGETS + SERVICES + ["t@1.service", "t@2.service"]
NAMES = TARGETS + SERVICES + ["t@.service", "t@1.service"]
KEYS = ["ExecCondition", "ExecStartPre", "ExecStart", "ExecStartPost"]
ENVIRONMENT_FILES = {"/etc/one": "~/c", "/etc/two": "~/b:~/c"}
GIVEN = ["/opt/one", "/opt/two", "/opt/v2/one"]

# Units map each path to a list of settings, or to a link's target.


def random_files(rng):
    files = {"/env": program(ENV), "/true": program(TRUE)}
    files.update({path: text(f'A=1\nPATH="{value}"\n') for path, value in ENVIRONMENT_FILES.items()})
    for path in ["/a/py", "/b/py", "/c/py", "/a/show", "/b/show", "/app"]:
        lines = ["#!~/true\n", "#!~/gone\n", "#!~/true\r\n"] + ["#!~/env py\n"] * (0 if "py" in path else 3)
        if rng.random() < 0.7:
            entry = rng.choice([program(TRUE)] * 2 + [script(line) for line in lines])
            files[path] = entry._replace(mode=rng.choice([0o755] * 4 + [0o644]))
    for path in ["/a/sh", "/c/sh"]:
        if rng.random() < 0.9:
            files[path] = program(SH, rng.choice([0o755] * 8 + [0o644]))
    for path in GIVEN:
        if rng.random() < 0.75:
            files[path] = rng.choice([text("A=1\n")] * 4 + [link(target) for target in ("one", "v2/one", ".")])
    return files


def random_settings(rng, is_file):
    def command():
        words = ["~/app", "show -x", "~/true", "~/true", "~/env py", "~/env A=1 show", "~/env PATH=~/c ~/app"]
        words += [f"{start} ~{rng.choice(GIVEN)} ~/gone" for start in ("sh", "~/a/sh -u", "~/env A=1 sh", "~/true")]
        return rng.choice(["", "", "-", "+", "!!"]) + rng.choice(words)

    return [("ExecStart", command())] * is_file + [rng.choice([
        (rng.choice(["Wants", "Wants", "Requires"]), " ".join(rng.sample(PULLED, rng.randrange(4)))),
        (rng.choice(KEYS), rng.choice([command()] * 3 + [""])),
        ("Environment", rng.choice(["PATH=~/c", "A=1 PATH=~/b:~/a", "A=1", ""])),
        ("EnvironmentFile", rng.choice(["/etc/one", "-/etc/two", "-/etc/gone", ""])),
        ("EnvironmentFile", rng.choice(["", "", "-"]) + rng.choice(GIVEN + ["gone", "/dev/null"])),
    ]) for _ in range(rng.randrange(4))]


def random_units(rng):
    units = {FOLDERS[2] + "/default.target": [("Wants", " ".join(rng.sample(PULLED, 3)))]}
    for folder in FOLDERS:
        for name in NAMES:
            path = f"{folder}/{name}"
            others = [other for kind in (TARGETS, SERVICES) if name in kind for other in kind if other != name]
            links = ["/dev/null"] + [f"{FOLDERS[2]}/{other}" for other in others] * 2
            if path not in units and rng.random() < (0.8 if folder == FOLDERS[2] else 0.2):
                units[path] = rng.choice(links) if rng.random() < 0.25 else random_settings(rng, True)
            if rng.random() < 0.3:
                units[f"{path}.d/{rng.choice('12')}.conf"] = random_settings(rng, False)
            if rng.random() < 0.15:
                units[f"{path}.{rng.choice(['wants', 'requires'])}/{rng.choice(PULLED)}"] = "nowhere"
    return units


def unit_text(rng, settings):
    lines = []
    for key, value in settings:
        is_pull = key in ("Wants", "Requires")
        words = value.split()
        if not is_pull and key != "EnvironmentFile":
            words = [rng.choice(["%s", '"%s"', "'%s'"]) % word for word in words]
        lines += ["[Install]", "Wants=c.service", "[Unit]" if is_pull else "[Service]", "# ExecStart=/comment",
                  key + rng.choice(["=", " = "]) + rng.choice([" ", " \\\n  ", "\\\n; note\n"]).join(words)]
    marked = [at for at, line in enumerate(lines) if not line.startswith("#")]
    if marked and rng.random() < 0.3:
        at = rng.choice(marked)
        lines[at] = "\ufeff" + lines[at]
    return "\n".join(lines).replace("\n", rng.choice(["\n", "\r\n"]))


def with_template(name):
    return [name, "t@.service"] if "@" in name else [name]


def locate(units, name, passed=()):
    """Returns the unit's own name, and its settings or else "masked", "broken" or "absent"."""
    paths = [f"{folder}/{entry}" for entry in with_template(name) for folder in FOLDERS]
    entry = end = next((units[path] for path in paths if path in units), "absent")
    for _ in range(40):
        end = units.get(end, end) if isinstance(end, str) else end
    if entry == "absent" or isinstance(entry, list):
        return name, entry
    if entry == "/dev/null":
        return name, "masked"
    if name in passed or isinstance(end, str) and end != "/dev/null":
        return name, "broken"
    return locate(units, os.path.basename(entry), (*passed, name))


def in_folders(units, name, suffix):
    names = with_template(name) + [other for other in NAMES if other != name == locate(units, other)[0]]
    return [path for folder in FOLDERS for each in names for path in units
            if os.path.dirname(path) == f"{folder}/{each}.{suffix}"]


def in_force(settings, key):
    values = [value for each, value in settings if each == key]
    return values[len(values) - values[::-1].index(""):] if "" in values else values


def services_of(units):
    """Maps each service to its settings, or to none if it's missing."""
    pending, loaded, services = [("default.target", True)], set(), {}
    while pending:
        pulled, is_needed = pending.pop()
        name, settings = locate(units, pulled)
        if settings == "broken" or settings == "absent" and is_needed:
            services[name] = None
        if isinstance(settings, str) or name in loaded:
            continue
        loaded.add(name)
        drop_ins = {os.path.basename(path): units[path] for path in reversed(in_folders(units, name, "d"))}
        services[name] = settings = settings + sum((drop_ins[file] for file in sorted(drop_ins)), [])
        pending += [(word, key == "Requires") for key, value in settings if key in ("Wants", "Requires")
                    for word in value.split()]
        pending += [(os.path.basename(path), True) for suffix in ("wants", "requires")
                    for path in in_folders(units, name, suffix)]
    return {name: settings for name, settings in services.items() if name.endswith(".service")}


def command_starts(line, path):
    first, *arguments = line.lstrip("-+!").replace("~", LIVE).split()
    candidates = [first] if "/" in first else [f"{LIVE}/a/{first}", f"{LIVE}/b/{first}"]
    try:
        file = next(each for each in candidates if os.path.exists(each) and os.stat(each).st_mode & 0o111)
        return subprocess.run([file, *arguments], env={"PATH": path.replace("~", LIVE)},
                              capture_output=True, timeout=30).returncode == 0
    except (StopIteration, OSError):
        return False


def file_verdict(path):
    return "Will start" if os.path.isfile(path) else "Can't tell" if os.path.exists(path) else "Doomed"


def command_verdict(line, path):
    # Shells differ on a script that's a folder, so this only asks whether the shell starts.
    given = re.search(r"sh (-u )?~(\S+)", line)
    if given and file_verdict(LIVE + given[2]) == "Can't tell":
        return "Can't tell" if command_starts(line[:given.start()] + "sh -c :", path) else "Doomed"
    return "Will start" if command_starts(line, path) else "Doomed"


def verdict(settings):
    if settings is None:
        return "Missing unit"
    if not in_force(settings, "ExecStart"):
        return "Can't tell"
    paths = ["~/a:~/b"] + re.findall(r"PATH=(\S+)", " ".join(in_force(settings, "Environment")))
    paths += filter(None, (ENVIRONMENT_FILES.get(file.lstrip("-")) for file in in_force(settings, "EnvironmentFile")))
    lines = [line for key in KEYS for line in in_force(settings, key) if key == "ExecStart" or line[0] != "-"]
    verdicts = [command_verdict(line, paths[-1]) for line in lines]
    verdicts += [file_verdict(LIVE + file) for file in in_force(settings, "EnvironmentFile")
                 if file.startswith("/") and file != "/dev/null"]
    return min(verdicts, key=["Doomed", "Can't tell", "Will start"].index)


def after_repair(files, words):
    path = re.search(r"/\S*", words).group()
    if words.startswith("restore "):
        return {**files, path: text("")}
    if words.startswith("put "):
        return {**files, path: program(SH if path.endswith("/sh") else TRUE)}
    entry = files[path]
    if words.startswith("make "):
        return {**files, path: entry._replace(mode=0o755)}
    return {**files, path: entry._replace(contents=entry.contents.replace("\r", ""))}


def check(seed, tally):
    rng = random.Random(seed)
    files, units = random_files(rng), random_units(rng)
    build_stage({**files, **{path: link(unit) if isinstance(unit, str) else text(unit_text(rng, unit))
                             for path, unit in units.items()}})
    report = Report("--boot", "--path", "/a:/b")
    context = f"seed {seed}\n{report}"
    assert (report.run.returncode == 2) == isinstance(locate(units, "default.target")[1], str), context
    reported = {name: heading if heading in ("Will start", "Can't tell", "Missing unit") else "Doomed"
                for name, (heading, _, _) in report.findings.items() if name.endswith(".service")}

    services = services_of(units)
    build_live(files)
    expected = {name: verdict(settings) for name, settings in services.items()}
    assert reported == expected, f"expected {expected}, {context}"
    assert report.run.returncode != 0 or set(expected.values()) == {"Will start"}, context
    tally.update(expected.values())

    for repair in report.repairs:
        build_live(after_repair(files, repair.words))
        for name, settings in services.items():
            should_start = repair.should_start(name, expected[name] == "Will start")
            assert (verdict(settings) == "Will start") == should_start, f"{repair.words}: {name}, {context}"
        tally[repair.words.split()[0]] += 1


tally = collections.Counter()
for seed in range(int(sys.argv[1]) if len(sys.argv) > 1 else 150):
    check(seed, tally)
print(dict(tally))
for kind in ["Will start", "Doomed", "Can't tell", "Missing unit", "put", "make", "convert", "restore"]:
    assert tally[kind] > 0, f"no system had the case {kind}"
