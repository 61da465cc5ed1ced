#!/usr/bin/env python3
"""Surveys stages that are far larger or more tangled than a kiosk's, and checks the counts."""
import subprocess, time
from host import TRUE
from reports import run_survey
from systems import build_stage, library, link, program, put, script, text

BASE = {"/usr/bin/env": program(TRUE), "/usr/bin/sh": program(TRUE)}
UNITS = "/etc/systemd/system"


def expect(name, system, summary, best_repair, arguments=()):
    build_stage({**BASE, **system})
    began = time.monotonic()
    run = run_survey(*arguments)
    print(f"{name}: {time.monotonic() - began:.1f} s")
    lines = run.stdout.split("\n", 4)
    assert (run.returncode, lines[0], lines[3]) == (1, summary, best_repair), (lines[:4], run.stderr)


# Most of these scripts need a repair of their own, so there are about as many repairs as scripts.
system = {}
for n in range(10_000):
    system[f"/etc/{n % 100}/fine{n}"] = script("#!/usr/bin/env sh\n")
    system[f"/etc/{n % 100}/shared{n}"] = script("#!/usr/bin/env python\n")
    system[f"/etc/{n % 100}/own{n}"] = script(f"#!/opt/{n}/python\n")
    system[f"/etc/{n % 100}/dos{n}"] = text("#!/usr/bin/env sh\r\n")
expect("wide", system, "40,000 scripts: 10,000 will start, 30,000 won't.",
       "10000  put a working program at /usr/bin/python")

# Linux sets no limit on wrappers that go through env.
system = {f"/usr/bin/w{n}": script(f"#!/usr/bin/env w{(n + 1) % 200}\n") for n in range(200)}
expect("ring", system, "200 scripts: 0 will start, 200 won't.",
       "200  give /usr/bin/w0 a #! line that names a working program")

# Each repair here uncovers another obstacle.
system = {f"/usr/bin/w{n}": text(f"#!/usr/bin/env w{n - 1}\n") for n in range(1, 51)}
system["/usr/bin/w0"] = program(TRUE)
expect("ladder", system, "50 scripts: 0 will start, 50 won't.", "1  make /usr/bin/w1 executable")

# Every library here needs the next two, so there are far more ways through them than libraries.
put("./empty.c", text("int main(void) { return 0; }\n"))
for stub in ["libA000.so", "libB000.so"]:
    subprocess.run(["gcc", "-shared", "empty.c", "-o", stub], check=True)
subprocess.run("gcc -shared empty.c -o both -L. -Wl,--no-as-needed -lA000 -lB000".split(), check=True)
both = open("both", "rb").read()
system = {"/usr/bin/python": program(both), "/lib/libA999.so": library(both)}
for n in range(999):
    for side in "AB":
        system[f"/lib/lib{side}{n:03}.so"] = library(both.replace(b"000.so", b"%03d.so" % (n + 1)))
for n in range(50):
    system[f"/etc/{n}"] = script("#!/usr/bin/python\n")
expect("lattice", system, "50 scripts: 0 will start, 50 won't.", "50  add the library libB999.so")

# Each folder is reached only by a link in the one before it.
system = {f"/opt/{n}/next": link(f"../{n + 1}") for n in range(10_000)}
system["/opt/10000/start"] = script("#!/usr/bin/python\n")
expect("trail", system, "1 script: 0 will start, 1 won't.",
       "1  put a working program at /usr/bin/python", arguments=["/opt/0"])

system = {"/d" * 500 + "/start": script("#!/usr/bin/python\n")}
expect("deep", system, "1 script: 0 will start, 1 won't.", "1  put a working program at /usr/bin/python")

# Each service pulls in the next by its alias, and an instance that names a device.
system = {
    f"{UNITS}/default.target": text("[Unit]\nWants=s0.service\n"),
    f"{UNITS}/t@.service": text("[Unit]\nRequires=dev-%i.device\n[Service]\nExecStart=env sh -c %i\n"),
    "/etc/variables": text("PATH=/usr/bin\n"),
}
for n in range(10_000):
    system[f"{UNITS}/s{n}.service"] = text(f"[Unit]\nWants=alias{(n + 1) % 10_000}.service t@{n}.service\n"
                                           "[Service]\nExecStart=env python\nEnvironmentFile=/etc/variables\n")
    system[f"{UNITS}/alias{n}.service"] = link(f"s{n}.service")
    if n % 2:
        system[f"{UNITS}/alias{n}.service.d/own.conf"] = text(f"[Service]\nExecStartPre=/opt/{n}\n")
expect("boot", system, "20,000 scripts: 10,000 will start, 10,000 won't.",
       "5000  put a working program at /usr/bin/python", arguments=["--boot"])

# Each service has an environment file and a script of its own, and half of each are missing.
system = {f"{UNITS}/default.target": text("[Unit]\n" + "".join(f"Wants=s{n}.service\n" for n in range(20_000)))}
for n in range(20_000):
    system[f"{UNITS}/s{n}.service"] = text(f"[Service]\nEnvironmentFile=/etc/{n}.env\nExecStart=env sh /opt/{n}\n")
    if n % 2:
        system[f"/etc/{n}.env"] = text("A=1\n")
    if n % 4 < 2:
        system[f"/opt/{n}"] = text("")
expect("given", system, "20,000 scripts: 5,000 will start, 15,000 won't.",
       "1  restore the file /etc/0.env", arguments=["--boot"])

settings = "".join(f"EnvironmentFile=/etc/{n}.env\nExecStart=sh /opt/{n}\n" for n in range(50))
system = {
    f"{UNITS}/default.target": text("[Unit]\nWants=a.service\n"),
    f"{UNITS}/a.service": text("[Service]\n" + settings),
}
expect("needy", system, "1 script: 0 will start, 1 won't.", "0  restore the file /etc/0.env", arguments=["--boot"])

# Each init script is linked from four rc folders, and half of them are missing.
system = {f"{UNITS}/default.target": text("[Unit]\n")}
for n in range(0, 10_000, 2):
    system[f"/etc/init.d/{n}"] = script("#!/usr/bin/sh -e -u\n" if n % 4 else "#!/usr/bin/sh -eu\n")
for level in range(2, 6):
    for n in range(10_000):
        system[f"/etc/rc{level}.d/S{n}"] = link(f"../init.d/{n}")
expect("rc", system, "10,000 scripts: 2,500 will start, 7,500 won't.",
       "1  leave only the shell in the #! line of /etc/init.d/10", arguments=["--boot"])
