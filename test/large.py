#!/usr/bin/env python3
"""Surveys stages that are far larger or more tangled than a kiosk's, and checks the counts."""
import os, shutil, subprocess, time
from host import RUNTIME

TRUE = open(shutil.which("true"), "rb").read()


def put(stage, path, contents, mode=0o755):
    os.makedirs(os.path.dirname(stage + path), exist_ok=True)
    with open(stage + path, "wb") as file:
        file.write(contents)
    os.chmod(stage + path, mode)


def new_stage(name):
    for path, contents in RUNTIME.items():
        put(name, path, contents)
    for program in ["/usr/bin/env", "/usr/bin/sh"]:
        put(name, program, TRUE)
    return name


def expect(stage, summary, best_repair, places=()):
    began = time.monotonic()
    run = subprocess.run([os.environ["PROGRAM"], stage, *places], capture_output=True, text=True, timeout=120)
    print(f"{stage}: {time.monotonic() - began:.1f} s")
    lines = run.stdout.split("\n", 4)
    assert (run.returncode, lines[0], lines[3]) == (1, summary, best_repair), (lines[:4], run.stderr)
    shutil.rmtree(stage)


# Most of these scripts need a repair of their own, so there are about as many repairs as scripts.
stage = new_stage("wide")
for n in range(10_000):
    put(stage, f"/etc/{n % 100}/fine{n}", b"#!/usr/bin/env sh\n")
    put(stage, f"/etc/{n % 100}/shared{n}", b"#!/usr/bin/env python\n")
    put(stage, f"/etc/{n % 100}/own{n}", b"#!/opt/%d/python\n" % n)
    put(stage, f"/etc/{n % 100}/dos{n}", b"#!/usr/bin/env sh\r\n", 0o644)
expect(stage, "40,000 scripts: 10,000 will start, 30,000 won't.", "10000  put a working program at /usr/bin/python")

# Linux sets no limit on wrappers that go through env.
stage = new_stage("ring")
for n in range(200):
    put(stage, f"/usr/bin/w{n}", b"#!/usr/bin/env w%d\n" % ((n + 1) % 200))
expect(stage, "200 scripts: 0 will start, 200 won't.", "200  give /usr/bin/w0 a #! line that names a working program")

# Each repair here uncovers another obstacle.
stage = new_stage("ladder")
put(stage, "/usr/bin/w0", TRUE)
for n in range(1, 51):
    put(stage, f"/usr/bin/w{n}", b"#!/usr/bin/env w%d\n" % (n - 1), 0o644)
expect(stage, "50 scripts: 0 will start, 50 won't.", "1  make /usr/bin/w1 executable")

# Every library here needs the next two, so there are far more ways through them than libraries.
stage = new_stage("lattice")
with open("empty.c", "w") as file:
    file.write("int main(void) { return 0; }\n")
for stub in ["libA000.so", "libB000.so"]:
    subprocess.run(["gcc", "-shared", "empty.c", "-o", stub], check=True)
subprocess.run("gcc -shared empty.c -o both -L. -Wl,--no-as-needed -lA000 -lB000".split(), check=True)
both = open("both", "rb").read()
put(stage, "/usr/bin/python", both)
for n in range(999):
    for side in "AB":
        put(stage, f"/lib/lib{side}{n:03}.so", both.replace(b"000.so", b"%03d.so" % (n + 1)), 0o644)
put(stage, "/lib/libA999.so", both, 0o644)
for n in range(50):
    put(stage, f"/etc/{n}", b"#!/usr/bin/python\n")
expect(stage, "50 scripts: 0 will start, 50 won't.", "50  add the library libB999.so")

# Each folder is reached only by a link in the one before it.
stage = new_stage("trail")
put(stage, "/opt/10000/start", b"#!/usr/bin/python\n")
for n in range(10_000):
    os.makedirs(f"{stage}/opt/{n}")
    os.symlink(f"../{n + 1}", f"{stage}/opt/{n}/next")
expect(stage, "1 script: 0 will start, 1 won't.", "1  put a working program at /usr/bin/python", ["/opt/0"])

stage = new_stage("deep")
put(stage, "/d" * 500 + "/start", b"#!/usr/bin/python\n")
expect(stage, "1 script: 0 will start, 1 won't.", "1  put a working program at /usr/bin/python")

# Each service pulls in the next by its alias, and an instance that names a device.
stage = new_stage("boot")
units = "/etc/systemd/system"
put(stage, f"{units}/default.target", b"[Unit]\nWants=s0.service\n", 0o644)
put(stage, f"{units}/t@.service", b"[Unit]\nRequires=dev-%i.device\n[Service]\nExecStart=env sh -c %i\n", 0o644)
put(stage, "/etc/variables", b"PATH=/usr/bin\n", 0o644)
for n in range(10_000):
    put(stage, f"{units}/s{n}.service", b"[Unit]\nWants=alias%d.service t@%d.service\n[Service]\n"
        b"ExecStart=env python\nEnvironmentFile=/etc/variables\n" % ((n + 1) % 10_000, n), 0o644)
    os.symlink(f"s{n}.service", f"{stage}{units}/alias{n}.service")
    if n % 2:
        put(stage, f"{units}/alias{n}.service.d/own.conf", b"[Service]\nExecStartPre=/opt/%d\n" % n, 0o644)
expect(stage, "20,000 scripts: 10,000 will start, 10,000 won't.", "5000  put a working program at /usr/bin/python", ["--boot"])

# Each service has an environment file and a script of its own, and half of each are missing.
stage = new_stage("given")
put(stage, f"{units}/default.target", b"[Unit]\n" + b"".join(b"Wants=s%d.service\n" % n for n in range(20_000)), 0o644)
for n in range(20_000):
    put(stage, f"{units}/s{n}.service", b"[Service]\nEnvironmentFile=/etc/%d.env\nExecStart=env sh /opt/%d\n" % (n, n), 0o644)
    if n % 2:
        put(stage, f"/etc/{n}.env", b"A=1\n", 0o644)
    if n % 4 < 2:
        put(stage, f"/opt/{n}", b"", 0o644)
expect(stage, "20,000 scripts: 5,000 will start, 15,000 won't.", "1  restore the file /etc/0.env", ["--boot"])

stage = new_stage("needy")
put(stage, f"{units}/default.target", b"[Unit]\nWants=a.service\n", 0o644)
put(stage, f"{units}/a.service", b"[Service]\n" + b"".join(
    b"EnvironmentFile=/etc/%d.env\nExecStart=sh /opt/%d\n" % (n, n) for n in range(50)), 0o644)
expect(stage, "1 script: 0 will start, 1 won't.", "0  restore the file /etc/0.env", ["--boot"])

# Each init script is linked from four rc folders, and half of them are missing.
stage = new_stage("rc")
put(stage, f"{units}/default.target", b"[Unit]\n", 0o644)
for n in range(0, 10_000, 2):
    put(stage, f"/etc/init.d/{n}", b"#!/usr/bin/sh -e -u\n" if n % 4 else b"#!/usr/bin/sh -eu\n")
for level in range(2, 6):
    os.makedirs(f"{stage}/etc/rc{level}.d")
    for n in range(10_000):
        os.symlink(f"../init.d/{n}", f"{stage}/etc/rc{level}.d/S{n}")
expect(stage, "10,000 scripts: 2,500 will start, 7,500 won't.", "1  leave only the shell in the #! line of /etc/init.d/10", ["--boot"])
