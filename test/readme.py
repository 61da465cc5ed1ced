#!/usr/bin/env python3
"""Runs the example in README.md, and checks that it prints the report that's shown there."""
import os, pathlib, re, subprocess

readme = (pathlib.Path(__file__).resolve().parents[1] / "README.md").read_text()
commands, report = re.search(r"```sh\n(.*?)```\n```text\n(.*?)```", readme, re.S).groups()
os.mkdir("out")
os.symlink(os.environ["PROGRAM"], "out/willstart")
run = subprocess.run(["sh", "-ec", commands], capture_output=True, text=True, timeout=60)
assert (run.returncode, run.stdout, run.stderr) == (1, report, ""), run
