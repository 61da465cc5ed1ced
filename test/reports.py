"""Runs the built program on stage/, and takes its report apart."""
import collections, os, re, subprocess

# `chain` has the lines below a name, but for its NEEDS. A path that's only listed has none.
Finding = collections.namedtuple("Finding", "heading chain needs")


class Repair(collections.namedtuple("Repair", "words revived harmed")):
    def should_start(self, name, starts_now):
        """Whether the report says that a script will start after this repair."""
        return name in self.revived or starts_now and name not in self.harmed


def run_survey(*arguments):
    return subprocess.run([os.environ["PROGRAM"], "stage", *arguments], capture_output=True, text=True, timeout=120)


class Report:
    """Has the findings by name, and the repairs in order. As text, it's all that the program printed."""

    def __init__(self, *arguments):
        self.run = run_survey("--all", *arguments)
        self.findings, self.repairs = {}, []
        for section in self.run.stdout.split("\n== ")[1:]:
            title, body = section.split(" ==\n")
            if title.startswith("Repairs"):
                self._read_repairs(body)
            else:
                self._read_findings(re.fullmatch(r"(.*) \([\d,]+\)", title)[1], body)

    def _read_repairs(self, body):
        for words, effects in re.findall(r"^ *\d+  (.*)\n((?: +[a-zA-Z].*\n)*)", body, re.M):
            revived, harmed = (set(re.findall(label + " (.*)", effects)) for label in ("brings back", "BUT STOPS"))
            self.repairs.append(Repair(words, revived, harmed))

    def _read_findings(self, heading, body):
        for name, indented in re.findall(r"^(\S.*)\n((?:    .*\n)*)", body, re.M):
            assert name not in self.findings, f"{name} is shown twice\n{self}"
            chain = [line[4:] for line in indented.splitlines()]
            needs = chain.pop().removeprefix("NEEDS: ").split("; ") if "    NEEDS: " in indented else []
            self.findings[name] = Finding(heading, chain, needs)

    def __str__(self):
        return self.run.stdout + self.run.stderr
