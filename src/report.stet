// Words a survey for the technician.
import system
import ./chain { Cause, Obstacle, Step, Stop }
import ./ranking { Credit }
import ./repair { Repair }
import ./survey { Finding, Survey }

pub fn render(survey: Survey, shows_all: Bool) -> Text {
  var page = Page {}
  page.add(summary(survey.findings))
  page.add_credits(survey.credits)
  for cause in causes_by_count(survey.findings) {
    page.add_findings(cause.heading, survey.findings, finding => finding.is_doomed_by(cause))
  }

  page.add_findings("Can't tell", survey.findings, finding => finding.is_unknown())
  page.add_paths("Broken links that may have been scripts", survey.broken_links)
  page.add_paths("Unreadable, and may hide scripts", survey.unreadable)
  if shows_all {
    page.add_findings("Will start", survey.findings, finding => finding.starts())
  }

  page.text
}

fn summary(findings: [Finding]) -> Text {
  if findings.is_empty() { return "No scripts were found." }

  starting = findings.count(finding => finding.starts()).with_commas()
  doomed = findings.count(finding => finding.is_doomed()).with_commas()
  unknown = findings.count(finding => finding.is_unknown())
  rest = if unknown == 0 { "" } else { ", {unknown.with_commas()} unknown" }
  "{findings.size.with_noun("script")}: {starting} will start, {doomed} won't{rest}."
}

fn causes_by_count(findings: [Finding]) -> List<Cause> {
  // Each cause gets one section, so no doomed script is left out or shown twice.
  claim every cause: Cause { result.count_of(cause) == 1 }

  Cause.all.sorted_by(cause => -findings.count(finding => finding.is_doomed_by(cause)))
}

type Page { text: Text = "" }

// Every line comes through here, so that no staged name can forge a line or steer the terminal.
fn Page.add(edit self, line: Str) {
  @text.add(escaped(line))
  @text.push('\n')
}

fn Page.add_heading(edit self, heading: Str) {
  @add("")
  @add("== {heading} ==")
}

fn Page.add_paths(edit self, heading: Str, paths: [Text]) {
  if paths.is_empty() { return }
  @add_heading("{heading} ({paths.size.with_commas()})")
  for path in paths { @add(path) }
}

fn Page.add_credits(edit self, credits: [Credit]) {
  best = credits.first() else return
  width = "{best.revived.size}".size
  margin = " ".repeat(width + 4)
  @add_heading("Repairs, by how many scripts each brings back alone")
  for credit in credits {
    @add("{"{credit.revived.size}".pad_start(width)}  {describe_repair(credit.repair)}")
    for job in credit.revived { @add("{margin}brings back {job.name()}") }
    for job in credit.harmed { @add("{margin}BUT STOPS {job.name()}") }
    if not credit.helped.is_empty() {
      @add("{margin}is one of several repairs for {credit.helped.size.with_noun("script")}")
    }
  }
}

fn Page.add_findings(edit self, heading: Str, findings: [Finding], belongs: fn(Finding) -> Bool) {
  count = findings.count(belongs)
  if count == 0 { return }

  @add_heading("{heading} ({count.with_commas()})")
  for finding in findings {
    if not belongs(finding) { continue }
    @add(finding.job.name())
    for step in finding.prediction.chain.steps { @add("    {describe_step(step)}") }
    if finding.prediction.stop is some(stop) { @add("    {describe_stop(stop)}") }
    if finding.needs is some(repairs) {
      @add("    NEEDS: " + repairs.map(describe_repair).join("; "))
    }
  }
}

fn describe_step(step: Step) -> Text {
  match step {
    :link(link) => "{link.path} is a link to {link.target}"
    :hard_link(path, first_name) => "{path} is the same file as {first_name}"
    :script(path, line) =>
      "{path} begins #!{line.interpreter}{line.argument.map(word => " {word}") else ""}"
    :program(path) => "{path} is a program"
    :loader(name) => "it needs the loader {name}"
    :library(needed_by, name) => "{needed_by} needs the library {name}"
    :search(name, search_path) => "env looks for \"{name}\" in {search_path}"
    :attempt(path) => "env tries {path}"
    :passed_over(obstacle) => "env moves on, since {describe_obstacle(obstacle)}"
    :command(origin, word) => "{origin.file} line {origin.line} starts {word}"
    :given(word, script) => "{word} is given {script}"
    :environment_file(origin, path) => "{origin.file} line {origin.line} reads {path}"
    :pull(file, some(line), name) => "{file} line {line} pulls in {name}"
    :pull(entry, none, name) => "{entry} pulls in {name}"
  }
}

fn describe_obstacle(obstacle: Obstacle) -> Text { "{obstacle.subject} {obstacle.cause.problem}" }

fn describe_repair(repair: Repair) -> Text {
  "{repair.action.before}{repair.library else repair.path}{repair.action.after}"
}

fn describe_stop(stop: Stop) -> Text {
  match stop {
    :doomed(obstacle) => "FAILS: {describe_obstacle(obstacle)}"
    :unknown(doubt) => "UNKNOWN: {doubt.subject} {doubt.reason.problem}"
  }
}

// Spells out the bytes that a terminal would hide or obey.
fn escaped(line: Str) -> Text {
  var shown = ""
  for char in line.chars {
    match char {
      '\\' => shown.add(`\\`)
      '\r' => shown.add(`\r`)
      '\n' => shown.add(`\n`)
      '\t' => shown.add(`\t`)
      _ if char.is_unsafe_to_print() => for byte in system.raw_name_bytes("{char}") {
        shown.add(`\x` + byte.hex(2))
      }
      else => shown.push_char(char)
    }
  }

  shown
}

expect escaped("café\r\n\u{1b}\\") == `café\r\n\x1b\\`
expect escaped(system.decode_file_name(['a', 0xff])) == `a\xff`

test "nothing that's unsafe to print gets through" (name: List<u8>) {
  for char in escaped(system.decode_file_name(name)).chars { expect not char.is_unsafe_to_print() }
}

expect Cause.all.all(cause => Cause.all.count(other => other.heading == cause.heading) == 1)
