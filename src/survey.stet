// Judges every script in the given places, and every service that's started at boot.
import ./boot { Boot }
import ./census { is_surveyed, looks_like_script, take_census }
import ./chain { Cause }
import ./command
import ./job { Job, predict, starts }
import ./launch { Prediction }
import ./linux_command { is_there }
import ./linux_start
import ./ranking { Credit }
import ./remedy
import ./repair { Repair }
import ./service { Service }
import ./stage { Stage, with_repairs }

// `needs` holds repairs that together get the script to start, if it's doomed and some were found.
pub data Finding { job: Job, prediction: Prediction, needs: List<Repair>? }

pub data Survey {
  findings: List<Finding>,
  credits: List<Credit>,
  broken_links: List<Text>,
  unreadable: List<Text>,
}

pub fn take_survey(stage: Stage, places: [Text], search_path: Str, boot: Boot = Boot {}) -> Survey
    uses nothing {
  // Every script is judged, and then every service, on the stage as it is.
  claim result.findings.map(finding => finding.job)
    == jobs_of(take_census(stage, places).scripts, boot.services)
  claim every finding in result.findings {
    finding.prediction == predict(stage, search_path, finding.job)
  }

  // The repairs that a script needs are enough, and none of them is spare.
  claim every finding in result.findings {
    if finding.needs is some(repairs) {
      finding.is_doomed() and remedy.are_needed(stage, search_path, finding.job, repairs)
    }
  }

  // No script file below a place goes unjudged, and each is said to start just if it would.
  claim every path, entry in stage.entries {
    if looks_like_script(entry) and is_surveyed(stage, places, path) {
      any finding in result.findings {
        finding.job == :script(path)
          and (finding.prediction.stop is none) == linux_start.starts(stage, search_path, path)
      }
    }
  }

  // No service goes unjudged, and each is said to start only if it has all that it needs.
  claim every unit in boot.services {
    any finding in result.findings {
      finding.job is :service(judged)
        and judged == unit
        and (finding.prediction.stop is not none or has_all_it_needs(stage, search_path, unit))
    }
  }

  // A repair is credited with a service only if that then has all that it needs.
  claim every credit in result.credits {
    every job in credit.revived {
      if job is :service(unit) {
        remedy.starts_after(stage, search_path, job, [credit.repair])
          and has_all_it_needs(with_repairs(stage, [credit.repair]), search_path, unit)
      }
    }
  }

  // A script that needs just one repair is brought back by it in the ranking.
  claim every finding in result.findings {
    if finding.needs is some([repair]) {
      any credit in result.credits { credit.repair == repair and credit.revived.has(finding.job) }
    }
  }

  claim every credit in result.credits {
    ranking.is_full_account(stage, search_path, result.findings, credit)
  }

  // The order is by how many scripts are brought back, and no script counts twice.
  claim if boot.services.all_distinct(unit => unit.name) {
    every credit in result.credits { credit.revived.all_distinct(job => job) }
  }

  claim every index in 1..result.credits.size {
    result.credits[index - 1].revived.size >= result.credits[index].revived.size
  }

  // What the other modules prove of these holds for the survey too.
  claim every finding in result.findings {
    if finding.is_doomed() {
      finding.needs == remedy.repairs_needed(stage, search_path, finding.job)
    }
  }

  claim result.credits == ranking.rank_repairs(stage, search_path, result.findings)
  claim result.broken_links == joined(take_census(stage, places).broken_links, boot.broken_links)
  claim result.unreadable == joined(take_census(stage, places).unreadable, boot.unreadable)
  claim every credit in result.credits {
    ranking.is_earned(stage, search_path, result.findings, credit)
  }

  census = take_census(stage, places)
  jobs = jobs_of(census.scripts, boot.services)
  var findings = List<Finding>()
  for done, job in jobs {
    invariant findings.map(finding => finding.job) == jobs[..done]

    findings.push(judge(stage, search_path, job))
  }

  prove every script in census.scripts {
    any finding in findings { finding.job == :script(script) }
  }

  prove every finding in findings {
    (finding.prediction.stop is none) == starts(stage, search_path, finding.job)
  }

  credits = ranking.rank_repairs(stage, search_path, findings)
  Survey {
    findings,
    credits,
    broken_links: joined(census.broken_links, boot.broken_links),
    unreadable: joined(census.unreadable, boot.unreadable),
  }
}

fn joined(first: [Text], second: [Text]) -> List<Text> {
  claim first.is_prefix_of(result) and every path in second { result.has(path) }
  claim every path in result[first.size..] { second.has(path) and not first.has(path) }

  known = Set.of(first)
  first + second.filter(path => not known.has(path))
}

// Its environment files are there and sound, and each of its commands would start, with its script.
spec fn has_all_it_needs(stage: Stage, search_path: Str, unit: Service) -> Bool {
  unit.plan is :run(files, commands, own_path)
    and (every file in files { is_there(stage, file.path) and file.refusal is none })
    and every each in commands { command.would_start(stage, search_path, own_path, each) }
}

fn jobs_of(scripts: [Text], services: [Service]) -> List<Job> {
  scripts.map(path => Job.script(path)) + services.map(unit => Job.service(Frozen.of(unit)))
}

fn judge(stage: Stage, search_path: Str, job: Job) -> Finding {
  claim result.job == job and result.prediction == predict(stage, search_path, job)
  claim (result.prediction.stop is none) == starts(stage, search_path, job)
  claim if result.is_doomed() {
    result.needs == remedy.repairs_needed(stage, search_path, job)
  }

  claim if result.needs is some(repairs) {
    result.is_doomed() and remedy.are_needed(stage, search_path, job, repairs)
  }

  prediction = predict(stage, search_path, job)
  is_doomed = prediction.stop is some(:doomed(_))
  needs = if is_doomed { remedy.repairs_needed(stage, search_path, job) } else { none }
  Finding { job, prediction, needs }
}

pub fn Finding.starts(self) -> Bool { @prediction.stop is none }

pub fn Finding.is_doomed(self) -> Bool { @prediction.stop is some(:doomed(_)) }

pub fn Finding.is_unknown(self) -> Bool { @prediction.stop is some(:unknown(_)) }

pub fn Finding.is_doomed_by(self, cause: Cause) -> Bool {
  @prediction.stop is some(:doomed(obstacle)) and obstacle.cause == cause
}

pub table Outcome | exit_code: u8 {
  all_start       | 0
  some_doomed     | 1
  incomplete      | 3
}

pub fn Survey.outcome(self) -> Outcome {
  // The all-clear is given just when there are scripts, all start, and nothing was left unjudged.
  claim (result == :all_start)
    == (@findings.size > 0
      and @findings.all(finding => finding.prediction.stop is none)
      and @broken_links.size + @unreadable.size == 0)

  claim (result == :some_doomed)
    == @findings.any(finding => finding.prediction.stop is some(:doomed(_)))

  if @findings.any(finding => finding.is_doomed()) { return :some_doomed }
  if @findings.is_empty() or @findings.any(finding => finding.is_unknown()) { return :incomplete }
  if @broken_links.is_empty() and @unreadable.is_empty() { :all_start } else { :incomplete }
}
