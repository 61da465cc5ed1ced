// Credits each repair with the scripts that it would bring back alone, and ranks the repairs.
import ./job { Job, predict }
import ./remedy { starts_after }
import ./repair { Repair }
import ./stage { Stage, is_below, name_of, parent_of }
import ./survey { Finding }

pub data Credit {
  repair: Repair,
  revived: List<Job>,  // Doomed now, and start after this repair alone.
  harmed: List<Job>,   // Start now, and wouldn't after it.
  helped: List<Job>,   // Need this repair, and others too.
}

pub fn rank_repairs(stage: Stage, search_path: Str, findings: [Finding]) -> List<Credit> {
  claim every credit in result { is_earned(stage, search_path, findings, credit) }
  claim every index in 1..result.size {
    result[index - 1].revived.size >= result[index].revived.size
  }

  claim every credit in result { is_full_account(stage, search_path, findings, credit) }

  // Every repair that a script needs is ranked, once.
  claim every finding in findings {
    every repair in needs_of(finding) {
      if needs_of(finding).size > 1 or starts_after(stage, search_path, finding.job, [repair]) {
        any credit in result { credit.repair == repair }
      }
    }
  }

  claim result.all_distinct(credit => credit.repair)
  claim terminates

  visitors = visitors_by_path(findings)
  proposed = proposals(stage, findings)
  var credits = List<Credit>()
  for repair, demand in proposed {
    invariant every credit in credits { not _rest.has(credit.repair) }
    invariant every finding in findings {
      every needed in needs_of(finding) {
        if not _rest.has(needed)
            and (needs_of(finding).size > 1
              or starts_after(stage, search_path, finding.job, [needed])) {
          any credit in credits { credit.repair == needed }
        }
      }
    }

    affected = affected_by(repair, visitors, demand.sole)
    credit = assess(stage, search_path, repair, findings, affected, demand.helped)
    prove is_full_account(stage, search_path, findings, credit)
    if credit.revived.size + credit.helped.size > 0 { credits.push(credit) }
  }

  credits.sort_by(
    credit => (
      -credit.revived.size,
      credit.harmed.size,
      -credit.helped.size,
      Int(credit.repair.action),
      credit.repair.path[..],
    )
  )
  credits
}

// Every script in the credit was found doomed, and starts once that one repair is made.
pub spec fn is_earned(stage: Stage, search_path: Str, findings: [Finding], credit: Credit) -> Bool {
  every job in credit.revived {
    predict(stage.after([credit.repair]), search_path, job).stop is none
      and starts_after(stage, search_path, job, [credit.repair])
      and any finding in findings {
        finding.job == job and finding.prediction.stop is some(:doomed(_))
      }
  }
}

// No script is listed twice, none is wrongly said to be stopped, and none is left out of either
// list if the repair concerns it. That a repair changes nothing for the rest is only tested.
pub spec fn is_full_account(
  stage: Stage,
  search_path: Str,
  findings: [Finding],
  credit: Credit,
) -> Bool {
  has_no_false_harm(stage, search_path, findings, credit)
    and (has_no_repeats(credit) or not findings.all_distinct(finding => finding.job))
    and every finding in findings {
      if concerns(credit.repair, finding) { is_accounted_for(stage, search_path, finding, credit) }
    }
}

spec fn has_no_false_harm(
  stage: Stage,
  search_path: Str,
  findings: [Finding],
  credit: Credit,
) -> Bool {
  every job in credit.harmed {
    not starts_after(stage, search_path, job, [credit.repair])
      and any finding in findings { finding.job == job and finding.prediction.stop is none }
  }
}

spec fn has_no_repeats(credit: Credit) -> Bool {
  credit.revived.all_distinct(job => job) and credit.harmed.all_distinct(job => job)
}

spec fn is_accounted_for(stage: Stage, search_path: Str, finding: Finding, credit: Credit) -> Bool {
  if starts_after(stage, search_path, finding.job, [credit.repair]) {
    finding.prediction.stop is not some(:doomed(_)) or credit.revived.has(finding.job)
  } else {
    finding.prediction.stop is not none or credit.harmed.has(finding.job)
  }
}

// The repair is all that the script needs, or changes a path that its prediction looked at.
spec fn concerns(repair: Repair, finding: Finding) -> Bool {
  needs_of(finding) == [repair]
    or any path in finding.prediction.chain.visited { changes(repair, path) }
}

spec fn changes(repair: Repair, path: [u8]) -> Bool {
  path != "/"
    and (path == repair.path
      or repair.action.adds_file()
        and (is_below(repair.path, path) or path == name_of(repair.path)))
}

pub spec fn needs_of(finding: Finding) -> [Repair] {
  if finding.prediction.stop is some(:doomed(_)) { finding.needs else [] } else { [] }
}

data Demand {
  sole: List<Size> = [],   // The positions of the findings that need just this repair.
  helped: List<Job> = [],  // The scripts that need it along with others.
}

spec fn is_demanded(
  proposed: Map<Repair, Demand>,
  index: Int,
  finding: Finding,
  repair: Repair,
) -> Bool {
  proposed.get(repair) is some(demand)
    and if needs_of(finding).size > 1 {
      demand.helped.has(finding.job)
    } else {
      demand.sole.has(index)
    }
}

spec fn are_demanded(proposed: Map<Repair, Demand>, findings: [Finding], count: Int) -> Bool {
  every index, finding in findings {
    every repair in needs_of(finding) {
      index >= count or is_demanded(proposed, index, finding, repair)
    }
  }
}

// Returns every repair worth trying.
fn proposals(stage: Stage, findings: [Finding]) -> Map<Repair, Demand> {
  claim are_demanded(result, findings, findings.size)

  var proposed = Map<Repair, Demand>()
  for index, finding in findings {
    invariant are_demanded(proposed, findings, index)

    if not finding.is_doomed() { continue }
    if finding.needs is some(repairs) {
      for done, repair in repairs {
        invariant are_demanded(proposed, findings, index)
        invariant every earlier in repairs[..done] {
          is_demanded(proposed, index, finding, earlier)
        }

        edit demand = proposed.get_or_insert(repair, Demand {})
        if repairs.size > 1 { demand.helped.push(finding.job) } else { demand.sole.push(index) }
      }
    }

    // A later file on the search path may be easier to mend than the first.
    for step in finding.prediction.chain.steps {
      invariant are_demanded(proposed, findings, index + 1)

      if step is :passed_over(obstacle) and remedy.repair_for(stage, obstacle) is some(repair) {
        _ = proposed.get_or_insert(repair, Demand {})
      }
    }
  }

  proposed
}

// Maps each path to the positions of the findings that depend on it.
fn visitors_by_path(findings: [Finding]) -> Map<Text, List<Size>> {
  claim every index, finding in findings {
    every path in finding.prediction.chain.visited {
      result.get(path) is some(indexes) and indexes.has(index)
    }
  }

  var visitors = Map<Text, List<Size>>()
  for index, finding in findings {
    for path in finding.prediction.chain.visited { visitors.get_or_insert(path, []).push(index) }
  }

  visitors
}

// Trying every repair on every script would take quadratic time. A repair can only matter to those
// that visited its path, or that wanted a folder which it makes, or a library by its file's name.
fn affected_by(repair: Repair, visitors: Map<Text, List<Size>>, sole: [Size]) -> List<Size> {
  claim every path, indexes in visitors {
    if changes(repair, path) {
      every index in indexes { result.has(index) }
    }
  }

  claim every index in sole { result.has(index) }
  claim result.all_distinct(index => index)

  var affected = copy sole, path = repair.path[..]
  if repair.action.adds_file() and visitors.get(name_of(path)) is some(indexes) {
    affected.extend(indexes)
  }

  while path != "/" {
    decreases if path == "/" { 0 } else { path.size + 1 }
    invariant every visited, indexes in visitors {
      if changes(repair, visited)
          and visited != path
          and not (repair.action.adds_file() and is_below(path, visited)) {
        every index in indexes { affected.has(index) }
      }
    }

    if visitors.get(path) is some(indexes) { affected.extend(indexes) }
    if not repair.action.adds_file() { break }
    path = parent_of(path)
  }

  affected.sort()
  affected.dedup()
  affected
}

fn assess(
  stage: Stage,
  search_path: Str,
  repair: Repair,
  findings: [Finding],
  affected: [Size],
  needed_by: [Job],
) -> Credit {
  claim is_earned(stage, search_path, findings, result)
  claim result.repair == repair and result.helped == needed_by
  claim has_no_false_harm(stage, search_path, findings, result)
  claim every index in affected {
    index < findings.size and is_accounted_for(stage, search_path, findings[index], result)
  }

  claim if affected.all_distinct(index => index) and findings.all_distinct(finding => finding.job) {
    has_no_repeats(result)
  }

  repaired = stage.after([repair])
  var revived = List<Job>(), harmed = List<Job>()
  for done, index in affected {
    invariant every job in revived {
      any at in affected[..done] { findings.get(at)?.job == job }
    }

    invariant every job in harmed {
      any at in affected[..done] { findings.get(at)?.job == job }
    }

    finding = findings[index]
    would_start = predict(repaired, search_path, finding.job).stop is none
    if finding.is_doomed() and would_start { revived.push(finding.job) }
    if finding.starts() and not would_start { harmed.push(finding.job) }
  }

  Credit { repair, revived, harmed, helped: needed_by }
}
