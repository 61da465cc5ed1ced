// Credits each repair with the scripts that it would bring back alone, and ranks the repairs.
import ./launch { predict }
import ./remedy
import ./repair { Repair }
import ./stage { Stage, parent_of }
import ./survey { Finding }

pub data Credit {
  repair: Repair,
  revived: List<Text>,  // Doomed now, and start after this repair alone.
  harmed: List<Text>,   // Start now, and wouldn't after it.
  helped: List<Text>,   // Need this repair, and others too.
}

pub fn rank_repairs(stage: Stage, search_path: Str, findings: [Finding]) -> List<Credit> {
  claim every credit in result { is_earned(stage, search_path, findings, credit) }
  claim every index in 1..result.size {
    result[index - 1].revived.size >= result[index].revived.size
  }

  visitors = visitors_by_path(findings)
  var credits = List<Credit>()
  for repair, needed_by in proposals(stage, findings) {
    affected = affected_by(repair, visitors)
    credit = assess(stage, search_path, repair, findings, affected, needed_by)
    if credit.revived.size + credit.helped.size > 0 { credits.push(credit) }
  }

  credits.sort_by(
    credit => (
      -credit.revived.size,
      credit.harmed.size,
      -credit.helped.size,
      Int(credit.repair.action),
      credit.repair.path[..],
    )
  )
  credits
}

// Every script in the credit was found doomed, and starts once that one repair is made.
pub spec fn is_earned(stage: Stage, search_path: Str, findings: [Finding], credit: Credit) -> Bool {
  every script in credit.revived {
    predict(stage.after([credit.repair]), search_path, script).stop is none
      and any finding in findings {
        finding.script == script and finding.prediction.stop is some(:doomed(_))
      }
  }
}

// Returns every repair worth trying, with the scripts that need it along with others.
fn proposals(stage: Stage, findings: [Finding]) -> Map<Repair, List<Text>> {
  var proposed = Map<Repair, List<Text>>()
  for finding in findings {
    if not finding.is_doomed() { continue }
    if finding.needs is some(repairs) {
      for repair in repairs {
        edit needed_by = proposed.get_or_insert(repair, [])
        if repairs.size > 1 { needed_by.push(finding.script) }
      }
    }

    // A later file on the search path may be easier to mend than the first.
    for step in finding.prediction.chain.steps {
      if step is :passed_over(obstacle) and remedy.repair_for(stage, obstacle) is some(repair) {
        _ = proposed.get_or_insert(repair, [])
      }
    }
  }

  proposed
}

// Maps each path to the positions of the findings that depend on it.
fn visitors_by_path(findings: [Finding]) -> Map<Text, List<Size>> {
  var visitors = Map<Text, List<Size>>()
  for index, finding in findings {
    for path in finding.prediction.chain.visited { visitors.get_or_insert(path, []).push(index) }
  }

  visitors
}

// Trying every repair on every script would take quadratic time. A repair can only matter to those
// that visited its path, or that wanted a folder which it makes.
fn affected_by(repair: Repair, visitors: Map<Text, List<Size>>) -> List<Size> {
  var affected = List<Size>(), path = repair.path[..]
  while path != "/" {
    if visitors.get(path) is some(indexes) { affected.extend(indexes) }
    if repair.action != :put_program { break }
    path = parent_of(path)
  }

  affected.sort()
  affected.dedup()
  affected
}

fn assess(
  stage: Stage,
  search_path: Str,
  repair: Repair,
  findings: [Finding],
  affected: [Size],
  needed_by: [Text],
) -> Credit {
  claim is_earned(stage, search_path, findings, result)

  repaired = stage.after([repair])
  var revived = List<Text>(), harmed = List<Text>()
  for index in affected {
    finding = findings[index]
    starts_after = predict(repaired, search_path, finding.script).stop is none
    if finding.is_doomed() and starts_after { revived.push(finding.script) }
    if finding.starts() and not starts_after { harmed.push(finding.script) }
  }

  Credit { repair, revived, harmed, helped: needed_by }
}
