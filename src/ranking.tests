import ./boot { Boot }
import ./chain
import ./own_path { OwnPath }
import ./repair { Action, repair_of }
import ./service { Service }
import ./service_plan { RequiredFile }
import ./stage { Entry, File }
import ./staging { library, link, program, program_needing, script, stage_of, without_execute_bit }

fn ranking(entries: [(Str, Entry)]) -> List<Credit> {
  survey.take_survey(stage_of(entries), ["/etc"], "/a:/b").credits
}

fn credit(
  action: Action,
  path: Str,
  revived: [Text] = [],
  harmed: [Text] = [],
  helped: [Text] = [],
) -> Credit {
  Credit {
    repair: Repair { action, path },
    revived: revived.map(job_named),
    harmed: harmed.map(job_named),
    helped: helped.map(job_named),
  }
}

fn job_named(path: Text) -> Job { :script(path) }

test "a repair isn't credited with a script that has another obstacle" {
  expect ranking([
    ("/sh", without_execute_bit(program())),
    ("/etc/1", script("#!/sh\n")),
    ("/etc/2", script("#!/sh\r\n")),
  ])
    == [
      credit(:make_executable, "/sh", revived: ["/etc/1"], helped: ["/etc/2"]),
      credit(:convert_line_ends, "/etc/2", helped: ["/etc/2"]),
    ]
}

test "a repair is credited with scripts that asked for another" {
  expect ranking([
    ("/env", program()),
    ("/etc/1", script("#!/env py\n")),
    ("/etc/2", script("#!/b/py\n")),
    ("/etc/3", script("#!/b/../sh\n")),  // This one only lacks the folder.
    ("/sh", program()),
  ])[..2]
    == [
      credit(:put_program, "/b/py", revived: ["/etc/1", "/etc/2", "/etc/3"]),
      credit(:put_program, "/a/py", revived: ["/etc/1"]),
    ]
}

test "a later file on the search path is offered if it's easier to mend" {
  ranked = ranking([
    ("/env", program()),
    ("/a/py", without_execute_bit(script("#!/gone\n"))),
    ("/b/py", without_execute_bit(program())),
    ("/etc/1", script("#!/env py\n")),
  ])
  expect ranked[0] == credit(:make_executable, "/b/py", revived: ["/etc/1"])
}

test "a repair that would stop a working script says so" {
  ranked = ranking([
    ("/env", program()),
    ("/a/py", without_execute_bit(script("#!\n"))),
    ("/b/py", program()),
    ("/etc/1", script("#!/env py\n")),
    ("/etc/2", script("#!/a/py\n")),
  ])
  expect ranked.has(credit(:make_executable, "/a/py", harmed: ["/etc/1"], helped: ["/etc/2"]))
}

test "one execute bit serves all of a file's hard links" {
  :file(shell) = without_execute_bit(program()) else panic("a program is a file")
  expect ranking([
    ("/ash", :file(shell)),
    ("/sh", :file(File { ..shell, first_name: "/ash" })),
    ("/etc/1", script("#!/sh\n")),
    ("/etc/2", script("#!/ash\n")),
  ]) == [credit(:make_executable, "/ash", revived: ["/etc/1", "/etc/2"])]
}

test "a repair is credited with a script whose 41st link it replaces" {
  var staged =
    stage_of([("/etc/1", script("#!/0\n")), ("/etc/2", script("#!/40\n")), ("/0", link("0"))])
  for count in 1..=40 {
    staging.add_entry(edit staged, "/{count}", link("{count - 1}"))
  }

  expect survey.take_survey(staged, ["/etc"], "").credits[0]
    == credit(:put_program, "/0", revived: ["/etc/1", "/etc/2"])
}

test "no program is proposed for a folder that's filled at boot, even if that isn't staged" {
  folder = each("/dev", "/proc", "/run", "/sys")
  result = survey.take_survey(stage_of([("/etc/1", script("#!{folder}/sh\n"))]), ["/etc"], "")
  expect result.findings[0].prediction.stop == chain.unknown(:filled_at_boot, folder)
  expect result.credits == []
}

test "a library at a path serves those that need it by name, but not the other way round" {
  ranked = ranking([
    ("/a/py", program_needing(["z"])),
    ("/b/py", program_needing(["lib/z"])),
    ("/etc/1", script("#!/a/py\n")),
    ("/etc/2", script("#!/b/py\n")),
  ])
  expect ranked.map(
    credit => (credit.repair.library else "", credit.revived.map(job => copy job.name()))
  ) == [("lib/z", ["/etc/1", "/etc/2"]), ("z", ["/etc/1"])]
}

test "a repair is credited with a service only if all of its commands then start" {
  units = [["/a", "/a"], ["/a", "/b"], ["/a", "/run/b"]].map(lines => Service {
    name: lines[1],
    plan: :run([], lines.map(line => staging.command_of(line)), :unset),
  })

  ranked = survey.take_survey(stage_of([]), [], "", Boot { services: units }).credits
  expect ranked.map(credit => (credit.repair.path, credit.revived.size, credit.helped.size))
    == [("/a", 1, 1), ("/b", 0, 1)]
  expect ranked[0].revived[0].name() == "/a"
}

fn service_of(lines: [Text], files: [Text] = [], own_path: OwnPath = :unset) -> Service {
  required = files.map(path => RequiredFile { origin: staging.origin, path })
  Service { name: lines[0], plan: :run(required, lines.map(staging.command_of), own_path) }
}

fn survey_of(units: [Service]) -> survey.Survey {
  staged = stage_of([("/sh", program()), ("/etc/1", script("#!\n"))])
  survey.take_survey(staged, [], "", Boot { services: units })
}

test "restoring a file is the largest job" {
  ranked = survey_of([service_of(["/sh /a"]), service_of(["/etc/1"])]).credits
  expect ranked.map(credit => credit.repair.action) == [:rewrite_line, :restore_file]
}

test "leaving only the shell comes just after adding -S" {
  ranked = ranking([
    ("/env", program()),
    ("/sh", program()),
    ("/py", program_needing(["z"])),
    ("/etc/1", script("#!/py\n")),
    ("/etc/2", script("#!/sh -e -u\n")),
    ("/etc/3", script("#!/env /sh -e\n")),
  ])
  expect ranked.map(credit => credit.repair.action) == [:add_split, :drop_argument, :add_library]
}

test "a program will do for a given file, but a restored file won't do for a command" {
  result = survey_of([service_of(["/sh /a"]), service_of(["/a"], files: ["/a"])])
  expect result.findings[1].needs == [Repair { action: :put_program, path: "/a" }]
  expect result.credits.map(credit => (credit.repair.action, credit.revived.size))
    == [(:put_program, 2), (:restore_file, 1)]
}

// The rest tests random stages, with so few names that chains often meet.
table Spot  | path: Str {
  one       | "/etc/1"
  two       | "/etc/2"
  three     | "/etc/3"
  first_py  | "/a/py"
  second_py | "/b/py"
  loader    | "/ld"
  env       | "/env"
}

type Name =
  | spot(Spot)
  | past_folder(Spot)
  | by_env
  | by_env_joined
  | by_env_split(Spot)
  | shell_words

type Need = by_name(Spot) | by_path(Spot)

type Thing =
  | script(Name)
  | dos_script(Name)
  | late_script(Name)
  | link(Spot)
  | program
  | dynamic
  | linked(Need, Need)
  | library(Need?)
  | text
  | folder

fn spelled(name: Name) -> Text {
  match name {
    :spot(spot) => spot.path
    :past_folder(spot) => "/a/..{spot.path}"
    :by_env => "/env py"
    :by_env_joined => "/env py -u"
    :by_env_split(spot) => "/env -S {spot.path}"
    :shell_words => "/sh -e -u"
  }
}

fn needed_as(need: Need) -> Text {
  match need {
    :by_name(spot) => name_of(spot.path)
    :by_path(spot) => spot.path
  }
}

fn random_stage(things: [(Spot, Thing, Bool)]) -> Stage {
  var entries: List<(Str, Entry)> = [
    ("/etc", :folder),
    ("/env", program()),
    ("/sh", program()),
    ("/node", program()),
    ("/lib/app.js", link("/a/py")),
  ]
  for (spot, thing, lacks_bit) in things {
    entry = match thing {
      :script(name) => script("#!{spelled(name)}\n")
      :dos_script(name) => script("#!{spelled(name)}\r\n")
      :late_script(name) => script("\n#!{spelled(name)}\n")
      :link(target) => link(target.path)
      :program => program()
      :dynamic => program("/ld")
      :linked(first, second) => program_needing([needed_as(first), needed_as(second)])
      :library(some(need)) => library([needed_as(need)])
      :library(none) => library()
      :text => script("ls\n")
      :folder => Entry.folder
    }

    entries.push(
      (spot.path, if lacks_bit and entry is :file(_) { without_execute_bit(entry) } else { entry })
    )
  }

  stage_of(entries)
}

// Each service's commands and files meet the spots by another route.
fn services() -> List<Service> {
  [
    service_of(["/etc/1", "/etc/2"]),
    service_of(["py"]),
    service_of(["/env py", "/etc/3"], own_path: :set("/b:$PATH")),
    service_of(["/sh /a/py"]),
    service_of(["/env /sh /b/../etc/1"], files: ["/etc/2"]),
    service_of(["/env"], files: ["/a/py/new"]),
    service_of(["/node /lib/app"]),
    service_of(["/node /etc/3"]),
    service_of(["/sh /etc/3.js"]),
  ]
}

test "credits match trying every repair on every script" (things: List<(Spot, Thing, Bool)>) {
  staged = random_stage(things)
  result = survey.take_survey(staged, ["/"], "/a:/b", Boot { services: services() })
  for ranked in result.credits {
    var revived = List<Job>(), harmed = List<Job>()
    for finding in result.findings {
      before = predict(staged, "/a:/b", finding.job).stop
      after = predict(staged.after([ranked.repair]), "/a:/b", finding.job).stop
      if before is some(:doomed(_)) and after is none { revived.push(finding.job) }
      if before is none and after is not none { harmed.push(finding.job) }
    }

    expect (ranked.revived, ranked.harmed) == (revived, harmed)
    expect ranked.helped
      == result.findings
        .filter(
          finding => finding.needs is some(needs) and needs.size > 1 and needs.has(ranked.repair)
        )
        .map(finding => finding.job)
  }

  for finding in result.findings {
    repairs = finding.needs else continue
    expect predict(staged.after(repairs), "/a:/b", finding.job).stop is none
    for repair in repairs { expect result.credits.any(ranked => ranked.repair == repair) }
  }
}

const repair_paths: List<Text> = Spot.all.map(spot => spot.path)
  + ["/a/new", "/a/py/new", "/b", "/c/ld", "/etc/3.js", "/lib/app/new", "ld", "py"]

// The claims on credits leave this out, and `affected_by` relies on it.
test "a repair changes nothing for a script that it isn't tried on" (
  things: List<(Spot, Thing, Bool)>,
  has_hard_link: Bool,
) {
  set_time_limit(120s)
  var staged = random_stage(things)
  if has_hard_link and staged.entry("/a/py") is some(:file(file)) {
    staging.add_entry(edit staged, "/etc/3", :file(File { ..file, first_name: "/a/py" }))
  }

  findings = survey.take_survey(staged, ["/"], "/a:/b", Boot { services: services() }).findings
  visitors = visitors_by_path(findings)
  for action in Action.all {
    for path in repair_paths {
      if staged.entry(path) == :folder { continue }
      repair = repair_of(staged, action, path)
      affected = affected_by(repair, visitors, [])
      for index, finding in findings {
        if affected.has(index) { continue }
        stop = predict(staged.after([repair]), "/a:/b", finding.job).stop
        expect (stop is none) == finding.starts()
      }
    }
  }
}
