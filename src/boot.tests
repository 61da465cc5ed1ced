import system
import ./chain { unknown }
import ./lookup { Link }
import ./stage { Entry }
import ./survey
import ./staging { Config, etc, link, program, usr }

const runs = "[Service]\nExecStart=/start\n"

fn boot_of(config: Config) -> Boot? { find(config.stage(), path => config.read(path)) }

// The boot of a system whose default.target has these lines after `[Unit]`.
fn boot_with(lines: Str, texts: [(Text, Text)] = [], entries: [(Text, Entry)] = []) -> Boot {
  first: List<(Text, Text)> = [("{usr}/default.target", "[Unit]\n{lines}\n")]
  boot_of(Config { texts: first + texts, entries }) else panic("there's a default.target")
}

fn Boot.names(self) -> List<Text> { @services.map(each => each.name) }

fn Boot.stops(self) -> List<chain.Stop?> {
  @services.map(each => if each.plan is :stopped(_, stop) { copy stop } else { none })
}

test "there's no boot unless default.target leads to a file" {
  entry = each(link("gone.target"), link("/dev/null"), :folder)
  expect boot_of(Config { entries: [("{etc}/default.target", entry)] }) is none
  expect boot_of(Config {}) is none
}

test "one that can't be read, or may be in a folder that can't, is listed" {
  (path, entry) = each(("{etc}/default.target", program()), ("/etc", Entry.unseen))
  expect boot_of(Config { entries: [(path, entry)] }) == Boot { unreadable: [path] }
}

test "units of any kind pull in others, and each service counts once" {
  found = boot_with(
    "Wants=z.service a.socket alias.service",
    [
      ("{etc}/z.service", "[Unit]\nWants=default.target z.service\n" + runs),
      ("{etc}/a.socket", "[Unit]\nRequires=b.service gone.mount\n"),
      ("{etc}/b.service", runs),
      ("{etc}/c.service", runs),
      ("{etc}/spare.service", runs),
      ("{etc}/unused.service.wants/c.service", ""),
    ],
    [("{etc}/alias.service", link("z.service")), ("{usr}/unused.service", link("{etc}/b.service"))],
  )
  expect found.names() == ["b.service", "c.service", "z.service"]
  expect found.stops().all(stop => stop is none) and found.broken_links + found.unreadable == []
}

test "a service with no entry is missing, unless only Wants= names it" {
  expect boot_with("Wants=a.service") == Boot {}
  expect boot_with("Wants=a.service\nRequires=a.service\nWants=a.service").services[0].plan
    == missing("a.service", [:pull("{usr}/default.target", 3, "a.service")])

  entry = "{etc}/default.target.{each("wants", "requires")}/a.service"
  expect boot_with("Wants=a.service", [(entry, runs)]).services[0].plan
    == missing("a.service", [:pull(entry, none, "a.service")])
}

test "a broken link dooms a service, and is listed for another kind of unit" {
  entries = ["a.service", "b.target"].map(name => ("{etc}/{name}", link("gone")))
  found = boot_with("Wants=a.service b.target", [], entries)
  expect found.broken_links == ["{etc}/b.target"]
  expect found.services[0].plan == missing("a.service", [
    :pull("{usr}/default.target", 2, "a.service"),
    :link(Link { path: "{etc}/a.service", target: "gone" }),
  ])
}

test "a masked service is left out, even if it's required" {
  texts = [("{usr}/a.service", "[Unit]\nRequires=b.service\n" + runs)]
  expect boot_with("Requires=a.service", texts, [("{etc}/a.service", link("/dev/null"))]) == Boot {}
}

test "what's unreadable makes a service unknown, and is listed for another kind of unit" {
  (suffix, entry) = each(("", program()), (".d", Entry.unseen), (".d/1.conf", program()))
  names = ["a.service", "b.target"]
  found = boot_with(
    "Wants=a.service b.target",
    names.map(name => ("{usr}/{name}", copy runs)),
    names.map(name => ("{etc}/{name}{suffix}", entry)),
  )
  expect found.stops() == [unknown(:unreadable, "{etc}/a.service{suffix}")]
  expect found.unreadable == ["{etc}/b.target{suffix}"]
}

test "a folder that could pull in more is listed, even for a service" {
  entries = [("{etc}/a.service.wants", each(Entry.unseen, link("/run/wants")))]
  found = boot_with("Wants=a.service", [("{etc}/a.service", runs)], entries)
  expect found.stops() == [none] and found.unreadable == ["{etc}/a.service.wants"]
}

test "an unreadable unit folder is listed, and could change any service but a broken one" {
  entries = [("/lib", Entry.unseen), ("{etc}/c.service", link("gone"))]
  found = boot_with("Requires=a.service b.service c.service", [("{etc}/a.service", runs)], entries)
  hidden = unknown(:unreadable, "/lib")
  expect found.stops() == [hidden, hidden, doomed(:missing_unit, "c.service")]
  expect found.unreadable == ["/lib"]
}

test "a name with a placeholder isn't passed over" {
  found = boot_with("Wants=a@%H.service b@%H.target", [("{etc}/b@.target", "")])
  expect found.stops() == [unknown(:placeholder, "a@%H.service")]
  expect found.unreadable == ["b@%H.target"]
}

test "rc.local and the S entries of four rc folders are places" {
  places = ["/etc/rc.local", "/etc/rc2.d/S01a", "/etc/rc5.d/S"]
  others = ["/etc/rc1.d/S01a", "/etc/rc2.d/K01a", "/etc/rc3.d/s01a", "/etc/rc6.d/S01a"]
  entries = (places[..] + others).map(path => (copy path, link("gone")))
  expect boot_with("", [], entries) == Boot { places: places.map(path => copy path) }
}

test "an rc folder may be a link, and is listed if it can't be read" {
  entries = [("/etc/rc2.d", link("/rc")), ("/etc/rc3.d", Entry.unseen)]
  expect boot_with("", [("/rc/S01a", "")], entries.map(((path, entry)) => (copy path, entry)))
    == Boot { places: ["/etc/rc2.d/S01a"], unreadable: ["/etc/rc3.d"] }
}

type InitScript = a | b | c
type Level = Int where 2 <= it <= 5

// Each leads from an rc folder to the init scripts.
table Route     | folder: Str {
  relative      | "../init.d"
  absolute      | "/etc/init.d"
  padded        | "../../../etc//./init.d/."
  linked_folder | "/opt/init"
  linked_files  | "/opt"
}

type Fault = shell | script_link | script_circle | folder(Entry)

test "a script is counted and credited once, whatever rc entries lead to it" (
  drawn: List<(Level, Route, InitScript)>,
) {
  set_time_limit(120s)
  fault: Fault = each(
    :shell,
    :script_link,
    :script_circle,
    :folder(:folder),
    :folder(link("/gone")),
    :folder(link("/gone/../etc")),
    :folder(link("init.d")),
    :folder(link("/run/init")),
    :folder(program()),
    :folder(:unseen),
  )

  var entries: List<(Text, Entry)> = [("/opt/init", link("/etc/init.d"))]
  for name in InitScript.all.map(each => each.name) {
    entries.push(("/opt/{name}", link("init/{name}")))
    entries.push(match fault {
      :shell => ("/etc/init.d/{name}", staging.script("#!/sh\n"))
      :script_link => ("/etc/init.d/{name}", link("{name}.old"))
      :script_circle => ("/etc/init.d/{name}", link("/opt/{name}"))
      :folder(entry) => ("/etc/init.d", entry)
    })
  }

  var first_names = Map<InitScript, Text>()
  for index, (level, route, script) in drawn {
    path = "/etc/rc{level}.d/S{index}"
    entries.push((path, link("{route.folder}/{script.name}")))
    edit first = first_names.get_or_insert(script, path)
    if path < first { first = path }
  }

  found = boot_with("", [], entries)
  result = survey.take_survey(Config { entries }.stage(), found.places, "", found)
  names = first_names.map((script, first) => if fault is :shell {
    "/etc/init.d/{script.name}"
  } else {
    first
  })

  expect result.findings.map(finding => copy finding.job.name()) == names.sorted()
  expect result.credits.all(
    credit => credit.revived.size == if fault is :shell { names.size } else { 1 }
  )
}

// What systemd 252 makes of each. No run of those that it refuses adds up to a character.
table Piece            | bytes: [u8]        | is_accepted: Bool {
  letter               | "a"                | true
  accent               | "é"                | true
  replacement          | "\u{fffd}"         | true
  like_an_escaped_byte | "\u{10fee9}"       | true
  latin1               | [0xe9]             | false
  utf16_mark           | [0xff, 0xfe]       | false
  cut_short            | [0xe2, 0x82]       | false
  overlong             | [0xc0, 0xaf]       | false
  surrogate            | [0xed, 0xa0, 0x80] | false
  noncharacter         | "\u{fdd0}"         | false
  last_of_a_plane      | "\u{1ffff}"        | false
}

// What stops a service that starts only if it has the PATH from /vars. `file` has `more` at its
// end.
fn stop_with(file: Str, more: [u8], prefix: Str = "") -> chain.Stop? {
  texts: List<(Text, Text)> = [
    ("{etc}/default.target", "[Unit]\nWants=a.service\n"),
    ("{etc}/a.service", "[Service]\nEnvironmentFile={prefix}/vars\nExecStart=/env py\n"),
    ("{etc}/a.service.d/1.conf", "[Unit]\n"),
    ("/vars", "PATH=/opt\n"),
  ]
  config = Config {
    texts: texts.map(
      ((path, text)) => (
        path,
        if path == file { text + system.decode_file_name(more) } else { text },
      )
    ),
    entries: [("/env", program()), ("/opt/py", program())],
  }

  found = boot_of(config) else panic("there's a default.target")
  service.predict(config.stage(), "/bin", found.services[0]).stop
}

test "a file's encoding counts everywhere but in a comment" (pieces: List<Piece>) {
  set_time_limit(120s)
  file = each("{etc}/a.service", "{etc}/a.service.d/1.conf", "/vars")
  (before, after, is_comment) = each(
    ("A=", "\n", false),
    ("", "=1", false),
    ("[X-", "]\r\n", false),
    ("A=1 # ", "\n", false),
    ("A=1\\\n", "\n", false),
    ("A='\n# ", "\n'", file != "/vars"),
    ("A=1\\\n# ", "\n", file != "/vars"),
    ("# ", "\n", true),
    (" \t;", "", true),
  )

  more = concat([before, pieces.flat_map(piece => copy piece.bytes), after])
  stop = stop_with(file, more, each("", "-"))
  if is_comment or pieces.all(piece => piece.is_accepted) {
    expect stop is none
  } else {
    expect stop is some(:unknown(doubt)) and doubt.subject == file
  }
}

test "an environment file isn't UTF-8 if it has a zero byte, as UTF-16 with no mark does" {
  stop = stop_with("/vars", concat([each("A=", "# "), [0]]), each("", "-"))
  expect stop is some(:unknown(doubt)) and doubt.subject == "/vars"
}
