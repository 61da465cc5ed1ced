import ./chain { doubt_at }
import ./staging { Config, link, program }

// The plan for a unit that has these lines after `[Service]`.
pub fn plan(lines: [Str], config: Config = Config {}) -> Plan {
  settings = unit_file.parse("/unit", "[Service]\n" + lines.join("\n")).settings
  plan_of(config.stage(), "a.service", settings, path => config.read(path))
}

fn commands(lines: [Str]) -> List<Text> {
  :run(_, found, _) = plan(lines) else panic("the service has commands")
  found.map(each => "{each.origin.line} {each.word} [{each.arguments.join(",")}]")
}

test "commands are in the order that they're run, and an empty value clears its own kind" {
  expect commands([
    "ExecStartPost=/post",
    "ExecStart=/old",
    "ExecStartPre=/pre a 'b c'",
    "ExecStart=",
    "ExecStart=/start",
    "ExecStop=/stop",
    "ExecCondition=/if",
    "ExecStartPre=/pre2",
    "[Install]",
    "ExecStart=/elsewhere",
  ]) == ["8 /if []", "4 /pre [a,b c]", "9 /pre2 []", "6 /start []", "2 /post []"]
}

test "prefixes are dropped, and only ExecStart= counts if it's marked -" {
  key = each("ExecCondition", "ExecStartPre", "ExecStartPost")
  expect commands(["ExecStart=-:!!/a", "{key}=+-/b", `ExecStart="@/c d" name e`])
    == ["2 /a []", "4 /c d [e]"]
}

test "a lone semicolon separates commands" {
  expect commands([`ExecStartPre=/a b; ; -/c ; /d ";" e ;`, "ExecStart=/f"])
    == ["2 /a [b;]", "2 /d [;,e]", "3 /f []"]
}

test "a service is unknown if it has no ExecStart=, or has a root of its own" {
  expect plan(["ExecStartPre=/gone", each("", "ExecStart=;", "ExecStart=/a\nExecStart=")])
    == unknown_plan(Doubt { reason: :no_start, subject: "a.service" })

  key = each("RootDirectory", "RootImage")
  expect plan(["ExecStart=/gone", "{key}=/root"])
    == unknown_plan(Doubt { reason: :own_root, subject: "a.service" })
  expect commands(["ExecStart=/a", "{key}=/root", "{key}="]) == ["2 /a []"]
}

fn path_of(lines: Str) -> OwnPath {
  config = Config {
    texts: [("/one", "PATH=/1"), ("/two", "PATH=/2"), ("/other", "A=1")],
    entries: [("/to_one", link("one")), ("/null", link("/dev/null")), ("/secret", program())],
  }

  :run(_, _, path) = plan(["ExecStart=/a", lines], config) else panic("the service has commands")
  path
}

test path_of {
  `Environment=PATH=/a "PATH=/b c" MYPATH=/d PATH`              => :set("/b c")
  "Environment=PATH=/a\nEnvironment=\nEnvironment=A=%i"         => :unset
  "EnvironmentFile=-/to_one\nEnvironment=PATH=/a"               => :set("/1")
  "EnvironmentFile=/one\nEnvironmentFile=/two"                  => :set("/2")
  "EnvironmentFile=/one\nEnvironmentFile=\nEnvironment=PATH=/a" => :set("/a")
  "EnvironmentFile=/one\nEnvironmentFile=/secret"               => :unknown(doubt_at("/secret"))
  "EnvironmentFile=-/run/a"                                     => :unknown(doubt_at("/run"))
  "EnvironmentFile=/secret\nEnvironmentFile=/one"               => :set("/1")
}

// What systemd 252 makes of each in Environment=.
type Fate = stands_for(Text) | loses_word | loses_rest

const escapes: List<(Text, Fate)> = [
  (`\s`, :stands_for(" ")),
  (`\t`, :stands_for("\t")),
  (`\\`, :stands_for(`\`)),
  (`\"`, :stands_for(`"`)),
  (`\'`, :stands_for("'")),
  (`\101`, :stands_for("A")),
  (`\xc3\xa9`, :stands_for("é")),
  (`\u00e9`, :stands_for("é")),
  (`\U000000e9`, :stands_for("é")),
  (`\xe9`, :loses_word),
  (`\351`, :loses_word),
  (`\ud83d`, :loses_word),
  (`\ufffe`, :loses_word),
  (`\ `, :loses_rest),
  (`\$`, :loses_rest),
  (`\;`, :loses_rest),
  (`\é`, :loses_rest),
  (`\x4`, :loses_rest),
  (`\x00`, :loses_rest),
  (`\400`, :loses_rest),
  (`\u0000`, :loses_rest),
  (`\U0000d83d`, :loses_rest),
  (`\U0000fffe`, :loses_rest),
]

type EscapeIndex = Int where 0 <= it < escapes.size
data Assignment { is_path: Bool, escape: EscapeIndex? }

test "PATH is the last one that systemd keeps" (settings: List<List<Assignment>>) {
  quote = each("", "'", `"`)
  var lines = "", expected = OwnPath.unset
  for line, assignments in settings {
    lines.add("\nEnvironment=A=1")
    var is_lost = false
    for index, assignment in assignments {
      var written = "", fate = Fate.stands_for("")
      if assignment.escape is some(at) {
        written = escapes[at].0
        fate = escapes[at].1
      }

      name = if assignment.is_path { "PATH" } else { "TITLE" }
      lines.add(" {quote}{name}=/{line}/{index}{written}/bin{quote}")
      if fate is :loses_rest { is_lost = true }
      if assignment.is_path and not is_lost and fate is :stands_for(text) {
        expected = :set("/{line}/{index}{text}/bin")
      }
    }
  }

  expect path_of(lines) == expected
}

test "an environment file that's missing, or says nothing of PATH, leaves PATH alone" {
  file = each("/gone", "-/gone", "/other", "/null", "/dev/null", "one", "/")
  expect path_of("Environment=PATH=/a\nEnvironmentFile={file}") == :set("/a")
}

test "PATH is unknown if a placeholder or a wildcard could set it" {
  line = each("EnvironmentFile=-/etc/%i", "EnvironmentFile=/o*", "Environment=%i")
  expect path_of("Environment=PATH=/a\n{line}") is :unknown(_)
}
