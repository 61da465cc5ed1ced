import ./chain { Doubt }
import ./first_line { Line }
import ./launch { blame }
import ./lookup { Link }
import ./stage { Entry }
import ./staging { command_of, link, origin, program, script, stage_of, without_execute_bit }

// Predicts a command in a system with /env, the script /app and these other entries. The search
// path is /a and /b.
fn prediction(line: Str, entries: [(Str, Entry)] = [], own_path: OwnPath = :unset) -> Prediction {
  base: List<(Str, Entry)> = [("/env", program()), ("/app", script("#!/env py\n"))]
  predict(stage_of(base + entries), "/a:/b", own_path, command_of(line))
}

test "the chain begins at the unit's line, and goes on through the word's links" {
  result = prediction("/start -x", [("/start", link("s")), ("/s", script("#!/sh\n"))])
  expect blame(result) == (:missing, "/sh")
  expect result.chain.steps == [
    :command(origin, "/start"),
    :link(Link { path: "/start", target: "s" }),
    :script("/s", Line { interpreter: "/sh" }),
  ]
}

test "a word with no slash means the first file with an execute bit, even if that fails" {
  passed_over = each(without_execute_bit(program()), :folder, link("gone"))
  expect prediction("show", [("/a/show", passed_over), ("/b/show", program())]).stop is none
  expect blame(prediction("show", [("/a/show", script("#!/gone\n")), ("/b/show", program())]))
    == (:missing, "/gone")
  expect prediction("show", [("/a", :unseen), ("/b/show", program())]).stop
    == unknown(:unreadable, "/a")
}

test "if no file has one, the first by that name is blamed" {
  unmarked = without_execute_bit(program())
  expect blame(prediction("show", [("/a/show", :folder), ("/b/show", unmarked)]))
    == (:no_execute_bit, "/b/show")
  expect blame(prediction("show", [("/a/show", link("gone")), ("/b/show", unmarked)]))
    == (:broken_link, "/a/gone")
  expect prediction("show").stop == doomed(:not_on_search_path, "show", "/a/show")
}

test "a relative path is refused, even if there's a program there" {
  expect blame(prediction("a/show", [("/a/show", program())])) == (:relative_command, "a/show")
}

test "env searches the service's own PATH, but systemd doesn't" {
  entries = [("/c/py", program())]
  line = each("/app", "/env py", "/env /app", "/env A=1 /env -u B py -u")
  expect prediction(line, entries, :set("/c")).stop is none
  expect blame(prediction(line, entries)) == (:not_on_search_path, "py")
  expect blame(prediction("py", entries, :set("/c"))) == (:not_on_search_path, "py")
}

test "env's own words may change the PATH" {
  expect prediction("/env PATH=/c /app", [("/c/py", program())], :set("/d")).stop is none
  expect blame(prediction("/env -i /app", [("/c/py", program())], :set("/c")))
    == (:not_on_search_path, "py")
}

test "env with no command starts, and one with a strange option is unknown" {
  expect prediction(each("/env", "/env A=1")).stop is none
  expect prediction("/env -C /a /app").stop == unknown(:env_syntax, "/unit")
  expect blame(prediction("/env -S '/app")) == (:unclosed_quote, "/unit")
  expect prediction("/env -S /app", [("/env", link("busybox")), ("/busybox", program())]).stop
    == unknown(:small_env, "/unit")
}

test "a placeholder in the way to the command makes it unknown" {
  (line, word) = each(
    ("/opt/%i/start", "/opt/%i/start"),
    ("$START", "$START"),
    ("/env $OPTIONS py", "$OPTIONS"),
    ("/env -u %i py", "%i"),
    ("/env %i=1 py", "%i=1"),
    ("/env /env A=1 py%i", "py%i"),
    ("/env -S A=1\t%i", "%i"),
    ("/env PATH=$PATH:/a py", "PATH=$PATH:/a"),
  )
  expect prediction(line, [("/a/py", program())]).stop == unknown(:placeholder, word)
}

test "one that's elsewhere doesn't" {
  line = each("/app %i", "/env A=%i B=$B py $FLAGS", "/env PATH=/a:$PATH py")
  expect prediction(line, [("/a/py", program())]).stop is none
  expect blame(prediction("/env py $FLAGS")) == (:not_on_search_path, "py")
}

test "a PATH that isn't known matters only as far as env searches it" {
  entries = [("/a/py", program())]
  expect prediction("/app", entries, :set("/a:%h/bin")).stop is none
  expect prediction("/app", entries, :set("%h/bin:/a")).stop
    == unknown(:placeholder, "PATH=%h/bin:/a")
  expect prediction("/app", [], :set("/a:$PATH")).stop == unknown(:placeholder, "PATH=/a:$PATH")

  hidden = OwnPath.unknown(Doubt { reason: :unreadable, subject: "/secret" })
  expect prediction("/app", entries, hidden).stop == unknown(:unreadable, "/secret")
  expect prediction(each("py", "/env /a/py", "/env PATH=/a /app"), entries, hidden).stop is none
  expect blame(prediction("/gone", entries, hidden)) == (:missing, "/gone")
}

test "the chain shows the whole search of such a PATH, as it's written" {
  expect prediction("/env py", [("/a/py", program())], :set("%h:/a")).chain.steps[2..]
    == [:search("py", "%h:/a"), :attempt("/a/py"), :program("/a/py")]
}

test "$PATH in env's words is unknown for the same reason as the service's PATH" {
  hidden = OwnPath.unknown(Doubt { reason: :unreadable, subject: "/secret" })
  expect prediction("/env PATH=$PATH py", [], hidden).stop == unknown(:unreadable, "/secret")
  expect prediction("/env PATH=%h py", [], hidden).stop == unknown(:placeholder, "PATH=%h")
}

test "an interpreter's chain goes on to its script, which needs no execute bit or line" {
  result = prediction("sh -u /start -x", [
    ("/a/sh", program()),
    ("/start", link("s")),
    ("/s", without_execute_bit(script("ls\n"))),
  ])
  expect result.stop is none
  expect result.chain.steps == [
    :command(origin, "sh"),
    :program("/a/sh"),
    :given("sh", "/start"),
    :link(Link { path: "/start", target: "s" }),
  ]
}

test "env's command has a script too, however env is reached" {
  entries = [("/a/sh", program()), ("/a/run", link("/env"))]
  start = each("/env", "/env -u A B=%i", "/env /env", "run", "/env run", "/env -S")
  expect prediction("{start} sh /app", entries).stop is none
  expect blame(prediction("{start} sh /gone $FLAGS", entries)) == (:missing, "/gone")
  expect prediction("{start} sh -u /%i/app", entries).stop == unknown(:placeholder, "/%i/app")
}

test "node's script may end in .js, if its path leads nowhere without that" {
  start = each("node", "/env node -u")
  entries = [("/a/node", program()), ("/s.js", link("app"))]
  result = prediction("{start} /s", entries + each([], [("/s", link("gone"))], [("/s", link("s"))]))
  expect result.stop is none
  expect result.chain.steps.last_items(2)
    == [:given("node", "/s.js"), :link(Link { path: "/s.js", target: "app" })]

  expect prediction("{start} /s", entries + [("/s", :folder)]).stop == unknown(:not_file, "/s")
  expect prediction("{start} /s", entries + [("/s", :unseen)]).stop == unknown(:unreadable, "/s")
}

test "no other ending or interpreter will do, and nor will anything but a file" {
  entries = [("/a/node", program()), ("/a/sh", program())]
  other = each(("/s.mjs", program()), ("/s.js", Entry.folder), ("/s.js", link("/run/s.js")))
  expect blame(prediction("node /s", entries + [other])) == (:missing, "/s")
  expect blame(prediction("sh /s", entries + [("/s.js", program())])) == (:missing, "/s")
}

test "only the word as it's written makes an interpreter" {
  entries = [("/a/sh", link("box")), ("/a/box", program()), ("/a/show", link("sh"))]
  expect blame(prediction("sh /gone", entries)) == (:missing, "/gone")
  expect prediction("show /gone", entries).stop is none
  expect prediction("/s /gone", entries + [("/s", script("#!/a/sh\n"))]).stop is none
}

test "a doomed interpreter is shown before its script" {
  result = prediction("/sh " + each("/gone", "/run/app", "/app"))
  expect blame(result) == (:missing, "/sh") and result.chain.steps == [:command(origin, "/sh")]
}

test "a missing script dooms a command whose interpreter is unknown" {
  start = each("/run/sh", "/%i/sh", "/env sh", "/run/env /env A=1 sh")
  own_path = OwnPath.set("%h/bin:/a")
  expect blame(prediction("{start} /gone", [], own_path)) == (:missing, "/gone")

  alone = prediction(start, [], own_path)
  expect alone.stop is some(:unknown(_))
  expect prediction("{start} " + each("/app", "/proc/app"), [], own_path) == alone
}

test "there's no script if env's command can't be told" {
  line = each("/env $OPTIONS sh /gone", "/env -u %i sh /gone", "/env -C /a sh /gone")
  expect prediction(line, [("/a/sh", program())]).stop is some(:unknown(_))
}
