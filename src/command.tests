import ./chain { Cause }
import ./first_line { Line }
import ./lookup { Link }
import ./stage { Entry }
import ./staging { command_of, link, origin, program, script, stage_of, without_execute_bit }

// Predicts a command in a system with /env, the script /app and these other entries. The search
// path is /a and /b.
fn prediction(line: Str, entries: [(Str, Entry)] = [], own_path: OwnPath = :unset) -> Prediction {
  base: List<(Str, Entry)> = [("/env", program()), ("/app", script("#!/env py\n"))]
  predict(stage_of(base + entries), "/a:/b", own_path, command_of(line))
}

fn Prediction.is_doomed_by(self, cause: Cause, subject: Str) -> Bool {
  @stop is some(:doomed(obstacle)) and obstacle.cause == cause and obstacle.subject == subject
}

test "the chain begins at the unit's line, and goes on through the word's links" {
  result = prediction("/start -x", [("/start", link("s")), ("/s", script("#!/sh\n"))])
  expect result.is_doomed_by(:missing, "/sh")
  expect result.chain.steps == [
    :command(origin, "/start"),
    :link(Link { path: "/start", target: "s" }),
    :script("/s", Line { interpreter: "/sh" }),
  ]
}

test "a word with no slash means the first file with an execute bit, even if that fails" {
  passed_over = each(without_execute_bit(program()), :folder, link("gone"))
  expect prediction("show", [("/a/show", passed_over), ("/b/show", program())]).stop is none
  expect prediction("show", [("/a/show", script("#!/gone\n")), ("/b/show", program())])
    .is_doomed_by(:missing, "/gone")
  expect prediction("show", [("/a", :unseen), ("/b/show", program())]).stop
    == unknown(:unreadable, "/a")
}

test "if no file has one, the first by that name is blamed" {
  unmarked = without_execute_bit(program())
  expect prediction("show", [("/a/show", :folder), ("/b/show", unmarked)])
    .is_doomed_by(:no_execute_bit, "/b/show")
  expect prediction("show", [("/a/show", link("gone")), ("/b/show", unmarked)])
    .is_doomed_by(:broken_link, "/a/gone")
  expect prediction("show").stop == doomed(:not_on_search_path, "show", "/a/show")
}

test "a relative path is refused, even if there's a program there" {
  expect prediction("a/show", [("/a/show", program())]).is_doomed_by(:relative_command, "a/show")
}

test "env searches the service's own PATH, but systemd doesn't" {
  entries = [("/c/py", program())]
  line = each("/app", "/env py", "/env /app", "/env A=1 /env -u B py -u")
  expect prediction(line, entries, :set("/c")).stop is none
  expect prediction(line, entries).is_doomed_by(:not_on_search_path, "py")
  expect prediction("py", entries, :set("/c")).is_doomed_by(:not_on_search_path, "py")
}

test "env's own words may change the PATH" {
  expect prediction("/env PATH=/c /app", [("/c/py", program())], :set("/d")).stop is none
  expect prediction("/env -i /app", [("/c/py", program())], :set("/c"))
    .is_doomed_by(:not_on_search_path, "py")
}

test "env with no command starts, and one with a strange option is unknown" {
  expect prediction(each("/env", "/env A=1")).stop is none
  expect prediction("/env -C /a /app").stop == unknown(:env_syntax, "/unit")
  expect prediction("/env -S '/app").is_doomed_by(:unclosed_quote, "/unit")
  expect prediction("/env -S /app", [("/env", link("busybox")), ("/busybox", program())]).stop
    == unknown(:small_env, "/unit")
}

test "a placeholder in the way to the command makes it unknown" {
  (line, word) = each(
    ("/opt/%i/start", "/opt/%i/start"),
    ("$START", "$START"),
    ("/env $OPTIONS py", "$OPTIONS"),
    ("/env -u %i py", "%i"),
    ("/env %i=1 py", "%i=1"),
    ("/env /env A=1 py%i", "py%i"),
    ("/env -S A=1\t%i", "%i"),
    ("/env PATH=$PATH:/a py", "PATH=$PATH:/a"),
  )
  expect prediction(line, [("/a/py", program())]).stop == unknown(:placeholder, word)
}

test "one that's elsewhere doesn't" {
  line = each("/app %i", "/env A=%i B=$B py $FLAGS", "/env PATH=/a:$PATH py")
  expect prediction(line, [("/a/py", program())]).stop is none
  expect prediction("/env py $FLAGS").is_doomed_by(:not_on_search_path, "py")
}

test "a PATH that isn't known matters only as far as env searches it" {
  entries = [("/a/py", program())]
  expect prediction("/app", entries, :set("/a:%h/bin")).stop is none
  expect prediction("/app", entries, :set("%h/bin:/a")).stop
    == unknown(:placeholder, "PATH=%h/bin:/a")
  expect prediction("/app", [], :set("/a:$PATH")).stop == unknown(:placeholder, "PATH=/a:$PATH")

  hidden = OwnPath.unknown(Doubt { reason: :unreadable, subject: "/secret" })
  expect prediction("/app", entries, hidden).stop == unknown(:unreadable, "/secret")
  expect prediction(each("py", "/env /a/py", "/env PATH=/a /app"), entries, hidden).stop is none
  expect prediction("/gone", entries, hidden).is_doomed_by(:missing, "/gone")
}
