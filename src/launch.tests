import ./chain { Cause, Obstacle }
import ./first_line { Line }
import ./lookup { Link }
import ./stage { Entry, File }
import ./staging {
  library, link, program, program_needing, script, stage_of, unreadable, without_execute_bit,
}

// Predicts the script /start, in a system with a shell, env and these other entries. env searches
// /a and /b.
fn prediction(text: Str, entries: [(Str, Entry)] = []) -> Prediction {
  base: List<(Str, Entry)> = [("/start", script(text)), ("/bin/sh", program()), ("/env", program())]
  predict(stage_of(base + entries), "/a:/b", "/start")
}

// The cause that dooms it, and what that's said of.
pub fn blame(result: Prediction) -> (Cause, Text)? {
  if result.stop is some(:doomed(obstacle)) { (obstacle.cause, obstacle.subject) } else { none }
}

test "the chain goes through links and wrappers to a program" {
  result = prediction("#!/py -u\n", [("/py", link("opt/py")), ("/opt/py", script("#!bin/sh\n"))])
  expect result.stop is none
  expect result.chain.steps == [
    :script("/start", Line { interpreter: "/py", argument: "-u" }),
    :link(Link { path: "/py", target: "opt/py" }),
    :script("/opt/py", Line { interpreter: "bin/sh" }),
    :program("/bin/sh"),
  ]
}

test "every file in the chain needs an execute bit" {
  path = each("/start", "/wrapper", "/bin/sh")
  entries = [(path, without_execute_bit(script("#!/bin/sh\n")))]
  expect blame(prediction("#!/wrapper\n", [("/wrapper", script("#!/bin/sh\n"))] + entries))
    == (:no_execute_bit, path)
}

test "a carriage return is blamed on the file that holds it" {
  text =
    each("#!/bin/sh\r\n", "#!/bin/sh -e\r\n", "#!/bin/sh \r\n", "#!/bin/sh" + "\rls".repeat(99))
  expect blame(prediction(text)) == (:carriage_return, "/start")
  expect blame(prediction("#!/w\n", [("/w", script(text))])) == (:carriage_return, "/w")
}

test "a carriage return dooms a script even if env -S takes it for white space" {
  text = "#!/env -S /bin/sh -e" + each("\r\n", "\rls\r", "\recho $HOME\r")
  expect blame(prediction(text)) == (:carriage_return, "/start")
}

test "a carriage return does no harm further down, or in a name that exists" {
  expect prediction("#!/bin/sh\nls\r\n").stop is none
  expect prediction("#!/bin/sh\r\n", [("/bin/sh\r", link("sh"))]).stop is none
}

test "several words for a shell are blamed on the file that holds them" {
  text = script("#!/bin/sh " + each("-e -u\n", "+e\t-u", "# a remark\n"))
  (line, path) = each(("#!/w\n", "/w"), ("#!/env w\n", "/a/w"), ("#!/a/env /bin/sh\n", "/a/env"))
  expect blame(prediction(line, [(path, text), ("/b/w", program())])) == (:shell_words, path)
}

test "a shell is a program, and is known by its name as that's written" {
  entries = [
    ("/a/sh", script("#!/bin/sh\n")),
    ("/a/zsh", link("/bin/sh")),
    ("/a/dash", link("/b/box")),
  ]
  expect prediction(each("#!/a/sh -e -u\n", "#!/a/zsh -e -u\n"), entries).stop is none
  expect blame(prediction("#!/a/dash -e -u\n", entries + [("/b/box", program())]))
    == (:shell_words, "/start")
}

test "a blank at the end, or in a file's name, doesn't make several words" {
  expect prediction(each("#!/bin/sh -e ", "#!/bin/sh /my script\n")).stop is none
}

test "an interpreter has to be a program that's there" {
  data_file = Entry.file(File { is_executable: true, content: :other_data })
  expect blame(prediction("#!/opt/py\n")) == (:missing, "/opt/py")
  expect blame(prediction("#!/py\n", [("/py", link("py3"))])) == (:broken_link, "/py3")
  expect blame(prediction("#!/py\n", [("/py", link("py"))])) == (:circular_links, "/py")
  expect blame(prediction("#!/py\n", [("/py", each(Entry.folder, :special))])) == (:not_file, "/py")
  expect blame(prediction("#!/py\n", [("/py", script("ls\n"))])) == (:no_line, "/py")
  expect blame(prediction("#!/py\n", [("/py", data_file)])) == (:not_program, "/py")
  expect blame(prediction("#!/bin/sh/\n")) == (:not_folder, "/bin/sh")
}

test "a first line has to be well formed" {
  expect blame(prediction("\u{feff}#!/bin/sh\n")) == (:misplaced_line, "/start")
  expect blame(prediction("#!\n")) == (:blank_line, "/start")
  expect blame(prediction("#!" + "/".repeat(250) + "bin/sh\n")) == (:long_line, "/start")
}

test "wrappers may not form a circle" {
  expect blame(prediction("#!/start\n")) == (:circular_scripts, "/start")
  expect blame(prediction("#!/a\n", [("/a", script("#!/b\n")), ("/b", script("#!/a\n"))]))
    == (:circular_scripts, "/a")
}

test "five scripts in a row start, and six don't" {
  var staged = stage_of([("/0", program())])
  for count in 1..=6 {
    staging.add_entry(edit staged, "/{count}", script("#!/{count - 1}\n"))
  }

  expect predict(staged, "", "/5").stop is none
  expect blame(predict(staged, "", "/6")) == (:too_many_scripts, "/2")
}

test "what can't be seen isn't guessed" {
  expect prediction("#!/py\n", [("/py", unreadable())]).stop == unknown(:unreadable, "/py")
  expect prediction("#!/run/py\n", [("/run", :unseen)]).stop == unknown(:filled_at_boot, "/run")
  expect prediction("#!/opt/py\n", [("/opt", :unseen)]).stop == unknown(:unreadable, "/opt")
}

test "what's filled at boot is unknown even if the stage has a link there" {
  entries = [("/run", link("var/run")), ("/var/run/sh", program())]
  expect prediction(each("#!/run/sh\n", "#!/run/py\n"), entries).stop
    == unknown(:filled_at_boot, "/run")
}

test "env passes over what's missing or can't be executed, and takes the first that starts" {
  unusable = each(without_execute_bit(program()), :folder, link("gone"), script("#!/bin/sh\r\n"))
  result = prediction("#!/env py\n", [("/a/py", unusable), ("/b/py", program())])
  expect result.stop is none
  expect result.chain.steps.last() == :program("/b/py")
}

test "when nothing on the search path starts, the first thing that's there is blamed" {
  expect blame(prediction("#!/env py\n")) == (:not_on_search_path, "py")
  expect blame(prediction("#!/env py\n", [("/a/py", script("#!/gone\n")), ("/b/py", :folder)]))
    == (:missing, "/gone")

  result = prediction("#!/env py\n", [("/a", link("gone")), ("/b/py", :folder)])
  expect blame(result) == (:not_file, "/b/py")
  expect result.chain.steps[2..] == [
    :search("py", "/a:/b"),
    :attempt("/b/py"),
    :passed_over(Obstacle { cause: :not_file, subject: "/b/py" }),
  ]
}

test "a circle on the search path hides a good program behind it" {
  expect blame(prediction("#!/env py\n", [("/a/py", link("py")), ("/b/py", program())]))
    == (:circular_links, "/a/py")
  expect blame(prediction("#!/env py\n", [("/a/py", script("#!/env py\n")), ("/b/py", program())]))
    == (:circular_scripts, "/a/py")
}

test "so does a long script with old Mac line endings, whose line Linux can't read" {
  entries = [("/a/py", script("#!/bin/sh" + "\rls".repeat(99))), ("/b/py", program())]
  expect blame(prediction("#!/env py\n", entries)) == (:carriage_return, "/a/py")
}

test "a wrapper may call env again with another search path" {
  wrapper = script("#!/env -S PATH=/b py\n")
  expect prediction("#!/env py\n", [("/a/py", wrapper), ("/b/py", program())]).stop is none
  expect prediction("#!/env -S /env PATH=/bin sh\n").stop is none
  expect blame(prediction("#!/env -S /env sh\n")) == (:not_on_search_path, "sh")
}

test "mistakes in a line for env are named" {
  python = [("/a/py", program())]
  expect blame(prediction(each("#!/env py\r\n", "#!/env /a/py\r\n", "#!/env py -u\r\n"), python))
    == (:carriage_return, "/start")
  expect blame(
    prediction("#!/env " + each("py -u", "/a/py -u", "LANG=C py", "-i py") + "\n", python)
  ) == (:joined_words, "/start")
  expect blame(prediction(each("#!/env\n", "#!/env /env\n"))) == (:no_command, "/start")
  expect blame(prediction("#!/env -S 'py\n", python)) == (:unclosed_quote, "/start")
  expect prediction("#!/env -S py -u\n", python).stop is none
}

test "env is known by its name, even as a link or a wrapper" {
  env_entry = each(link("/bin/busybox"), script("#!/bin/busybox env\n"))
  entries = [("/bin/env", env_entry), ("/bin/busybox", program())]
  expect blame(prediction("#!/bin/env py\n", entries)) == (:not_on_search_path, "py")
  expect prediction("#!/bin/env -S /bin/sh\n", entries).stop == unknown(:small_env, "/start")
}

test "BusyBox is known by the name that Yocto gives it" {
  entries = [("/bin/env", link("busybox.nosuid")), ("/bin/busybox.nosuid", program())]
  expect prediction("#!/bin/env -S /bin/sh\n", entries).stop == unknown(:small_env, "/start")
}

test "a script's own name says nothing of its env" {
  entries = [("/busybox-httpd", script("#!/env -S /bin/sh\n"))]
  expect prediction("#!/busybox-httpd\n", entries).stop is none
}

test "a wrapper in place of env has to start too" {
  text = each("#!/bin/env /bin/sh\n", "#!/env -S /bin/env /bin/sh\n")
  expect prediction(text, [("/bin/env", script("#!/bin/sh -e\n"))]).stop is none
  expect blame(prediction(text, [("/bin/env", script("#!/bin/sh -e\r\n"))]))
    == (:carriage_return, "/bin/env")
  expect prediction(text, [("/bin/env", script("#!/env gone\n"))]).stop
    == unknown(:wrapped_env, "/bin/env")
}

test "what depends on the kiosk's env isn't guessed" {
  expect prediction("#!/env -S -C /bin ./sh\n").stop == unknown(:env_syntax, "/start")
  expect prediction("#!/env py\n", [("/a/py", script("ls\n"))]).stop
    == unknown(:shell_fallback, "/a/py")
  expect prediction("#!/env py\n", [("/a", :unseen), ("/b/py", program())]).stop
    == unknown(:unreadable, "/a")
}

test "a command whose #! line Linux can't use may be run by the shell all the same" {
  line = each("\u{feff}#!/bin/sh\n", "\n#!/bin/sh\n", "#!\n", "#!" + "/".repeat(250) + "bin/sh\n")
  expect prediction(each("#!/env py\n", "#!/env /a/py\n"), [("/a/py", script(line))]).stop
    == unknown(:shell_fallback, "/a/py")
}

test "another spelling of -S isn't taken for a mistake" {
  expect prediction("#!/env " + each("-iS ", "--split=") + "/bin/sh -e\n").stop
    == unknown(:env_syntax, "/start")
}

test "a dynamic program needs a loader that may be executed" {
  python = [("/py", program("/ld"))]
  expect prediction("#!/py\n", python + [("/ld", program())]).stop is none
  expect blame(prediction("#!/py\n", python)) == (:missing_loader, "/ld")
  expect blame(prediction("#!/py\n", python + [("/ld", without_execute_bit(program()))]))
    == (:no_execute_bit, "/ld")
  expect blame(prediction("#!/py\n", python + [("/ld", script("#!/bin/sh\n"))]))
    == (:bad_loader, "/ld")
  expect prediction("#!/env py\n", [("/a/py", program("/ld")), ("/b/py", program())]).stop is none
}

test "a loader that can't be read isn't guessed" {
  expect prediction("#!/py\n", [("/py", program("/ld")), ("/ld", unreadable())]).stop
    == unknown(:unreadable, "/ld")
}

test "a missing library ends env's search" {
  entries = [("/a/py", program_needing(["libz"])), ("/b/py", program())]
  expect blame(prediction("#!/env py\n", entries)) == (:missing_library, "libz")
  expect prediction("#!/env py\n", entries + [("/libz", library())]).stop is none
}

test "each program in a chain needs its libraries, before it can mind a carriage return" {
  entries = [
    (each("/env", "/bin/sh"), program_needing(["libc"])),
    ("/a/py", script("#!/bin/sh -e\r\n")),
  ]
  expect blame(prediction("#!/env py\n", entries)) == (:missing_library, "libc")
}

test "an empty folder on the search path is the root" {
  text = "#!/env -S PATH=" + each("", ":/a", "/a:", "/a::/b") + " py\n"
  expect prediction(text, [("/py", program())]).chain.steps.last() == :program("/py")
}

test "a name that's too long ends env's search" {
  entries = [("/a/py", link("x".repeat(256))), ("/b/py", program())]
  expect blame(prediction("#!/env py\n", entries)) == (:name_too_long, "/a/py")
}
