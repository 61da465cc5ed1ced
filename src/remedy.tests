import ./stage { Entry, File }
import ./staging { link, program, program_needing, script, stage_of, without_execute_bit }

// What the script /start needs, in a system with env and these other entries.
fn needs(
  start: Entry,
  entries: [(Str, Entry)] = [],
  search_path: Str = "/a",
) -> List<(Action, Text)>? {
  base: List<(Str, Entry)> = [("/start", start), ("/env", program())]
  repairs = try repairs_needed(stage_of(base + entries), search_path, :script("/start"))
  repairs.map(repair => (repair.action, repair.path))
}

test "each repair uncovers the next obstacle" {
  expect needs(without_execute_bit(script("\n#!/env py\r\n"))) == [
    (:make_executable, "/start"),
    (:trim_start, "/start"),
    (:convert_line_ends, "/start"),
    (:put_program, "/a/py"),
  ]
}

test "adding -S doesn't stand in for converting a script's line endings" {
  start = script("#!/env sh -e\r\n")
  edits: List<(Action, Text)> = [(:convert_line_ends, "/start"), (:add_split, "/start")]
  expect needs(start, [("/a/sh", program())]) == edits
  expect needs(start) == edits + [(:put_program, "/a/sh")]
}

test "a shell that's given a #! line is a wrapper, which may take several words" {
  expect needs(script("#!/sh -e -u\n"), [("/sh", script("ls\n"))]) == [(:rewrite_line, "/sh")]
}

test "a missing program is put where the links lead" {
  entries = [("/bin", link("usr/bin")), ("/usr/bin/py", link("py3"))]
  expect needs(script("#!/bin/py\n"), entries) == [(:put_program, "/usr/bin/py3")]
  expect needs(script("#!/env sh\n"), entries, "/bin") == [(:put_program, "/usr/bin/sh")]
}

test "a command goes in /usr/bin if env looks there, or else in the first folder that can hold it" {
  expect needs(script("#!/env py\n"), [], "/a:/usr/bin") == [(:put_program, "/usr/bin/py")]
  expect needs(script("#!/env py\n"), [], "/env:/a:/b") == [(:put_program, "/a/py")]
}

test "a circle gets the same repair wherever it's entered" {
  start = script(each("#!/x\n", "#!/y\n"))
  expect needs(start, [("/x", link("y")), ("/y", link("x"))]) == [(:put_program, "/x")]
  expect needs(start, [("/x", script("#!/y\n")), ("/y", script("#!/x\n"))])
    == [(:rewrite_line, "/x")]
  expect needs(start, [("/x", script("#!/env /y\n")), ("/y", script("#!/env /x\n"))])
    == [(:rewrite_line, "/x")]
}

test "a chain that's too long is cut at its fifth script" {
  var staged = stage_of([("/0", program())])
  for count in 1..=6 {
    staging.add_entry(edit staged, "/{count}", script("#!/{count - 1}\n"))
  }

  expect repairs_needed(staged, "", :script("/6")) == [Repair { action: :rewrite_line, path: "/2" }]
}

test "a line is rewritten when no program could go where it points" {
  text = each("#!/\n", "#!/env/py\n", "#!/gone/\n", "#!/gone/../env\n")
  expect needs(script(text)) == [(:rewrite_line, "/start")]
}

test "each missing library is needed, and one that's named by a path goes where that leads" {
  entries = [("/py", program_needing(["z", "/lib/y", "y"])), ("/lib", link("usr/lib"))]
  expect needs(script("#!/py\n"), entries) == [(:add_library, "z"), (:add_library, "/usr/lib/y")]
}

test "no library is proposed for a path that couldn't hold one" {
  entries = [("/py", program_needing([each("/env/z", "/gone/z/", "/")]))]
  expect needs(script("#!/py\n"), entries) == [(:rewrite_line, "/start")]
}

test "a repair that a later one makes pointless is dropped" {
  junk = Entry.file(File { is_executable: false, content: :other_data })
  expect needs(script("#!/py\n"), [("/py", junk)]) == [(:put_program, "/py")]
}

test "nothing is promised if what's behind an obstacle can't be seen" {
  expect needs(without_execute_bit(script("#!/run/py\n")), [("/run", :unseen)]) is none
}

test "nor is env -S promised of a BusyBox that has yet to be put in place" {
  expect needs(script("#!/a/env -S sh\n"), [("/a/env", link("busybox"))]) is none
}

test "the search for repairs ends if one doesn't clear its obstacle" {
  expect needs(script("#!/env -S /env 'py -u'\n")) is none
}
