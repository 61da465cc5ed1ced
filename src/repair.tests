import ./staging { library, link, program, script, stage_of, without_execute_bit }

fn repaired(action: Action, entry: Entry) -> Entry? {
  stage_of([("/file", entry)]).after([Repair { action, path: "/file" }]).entry("/file")
}

test "each edit mends its own fault" {
  expect repaired(:make_executable, without_execute_bit(program())) == program()
  expect repaired(:convert_line_ends, script(each("#!/sh\r\n", "#!/sh\rls\r"))) == script("#!/sh\n")
  expect repaired(:trim_start, script("\u{feff}\n#!/sh\n")) == script("#!/sh\n")
  expect repaired(:add_split, script("#! /env py -u\n")) == script("#! /env -S py -u\n")
  expect repaired(:drop_argument, script("#! /sh\t-e -u\n")) == script("#! /sh\n")
  expect repaired(:add_library, link("file")) == library()
  expect repaired(:put_program, link("file"))
    == :file(File { is_executable: true, content: :program(Program { is_library: true }) })
}

test "an edit leaves other faults as they are" {
  expect repaired(:trim_start, script("\n#!/sh\r\n")) == script("#!/sh\r\n")
  (before, after) = each(("", "\r\n"), ("", "\rls -l\r"), ("", ""), ("\u{feff} ", "\n"))
  expect repaired(:drop_argument, script(before + "#!/sh -e -u" + after))
    == script(before + "#!/sh" + after)
  expect repaired(:rewrite_line, without_execute_bit(script("#!\n")))
    == :file(File { is_executable: false, content: :rewritten })
}

test "a restored file is no program" {
  expect repaired(:restore_file, link("file"))
    == :file(File { is_executable: false, content: :other_data })
}

test "a new program or file brings the folders above it, and nothing else" {
  action: Action = each(:put_program, :restore_file)
  staged = stage_of([]).after([Repair { action, path: "/opt/bin/py" }])
  expect staged.entry(each("/opt", "/opt/bin")) == :folder
  expect staged.entry(each("/op", "/opt/bin/p", "/opt/bin/py/x")) is none
}
