// Scripts, units and environment files that aren't plain UTF-8.
import server/scenarios { CommandResult, run_command }
import ../main { add_executable, add_file, add_program, add_services, with_stage }
import ../staging { etc }

test "a script that was saved as UTF-16 isn't missed" with scenarios {
  with_stage(() => {
    add_program("/bin/sh")
    add_executable("/a", concat([[0xff, 0xfe], "#!/bin/sh\n".bytes.flat_map(byte => [byte, 0])]))
    expect run_command("stage") == CommandResult {
      exit_code: 1,
      stdout: """
        1 script: 0 will start, 1 won't.

        == Saved as UTF-16 (1) ==
        /a
            FAILS: /a is saved as UTF-16, in which Linux sees no #!

        """,
    }
  })
}

test "a script that was saved as UTF-16 with no byte-order mark isn't missed" with scenarios {
  with_stage(() => {
    add_file("/etc/a", "#\u{0}!\u{0}/\u{0}b\u{0}i\u{0}n\u{0}/\u{0}s\u{0}h\u{0}\n\u{0}")
    add_file("/etc/b", "\u{0}#\u{0}!\u{0}/\u{0}b\u{0}i\u{0}n\u{0}/\u{0}s\u{0}h\u{0}\n")
    add_file("/etc/notes", "#\u{0} \u{0}n\u{0}o\u{0}t\u{0}e\u{0}s\u{0}\n\u{0}")
    expect run_command("stage") == CommandResult {
      exit_code: 1,
      stdout: """
        2 scripts: 0 will start, 2 won't.

        == Missing execute bit (2) ==
        /etc/a
            FAILS: /etc/a has no execute bit
        /etc/b
            FAILS: /etc/b has no execute bit

        """,
    }
  })
}

const latin1_museum = concat(["Mus", [0xe9], "e"])

test "a unit that isn't UTF-8 is unknown" with scenarios {
  with_stage(() => {
    add_program("/bin/sh")
    add_services([("k.service", "")])
    rest = "\n[Service]\nExecStart=/bin/sh\n"
    add_file("{etc}/k.service", concat(["[Unit]\nDescription=", latin1_museum, rest]))
    expect run_command("stage --boot") == CommandResult {
      exit_code: 3,
      stdout: """
        1 script: 0 will start, 0 won't, 1 unknown.

        == Can't tell (1) ==
        k.service
            UNKNOWN: /etc/systemd/system/k.service isn't UTF-8

        """,
    }

    line = each(concat(["Description=", "Musée"]), concat(["# ", latin1_museum]))
    add_file("{etc}/k.service", concat(["[Unit]\n", line, rest]))
    expect run_command("stage --boot").exit_code == 0
  })
}

test "a target that isn't UTF-8 is listed as unreadable" with scenarios {
  with_stage(() => {
    add_program("/bin/sh")
    add_services([("k.service", "ExecStart=/bin/sh"), ("b.target", "")])
    add_file("{etc}/b.target", concat(["[Unit]\nDescription=", latin1_museum]))
    result = run_command("stage --boot")
    expect result.exit_code == 3
    expect result.stdout.ends_with("== Unreadable, and may hide scripts (1) ==\n{etc}/b.target\n")
  })
}

test "a unit with a damaged header is unknown, and is blamed for its encoding first"
    with scenarios {
  with_stage(() => {
    add_file("{etc}/default.target", "[Unit]\nWants=a.service b.service show.target\n")
    add_file("{etc}/a.service", "[Unit\n[Service]\nExecStart=/opt/gone\n")
    add_file("{etc}/b.service", "[Unit\nDescription=\u{fdd0}\n[Service]\nExecStart=/opt/gone\n")
    add_file("{etc}/show.target", "[Unit\n")
    expect run_command("stage --boot") == CommandResult {
      exit_code: 3,
      stdout: """
        2 scripts: 0 will start, 0 won't, 2 unknown.

        == Can't tell (2) ==
        a.service
            UNKNOWN: /etc/systemd/system/a.service has a quote or a bracket that's never closed
        b.service
            UNKNOWN: /etc/systemd/system/b.service isn't UTF-8

        == Unreadable, and may hide scripts (1) ==
        /etc/systemd/system/show.target

        """,
    }
  })
}

test "an environment file that isn't UTF-8 makes its service unknown, unless it's marked -"
    with scenarios {
  with_stage(() => {
    add_program("/bin/sh")
    add_program("/usr/bin/env")
    add_services([("k.service", "EnvironmentFile=/etc/k.env\nExecStart=/bin/sh")])
    add_file("/etc/k.env", concat(["TITLE=", latin1_museum, "\n"]))
    expect run_command("stage --boot") == CommandResult {
      exit_code: 3,
      stdout: """
        1 script: 0 will start, 0 won't, 1 unknown.

        == Can't tell (1) ==
        k.service
            /etc/systemd/system/k.service line 2 reads /etc/k.env
            UNKNOWN: /etc/k.env isn't UTF-8

        """,
    }

    (lines, exit_code) = each(
      ("EnvironmentFile=-/etc/k.env\nExecStart=/bin/sh", 0),
      ("EnvironmentFile=-/etc/k.env\nExecStart=env sh", 3),
      ("EnvironmentFile=/etc/k.env\nExecStart=env gone", 3),
      ("EnvironmentFile=/etc/k.env\nExecStart=/gone", 1),
    )
    add_file("{etc}/k.service", "[Service]\n{lines}\n")
    expect run_command("stage --boot").exit_code == exit_code
  })
}

test "a byte-order mark is skipped even if a comment comes before it" with scenarios {
  with_stage(() => {
    add_file("{etc}/default.target", "# Local change\n\u{feff}[Unit]\nWants=k.service\n")
    add_file("{etc}/k.service", "[Service]\nExecStart=/opt/old\n")
    add_file(
      "{etc}/k.service.d/o.conf",
      "# Local change\n\u{feff}[Service]\r\nExecStart=\r\nExecStart=/opt/new\r\n",
    )
    expect run_command("stage --boot") == CommandResult {
      exit_code: 1,
      stdout: """
        1 script: 0 will start, 1 won't.

        == Repairs, by how many scripts each brings back alone ==
        1  put a working program at /opt/new
             brings back k.service

        == Missing file (1) ==
        k.service
            /etc/systemd/system/k.service.d/o.conf line 4 starts /opt/new
            FAILS: /opt/new doesn't exist
            NEEDS: put a working program at /opt/new

        """,
    }
  })
}
