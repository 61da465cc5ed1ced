// A service's commands.
import server/scenarios { CommandResult, run_command }
import ../main { add_executable, add_file, add_program, add_services, with_stage }
import ../staging { etc }

test "a service shows its first doomed command, and needs them all" with scenarios {
  with_stage(() => {
    add_file("{etc}/default.target", "[Unit]\nWants=sound.service\nWants=kiosk.service\n")
    add_file(
      "{etc}/kiosk.service",
      "[Service]\nExecStart=/opt/start\n"
        + "ExecStartPre=-/opt/optional\nExecStartPre=+/opt/calibrate\n",
    )
    add_file("{etc}/sound.service", "[Service]\nExecStart=-/opt/start sound\n")
    expect run_command("stage --boot") == CommandResult {
      exit_code: 1,
      stdout: """
        2 scripts: 0 will start, 2 won't.

        == Repairs, by how many scripts each brings back alone ==
        1  put a working program at /opt/start
             brings back sound.service
             is one of several repairs for 1 script
        0  put a working program at /opt/calibrate
             is one of several repairs for 1 script

        == Missing file (2) ==
        kiosk.service
            /etc/systemd/system/kiosk.service line 4 starts /opt/calibrate
            FAILS: /opt/calibrate doesn't exist
            NEEDS: put a working program at /opt/calibrate; put a working program at /opt/start
        sound.service
            /etc/systemd/system/sound.service line 2 starts /opt/start
            FAILS: /opt/start doesn't exist
            NEEDS: put a working program at /opt/start

        """,
    }
  })
}

test "a word with no slash means the first file with an execute bit" with scenarios {
  with_stage(() => {
    add_services([("a.service", "ExecStart=show --full")])
    add_file("/usr/local/bin/show", "#!/gone\n")
    add_program("/usr/bin/show")
    expect run_command("stage --boot").exit_code == 0

    add_executable("/usr/local/bin/show", "#!/gone\n")
    result = run_command("stage --boot")
    expect result.exit_code == 1 and result.stdout.contains("FAILS: /gone doesn't exist")
  })
}

test "a first word that's relative, a folder, below a file or on no path dooms its service"
    with scenarios {
  with_stage(() => {
    add_services([
      ("a.service", "ExecStart=bin/start"),
      ("b.service", "ExecStart=/opt"),
      ("c.service", "ExecStart=/opt/notes/start"),
      ("d.service", "ExecStart=show --full"),
    ])
    add_file("/opt/notes", "hello\n")
    expect run_command("stage --boot --path /opt/bin:/bin") == CommandResult {
      exit_code: 1,
      stdout: """
        4 scripts: 0 will start, 4 won't.

        == Repairs, by how many scripts each brings back alone ==
        1  put a working program at /opt/bin/show
             brings back d.service

        == File in place of a folder (1) ==
        c.service
            /etc/systemd/system/c.service line 2 starts /opt/notes/start
            FAILS: /opt/notes isn't a folder

        == Not a file (1) ==
        b.service
            /etc/systemd/system/b.service line 2 starts /opt
            FAILS: /opt isn't a regular file

        == Not on the search path (1) ==
        d.service
            /etc/systemd/system/d.service line 2 starts show
            FAILS: show is in no folder of the search path
            NEEDS: put a working program at /opt/bin/show

        == Relative command (1) ==
        a.service
            /etc/systemd/system/a.service line 2 starts bin/start
            FAILS: bin/start is a relative path, which systemd refuses

        """,
    }
  })
}

test "env is followed to its command, whatever comes after that" with scenarios {
  with_stage(() => {
    add_program("/usr/bin/env")
    add_services([("b.service", "ExecStart=/usr/bin/env MODE=1 node app.js $FLAGS")])
    expect run_command("stage --boot").exit_code == 1
    add_program("/usr/bin/node")
    expect run_command("stage --boot").exit_code == 0
  })
}

test "a service with an unknown command can be doomed, but not brought back" with scenarios {
  with_stage(() => {
    add_services([("a.service", "ExecStartPre=/run/setup\nExecStart=/opt/start")])
    expect run_command("stage --boot") == CommandResult {
      exit_code: 1,
      stdout: """
        1 script: 0 will start, 1 won't.

        == Missing file (1) ==
        a.service
            /etc/systemd/system/a.service line 3 starts /opt/start
            FAILS: /opt/start doesn't exist

        """,
    }

    add_program("/opt/start")
    expect run_command("stage --boot").exit_code == 3
  })
}

test "a specifier makes a service unknown only if it's in the way" with scenarios {
  (line, exit_code) = each(("/opt/%i/start", 3), ("/opt/start %i", 0))
  with_stage(() => {
    add_program("/bin/sh")
    add_program("/opt/start")
    add_file("{etc}/default.target", "[Unit]\nWants=b@1.service\n")
    add_file("{etc}/b@.service", "[Service]\nExecStart={line}\n")
    expect run_command("stage --boot").exit_code == exit_code
  })
}

test "a service that the survey can't follow is unknown, with the reason" with scenarios {
  with_stage(() => {
    add_services([
      ("a.service", "ExecStartPre=/opt/gone"),
      ("b.service", "RootDirectory=/srv\nExecStart=/opt/gone"),
      ("c.service", "ExecStart=/opt/show \"Main Hall"),
      ("d.service", "EnvironmentFile=/etc/*.env\nExecStart=/run/start"),
    ])
    expect run_command("stage --boot") == CommandResult {
      exit_code: 3,
      stdout: """
        4 scripts: 0 will start, 0 won't, 4 unknown.

        == Can't tell (4) ==
        a.service
            UNKNOWN: a.service has no ExecStart=
        b.service
            UNKNOWN: b.service has RootDirectory= or RootImage=, which the survey doesn't follow
        c.service
            /etc/systemd/system/c.service line 2 starts /opt/show
            UNKNOWN: /etc/systemd/system/c.service has a quote or a bracket that's never closed
        d.service
            /etc/systemd/system/d.service line 2 reads /etc/*.env
            UNKNOWN: /etc/*.env has a wildcard, which the survey doesn't expand

        """,
    }
  })
}
