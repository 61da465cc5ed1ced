// Which scripts are surveyed.
import server/scenarios { CommandResult, run_command }
import ../main { add_executable, add_file, add_link, add_program, with_stage }

test "places narrow the survey, and --all shows what starts" with scenarios {
  with_stage(() => {
    add_program("/bin/sh")
    add_executable("/etc/ok", "#!/bin/sh\n")
    add_executable("/bad", "#!/gone\n")
    expect run_command("stage /etc")
      == CommandResult { stdout: "1 script: 1 will start, 0 won't.\n" }
    expect run_command("stage /bin")
      == CommandResult { exit_code: 3, stdout: "No scripts were found.\n" }
    expect run_command("stage /etc --all").stdout.ends_with(
      "== Will start (1) ==\n/etc/ok\n    /etc/ok begins #!/bin/sh\n    /bin/sh is a program\n"
    )
  })
}

test "finding no scripts withholds the all-clear" with scenarios {
  with_stage(() => {
    nothing = CommandResult { exit_code: 3, stdout: "No scripts were found.\n" }
    add_file("/etc/motd", "hello\n")
    expect run_command("stage") == nothing
    add_file("/opt/start", "#!/bin/sh\n")
    expect run_command("stage /etc") == nothing
  })
}

test "a missing place counts once, however it's spelled" with scenarios {
  with_stage(() => {
    add_file("/etc/motd", "hello\n")
    expect run_command("stage /etc/start /etc//start") == CommandResult {
      exit_code: 1,
      stdout: """
        1 script: 0 will start, 1 won't.

        == Repairs, by how many scripts each brings back alone ==
        1  put a working program at /etc/start
             brings back /etc/start

        == Missing file (1) ==
        /etc/start
            FAILS: /etc/start doesn't exist
            NEEDS: put a working program at /etc/start

        """,
    }

    expect run_command("stage opt/./slides /opt//slides ./opt/slides /etc/start") == CommandResult {
      exit_code: 1,
      stdout: """
        2 scripts: 0 will start, 2 won't.

        == Repairs, by how many scripts each brings back alone ==
        1  put a working program at /etc/start
             brings back /etc/start
        1  put a working program at /opt/slides
             brings back /opt/slides

        == Missing file (2) ==
        /etc/start
            FAILS: /etc/start doesn't exist
            NEEDS: put a working program at /etc/start
        /opt/slides
            FAILS: /opt/slides doesn't exist
            NEEDS: put a working program at /opt/slides

        """,
    }
  })
}

test "a script behind a link to a folder is judged, once" with scenarios {
  with_stage(() => {
    add_program("/bin/sh")
    add_executable("/opt/init/kiosk", "#!/bin/sh\r\n")
    add_file("/etc/motd", "hello\n")
    add_link("/etc/init.d", "/opt/init")
    add_link("/opt/init/again", "/etc")
    expect run_command("stage /etc") == CommandResult {
      exit_code: 1,
      stdout: """
        1 script: 0 will start, 1 won't.

        == Repairs, by how many scripts each brings back alone ==
        1  convert /opt/init/kiosk to Unix line endings
             brings back /opt/init/kiosk

        == Carriage return (1) ==
        /opt/init/kiosk
            /opt/init/kiosk begins #!/bin/sh\\r
            FAILS: /opt/init/kiosk has a carriage return in its first line
            NEEDS: convert /opt/init/kiosk to Unix line endings

        """,
    }
  })
}
