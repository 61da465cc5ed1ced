// The PATH that env searches for a service.
import file_details
import server/scenarios { CommandResult, run_command, write_file }
import ../main { add_executable, add_file, add_program, add_services, with_stage }
import ../staging { etc }

test "env searches each service's own PATH" with scenarios {
  own = "ExecStart=/opt/app\nEnvironment=\"PATH=/opt/venv/bin:/usr/bin\""
  with_stage(() => {
    add_program("/usr/bin/env")
    add_services([("a.service", own), ("b.service", "ExecStart=/opt/app")])
    add_executable("/opt/app", "#!/usr/bin/env py\n")
    add_program("/opt/venv/bin/py")
    expect run_command("stage --boot") == CommandResult {
      exit_code: 1,
      stdout: """
        2 scripts: 1 will start, 1 won't.

        == Repairs, by how many scripts each brings back alone ==
        1  put a working program at /usr/bin/py
             brings back b.service

        == Not on the search path (1) ==
        b.service
            /etc/systemd/system/b.service line 2 starts /opt/app
            /opt/app begins #!/usr/bin/env py
            /usr/bin/env is a program
            env looks for "py" in /usr/local/sbin:/usr/local/bin:/usr/sbin:/usr/bin:/sbin:/bin
            FAILS: py is in no folder of the search path
            NEEDS: put a working program at /usr/bin/py

        """,
    }

    add_file("{etc}/a.service", "[Service]\n{own}\nEnvironmentFile=-/etc/kiosk.env\n")
    write_file("/etc/kiosk.env", `PATH="/usr/bin"`)  // The technician's own isn't read.
    expect run_command("stage --boot").stdout.starts_with("2 scripts: 1 will start, 1 won't.")

    add_file("/etc/kiosk.env", `PATH="/usr/bin"`)
    expect run_command("stage --boot").stdout.contains("""
      2  put a working program at /usr/bin/py
           brings back a.service
           brings back b.service
      """)

    file_details.chmod("stage/etc/kiosk.env", 0)
    expect run_command("stage --boot").stdout.ends_with("""
      env looks for "py" in $PATH
          UNKNOWN: /etc/kiosk.env couldn't be read

      """)
  })
}

test "a word of Environment= with an unknown escape sets nothing, and nor do those after it"
    with scenarios {
  with_stage(() => {
    add_services([
      ("a.service", "Environment=TITLE=Main\\ Hall PATH=/opt/venv/bin\nExecStart=/usr/bin/env py"),
      ("b.service", "Environment=PATH=/opt/venv/bin:\\$PATH\nExecStart=/usr/bin/env py"),
      ("c.service", "Environment=PATH=/opt/venv/bin TITLE=Main\\ Hall\nExecStart=/usr/bin/env py"),
      (
        "d.service",
        "Environment=\"TITLE=Main Hall\" GAP=a\\tb PATH=/opt/venv/bin\nExecStart=/usr/bin/env py",
      ),
    ])
    expect run_command("stage --boot") == CommandResult {
      exit_code: 1,
      stdout: """
        4 scripts: 0 will start, 4 won't.

        == Repairs, by how many scripts each brings back alone ==
        0  put a working program at /usr/bin/env
             is one of several repairs for 4 scripts
        0  put a working program at /opt/venv/bin/py
             is one of several repairs for 2 scripts
        0  put a working program at /usr/bin/py
             is one of several repairs for 2 scripts

        == Missing file (4) ==
        a.service
            /etc/systemd/system/a.service line 3 starts /usr/bin/env
            FAILS: /usr/bin/env doesn't exist
            NEEDS: put a working program at /usr/bin/env; put a working program at /usr/bin/py
        b.service
            /etc/systemd/system/b.service line 3 starts /usr/bin/env
            FAILS: /usr/bin/env doesn't exist
            NEEDS: put a working program at /usr/bin/env; put a working program at /usr/bin/py
        c.service
            /etc/systemd/system/c.service line 3 starts /usr/bin/env
            FAILS: /usr/bin/env doesn't exist
            NEEDS: put a working program at /usr/bin/env; put a working program at /opt/venv/bin/py
        d.service
            /etc/systemd/system/d.service line 3 starts /usr/bin/env
            FAILS: /usr/bin/env doesn't exist
            NEEDS: put a working program at /usr/bin/env; put a working program at /opt/venv/bin/py

        """,
    }
  })
}

test "an environment file's PATH isn't continued over a Windows line ending" with scenarios {
  (ending, exit_code) = each(("\n", 0), ("\r\n", 1))
  with_stage(() => {
    add_program("/usr/bin/env")
    add_services([("k.service", "EnvironmentFile=/etc/k.env\nExecStart=env py")])
    add_program("/opt/venv/bin/py")
    add_file("/etc/k.env", "PATH=/usr/bin:\\{ending}/opt/venv/bin{ending}")
    expect run_command("stage --boot").exit_code == exit_code
  })
}

test "NEEDS follows the PATH of the last environment file, and gives up if that one is refused"
    with scenarios {
  with_stage(() => {
    add_services([
      (
        "a.service",
        "ExecStart=/usr/bin/env py\nEnvironmentFile=/etc/good.env\nEnvironment=PATH=/opt/old",
      ),
      ("b.service", "ExecStart=/opt/start\nEnvironmentFile=/etc/bad.env"),
      ("c.service", "ExecStart=/opt/start\nEnvironmentFile=-/etc/bad.env"),
      ("d.service", "ExecStart=/usr/bin/env py\nEnvironmentFile=-/etc/bad.env"),
      (
        "e.service",
        "ExecStart=/usr/bin/env py\nEnvironmentFile=-/etc/bad.env\nEnvironmentFile=/etc/good.env",
      ),
    ])
    add_file("/etc/good.env", "PATH=\"/opt/venv/bin\"\n")
    add_file("/etc/bad.env", "A\u{0}=\u{0}1\u{0}\n\u{0}")
    expect run_command("stage --boot") == CommandResult {
      exit_code: 1,
      stdout: """
        5 scripts: 0 will start, 5 won't.

        == Repairs, by how many scripts each brings back alone ==
        1  put a working program at /opt/start
             brings back c.service
        0  put a working program at /opt/venv/bin/py
             is one of several repairs for 2 scripts
        0  put a working program at /usr/bin/env
             is one of several repairs for 2 scripts

        == Missing file (5) ==
        a.service
            /etc/systemd/system/a.service line 2 starts /usr/bin/env
            FAILS: /usr/bin/env doesn't exist
            NEEDS: put a working program at /usr/bin/env; put a working program at /opt/venv/bin/py
        b.service
            /etc/systemd/system/b.service line 2 starts /opt/start
            FAILS: /opt/start doesn't exist
        c.service
            /etc/systemd/system/c.service line 2 starts /opt/start
            FAILS: /opt/start doesn't exist
            NEEDS: put a working program at /opt/start
        d.service
            /etc/systemd/system/d.service line 2 starts /usr/bin/env
            FAILS: /usr/bin/env doesn't exist
        e.service
            /etc/systemd/system/e.service line 2 starts /usr/bin/env
            FAILS: /usr/bin/env doesn't exist
            NEEDS: put a working program at /usr/bin/env; put a working program at /opt/venv/bin/py

        """,
    }
  })
}

test "an unknown PATH or env matters only as far as it hides the command" with scenarios {
  with_stage(() => {
    add_services([
      ("a.service", "ExecStart=/usr/bin/env py\nEnvironment=PATH=%h/bin:/usr/bin"),
      ("b.service", "ExecStart=/usr/bin/env /opt/py\nEnvironment=PATH=%h/bin:/usr/bin"),
      ("c.service", "ExecStart=/run/env MODE=1 sh /opt/gone.sh"),
      ("d.service", "ExecStart=/run/env $OPTIONS sh /opt/gone.sh"),
    ])
    expect run_command("stage --boot") == CommandResult {
      exit_code: 1,
      stdout: """
        4 scripts: 0 will start, 3 won't, 1 unknown.

        == Repairs, by how many scripts each brings back alone ==
        0  put a working program at /opt/py
             is one of several repairs for 1 script
        0  put a working program at /usr/bin/env
             is one of several repairs for 1 script

        == Missing file (3) ==
        a.service
            /etc/systemd/system/a.service line 2 starts /usr/bin/env
            FAILS: /usr/bin/env doesn't exist
        b.service
            /etc/systemd/system/b.service line 2 starts /usr/bin/env
            FAILS: /usr/bin/env doesn't exist
            NEEDS: put a working program at /usr/bin/env; put a working program at /opt/py
        c.service
            /etc/systemd/system/c.service line 2 starts /run/env
            sh is given /opt/gone.sh
            FAILS: /opt/gone.sh doesn't exist

        == Can't tell (1) ==
        d.service
            /etc/systemd/system/d.service line 2 starts /run/env
            UNKNOWN: /run is filled at boot

        """,
    }
  })
}
