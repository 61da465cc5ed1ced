// These tests run the real main on a simulated machine.
import file_details
import system
import server/scenarios { CommandResult, run_command, start_command, write_file }
import ./stage { parent_of }
import ./staging { elf_bytes, etc, usr }

// Runs the scene on a machine with an empty folder `stage`. The paths below are inside that.
pub fn with_stage(scene: fn()) {
  scenarios.run(main, autostart: false, () => {
    io.make_folders("stage")
    scene()
  })
}

pub fn add_file(path: Str, contents: [u8]) { write_file("stage" + path, contents) }

pub fn add_executable(path: Str, contents: [u8]) {
  add_file(path, contents)
  file_details.chmod(system.any_path("stage" + path), 0o755)
}

// It needs no loader and no library.
pub fn add_program(path: Str) { add_executable(path, elf_bytes()) }

pub fn add_link(path: Str, target: Str) {
  io.make_folders(system.any_path("stage" + parent_of(path)))
  file_details.make_symlink(system.any_path(target), system.any_path("stage" + path))
}

// Adds a default.target that wants these services. Each has the lines that follow its `[Service]`.
pub fn add_services(services: [(Str, Str)]) {
  names = services.map(((name, _)) => name).join(" ")
  add_file("{etc}/default.target", "[Unit]\nWants={names}\n")
  for (name, lines) in services { add_file("{etc}/{name}", "[Service]\n{lines}\n") }
}

test "env searches each service's own PATH" with scenarios {
  own = "ExecStart=/opt/app\nEnvironment=\"PATH=/opt/venv/bin:/usr/bin\""
  with_stage(() => {
    add_program("/usr/bin/env")
    add_services([("a.service", own), ("b.service", "ExecStart=/opt/app")])
    add_executable("/opt/app", "#!/usr/bin/env py\n")
    add_program("/opt/venv/bin/py")
    expect run_command("stage --boot") == CommandResult {
      exit_code: 1,
      stdout: """
        2 scripts: 1 will start, 1 won't.

        == Repairs, by how many scripts each brings back alone ==
        1  put a working program at /usr/bin/py
             brings back b.service

        == Not on the search path (1) ==
        b.service
            /etc/systemd/system/b.service line 2 starts /opt/app
            /opt/app begins #!/usr/bin/env py
            /usr/bin/env is a program
            env looks for "py" in /usr/local/sbin:/usr/local/bin:/usr/sbin:/usr/bin:/sbin:/bin
            FAILS: py is in no folder of the search path
            NEEDS: put a working program at /usr/bin/py

        """,
    }

    add_file("{etc}/a.service", "[Service]\n{own}\nEnvironmentFile=-/etc/kiosk.env\n")
    write_file("/etc/kiosk.env", `PATH="/usr/bin"`)  // The technician's own isn't read.
    expect run_command("stage --boot").stdout.starts_with("2 scripts: 1 will start, 1 won't.")

    add_file("/etc/kiosk.env", `PATH="/usr/bin"`)
    expect run_command("stage --boot").stdout.contains("""
      2  put a working program at /usr/bin/py
           brings back a.service
           brings back b.service
      """)

    file_details.chmod("stage/etc/kiosk.env", 0)
    expect run_command("stage --boot").stdout.ends_with("""
      env looks for "py" in $PATH
          UNKNOWN: /etc/kiosk.env couldn't be read

      """)
  })
}

test "a service needs each environment file that isn't marked -, before its commands"
    with scenarios {
  with_stage(() => {
    add_services([
      (
        "kiosk.service",
        """
          ExecStart=/opt/start
          EnvironmentFile=-/etc/optional.env
          EnvironmentFile=/etc/kiosk.env
          EnvironmentFile=/etc/display.env
          """,
      ),
    ])
    expect run_command("stage --boot") == CommandResult {
      exit_code: 1,
      stdout: """
        1 script: 0 will start, 1 won't.

        == Repairs, by how many scripts each brings back alone ==
        0  put a working program at /opt/start
             is one of several repairs for 1 script
        0  restore the file /etc/display.env
             is one of several repairs for 1 script
        0  restore the file /etc/kiosk.env
             is one of several repairs for 1 script

        == Missing file (1) ==
        kiosk.service
            /etc/systemd/system/kiosk.service line 4 reads /etc/kiosk.env
            FAILS: /etc/kiosk.env doesn't exist
            NEEDS: restore the file /etc/kiosk.env; restore the file /etc/display.env; put a working program at /opt/start

        """,
    }
  })
}

test "an environment file that's cleared or relative isn't needed" with scenarios {
  with_stage(() => {
    add_services([("kiosk.service", "EnvironmentFile=/etc/old.env\nExecStart=/opt/start")])
    add_file(
      "{etc}/kiosk.service.d/local.conf",
      "[Service]\nEnvironmentFile=\nEnvironmentFile=/etc/kiosk.env\nEnvironmentFile=relative.env\n",
    )
    add_file("/etc/kiosk.env", "MODE=full\n")
    expect run_command("stage --boot") == CommandResult {
      exit_code: 1,
      stdout: """
        1 script: 0 will start, 1 won't.

        == Repairs, by how many scripts each brings back alone ==
        1  put a working program at /opt/start
             brings back kiosk.service

        == Missing file (1) ==
        kiosk.service
            /etc/systemd/system/kiosk.service line 3 starts /opt/start
            FAILS: /opt/start doesn't exist
            NEEDS: put a working program at /opt/start

        """,
    }
  })
}

test "a missing environment file is all that stops a service" with scenarios {
  with_stage(() => {
    add_services([("a.service", "EnvironmentFile=/etc/kiosk.env\nExecStart=/opt/start")])
    add_program("/opt/start")
    write_file("/etc/kiosk.env", "")  // The technician's own is no help.
    result = run_command("stage --boot")
    expect result.exit_code == 1
    expect result.stdout.contains(
      "1  restore the file /etc/kiosk.env\n     brings back a.service\n"
    )

    add_file("/etc/kiosk.env", "")
    expect run_command("stage --boot").exit_code == 0
  })
}

test "a file that's marked - may be missing, or filled at boot" with scenarios {
  (file, exit_code) = each(("-/etc/kiosk.env", 0), ("/run/kiosk.env", 3), ("-/run/kiosk.env", 0))
  with_stage(() => {
    add_services([("a.service", "EnvironmentFile={file}\nExecStart=/opt/start")])
    add_program("/opt/start")
    expect run_command("stage --boot").exit_code == exit_code
  })
}

test "a service needs its script as well as its interpreter" with scenarios {
  with_stage(() => {
    add_services([("kiosk.service", "ExecStart=/bin/bash /home/kiosk/start.sh --full")])
    expect run_command("stage --boot") == CommandResult {
      exit_code: 1,
      stdout: """
        1 script: 0 will start, 1 won't.

        == Repairs, by how many scripts each brings back alone ==
        0  put a working program at /bin/bash
             is one of several repairs for 1 script
        0  restore the file /home/kiosk/start.sh
             is one of several repairs for 1 script

        == Missing file (1) ==
        kiosk.service
            /etc/systemd/system/kiosk.service line 2 starts /bin/bash
            FAILS: /bin/bash doesn't exist
            NEEDS: put a working program at /bin/bash; restore the file /home/kiosk/start.sh

        """,
    }
  })
}

test "a script is the first argument, past any -u, if that's an absolute path" with scenarios {
  with_stage(() => {
    add_services([
      ("a.service", "ExecStart=/usr/bin/python3.11 -u /opt/app.py"),
      ("b.service", "ExecStart=/usr/bin/python3.11 -m slides /opt/gone"),
      ("c.service", "ExecStart=/usr/bin/python3.11 -u \"/opt/old app.py\""),
      ("d.service", "ExecStart=/usr/bin/python3.11 gone.py"),
    ])
    add_file("/opt/app.py", "print(1)\r\n")
    expect run_command("stage --boot") == CommandResult {
      exit_code: 1,
      stdout: """
        4 scripts: 0 will start, 4 won't.

        == Repairs, by how many scripts each brings back alone ==
        3  put a working program at /usr/bin/python3.11
             brings back a.service
             brings back b.service
             brings back d.service
             is one of several repairs for 1 script
        0  restore the file /opt/old app.py
             is one of several repairs for 1 script

        == Missing file (4) ==
        a.service
            /etc/systemd/system/a.service line 2 starts /usr/bin/python3.11
            FAILS: /usr/bin/python3.11 doesn't exist
            NEEDS: put a working program at /usr/bin/python3.11
        b.service
            /etc/systemd/system/b.service line 2 starts /usr/bin/python3.11
            FAILS: /usr/bin/python3.11 doesn't exist
            NEEDS: put a working program at /usr/bin/python3.11
        c.service
            /etc/systemd/system/c.service line 2 starts /usr/bin/python3.11
            FAILS: /usr/bin/python3.11 doesn't exist
            NEEDS: put a working program at /usr/bin/python3.11; restore the file /opt/old app.py
        d.service
            /etc/systemd/system/d.service line 2 starts /usr/bin/python3.11
            FAILS: /usr/bin/python3.11 doesn't exist
            NEEDS: put a working program at /usr/bin/python3.11

        """,
    }
  })
}

test "only a judged command that's an interpreter has a script" with scenarios {
  with_stage(() => {
    add_services([
      (
        "kiosk.service",
        """
          ExecStartPre=-/bin/sh /opt/optional.sh
          ExecStart=/opt/python-viewer /opt/gone.pdf
          ExecStop=/bin/sh /opt/stop.sh
          """,
      ),
    ])
    expect run_command("stage --boot") == CommandResult {
      exit_code: 1,
      stdout: """
        1 script: 0 will start, 1 won't.

        == Repairs, by how many scripts each brings back alone ==
        1  put a working program at /opt/python-viewer
             brings back kiosk.service

        == Missing file (1) ==
        kiosk.service
            /etc/systemd/system/kiosk.service line 3 starts /opt/python-viewer
            FAILS: /opt/python-viewer doesn't exist
            NEEDS: put a working program at /opt/python-viewer

        """,
    }
  })
}

test "a script has to be a file, but needs no execute bit or line" with scenarios {
  with_stage(() => {
    add_services([("kiosk.service", "ExecStart=/bin/bash /home/kiosk/start.sh")])
    add_program("/bin/bash")
    expect run_command("stage --boot") == CommandResult {
      exit_code: 1,
      stdout: """
        1 script: 0 will start, 1 won't.

        == Repairs, by how many scripts each brings back alone ==
        1  restore the file /home/kiosk/start.sh
             brings back kiosk.service

        == Missing file (1) ==
        kiosk.service
            /etc/systemd/system/kiosk.service line 2 starts /bin/bash
            /bin/bash is a program
            /bin/bash is given /home/kiosk/start.sh
            FAILS: /home/kiosk/start.sh doesn't exist
            NEEDS: restore the file /home/kiosk/start.sh

        """,
    }

    add_file("/home/kiosk/start.sh", "echo hi\n")
    expect run_command("stage --boot").exit_code == 0

    io.remove("stage/home/kiosk/start.sh")
    io.make_folders("stage/home/kiosk/start.sh")
    result = run_command("stage --boot")
    expect result.exit_code == 3
    expect result.stdout.ends_with("UNKNOWN: /home/kiosk/start.sh isn't a regular file\n")
  })
}

test "one restored file brings back each service whose script leads there" with scenarios {
  with_stage(() => {
    add_program("/usr/bin/env")
    add_services([
      ("a.service", "ExecStart=/usr/bin/env MODE=1 node /opt/app.js"),
      ("b.service", "ExecStart=node /opt/v2/app.js"),
    ])
    add_program("/usr/bin/node")
    add_link("/opt/app.js", "v2/app.js")
    expect run_command("stage --boot --path /usr/bin") == CommandResult {
      exit_code: 1,
      stdout: """
        2 scripts: 0 will start, 2 won't.

        == Repairs, by how many scripts each brings back alone ==
        2  restore the file /opt/v2/app.js
             brings back a.service
             brings back b.service

        == Missing file (1) ==
        b.service
            /etc/systemd/system/b.service line 2 starts node
            /usr/bin/node is a program
            node is given /opt/v2/app.js
            FAILS: /opt/v2/app.js doesn't exist
            NEEDS: restore the file /opt/v2/app.js

        == Broken link (1) ==
        a.service
            /etc/systemd/system/a.service line 2 starts /usr/bin/env
            /usr/bin/env is a program
            env looks for "node" in /usr/bin
            env tries /usr/bin/node
            /usr/bin/node is a program
            node is given /opt/app.js
            /opt/app.js is a link to v2/app.js
            FAILS: /opt/v2/app.js doesn't exist
            NEEDS: restore the file /opt/v2/app.js

        """,
    }

    add_file("{etc}/b.service", "[Service]\nExecStart=node /opt/%i/app.js\n")
    expect run_command("stage --boot").stdout.contains("== Can't tell (1) ==\nb.service\n")
  })
}

test "a word of Environment= with an unknown escape sets nothing, and nor do those after it"
    with scenarios {
  with_stage(() => {
    add_services([
      ("a.service", "Environment=TITLE=Main\\ Hall PATH=/opt/venv/bin\nExecStart=/usr/bin/env py"),
      ("b.service", "Environment=PATH=/opt/venv/bin:\\$PATH\nExecStart=/usr/bin/env py"),
      ("c.service", "Environment=PATH=/opt/venv/bin TITLE=Main\\ Hall\nExecStart=/usr/bin/env py"),
      (
        "d.service",
        "Environment=\"TITLE=Main Hall\" GAP=a\\tb PATH=/opt/venv/bin\nExecStart=/usr/bin/env py",
      ),
    ])
    expect run_command("stage --boot") == CommandResult {
      exit_code: 1,
      stdout: """
        4 scripts: 0 will start, 4 won't.

        == Repairs, by how many scripts each brings back alone ==
        0  put a working program at /usr/bin/env
             is one of several repairs for 4 scripts
        0  put a working program at /opt/venv/bin/py
             is one of several repairs for 2 scripts
        0  put a working program at /usr/bin/py
             is one of several repairs for 2 scripts

        == Missing file (4) ==
        a.service
            /etc/systemd/system/a.service line 3 starts /usr/bin/env
            FAILS: /usr/bin/env doesn't exist
            NEEDS: put a working program at /usr/bin/env; put a working program at /usr/bin/py
        b.service
            /etc/systemd/system/b.service line 3 starts /usr/bin/env
            FAILS: /usr/bin/env doesn't exist
            NEEDS: put a working program at /usr/bin/env; put a working program at /usr/bin/py
        c.service
            /etc/systemd/system/c.service line 3 starts /usr/bin/env
            FAILS: /usr/bin/env doesn't exist
            NEEDS: put a working program at /usr/bin/env; put a working program at /opt/venv/bin/py
        d.service
            /etc/systemd/system/d.service line 3 starts /usr/bin/env
            FAILS: /usr/bin/env doesn't exist
            NEEDS: put a working program at /usr/bin/env; put a working program at /opt/venv/bin/py

        """,
    }
  })
}

test "an environment file's PATH isn't continued over a Windows line ending" with scenarios {
  (ending, exit_code) = each(("\n", 0), ("\r\n", 1))
  with_stage(() => {
    add_program("/usr/bin/env")
    add_services([("k.service", "EnvironmentFile=/etc/k.env\nExecStart=env py")])
    add_program("/opt/venv/bin/py")
    add_file("/etc/k.env", "PATH=/usr/bin:\\{ending}/opt/venv/bin{ending}")
    expect run_command("stage --boot").exit_code == exit_code
  })
}

test "a script that begins with a specifier or a variable is unknown" with scenarios {
  script = each("%h/start.sh", "$SCRIPT", `${SCRIPT}`)
  start = each("/bin/sh", "/bin/sh -u", "env A=1 sh")
  with_stage(() => {
    add_program("/bin/sh")
    add_program("/usr/bin/env")
    add_services([("k.service", "ExecStart={start} {script}")])
    result = run_command("stage --boot")
    expect result.exit_code == 3
    expect result.stdout.ends_with(
      "UNKNOWN: {script} has a % or a $, which the survey doesn't expand\n"
    )

    io.remove("stage/bin/sh")
    expect run_command("stage --boot").exit_code == 1
  })
}

test "node finds its script once .js is added" with scenarios {
  with_stage(() => {
    add_services([
      ("a.service", "ExecStart=/usr/bin/node /opt/app"),
      ("b.service", "ExecStart=/usr/bin/node /opt/gone"),
      ("c.service", "ExecStart=/usr/bin/python3 /opt/app"),
      ("d.service", "ExecStart=/usr/bin/node %h/app.js"),
    ])
    add_file("/opt/app.js", "console.log(1)\n")
    expect run_command("stage --boot") == CommandResult {
      exit_code: 1,
      stdout: """
        4 scripts: 0 will start, 4 won't.

        == Repairs, by how many scripts each brings back alone ==
        1  put a working program at /usr/bin/node
             brings back a.service
             is one of several repairs for 1 script
        0  put a working program at /usr/bin/python3
             is one of several repairs for 1 script
        0  restore the file /opt/app
             is one of several repairs for 1 script
        0  restore the file /opt/gone
             is one of several repairs for 1 script

        == Missing file (4) ==
        a.service
            /etc/systemd/system/a.service line 2 starts /usr/bin/node
            FAILS: /usr/bin/node doesn't exist
            NEEDS: put a working program at /usr/bin/node
        b.service
            /etc/systemd/system/b.service line 2 starts /usr/bin/node
            FAILS: /usr/bin/node doesn't exist
            NEEDS: put a working program at /usr/bin/node; restore the file /opt/gone
        c.service
            /etc/systemd/system/c.service line 2 starts /usr/bin/python3
            FAILS: /usr/bin/python3 doesn't exist
            NEEDS: put a working program at /usr/bin/python3; restore the file /opt/app
        d.service
            /etc/systemd/system/d.service line 2 starts /usr/bin/node
            FAILS: /usr/bin/node doesn't exist

        """,
    }
  })
}

test "NEEDS follows the PATH of the last environment file, and gives up if that one is refused"
    with scenarios {
  with_stage(() => {
    add_services([
      (
        "a.service",
        "ExecStart=/usr/bin/env py\nEnvironmentFile=/etc/good.env\nEnvironment=PATH=/opt/old",
      ),
      ("b.service", "ExecStart=/opt/start\nEnvironmentFile=/etc/bad.env"),
      ("c.service", "ExecStart=/opt/start\nEnvironmentFile=-/etc/bad.env"),
      ("d.service", "ExecStart=/usr/bin/env py\nEnvironmentFile=-/etc/bad.env"),
      (
        "e.service",
        "ExecStart=/usr/bin/env py\nEnvironmentFile=-/etc/bad.env\nEnvironmentFile=/etc/good.env",
      ),
    ])
    add_file("/etc/good.env", "PATH=\"/opt/venv/bin\"\n")
    add_file("/etc/bad.env", "A\u{0}=\u{0}1\u{0}\n\u{0}")
    expect run_command("stage --boot") == CommandResult {
      exit_code: 1,
      stdout: """
        5 scripts: 0 will start, 5 won't.

        == Repairs, by how many scripts each brings back alone ==
        1  put a working program at /opt/start
             brings back c.service
        0  put a working program at /opt/venv/bin/py
             is one of several repairs for 2 scripts
        0  put a working program at /usr/bin/env
             is one of several repairs for 2 scripts

        == Missing file (5) ==
        a.service
            /etc/systemd/system/a.service line 2 starts /usr/bin/env
            FAILS: /usr/bin/env doesn't exist
            NEEDS: put a working program at /usr/bin/env; put a working program at /opt/venv/bin/py
        b.service
            /etc/systemd/system/b.service line 2 starts /opt/start
            FAILS: /opt/start doesn't exist
        c.service
            /etc/systemd/system/c.service line 2 starts /opt/start
            FAILS: /opt/start doesn't exist
            NEEDS: put a working program at /opt/start
        d.service
            /etc/systemd/system/d.service line 2 starts /usr/bin/env
            FAILS: /usr/bin/env doesn't exist
        e.service
            /etc/systemd/system/e.service line 2 starts /usr/bin/env
            FAILS: /usr/bin/env doesn't exist
            NEEDS: put a working program at /usr/bin/env; put a working program at /opt/venv/bin/py

        """,
    }
  })
}

test "an unknown PATH or env matters only as far as it hides the command" with scenarios {
  with_stage(() => {
    add_services([
      ("a.service", "ExecStart=/usr/bin/env py\nEnvironment=PATH=%h/bin:/usr/bin"),
      ("b.service", "ExecStart=/usr/bin/env /opt/py\nEnvironment=PATH=%h/bin:/usr/bin"),
      ("c.service", "ExecStart=/run/env MODE=1 sh /opt/gone.sh"),
      ("d.service", "ExecStart=/run/env $OPTIONS sh /opt/gone.sh"),
    ])
    expect run_command("stage --boot") == CommandResult {
      exit_code: 1,
      stdout: """
        4 scripts: 0 will start, 3 won't, 1 unknown.

        == Repairs, by how many scripts each brings back alone ==
        0  put a working program at /opt/py
             is one of several repairs for 1 script
        0  put a working program at /usr/bin/env
             is one of several repairs for 1 script

        == Missing file (3) ==
        a.service
            /etc/systemd/system/a.service line 2 starts /usr/bin/env
            FAILS: /usr/bin/env doesn't exist
        b.service
            /etc/systemd/system/b.service line 2 starts /usr/bin/env
            FAILS: /usr/bin/env doesn't exist
            NEEDS: put a working program at /usr/bin/env; put a working program at /opt/py
        c.service
            /etc/systemd/system/c.service line 2 starts /run/env
            sh is given /opt/gone.sh
            FAILS: /opt/gone.sh doesn't exist

        == Can't tell (1) ==
        d.service
            /etc/systemd/system/d.service line 2 starts /run/env
            UNKNOWN: /run is filled at boot

        """,
    }
  })
}
