// These tests run the real main on a simulated machine.
import file_details
import system
import server/scenarios { CommandResult, run_command, start_command, write_file }
import ./stage { parent_of }
import ./staging { elf_bytes, etc, usr }

// Runs the scene on a machine with an empty folder `stage`. The paths below are inside that.
pub fn with_stage(scene: fn()) {
  scenarios.run(main, autostart: false, () => {
    io.make_folders("stage")
    scene()
  })
}

pub fn add_file(path: Str, contents: [u8]) { write_file("stage" + path, contents) }

pub fn add_executable(path: Str, contents: [u8]) {
  add_file(path, contents)
  file_details.chmod(system.any_path("stage" + path), 0o755)
}

// It needs no loader and no library.
pub fn add_program(path: Str) { add_executable(path, elf_bytes()) }

pub fn add_link(path: Str, target: Str) {
  io.make_folders(system.any_path("stage" + parent_of(path)))
  file_details.make_symlink(system.any_path(target), system.any_path("stage" + path))
}

// Adds a default.target that wants these services. Each has the lines that follow its `[Service]`.
pub fn add_services(services: [(Str, Str)]) {
  names = services.map(((name, _)) => name).join(" ")
  add_file("{etc}/default.target", "[Unit]\nWants={names}\n")
  for (name, lines) in services { add_file("{etc}/{name}", "[Service]\n{lines}\n") }
}

test "only what's pulled in is surveyed" with scenarios {
  with_stage(() => {
    add_file(
      "{etc}/default.target",
      "[Unit]\nWants=kiosk.service display-manager.service\nRequires=data.mount\n",
    )
    add_file(
      "{etc}/kiosk.service",
      "[Unit]\nDescription=Kiosk\n\n"
        + "[Service]\nExecStart=/opt/kiosk/start --full\nExecStop=/opt/kiosk/stop\n",
    )
    add_file(
      "{etc}/spare.service",
      "[Service]\nExecStart=/opt/spare\n[Install]\nWantedBy=default.target\n",
    )
    add_file("/opt/junk.pl", "#!perl\n")
    expect run_command("stage --boot") == CommandResult {
      exit_code: 1,
      stdout: """
        1 script: 0 will start, 1 won't.

        == Repairs, by how many scripts each brings back alone ==
        1  put a working program at /opt/kiosk/start
             brings back kiosk.service

        == Missing file (1) ==
        kiosk.service
            /etc/systemd/system/kiosk.service line 5 starts /opt/kiosk/start
            FAILS: /opt/kiosk/start doesn't exist
            NEEDS: put a working program at /opt/kiosk/start

        """,
    }
  })
}

test "a service shows its first doomed command, and needs them all" with scenarios {
  with_stage(() => {
    add_file("{etc}/default.target", "[Unit]\nWants=sound.service\nWants=kiosk.service\n")
    add_file(
      "{etc}/kiosk.service",
      "[Service]\nExecStart=/opt/start\n"
        + "ExecStartPre=-/opt/optional\nExecStartPre=+/opt/calibrate\n",
    )
    add_file("{etc}/sound.service", "[Service]\nExecStart=-/opt/start sound\n")
    expect run_command("stage --boot") == CommandResult {
      exit_code: 1,
      stdout: """
        2 scripts: 0 will start, 2 won't.

        == Repairs, by how many scripts each brings back alone ==
        1  put a working program at /opt/start
             brings back sound.service
             is one of several repairs for 1 script
        0  put a working program at /opt/calibrate
             is one of several repairs for 1 script

        == Missing file (2) ==
        kiosk.service
            /etc/systemd/system/kiosk.service line 4 starts /opt/calibrate
            FAILS: /opt/calibrate doesn't exist
            NEEDS: put a working program at /opt/calibrate; put a working program at /opt/start
        sound.service
            /etc/systemd/system/sound.service line 2 starts /opt/start
            FAILS: /opt/start doesn't exist
            NEEDS: put a working program at /opt/start

        """,
    }
  })
}

test "drop-ins are read as systemd reads them" with scenarios {
  with_stage(() => {
    add_file("{usr}/default.target", "[Unit]\nWants=kiosk.service\n")
    add_file("{usr}/kiosk.service", "[Service]\nExecStart=/opt/old\n")
    add_file("{usr}/kiosk.service.d/10-first.conf", "[Service]\nExecStartPre=/opt/early\n")
    add_file("{usr}/kiosk.service.d/20-local.conf", "[Service]\nExecStartPost=/opt/hidden\n")
    add_file(
      "{etc}/kiosk.service.d/20-local.conf",
      "[Service]\r\n# ExecStartPost=/opt/comment\r\nExecStartPre=\r\n"
        + "ExecStart=\r\nExecStart=\"/opt/new start\" \\\r\n  --full\r\n",
    )
    add_file("{etc}/kiosk.service.d/30-notes.txt", "[Service]\nExecStartPost=/opt/notes\n")
    expect run_command("stage --boot") == CommandResult {
      exit_code: 1,
      stdout: """
        1 script: 0 will start, 1 won't.

        == Repairs, by how many scripts each brings back alone ==
        1  put a working program at /opt/new start
             brings back kiosk.service

        == Missing file (1) ==
        kiosk.service
            /etc/systemd/system/kiosk.service.d/20-local.conf line 5 starts /opt/new start
            FAILS: /opt/new start doesn't exist
            NEEDS: put a working program at /opt/new start

        """,
    }
  })
}

test "instances fall back on their template, and a required unit has to be there" with scenarios {
  with_stage(() => {
    add_file("{usr}/default.target", "[Unit]\nWants=show.target\n")
    add_file(
      "{usr}/show.target",
      "[Unit]\n"
        + "Wants=screen@left.service screen@right.service default.target\nRequires=touch.service\n",
    )
    add_file("{usr}/screen@.service", "[Service]\nExecStart=/opt/vendor %i\n")
    add_file(
      "{etc}/screen@.service",
      "[Unit]\nRequires=show.target\n[Service]\nExecStart=/opt/screen %i\n",
    )
    expect run_command("stage --boot") == CommandResult {
      exit_code: 1,
      stdout: """
        3 scripts: 0 will start, 3 won't.

        == Repairs, by how many scripts each brings back alone ==
        2  put a working program at /opt/screen
             brings back screen@left.service
             brings back screen@right.service

        == Missing file (2) ==
        screen@left.service
            /etc/systemd/system/screen@.service line 4 starts /opt/screen
            FAILS: /opt/screen doesn't exist
            NEEDS: put a working program at /opt/screen
        screen@right.service
            /etc/systemd/system/screen@.service line 4 starts /opt/screen
            FAILS: /opt/screen doesn't exist
            NEEDS: put a working program at /opt/screen

        == Missing unit (1) ==
        touch.service
            /usr/lib/systemd/system/show.target line 3 pulls in touch.service
            FAILS: touch.service has no unit file

        """,
    }
  })
}

test "a boot that starts nothing gets no all-clear" with scenarios {
  with_stage(() => {
    add_file(
      "{etc}/default.target",
      "[Unit]\nDescription=Nothing\n[Install]\nWants=kiosk.service\n",
    )
    add_file("{etc}/kiosk.service", "[Service]\nExecStart=/opt/start\n")
    add_file("/opt/start", "#!/bin/sh\n")
    expect run_command("stage --boot")
      == CommandResult { exit_code: 3, stdout: "No scripts were found.\n" }
  })
}

test "rc.local and the places that are given come before the services" with scenarios {
  with_stage(() => {
    add_services([("kiosk.service", "ExecStart=/opt/start")])
    add_file("/etc/rc.local", "#!/bin/sh\n")
    expect run_command("stage /opt/start --boot") == CommandResult {
      exit_code: 1,
      stdout: """
        3 scripts: 0 will start, 3 won't.

        == Repairs, by how many scripts each brings back alone ==
        2  put a working program at /opt/start
             brings back /opt/start
             brings back kiosk.service
        0  make /etc/rc.local executable
             is one of several repairs for 1 script
        0  put a working program at /bin/sh
             is one of several repairs for 1 script

        == Missing file (2) ==
        /opt/start
            FAILS: /opt/start doesn't exist
            NEEDS: put a working program at /opt/start
        kiosk.service
            /etc/systemd/system/kiosk.service line 2 starts /opt/start
            FAILS: /opt/start doesn't exist
            NEEDS: put a working program at /opt/start

        == Missing execute bit (1) ==
        /etc/rc.local
            FAILS: /etc/rc.local has no execute bit
            NEEDS: make /etc/rc.local executable; put a working program at /bin/sh

        """,
    }
  })
}

test "an rc folder's S entries are judged as named places, and its others aren't" with scenarios {
  with_stage(() => {
    add_program("/bin/sh")
    add_file("{etc}/default.target", "[Unit]\n")
    add_link("/etc/rc2.d/K01old", "../init.d/old")
    add_link("/etc/rc2.d/S99kiosk", "../init.d/kiosk")
    expect run_command("stage --boot") == CommandResult {
      exit_code: 1,
      stdout: """
        1 script: 0 will start, 1 won't.

        == Repairs, by how many scripts each brings back alone ==
        1  put a working program at /etc/init.d/kiosk
             brings back /etc/rc2.d/S99kiosk

        == Broken link (1) ==
        /etc/rc2.d/S99kiosk
            /etc/rc2.d/S99kiosk is a link to ../init.d/kiosk
            FAILS: /etc/init.d/kiosk doesn't exist
            NEEDS: put a working program at /etc/init.d/kiosk

        """,
    }

    io.remove("stage/etc/rc2.d/S99kiosk")
    add_link("/etc/rc2.d/S99kiosk", "/run/kiosk")
    result = run_command("stage --boot")
    expect result.exit_code == 3
    expect result.stdout.starts_with("1 script: 0 will start, 0 won't, 1 unknown.")
  })
}

test "env searches each service's own PATH" with scenarios {
  own = "ExecStart=/opt/app\nEnvironment=\"PATH=/opt/venv/bin:/usr/bin\""
  with_stage(() => {
    add_program("/usr/bin/env")
    add_services([("a.service", own), ("b.service", "ExecStart=/opt/app")])
    add_executable("/opt/app", "#!/usr/bin/env py\n")
    add_program("/opt/venv/bin/py")
    expect run_command("stage --boot") == CommandResult {
      exit_code: 1,
      stdout: """
        2 scripts: 1 will start, 1 won't.

        == Repairs, by how many scripts each brings back alone ==
        1  put a working program at /usr/bin/py
             brings back b.service

        == Not on the search path (1) ==
        b.service
            /etc/systemd/system/b.service line 2 starts /opt/app
            /opt/app begins #!/usr/bin/env py
            /usr/bin/env is a program
            env looks for "py" in /usr/local/sbin:/usr/local/bin:/usr/sbin:/usr/bin:/sbin:/bin
            FAILS: py is in no folder of the search path
            NEEDS: put a working program at /usr/bin/py

        """,
    }

    add_file("{etc}/a.service", "[Service]\n{own}\nEnvironmentFile=-/etc/kiosk.env\n")
    write_file("/etc/kiosk.env", `PATH="/usr/bin"`)  // The technician's own isn't read.
    expect run_command("stage --boot").stdout.starts_with("2 scripts: 1 will start, 1 won't.")

    add_file("/etc/kiosk.env", `PATH="/usr/bin"`)
    expect run_command("stage --boot").stdout.contains("""
      2  put a working program at /usr/bin/py
           brings back a.service
           brings back b.service
      """)

    file_details.chmod("stage/etc/kiosk.env", 0)
    expect run_command("stage --boot").stdout.ends_with("""
      env looks for "py" in $PATH
          UNKNOWN: /etc/kiosk.env couldn't be read

      """)
  })
}

test "an alias is one unit, and a masked one is left out" with scenarios {
  with_stage(() => {
    add_program("/bin/sh")
    add_link("/lib", "usr/lib")
    add_link("{etc}/default.target", "/lib/systemd/system/graphical.target")
    add_link("{etc}/display-manager.service", "/lib/systemd/system/lightdm.service")
    add_link("{etc}/old.service", "/dev/null")
    for name in ["lightdm.service", "old.service"] {
      add_link("{etc}/graphical.target.wants/{name}", "/lib/systemd/system/{name}")
    }

    add_file("{usr}/graphical.target", "[Unit]\nWants=display-manager.service\n")
    add_file("{usr}/lightdm.service", "[Service]\nExecStart=/bin/sh\n")
    expect run_command("stage --boot --all") == CommandResult {
      stdout: """
        1 script: 1 will start, 0 won't.

        == Will start (1) ==
        lightdm.service
            /usr/lib/systemd/system/lightdm.service line 2 starts /bin/sh
            /bin/sh is a program

        """,
    }

    io.remove("stage/usr/lib/systemd/system/lightdm.service")
    expect run_command("stage --boot") == CommandResult {
      exit_code: 1,
      stdout: """
        2 scripts: 0 will start, 2 won't.

        == Missing unit (2) ==
        display-manager.service
            /usr/lib/systemd/system/graphical.target line 2 pulls in display-manager.service
            /etc/systemd/system/display-manager.service is a link to /lib/systemd/system/lightdm.service
            /lib is a link to usr/lib
            FAILS: display-manager.service has no unit file
        lightdm.service
            /etc/systemd/system/graphical.target.wants/lightdm.service pulls in lightdm.service
            FAILS: lightdm.service has no unit file

        """,
    }
  })
}

test "a word with no slash means the first file with an execute bit" with scenarios {
  with_stage(() => {
    add_services([("a.service", "ExecStart=show --full")])
    add_file("/usr/local/bin/show", "#!/gone\n")
    add_program("/usr/bin/show")
    expect run_command("stage --boot").exit_code == 0

    add_executable("/usr/local/bin/show", "#!/gone\n")
    result = run_command("stage --boot")
    expect result.exit_code == 1 and result.stdout.contains("FAILS: /gone doesn't exist")
  })
}

test "env is followed to its command, whatever comes after that" with scenarios {
  with_stage(() => {
    add_program("/usr/bin/env")
    add_services([("b.service", "ExecStart=/usr/bin/env MODE=1 node app.js $FLAGS")])
    expect run_command("stage --boot").exit_code == 1
    add_program("/usr/bin/node")
    expect run_command("stage --boot").exit_code == 0
  })
}

test "a service with an unknown command can be doomed, but not brought back" with scenarios {
  with_stage(() => {
    add_services([("a.service", "ExecStartPre=/run/setup\nExecStart=/opt/start")])
    expect run_command("stage --boot") == CommandResult {
      exit_code: 1,
      stdout: """
        1 script: 0 will start, 1 won't.

        == Missing file (1) ==
        a.service
            /etc/systemd/system/a.service line 3 starts /opt/start
            FAILS: /opt/start doesn't exist

        """,
    }

    add_program("/opt/start")
    expect run_command("stage --boot").exit_code == 3
  })
}

test "a specifier makes a service unknown only if it's in the way" with scenarios {
  (line, exit_code) = each(("/opt/%i/start", 3), ("/opt/start %i", 0))
  with_stage(() => {
    add_program("/bin/sh")
    add_program("/opt/start")
    add_file("{etc}/default.target", "[Unit]\nWants=b@1.service\n")
    add_file("{etc}/b@.service", "[Service]\nExecStart={line}\n")
    expect run_command("stage --boot").exit_code == exit_code
  })
}

test "an unreadable or broken target withholds the all-clear, and is listed once" with scenarios {
  with_stage(() => {
    add_program("/bin/sh")
    add_services([("a.service", "ExecStart=/bin/sh"), ("b.target", "")])
    heading = if each(true, false) {
      file_details.chmod("stage/etc/systemd/system/b.target", 0)
      "Unreadable, and may hide scripts"
    } else {
      io.remove("stage/etc/systemd/system/b.target")
      add_link("{etc}/b.target", "gone.target")
      "Broken links that may have been scripts"
    }

    expect run_command(each("stage --boot", "stage /etc --boot")) == CommandResult {
      exit_code: 3,
      stdout: "1 script: 1 will start, 0 won't.\n\n== {heading} (1) ==\n{etc}/b.target\n",
    }
  })
}

test "a service needs each environment file that isn't marked -, before its commands"
    with scenarios {
  with_stage(() => {
    add_services([
      (
        "kiosk.service",
        """
          ExecStart=/opt/start
          EnvironmentFile=-/etc/optional.env
          EnvironmentFile=/etc/kiosk.env
          EnvironmentFile=/etc/display.env
          """,
      ),
    ])
    expect run_command("stage --boot") == CommandResult {
      exit_code: 1,
      stdout: """
        1 script: 0 will start, 1 won't.

        == Repairs, by how many scripts each brings back alone ==
        0  put a working program at /opt/start
             is one of several repairs for 1 script
        0  restore the file /etc/display.env
             is one of several repairs for 1 script
        0  restore the file /etc/kiosk.env
             is one of several repairs for 1 script

        == Missing file (1) ==
        kiosk.service
            /etc/systemd/system/kiosk.service line 4 reads /etc/kiosk.env
            FAILS: /etc/kiosk.env doesn't exist
            NEEDS: restore the file /etc/kiosk.env; restore the file /etc/display.env; put a working program at /opt/start

        """,
    }
  })
}

test "an environment file that's cleared or relative isn't needed" with scenarios {
  with_stage(() => {
    add_services([("kiosk.service", "EnvironmentFile=/etc/old.env\nExecStart=/opt/start")])
    add_file(
      "{etc}/kiosk.service.d/local.conf",
      "[Service]\nEnvironmentFile=\nEnvironmentFile=/etc/kiosk.env\nEnvironmentFile=relative.env\n",
    )
    add_file("/etc/kiosk.env", "MODE=full\n")
    expect run_command("stage --boot") == CommandResult {
      exit_code: 1,
      stdout: """
        1 script: 0 will start, 1 won't.

        == Repairs, by how many scripts each brings back alone ==
        1  put a working program at /opt/start
             brings back kiosk.service

        == Missing file (1) ==
        kiosk.service
            /etc/systemd/system/kiosk.service line 3 starts /opt/start
            FAILS: /opt/start doesn't exist
            NEEDS: put a working program at /opt/start

        """,
    }
  })
}

test "a missing environment file is all that stops a service" with scenarios {
  with_stage(() => {
    add_services([("a.service", "EnvironmentFile=/etc/kiosk.env\nExecStart=/opt/start")])
    add_program("/opt/start")
    write_file("/etc/kiosk.env", "")  // The technician's own is no help.
    result = run_command("stage --boot")
    expect result.exit_code == 1
    expect result.stdout.contains(
      "1  restore the file /etc/kiosk.env\n     brings back a.service\n"
    )

    add_file("/etc/kiosk.env", "")
    expect run_command("stage --boot").exit_code == 0
  })
}

test "a file that's marked - may be missing, or filled at boot" with scenarios {
  (file, exit_code) = each(("-/etc/kiosk.env", 0), ("/run/kiosk.env", 3), ("-/run/kiosk.env", 0))
  with_stage(() => {
    add_services([("a.service", "EnvironmentFile={file}\nExecStart=/opt/start")])
    add_program("/opt/start")
    expect run_command("stage --boot").exit_code == exit_code
  })
}

test "a service needs its script as well as its interpreter" with scenarios {
  with_stage(() => {
    add_services([("kiosk.service", "ExecStart=/bin/bash /home/kiosk/start.sh --full")])
    expect run_command("stage --boot") == CommandResult {
      exit_code: 1,
      stdout: """
        1 script: 0 will start, 1 won't.

        == Repairs, by how many scripts each brings back alone ==
        0  put a working program at /bin/bash
             is one of several repairs for 1 script
        0  restore the file /home/kiosk/start.sh
             is one of several repairs for 1 script

        == Missing file (1) ==
        kiosk.service
            /etc/systemd/system/kiosk.service line 2 starts /bin/bash
            FAILS: /bin/bash doesn't exist
            NEEDS: put a working program at /bin/bash; restore the file /home/kiosk/start.sh

        """,
    }
  })
}

test "a script is the first argument, past any -u, if that's an absolute path" with scenarios {
  with_stage(() => {
    add_services([
      ("a.service", "ExecStart=/usr/bin/python3.11 -u /opt/app.py"),
      ("b.service", "ExecStart=/usr/bin/python3.11 -m slides /opt/gone"),
      ("c.service", "ExecStart=/usr/bin/python3.11 -u \"/opt/old app.py\""),
      ("d.service", "ExecStart=/usr/bin/python3.11 gone.py"),
    ])
    add_file("/opt/app.py", "print(1)\r\n")
    expect run_command("stage --boot") == CommandResult {
      exit_code: 1,
      stdout: """
        4 scripts: 0 will start, 4 won't.

        == Repairs, by how many scripts each brings back alone ==
        3  put a working program at /usr/bin/python3.11
             brings back a.service
             brings back b.service
             brings back d.service
             is one of several repairs for 1 script
        0  restore the file /opt/old app.py
             is one of several repairs for 1 script

        == Missing file (4) ==
        a.service
            /etc/systemd/system/a.service line 2 starts /usr/bin/python3.11
            FAILS: /usr/bin/python3.11 doesn't exist
            NEEDS: put a working program at /usr/bin/python3.11
        b.service
            /etc/systemd/system/b.service line 2 starts /usr/bin/python3.11
            FAILS: /usr/bin/python3.11 doesn't exist
            NEEDS: put a working program at /usr/bin/python3.11
        c.service
            /etc/systemd/system/c.service line 2 starts /usr/bin/python3.11
            FAILS: /usr/bin/python3.11 doesn't exist
            NEEDS: put a working program at /usr/bin/python3.11; restore the file /opt/old app.py
        d.service
            /etc/systemd/system/d.service line 2 starts /usr/bin/python3.11
            FAILS: /usr/bin/python3.11 doesn't exist
            NEEDS: put a working program at /usr/bin/python3.11

        """,
    }
  })
}

test "only a judged command that's an interpreter has a script" with scenarios {
  with_stage(() => {
    add_services([
      (
        "kiosk.service",
        """
          ExecStartPre=-/bin/sh /opt/optional.sh
          ExecStart=/opt/python-viewer /opt/gone.pdf
          ExecStop=/bin/sh /opt/stop.sh
          """,
      ),
    ])
    expect run_command("stage --boot") == CommandResult {
      exit_code: 1,
      stdout: """
        1 script: 0 will start, 1 won't.

        == Repairs, by how many scripts each brings back alone ==
        1  put a working program at /opt/python-viewer
             brings back kiosk.service

        == Missing file (1) ==
        kiosk.service
            /etc/systemd/system/kiosk.service line 3 starts /opt/python-viewer
            FAILS: /opt/python-viewer doesn't exist
            NEEDS: put a working program at /opt/python-viewer

        """,
    }
  })
}

test "a script has to be a file, but needs no execute bit or line" with scenarios {
  with_stage(() => {
    add_services([("kiosk.service", "ExecStart=/bin/bash /home/kiosk/start.sh")])
    add_program("/bin/bash")
    expect run_command("stage --boot") == CommandResult {
      exit_code: 1,
      stdout: """
        1 script: 0 will start, 1 won't.

        == Repairs, by how many scripts each brings back alone ==
        1  restore the file /home/kiosk/start.sh
             brings back kiosk.service

        == Missing file (1) ==
        kiosk.service
            /etc/systemd/system/kiosk.service line 2 starts /bin/bash
            /bin/bash is a program
            /bin/bash is given /home/kiosk/start.sh
            FAILS: /home/kiosk/start.sh doesn't exist
            NEEDS: restore the file /home/kiosk/start.sh

        """,
    }

    add_file("/home/kiosk/start.sh", "echo hi\n")
    expect run_command("stage --boot").exit_code == 0

    io.remove("stage/home/kiosk/start.sh")
    io.make_folders("stage/home/kiosk/start.sh")
    result = run_command("stage --boot")
    expect result.exit_code == 3
    expect result.stdout.ends_with("UNKNOWN: /home/kiosk/start.sh isn't a regular file\n")
  })
}

test "one restored file brings back each service whose script leads there" with scenarios {
  with_stage(() => {
    add_program("/usr/bin/env")
    add_services([
      ("a.service", "ExecStart=/usr/bin/env MODE=1 node /opt/app.js"),
      ("b.service", "ExecStart=node /opt/v2/app.js"),
    ])
    add_program("/usr/bin/node")
    add_link("/opt/app.js", "v2/app.js")
    expect run_command("stage --boot --path /usr/bin") == CommandResult {
      exit_code: 1,
      stdout: """
        2 scripts: 0 will start, 2 won't.

        == Repairs, by how many scripts each brings back alone ==
        2  restore the file /opt/v2/app.js
             brings back a.service
             brings back b.service

        == Missing file (1) ==
        b.service
            /etc/systemd/system/b.service line 2 starts node
            /usr/bin/node is a program
            node is given /opt/v2/app.js
            FAILS: /opt/v2/app.js doesn't exist
            NEEDS: restore the file /opt/v2/app.js

        == Broken link (1) ==
        a.service
            /etc/systemd/system/a.service line 2 starts /usr/bin/env
            /usr/bin/env is a program
            env looks for "node" in /usr/bin
            env tries /usr/bin/node
            /usr/bin/node is a program
            node is given /opt/app.js
            /opt/app.js is a link to v2/app.js
            FAILS: /opt/v2/app.js doesn't exist
            NEEDS: restore the file /opt/v2/app.js

        """,
    }

    add_file("{etc}/b.service", "[Service]\nExecStart=node /opt/%i/app.js\n")
    expect run_command("stage --boot").stdout.contains("== Can't tell (1) ==\nb.service\n")
  })
}

test "a word of Environment= with an unknown escape sets nothing, and nor do those after it"
    with scenarios {
  with_stage(() => {
    add_services([
      ("a.service", "Environment=TITLE=Main\\ Hall PATH=/opt/venv/bin\nExecStart=/usr/bin/env py"),
      ("b.service", "Environment=PATH=/opt/venv/bin:\\$PATH\nExecStart=/usr/bin/env py"),
      ("c.service", "Environment=PATH=/opt/venv/bin TITLE=Main\\ Hall\nExecStart=/usr/bin/env py"),
      (
        "d.service",
        "Environment=\"TITLE=Main Hall\" GAP=a\\tb PATH=/opt/venv/bin\nExecStart=/usr/bin/env py",
      ),
    ])
    expect run_command("stage --boot") == CommandResult {
      exit_code: 1,
      stdout: """
        4 scripts: 0 will start, 4 won't.

        == Repairs, by how many scripts each brings back alone ==
        0  put a working program at /usr/bin/env
             is one of several repairs for 4 scripts
        0  put a working program at /opt/venv/bin/py
             is one of several repairs for 2 scripts
        0  put a working program at /usr/bin/py
             is one of several repairs for 2 scripts

        == Missing file (4) ==
        a.service
            /etc/systemd/system/a.service line 3 starts /usr/bin/env
            FAILS: /usr/bin/env doesn't exist
            NEEDS: put a working program at /usr/bin/env; put a working program at /usr/bin/py
        b.service
            /etc/systemd/system/b.service line 3 starts /usr/bin/env
            FAILS: /usr/bin/env doesn't exist
            NEEDS: put a working program at /usr/bin/env; put a working program at /usr/bin/py
        c.service
            /etc/systemd/system/c.service line 3 starts /usr/bin/env
            FAILS: /usr/bin/env doesn't exist
            NEEDS: put a working program at /usr/bin/env; put a working program at /opt/venv/bin/py
        d.service
            /etc/systemd/system/d.service line 3 starts /usr/bin/env
            FAILS: /usr/bin/env doesn't exist
            NEEDS: put a working program at /usr/bin/env; put a working program at /opt/venv/bin/py

        """,
    }
  })
}

test "an environment file's PATH isn't continued over a Windows line ending" with scenarios {
  (ending, exit_code) = each(("\n", 0), ("\r\n", 1))
  with_stage(() => {
    add_program("/usr/bin/env")
    add_services([("k.service", "EnvironmentFile=/etc/k.env\nExecStart=env py")])
    add_program("/opt/venv/bin/py")
    add_file("/etc/k.env", "PATH=/usr/bin:\\{ending}/opt/venv/bin{ending}")
    expect run_command("stage --boot").exit_code == exit_code
  })
}

test "a missing init script counts once, however many rc folders link to it" with scenarios {
  with_stage(() => {
    add_file("{etc}/default.target", "[Unit]\n")
    for name in ["b", "c", "d"] { add_executable("/etc/init.d/{name}", "#!/bin/sh\n") }
    for level in 2..=5 {
      for name in ["S01a", "S02b", "S02c", "S02d"] {
        add_link("/etc/rc{level}.d/{name}", "../init.d/{name[3..]}")
      }
    }

    result = run_command("stage --boot")
    expect result.stdout.starts_with("""
      4 scripts: 0 will start, 4 won't.

      == Repairs, by how many scripts each brings back alone ==
      3  put a working program at /bin/sh
           brings back /etc/init.d/b
           brings back /etc/init.d/c
           brings back /etc/init.d/d
      1  put a working program at /etc/init.d/a
           brings back /etc/rc2.d/S01a

      """)
    expect result.stdout.ends_with("""
      == Broken link (1) ==
      /etc/rc2.d/S01a
          /etc/rc2.d/S01a is a link to ../init.d/a
          FAILS: /etc/init.d/a doesn't exist
          NEEDS: put a working program at /etc/init.d/a

      """)

    // A place that's named still counts for itself.
    expect run_command("stage --boot /etc/rc2.d/S01a").stdout.starts_with("4 scripts")
    expect run_command("stage --boot /etc/rc3.d/S01a").stdout.starts_with("5 scripts")
    expect run_command("stage /etc/rc2.d/S01a /etc/rc3.d/S01a").stdout.starts_with("2 scripts")
  })
}

test "a script that begins with a specifier or a variable is unknown" with scenarios {
  script = each("%h/start.sh", "$SCRIPT", `${SCRIPT}`)
  start = each("/bin/sh", "/bin/sh -u", "env A=1 sh")
  with_stage(() => {
    add_program("/bin/sh")
    add_program("/usr/bin/env")
    add_services([("k.service", "ExecStart={start} {script}")])
    result = run_command("stage --boot")
    expect result.exit_code == 3
    expect result.stdout.ends_with(
      "UNKNOWN: {script} has a % or a $, which the survey doesn't expand\n"
    )

    io.remove("stage/bin/sh")
    expect run_command("stage --boot").exit_code == 1
  })
}

test "node finds its script once .js is added" with scenarios {
  with_stage(() => {
    add_services([
      ("a.service", "ExecStart=/usr/bin/node /opt/app"),
      ("b.service", "ExecStart=/usr/bin/node /opt/gone"),
      ("c.service", "ExecStart=/usr/bin/python3 /opt/app"),
      ("d.service", "ExecStart=/usr/bin/node %h/app.js"),
    ])
    add_file("/opt/app.js", "console.log(1)\n")
    expect run_command("stage --boot") == CommandResult {
      exit_code: 1,
      stdout: """
        4 scripts: 0 will start, 4 won't.

        == Repairs, by how many scripts each brings back alone ==
        1  put a working program at /usr/bin/node
             brings back a.service
             is one of several repairs for 1 script
        0  put a working program at /usr/bin/python3
             is one of several repairs for 1 script
        0  restore the file /opt/app
             is one of several repairs for 1 script
        0  restore the file /opt/gone
             is one of several repairs for 1 script

        == Missing file (4) ==
        a.service
            /etc/systemd/system/a.service line 2 starts /usr/bin/node
            FAILS: /usr/bin/node doesn't exist
            NEEDS: put a working program at /usr/bin/node
        b.service
            /etc/systemd/system/b.service line 2 starts /usr/bin/node
            FAILS: /usr/bin/node doesn't exist
            NEEDS: put a working program at /usr/bin/node; restore the file /opt/gone
        c.service
            /etc/systemd/system/c.service line 2 starts /usr/bin/python3
            FAILS: /usr/bin/python3 doesn't exist
            NEEDS: put a working program at /usr/bin/python3; restore the file /opt/app
        d.service
            /etc/systemd/system/d.service line 2 starts /usr/bin/node
            FAILS: /usr/bin/node doesn't exist

        """,
    }
  })
}

test "a service that the survey can't follow is unknown, with the reason" with scenarios {
  with_stage(() => {
    add_services([
      ("a.service", "ExecStartPre=/opt/gone"),
      ("b.service", "RootDirectory=/srv\nExecStart=/opt/gone"),
      ("c.service", "ExecStart=/opt/show \"Main Hall"),
      ("d.service", "EnvironmentFile=/etc/*.env\nExecStart=/run/start"),
    ])
    expect run_command("stage --boot") == CommandResult {
      exit_code: 3,
      stdout: """
        4 scripts: 0 will start, 0 won't, 4 unknown.

        == Can't tell (4) ==
        a.service
            UNKNOWN: a.service has no ExecStart=
        b.service
            UNKNOWN: b.service has RootDirectory= or RootImage=, which the survey doesn't follow
        c.service
            /etc/systemd/system/c.service line 2 starts /opt/show
            UNKNOWN: /etc/systemd/system/c.service has a quote or a bracket that's never closed
        d.service
            /etc/systemd/system/d.service line 2 reads /etc/*.env
            UNKNOWN: /etc/*.env has a wildcard, which the survey doesn't expand

        """,
    }
  })
}

test "a first word that's relative, a folder, below a file or on no path dooms its service"
    with scenarios {
  with_stage(() => {
    add_services([
      ("a.service", "ExecStart=bin/start"),
      ("b.service", "ExecStart=/opt"),
      ("c.service", "ExecStart=/opt/notes/start"),
      ("d.service", "ExecStart=show --full"),
    ])
    add_file("/opt/notes", "hello\n")
    expect run_command("stage --boot --path /opt/bin:/bin") == CommandResult {
      exit_code: 1,
      stdout: """
        4 scripts: 0 will start, 4 won't.

        == Repairs, by how many scripts each brings back alone ==
        1  put a working program at /opt/bin/show
             brings back d.service

        == File in place of a folder (1) ==
        c.service
            /etc/systemd/system/c.service line 2 starts /opt/notes/start
            FAILS: /opt/notes isn't a folder

        == Not a file (1) ==
        b.service
            /etc/systemd/system/b.service line 2 starts /opt
            FAILS: /opt isn't a regular file

        == Not on the search path (1) ==
        d.service
            /etc/systemd/system/d.service line 2 starts show
            FAILS: show is in no folder of the search path
            NEEDS: put a working program at /opt/bin/show

        == Relative command (1) ==
        a.service
            /etc/systemd/system/a.service line 2 starts bin/start
            FAILS: bin/start is a relative path, which systemd refuses

        """,
    }
  })
}

test "NEEDS follows the PATH of the last environment file, and gives up if that one is refused"
    with scenarios {
  with_stage(() => {
    add_services([
      (
        "a.service",
        "ExecStart=/usr/bin/env py\nEnvironmentFile=/etc/good.env\nEnvironment=PATH=/opt/old",
      ),
      ("b.service", "ExecStart=/opt/start\nEnvironmentFile=/etc/bad.env"),
      ("c.service", "ExecStart=/opt/start\nEnvironmentFile=-/etc/bad.env"),
      ("d.service", "ExecStart=/usr/bin/env py\nEnvironmentFile=-/etc/bad.env"),
      (
        "e.service",
        "ExecStart=/usr/bin/env py\nEnvironmentFile=-/etc/bad.env\nEnvironmentFile=/etc/good.env",
      ),
    ])
    add_file("/etc/good.env", "PATH=\"/opt/venv/bin\"\n")
    add_file("/etc/bad.env", "A\u{0}=\u{0}1\u{0}\n\u{0}")
    expect run_command("stage --boot") == CommandResult {
      exit_code: 1,
      stdout: """
        5 scripts: 0 will start, 5 won't.

        == Repairs, by how many scripts each brings back alone ==
        1  put a working program at /opt/start
             brings back c.service
        0  put a working program at /opt/venv/bin/py
             is one of several repairs for 2 scripts
        0  put a working program at /usr/bin/env
             is one of several repairs for 2 scripts

        == Missing file (5) ==
        a.service
            /etc/systemd/system/a.service line 2 starts /usr/bin/env
            FAILS: /usr/bin/env doesn't exist
            NEEDS: put a working program at /usr/bin/env; put a working program at /opt/venv/bin/py
        b.service
            /etc/systemd/system/b.service line 2 starts /opt/start
            FAILS: /opt/start doesn't exist
        c.service
            /etc/systemd/system/c.service line 2 starts /opt/start
            FAILS: /opt/start doesn't exist
            NEEDS: put a working program at /opt/start
        d.service
            /etc/systemd/system/d.service line 2 starts /usr/bin/env
            FAILS: /usr/bin/env doesn't exist
        e.service
            /etc/systemd/system/e.service line 2 starts /usr/bin/env
            FAILS: /usr/bin/env doesn't exist
            NEEDS: put a working program at /usr/bin/env; put a working program at /opt/venv/bin/py

        """,
    }
  })
}

test "an unknown PATH or env matters only as far as it hides the command" with scenarios {
  with_stage(() => {
    add_services([
      ("a.service", "ExecStart=/usr/bin/env py\nEnvironment=PATH=%h/bin:/usr/bin"),
      ("b.service", "ExecStart=/usr/bin/env /opt/py\nEnvironment=PATH=%h/bin:/usr/bin"),
      ("c.service", "ExecStart=/run/env MODE=1 sh /opt/gone.sh"),
      ("d.service", "ExecStart=/run/env $OPTIONS sh /opt/gone.sh"),
    ])
    expect run_command("stage --boot") == CommandResult {
      exit_code: 1,
      stdout: """
        4 scripts: 0 will start, 3 won't, 1 unknown.

        == Repairs, by how many scripts each brings back alone ==
        0  put a working program at /opt/py
             is one of several repairs for 1 script
        0  put a working program at /usr/bin/env
             is one of several repairs for 1 script

        == Missing file (3) ==
        a.service
            /etc/systemd/system/a.service line 2 starts /usr/bin/env
            FAILS: /usr/bin/env doesn't exist
        b.service
            /etc/systemd/system/b.service line 2 starts /usr/bin/env
            FAILS: /usr/bin/env doesn't exist
            NEEDS: put a working program at /usr/bin/env; put a working program at /opt/py
        c.service
            /etc/systemd/system/c.service line 2 starts /run/env
            sh is given /opt/gone.sh
            FAILS: /opt/gone.sh doesn't exist

        == Can't tell (1) ==
        d.service
            /etc/systemd/system/d.service line 2 starts /run/env
            UNKNOWN: /run is filled at boot

        """,
    }
  })
}
