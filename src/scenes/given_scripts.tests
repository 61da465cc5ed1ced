// The script that a service gives to its interpreter.
import io
import server/scenarios { CommandResult, run_command }
import ../main { add_file, add_link, add_program, add_services, with_stage }
import ../staging { etc }

test "a service needs its script as well as its interpreter" with scenarios {
  with_stage(() => {
    add_services([("kiosk.service", "ExecStart=/bin/bash /home/kiosk/start.sh --full")])
    expect run_command("stage --boot") == CommandResult {
      exit_code: 1,
      stdout: """
        1 script: 0 will start, 1 won't.

        == Repairs, by how many scripts each brings back alone ==
        0  put a working program at /bin/bash
             is one of several repairs for 1 script
        0  restore the file /home/kiosk/start.sh
             is one of several repairs for 1 script

        == Missing file (1) ==
        kiosk.service
            /etc/systemd/system/kiosk.service line 2 starts /bin/bash
            FAILS: /bin/bash doesn't exist
            NEEDS: put a working program at /bin/bash; restore the file /home/kiosk/start.sh

        """,
    }
  })
}

test "a script is the first argument, past any -u, if that's an absolute path" with scenarios {
  with_stage(() => {
    add_services([
      ("a.service", "ExecStart=/usr/bin/python3.11 -u /opt/app.py"),
      ("b.service", "ExecStart=/usr/bin/python3.11 -m slides /opt/gone"),
      ("c.service", "ExecStart=/usr/bin/python3.11 -u \"/opt/old app.py\""),
      ("d.service", "ExecStart=/usr/bin/python3.11 gone.py"),
    ])
    add_file("/opt/app.py", "print(1)\r\n")
    expect run_command("stage --boot") == CommandResult {
      exit_code: 1,
      stdout: """
        4 scripts: 0 will start, 4 won't.

        == Repairs, by how many scripts each brings back alone ==
        3  put a working program at /usr/bin/python3.11
             brings back a.service
             brings back b.service
             brings back d.service
             is one of several repairs for 1 script
        0  restore the file /opt/old app.py
             is one of several repairs for 1 script

        == Missing file (4) ==
        a.service
            /etc/systemd/system/a.service line 2 starts /usr/bin/python3.11
            FAILS: /usr/bin/python3.11 doesn't exist
            NEEDS: put a working program at /usr/bin/python3.11
        b.service
            /etc/systemd/system/b.service line 2 starts /usr/bin/python3.11
            FAILS: /usr/bin/python3.11 doesn't exist
            NEEDS: put a working program at /usr/bin/python3.11
        c.service
            /etc/systemd/system/c.service line 2 starts /usr/bin/python3.11
            FAILS: /usr/bin/python3.11 doesn't exist
            NEEDS: put a working program at /usr/bin/python3.11; restore the file /opt/old app.py
        d.service
            /etc/systemd/system/d.service line 2 starts /usr/bin/python3.11
            FAILS: /usr/bin/python3.11 doesn't exist
            NEEDS: put a working program at /usr/bin/python3.11

        """,
    }
  })
}

test "only a judged command that's an interpreter has a script" with scenarios {
  with_stage(() => {
    add_services([
      (
        "kiosk.service",
        """
          ExecStartPre=-/bin/sh /opt/optional.sh
          ExecStart=/opt/python-viewer /opt/gone.pdf
          ExecStop=/bin/sh /opt/stop.sh
          """,
      ),
    ])
    expect run_command("stage --boot") == CommandResult {
      exit_code: 1,
      stdout: """
        1 script: 0 will start, 1 won't.

        == Repairs, by how many scripts each brings back alone ==
        1  put a working program at /opt/python-viewer
             brings back kiosk.service

        == Missing file (1) ==
        kiosk.service
            /etc/systemd/system/kiosk.service line 3 starts /opt/python-viewer
            FAILS: /opt/python-viewer doesn't exist
            NEEDS: put a working program at /opt/python-viewer

        """,
    }
  })
}

test "a script has to be a file, but needs no execute bit or line" with scenarios {
  with_stage(() => {
    add_services([("kiosk.service", "ExecStart=/bin/bash /home/kiosk/start.sh")])
    add_program("/bin/bash")
    expect run_command("stage --boot") == CommandResult {
      exit_code: 1,
      stdout: """
        1 script: 0 will start, 1 won't.

        == Repairs, by how many scripts each brings back alone ==
        1  restore the file /home/kiosk/start.sh
             brings back kiosk.service

        == Missing file (1) ==
        kiosk.service
            /etc/systemd/system/kiosk.service line 2 starts /bin/bash
            /bin/bash is a program
            /bin/bash is given /home/kiosk/start.sh
            FAILS: /home/kiosk/start.sh doesn't exist
            NEEDS: restore the file /home/kiosk/start.sh

        """,
    }

    add_file("/home/kiosk/start.sh", "echo hi\n")
    expect run_command("stage --boot").exit_code == 0

    io.remove("stage/home/kiosk/start.sh")
    io.make_folders("stage/home/kiosk/start.sh")
    result = run_command("stage --boot")
    expect result.exit_code == 3
    expect result.stdout.ends_with("UNKNOWN: /home/kiosk/start.sh isn't a regular file\n")
  })
}

test "one restored file brings back each service whose script leads there" with scenarios {
  with_stage(() => {
    add_program("/usr/bin/env")
    add_services([
      ("a.service", "ExecStart=/usr/bin/env MODE=1 node /opt/app.js"),
      ("b.service", "ExecStart=node /opt/v2/app.js"),
    ])
    add_program("/usr/bin/node")
    add_link("/opt/app.js", "v2/app.js")
    expect run_command("stage --boot --path /usr/bin") == CommandResult {
      exit_code: 1,
      stdout: """
        2 scripts: 0 will start, 2 won't.

        == Repairs, by how many scripts each brings back alone ==
        2  restore the file /opt/v2/app.js
             brings back a.service
             brings back b.service

        == Missing file (1) ==
        b.service
            /etc/systemd/system/b.service line 2 starts node
            /usr/bin/node is a program
            node is given /opt/v2/app.js
            FAILS: /opt/v2/app.js doesn't exist
            NEEDS: restore the file /opt/v2/app.js

        == Broken link (1) ==
        a.service
            /etc/systemd/system/a.service line 2 starts /usr/bin/env
            /usr/bin/env is a program
            env looks for "node" in /usr/bin
            env tries /usr/bin/node
            /usr/bin/node is a program
            node is given /opt/app.js
            /opt/app.js is a link to v2/app.js
            FAILS: /opt/v2/app.js doesn't exist
            NEEDS: restore the file /opt/v2/app.js

        """,
    }

    add_file("{etc}/b.service", "[Service]\nExecStart=node /opt/%i/app.js\n")
    expect run_command("stage --boot").stdout.contains("== Can't tell (1) ==\nb.service\n")
  })
}

test "a script that begins with a specifier or a variable is unknown" with scenarios {
  script = each("%h/start.sh", "$SCRIPT", `${SCRIPT}`)
  start = each("/bin/sh", "/bin/sh -u", "env A=1 sh")
  with_stage(() => {
    add_program("/bin/sh")
    add_program("/usr/bin/env")
    add_services([("k.service", "ExecStart={start} {script}")])
    result = run_command("stage --boot")
    expect result.exit_code == 3
    expect result.stdout.ends_with(
      "UNKNOWN: {script} has a % or a $, which the survey doesn't expand\n"
    )

    io.remove("stage/bin/sh")
    expect run_command("stage --boot").exit_code == 1
  })
}

test "node finds its script once .js is added" with scenarios {
  with_stage(() => {
    add_services([
      ("a.service", "ExecStart=/usr/bin/node /opt/app"),
      ("b.service", "ExecStart=/usr/bin/node /opt/gone"),
      ("c.service", "ExecStart=/usr/bin/python3 /opt/app"),
      ("d.service", "ExecStart=/usr/bin/node %h/app.js"),
    ])
    add_file("/opt/app.js", "console.log(1)\n")
    expect run_command("stage --boot") == CommandResult {
      exit_code: 1,
      stdout: """
        4 scripts: 0 will start, 4 won't.

        == Repairs, by how many scripts each brings back alone ==
        1  put a working program at /usr/bin/node
             brings back a.service
             is one of several repairs for 1 script
        0  put a working program at /usr/bin/python3
             is one of several repairs for 1 script
        0  restore the file /opt/app
             is one of several repairs for 1 script
        0  restore the file /opt/gone
             is one of several repairs for 1 script

        == Missing file (4) ==
        a.service
            /etc/systemd/system/a.service line 2 starts /usr/bin/node
            FAILS: /usr/bin/node doesn't exist
            NEEDS: put a working program at /usr/bin/node
        b.service
            /etc/systemd/system/b.service line 2 starts /usr/bin/node
            FAILS: /usr/bin/node doesn't exist
            NEEDS: put a working program at /usr/bin/node; restore the file /opt/gone
        c.service
            /etc/systemd/system/c.service line 2 starts /usr/bin/python3
            FAILS: /usr/bin/python3 doesn't exist
            NEEDS: put a working program at /usr/bin/python3; restore the file /opt/app
        d.service
            /etc/systemd/system/d.service line 2 starts /usr/bin/node
            FAILS: /usr/bin/node doesn't exist

        """,
    }
  })
}
