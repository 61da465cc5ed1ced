// The environment files that a service must have.
import server/scenarios { CommandResult, run_command, write_file }
import ../main { add_file, add_program, add_services, with_stage }
import ../staging { etc }

test "a service needs each environment file that isn't marked -, before its commands"
    with scenarios {
  with_stage(() => {
    add_services([
      (
        "kiosk.service",
        """
          ExecStart=/opt/start
          EnvironmentFile=-/etc/optional.env
          EnvironmentFile=/etc/kiosk.env
          EnvironmentFile=/etc/display.env
          """,
      ),
    ])
    expect run_command("stage --boot") == CommandResult {
      exit_code: 1,
      stdout: """
        1 script: 0 will start, 1 won't.

        == Repairs, by how many scripts each brings back alone ==
        0  put a working program at /opt/start
             is one of several repairs for 1 script
        0  restore the file /etc/display.env
             is one of several repairs for 1 script
        0  restore the file /etc/kiosk.env
             is one of several repairs for 1 script

        == Missing file (1) ==
        kiosk.service
            /etc/systemd/system/kiosk.service line 4 reads /etc/kiosk.env
            FAILS: /etc/kiosk.env doesn't exist
            NEEDS: restore the file /etc/kiosk.env; restore the file /etc/display.env; put a working program at /opt/start

        """,
    }
  })
}

test "an environment file that's cleared or relative isn't needed" with scenarios {
  with_stage(() => {
    add_services([("kiosk.service", "EnvironmentFile=/etc/old.env\nExecStart=/opt/start")])
    add_file(
      "{etc}/kiosk.service.d/local.conf",
      "[Service]\nEnvironmentFile=\nEnvironmentFile=/etc/kiosk.env\nEnvironmentFile=relative.env\n",
    )
    add_file("/etc/kiosk.env", "MODE=full\n")
    expect run_command("stage --boot") == CommandResult {
      exit_code: 1,
      stdout: """
        1 script: 0 will start, 1 won't.

        == Repairs, by how many scripts each brings back alone ==
        1  put a working program at /opt/start
             brings back kiosk.service

        == Missing file (1) ==
        kiosk.service
            /etc/systemd/system/kiosk.service line 3 starts /opt/start
            FAILS: /opt/start doesn't exist
            NEEDS: put a working program at /opt/start

        """,
    }
  })
}

test "a missing environment file is all that stops a service" with scenarios {
  with_stage(() => {
    add_services([("a.service", "EnvironmentFile=/etc/kiosk.env\nExecStart=/opt/start")])
    add_program("/opt/start")
    write_file("/etc/kiosk.env", "")  // The technician's own is no help.
    result = run_command("stage --boot")
    expect result.exit_code == 1
    expect result.stdout.contains(
      "1  restore the file /etc/kiosk.env\n     brings back a.service\n"
    )

    add_file("/etc/kiosk.env", "")
    expect run_command("stage --boot").exit_code == 0
  })
}

test "a file that's marked - may be missing, or filled at boot" with scenarios {
  (file, exit_code) = each(("-/etc/kiosk.env", 0), ("/run/kiosk.env", 3), ("-/run/kiosk.env", 0))
  with_stage(() => {
    add_services([("a.service", "EnvironmentFile={file}\nExecStart=/opt/start")])
    add_program("/opt/start")
    expect run_command("stage --boot").exit_code == exit_code
  })
}
