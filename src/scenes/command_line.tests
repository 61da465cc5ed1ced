// The arguments, and the runs that end with no report.
import server/scenarios { CommandResult, run_command, start_command }
import ../main { add_executable, add_file, add_program, with_stage }
import ../staging { etc }

test "env searches the path that's given" with scenarios {
  with_stage(() => {
    add_program("/bin/sh")
    add_executable("/a", "#!/bin/env py\n")
    add_program("/bin/env")
    add_program("/opt/py")
    expect run_command("stage --path /bin:/opt").exit_code == 0
    expect run_command("stage").stdout.contains(
      `env looks for "py" in /usr/local/sbin:/usr/local/bin:/usr/sbin:/usr/bin:/sbin:/bin`
    )
  })
}

test "a stage that isn't a folder gives no report" with scenarios {
  with_stage(() => {
    add_program("/bin/sh")
    expect run_command("gone")
      == CommandResult { exit_code: 2, stderr: "willstart: \"gone\": no such file or folder\n" }
    expect run_command(each("", "stage/bin/sh")).exit_code == 2
  })
}

test "there's no report without a default.target" with scenarios {
  with_stage(() => {
    add_file("{etc}/kiosk.service", "[Service]\nExecStart=/opt/start\n")
    add_file("/etc/rc.local", "#!/bin/sh\n")
    expect run_command("stage --boot") == CommandResult {
      exit_code: 2,
      stderr: "willstart: the stage has no default.target to boot from\n",
    }
  })
}

test "a reader that goes away ends the tool with 141" with scenarios {
  with_stage(() => {
    add_program("/bin/sh")
    process = start_command("stage")
    process.close_output()
    expect process.wait_for_exit(1m) == 141
  })
}
