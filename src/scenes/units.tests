// Which units --boot pulls in, and which files it reads for them.
import file_details
import io
import server/scenarios { CommandResult, run_command }
import ../main { add_file, add_link, add_program, add_services, with_stage }
import ../staging { etc, usr }

test "only what's pulled in is surveyed" with scenarios {
  with_stage(() => {
    add_file(
      "{etc}/default.target",
      "[Unit]\nWants=kiosk.service display-manager.service\nRequires=data.mount\n",
    )
    add_file(
      "{etc}/kiosk.service",
      "[Unit]\nDescription=Kiosk\n\n"
        + "[Service]\nExecStart=/opt/kiosk/start --full\nExecStop=/opt/kiosk/stop\n",
    )
    add_file(
      "{etc}/spare.service",
      "[Service]\nExecStart=/opt/spare\n[Install]\nWantedBy=default.target\n",
    )
    add_file("/opt/junk.pl", "#!perl\n")
    expect run_command("stage --boot") == CommandResult {
      exit_code: 1,
      stdout: """
        1 script: 0 will start, 1 won't.

        == Repairs, by how many scripts each brings back alone ==
        1  put a working program at /opt/kiosk/start
             brings back kiosk.service

        == Missing file (1) ==
        kiosk.service
            /etc/systemd/system/kiosk.service line 5 starts /opt/kiosk/start
            FAILS: /opt/kiosk/start doesn't exist
            NEEDS: put a working program at /opt/kiosk/start

        """,
    }
  })
}

test "a boot that starts nothing gets no all-clear" with scenarios {
  with_stage(() => {
    add_file(
      "{etc}/default.target",
      "[Unit]\nDescription=Nothing\n[Install]\nWants=kiosk.service\n",
    )
    add_file("{etc}/kiosk.service", "[Service]\nExecStart=/opt/start\n")
    add_file("/opt/start", "#!/bin/sh\n")
    expect run_command("stage --boot")
      == CommandResult { exit_code: 3, stdout: "No scripts were found.\n" }
  })
}

test "drop-ins are read as systemd reads them" with scenarios {
  with_stage(() => {
    add_file("{usr}/default.target", "[Unit]\nWants=kiosk.service\n")
    add_file("{usr}/kiosk.service", "[Service]\nExecStart=/opt/old\n")
    add_file("{usr}/kiosk.service.d/10-first.conf", "[Service]\nExecStartPre=/opt/early\n")
    add_file("{usr}/kiosk.service.d/20-local.conf", "[Service]\nExecStartPost=/opt/hidden\n")
    add_file(
      "{etc}/kiosk.service.d/20-local.conf",
      "[Service]\r\n# ExecStartPost=/opt/comment\r\nExecStartPre=\r\n"
        + "ExecStart=\r\nExecStart=\"/opt/new start\" \\\r\n  --full\r\n",
    )
    add_file("{etc}/kiosk.service.d/30-notes.txt", "[Service]\nExecStartPost=/opt/notes\n")
    expect run_command("stage --boot") == CommandResult {
      exit_code: 1,
      stdout: """
        1 script: 0 will start, 1 won't.

        == Repairs, by how many scripts each brings back alone ==
        1  put a working program at /opt/new start
             brings back kiosk.service

        == Missing file (1) ==
        kiosk.service
            /etc/systemd/system/kiosk.service.d/20-local.conf line 5 starts /opt/new start
            FAILS: /opt/new start doesn't exist
            NEEDS: put a working program at /opt/new start

        """,
    }
  })
}

test "instances fall back on their template, and a required unit has to be there" with scenarios {
  with_stage(() => {
    add_file("{usr}/default.target", "[Unit]\nWants=show.target\n")
    add_file(
      "{usr}/show.target",
      "[Unit]\n"
        + "Wants=screen@left.service screen@right.service default.target\nRequires=touch.service\n",
    )
    add_file("{usr}/screen@.service", "[Service]\nExecStart=/opt/vendor %i\n")
    add_file(
      "{etc}/screen@.service",
      "[Unit]\nRequires=show.target\n[Service]\nExecStart=/opt/screen %i\n",
    )
    expect run_command("stage --boot") == CommandResult {
      exit_code: 1,
      stdout: """
        3 scripts: 0 will start, 3 won't.

        == Repairs, by how many scripts each brings back alone ==
        2  put a working program at /opt/screen
             brings back screen@left.service
             brings back screen@right.service

        == Missing file (2) ==
        screen@left.service
            /etc/systemd/system/screen@.service line 4 starts /opt/screen
            FAILS: /opt/screen doesn't exist
            NEEDS: put a working program at /opt/screen
        screen@right.service
            /etc/systemd/system/screen@.service line 4 starts /opt/screen
            FAILS: /opt/screen doesn't exist
            NEEDS: put a working program at /opt/screen

        == Missing unit (1) ==
        touch.service
            /usr/lib/systemd/system/show.target line 3 pulls in touch.service
            FAILS: touch.service has no unit file

        """,
    }
  })
}

test "an alias is one unit, and a masked one is left out" with scenarios {
  with_stage(() => {
    add_program("/bin/sh")
    add_link("/lib", "usr/lib")
    add_link("{etc}/default.target", "/lib/systemd/system/graphical.target")
    add_link("{etc}/display-manager.service", "/lib/systemd/system/lightdm.service")
    add_link("{etc}/old.service", "/dev/null")
    for name in ["lightdm.service", "old.service"] {
      add_link("{etc}/graphical.target.wants/{name}", "/lib/systemd/system/{name}")
    }

    add_file("{usr}/graphical.target", "[Unit]\nWants=display-manager.service\n")
    add_file("{usr}/lightdm.service", "[Service]\nExecStart=/bin/sh\n")
    expect run_command("stage --boot --all") == CommandResult {
      stdout: """
        1 script: 1 will start, 0 won't.

        == Will start (1) ==
        lightdm.service
            /usr/lib/systemd/system/lightdm.service line 2 starts /bin/sh
            /bin/sh is a program

        """,
    }

    io.remove("stage/usr/lib/systemd/system/lightdm.service")
    expect run_command("stage --boot") == CommandResult {
      exit_code: 1,
      stdout: """
        2 scripts: 0 will start, 2 won't.

        == Missing unit (2) ==
        display-manager.service
            /usr/lib/systemd/system/graphical.target line 2 pulls in display-manager.service
            /etc/systemd/system/display-manager.service is a link to /lib/systemd/system/lightdm.service
            /lib is a link to usr/lib
            FAILS: display-manager.service has no unit file
        lightdm.service
            /etc/systemd/system/graphical.target.wants/lightdm.service pulls in lightdm.service
            FAILS: lightdm.service has no unit file

        """,
    }
  })
}

test "an unreadable or broken target withholds the all-clear, and is listed once" with scenarios {
  with_stage(() => {
    add_program("/bin/sh")
    add_services([("a.service", "ExecStart=/bin/sh"), ("b.target", "")])
    heading = if each(true, false) {
      file_details.chmod("stage/etc/systemd/system/b.target", 0)
      "Unreadable, and may hide scripts"
    } else {
      io.remove("stage/etc/systemd/system/b.target")
      add_link("{etc}/b.target", "gone.target")
      "Broken links that may have been scripts"
    }

    expect run_command(each("stage --boot", "stage /etc --boot")) == CommandResult {
      exit_code: 3,
      stdout: "1 script: 1 will start, 0 won't.\n\n== {heading} (1) ==\n{etc}/b.target\n",
    }
  })
}
