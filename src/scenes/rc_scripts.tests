// /etc/rc.local and the rc folders, with --boot.
import io
import server/scenarios { CommandResult, run_command }
import ../main { add_executable, add_file, add_link, add_program, add_services, with_stage }
import ../staging { etc }

test "rc.local and the places that are given come before the services" with scenarios {
  with_stage(() => {
    add_services([("kiosk.service", "ExecStart=/opt/start")])
    add_file("/etc/rc.local", "#!/bin/sh\n")
    expect run_command("stage /opt/start --boot") == CommandResult {
      exit_code: 1,
      stdout: """
        3 scripts: 0 will start, 3 won't.

        == Repairs, by how many scripts each brings back alone ==
        2  put a working program at /opt/start
             brings back /opt/start
             brings back kiosk.service
        0  make /etc/rc.local executable
             is one of several repairs for 1 script
        0  put a working program at /bin/sh
             is one of several repairs for 1 script

        == Missing file (2) ==
        /opt/start
            FAILS: /opt/start doesn't exist
            NEEDS: put a working program at /opt/start
        kiosk.service
            /etc/systemd/system/kiosk.service line 2 starts /opt/start
            FAILS: /opt/start doesn't exist
            NEEDS: put a working program at /opt/start

        == Missing execute bit (1) ==
        /etc/rc.local
            FAILS: /etc/rc.local has no execute bit
            NEEDS: make /etc/rc.local executable; put a working program at /bin/sh

        """,
    }
  })
}

test "an rc folder's S entries are judged as named places, and its others aren't" with scenarios {
  with_stage(() => {
    add_program("/bin/sh")
    add_file("{etc}/default.target", "[Unit]\n")
    add_link("/etc/rc2.d/K01old", "../init.d/old")
    add_link("/etc/rc2.d/S99kiosk", "../init.d/kiosk")
    expect run_command("stage --boot") == CommandResult {
      exit_code: 1,
      stdout: """
        1 script: 0 will start, 1 won't.

        == Repairs, by how many scripts each brings back alone ==
        1  put a working program at /etc/init.d/kiosk
             brings back /etc/rc2.d/S99kiosk

        == Broken link (1) ==
        /etc/rc2.d/S99kiosk
            /etc/rc2.d/S99kiosk is a link to ../init.d/kiosk
            FAILS: /etc/init.d/kiosk doesn't exist
            NEEDS: put a working program at /etc/init.d/kiosk

        """,
    }

    io.remove("stage/etc/rc2.d/S99kiosk")
    add_link("/etc/rc2.d/S99kiosk", "/run/kiosk")
    result = run_command("stage --boot")
    expect result.exit_code == 3
    expect result.stdout.starts_with("1 script: 0 will start, 0 won't, 1 unknown.")
  })
}

test "a missing init script counts once, however many rc folders link to it" with scenarios {
  with_stage(() => {
    add_file("{etc}/default.target", "[Unit]\n")
    for name in ["b", "c", "d"] { add_executable("/etc/init.d/{name}", "#!/bin/sh\n") }
    for level in 2..=5 {
      for name in ["S01a", "S02b", "S02c", "S02d"] {
        add_link("/etc/rc{level}.d/{name}", "../init.d/{name[3..]}")
      }
    }

    result = run_command("stage --boot")
    expect result.stdout.starts_with("""
      4 scripts: 0 will start, 4 won't.

      == Repairs, by how many scripts each brings back alone ==
      3  put a working program at /bin/sh
           brings back /etc/init.d/b
           brings back /etc/init.d/c
           brings back /etc/init.d/d
      1  put a working program at /etc/init.d/a
           brings back /etc/rc2.d/S01a

      """)
    expect result.stdout.ends_with("""
      == Broken link (1) ==
      /etc/rc2.d/S01a
          /etc/rc2.d/S01a is a link to ../init.d/a
          FAILS: /etc/init.d/a doesn't exist
          NEEDS: put a working program at /etc/init.d/a

      """)

    // A place that's named still counts for itself.
    expect run_command("stage --boot /etc/rc2.d/S01a").stdout.starts_with("4 scripts")
    expect run_command("stage --boot /etc/rc3.d/S01a").stdout.starts_with("5 scripts")
    expect run_command("stage /etc/rc2.d/S01a /etc/rc3.d/S01a").stdout.starts_with("2 scripts")
  })
}
