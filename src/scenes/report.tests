// The report's repairs, chains and lists.
import file_details
import server/scenarios { CommandResult, run_command, write_file }
import ../main { add_executable, add_file, add_link, add_program, with_stage }
import ../staging { elf_bytes }

test "repairs are ranked, and doomed scripts are grouped by cause" with scenarios {
  with_stage(() => {
    add_program("/bin/sh")
    add_executable("/a", "#!/bin/sh\r\n")
    add_executable("/b", "#!/wrap -x\n")
    add_executable("/wrap", "#!/bin/bash\n")
    add_executable("/ok", "#!/bin/sh\n")
    write_file("/bin/bash", elf_bytes())  // The technician's own machine has one, which is no help.
    expect run_command("stage") == CommandResult {
      exit_code: 1,
      stdout: """
        4 scripts: 1 will start, 3 won't.

        == Repairs, by how many scripts each brings back alone ==
        2  put a working program at /bin/bash
             brings back /b
             brings back /wrap
        1  convert /a to Unix line endings
             brings back /a

        == Missing file (2) ==
        /b
            /b begins #!/wrap -x
            /wrap begins #!/bin/bash
            FAILS: /bin/bash doesn't exist
            NEEDS: put a working program at /bin/bash
        /wrap
            /wrap begins #!/bin/bash
            FAILS: /bin/bash doesn't exist
            NEEDS: put a working program at /bin/bash

        == Carriage return (1) ==
        /a
            /a begins #!/bin/sh\\r
            FAILS: /a has a carriage return in its first line
            NEEDS: convert /a to Unix line endings

        """,
    }
  })
}

test "a repair's line says what it wouldn't finish, and what it would stop" with scenarios {
  with_stage(() => {
    add_program("/bin/sh")
    add_executable("/etc/a", "#!/a/sh\n")
    add_executable("/etc/b", "#!/env sh\n")
    add_program("/env")
    add_file("/a/sh", "#!\n")
    expect run_command("stage /etc --path /a:/bin").stdout.contains("""
      0  make /a/sh executable
           BUT STOPS /etc/b
           is one of several repairs for 1 script
      """)
  })
}

test "a chain shows links, hard links, the loader and each of env's attempts" with scenarios {
  with_stage(() => {
    add_program("/bin/sh")
    add_executable("/start", "#!/bin/env py\n")
    add_program("/bin/env")
    add_executable("/a/python", elf_bytes("/lib/ld"))
    file_details.make_hard_link("stage/a/python", "stage/bin/python")
    add_link("/bin/py", "python")
    expect run_command("stage --path /a:/bin").stdout.ends_with("""
      == Missing loader (1) ==
      /start
          /start begins #!/bin/env py
          /bin/env is a program
          env looks for "py" in /a:/bin
          env tries /bin/py
          /bin/py is a link to python
          /bin/python is the same file as /a/python
          /bin/python is a program
          it needs the loader /lib/ld
          env moves on, since /lib/ld doesn't exist
          FAILS: /lib/ld doesn't exist
          NEEDS: put a working program at /lib/ld

      """)
  })
}

test "what can't be judged withholds the all-clear" with scenarios {
  with_stage(() => {
    add_program("/bin/sh")
    add_executable("/a", "#!/run/sh\n")
    add_program("/run/sh")
    expect run_command("stage") == CommandResult {
      exit_code: 3,
      stdout: """
        1 script: 0 will start, 0 won't, 1 unknown.

        == Can't tell (1) ==
        /a
            /a begins #!/run/sh
            UNKNOWN: /run is filled at boot

        """,
    }
  })
}

test "so does a broken link or an unreadable file, which is listed" with scenarios {
  with_stage(() => {
    add_program("/bin/sh")
    add_executable("/a", "#!/bin/sh\n")
    summary = "1 script: 1 will start, 0 won't.\n\n"
    listing = if each(true, false) {
      add_link("/b", "gone")
      "== Broken links that may have been scripts (1) ==\n/b\n"
    } else {
      add_file("/b", "#!/gone\n")
      file_details.chmod("stage/b", 0)
      "== Unreadable, and may hide scripts (1) ==\n/b\n"
    }

    expect run_command("stage") == CommandResult { exit_code: 3, stdout: summary + listing }
  })
}
