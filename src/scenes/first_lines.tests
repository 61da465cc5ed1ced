// Faults in a script's `#!` line, and several words for a shell.
import server/scenarios { CommandResult, run_command }
import ../main { add_executable, add_file, add_program, with_stage }

test "NEEDS goes past each fault of a first line to what lies behind it" with scenarios {
  with_stage(() => {
    add_file("/etc/a", "\u{feff}#!/bin/sh\n")
    add_file("/etc/b", "#!\n")
    add_file("/etc/c", "#!/usr/bin/env python3 -u\r\n")
    expect run_command("stage /etc") == CommandResult {
      exit_code: 1,
      stdout: """
        3 scripts: 0 will start, 3 won't.

        == Repairs, by how many scripts each brings back alone ==
        0  make /etc/a executable
             is one of several repairs for 1 script
        0  make /etc/b executable
             is one of several repairs for 1 script
        0  make /etc/c executable
             is one of several repairs for 1 script
        0  convert /etc/c to Unix line endings
             is one of several repairs for 1 script
        0  remove what comes before the #! in /etc/a
             is one of several repairs for 1 script
        0  add -S after env in /etc/c
             is one of several repairs for 1 script
        0  put a working program at /bin/sh
             is one of several repairs for 1 script
        0  put a working program at /usr/bin/env
             is one of several repairs for 1 script
        0  put a working program at /usr/bin/python3
             is one of several repairs for 1 script
        0  give /etc/b a #! line that names a working program
             is one of several repairs for 1 script

        == Missing execute bit (3) ==
        /etc/a
            FAILS: /etc/a has no execute bit
            NEEDS: make /etc/a executable; remove what comes before the #! in /etc/a; put a working program at /bin/sh
        /etc/b
            FAILS: /etc/b has no execute bit
            NEEDS: make /etc/b executable; give /etc/b a #! line that names a working program
        /etc/c
            FAILS: /etc/c has no execute bit
            NEEDS: make /etc/c executable; put a working program at /usr/bin/env; convert /etc/c to Unix line endings; add -S after env in /etc/c; put a working program at /usr/bin/python3

        """,
    }
  })
}

test "a shell that's given several words doesn't start" with scenarios {
  line = "#!/bin/bash " + each("-euo pipefail", "-e -u", "# start")
  with_stage(() => {
    add_program("/bin/sh")
    add_program("/bin/bash")
    add_executable("/etc/start", line + "\n")
    expect run_command("stage /etc") == CommandResult {
      exit_code: 1,
      stdout: """
        1 script: 0 will start, 1 won't.

        == Repairs, by how many scripts each brings back alone ==
        1  leave only the shell in the #! line of /etc/start
             brings back /etc/start

        == Several words for a shell (1) ==
        /etc/start
            /etc/start begins {line}
            /bin/bash is a program
            FAILS: /etc/start gives its shell several words, which Linux passes as one
            NEEDS: leave only the shell in the #! line of /etc/start

        """,
    }
  })
}

test "one word will do for a shell, and so will env -S" with scenarios {
  line = each("#!/bin/bash -eu\n", "#!/bin/bash -eu \n", "#!/usr/bin/env -S bash -euo pipefail\n")
  with_stage(() => {
    add_program("/bin/sh")
    add_program("/bin/bash")
    add_program("/usr/bin/env")
    add_executable("/etc/start", line)
    expect run_command("stage /etc").exit_code == 0
  })
}

test "several words for a shell and Windows line endings take a repair each" with scenarios {
  with_stage(() => {
    add_program("/bin/sh")
    add_program("/bin/bash")
    add_executable("/etc/a", "#!/bin/bash -e -u\r\n")
    expect run_command("stage /etc") == CommandResult {
      exit_code: 1,
      stdout: """
        1 script: 0 will start, 1 won't.

        == Repairs, by how many scripts each brings back alone ==
        0  convert /etc/a to Unix line endings
             is one of several repairs for 1 script
        0  leave only the shell in the #! line of /etc/a
             is one of several repairs for 1 script

        == Carriage return (1) ==
        /etc/a
            /etc/a begins #!/bin/bash -e -u\\r
            /bin/bash is a program
            FAILS: /etc/a has a carriage return in its first line
            NEEDS: convert /etc/a to Unix line endings; leave only the shell in the #! line of /etc/a

        """,
    }
  })
}

test "a shell's own obstacles come before its words" with scenarios {
  with_stage(() => {
    add_file("/etc/a", "#!/bin/bash -euo pipefail\n")
    add_file("/etc/b", "#!/bin/bash -eu \n")
    add_file("/etc/c", "#!/usr/bin/perl -w -T\n")
    expect run_command("stage /etc") == CommandResult {
      exit_code: 1,
      stdout: """
        3 scripts: 0 will start, 3 won't.

        == Repairs, by how many scripts each brings back alone ==
        0  put a working program at /bin/bash
             is one of several repairs for 2 scripts
        0  make /etc/a executable
             is one of several repairs for 1 script
        0  make /etc/b executable
             is one of several repairs for 1 script
        0  make /etc/c executable
             is one of several repairs for 1 script
        0  leave only the shell in the #! line of /etc/a
             is one of several repairs for 1 script
        0  put a working program at /usr/bin/perl
             is one of several repairs for 1 script

        == Missing execute bit (3) ==
        /etc/a
            FAILS: /etc/a has no execute bit
            NEEDS: make /etc/a executable; put a working program at /bin/bash; leave only the shell in the #! line of /etc/a
        /etc/b
            FAILS: /etc/b has no execute bit
            NEEDS: make /etc/b executable; put a working program at /bin/bash
        /etc/c
            FAILS: /etc/c has no execute bit
            NEEDS: make /etc/c executable; put a working program at /usr/bin/perl

        """,
    }
  })
}

test "a line keeps its ending when only the shell is left, however long it was" with scenarios {
  (ending, more) = each(("\n", ""), ("", ""), ("\r\n", "; convert /a to Unix line endings"))
  text = "#!/bin/sh # " + "x".repeat(each(300, 499, 500, 9000)) + ending
  with_stage(() => {
    add_program("/bin/sh")
    add_executable("/a", text + if ending.is_empty() { "" } else { "echo '\r'\n" })
    expect run_command("stage").stdout
      .ends_with("NEEDS: leave only the shell in the #! line of /a{more}\n")
  })
}
