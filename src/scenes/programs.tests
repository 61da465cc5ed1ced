// The programs in a chain, with their loaders and libraries.
import file_details
import io
import server/scenarios { CommandResult, run_command }
import ../main { add_executable, add_file, add_link, add_program, with_stage }
import ../staging { elf_bytes }

test "env -S gets no all-clear if env is a hard link to BusyBox" with scenarios {
  with_stage(() => {
    add_program("/bin/sh")
    add_executable("/start", "#!/bin/env -S sh -e\n")
    add_program("/bin/busybox")
    file_details.make_hard_link("stage/bin/busybox", "stage/bin/env")
    expect run_command("stage").stdout
      .ends_with("UNKNOWN: /start needs env -S, which BusyBox may not have\n")
  })
}

test "a program for another processor than its loader's doesn't start" with scenarios {
  var arm_program = elf_bytes("/lib/ld")
  arm_program[18] = 183
  with_stage(() => {
    add_program("/bin/sh")
    add_executable("/start", "#!/py\n")
    add_executable("/py", arm_program)
    add_program("/lib/ld")
    expect run_command("stage").stdout.ends_with("""
      == Wrong processor (1) ==
      /start
          /start begins #!/py
          /py is a program
          it needs the loader /lib/ld
          FAILS: /py is for another kind of processor than its loader
          NEEDS: put a working program at /py

      """)
  })
}

// /bin/sh needs libc.so.6, which is nowhere yet.
fn add_dynamic_shell() {
  add_executable("/bin/sh", elf_bytes("/lib/ld", libraries: ["libc.so.6"]))
  add_executable("/lib/ld", elf_bytes(kind: :library))
  add_executable("/etc/a", "#!/bin/sh\n")
  add_executable("/etc/b", "#!/bin/sh\r\n")
}

const without_libc = """
  2 scripts: 0 will start, 2 won't.

  == Repairs, by how many scripts each brings back alone ==
  1  add the library libc.so.6
       brings back /etc/a
       is one of several repairs for 1 script
  0  convert /etc/b to Unix line endings
       is one of several repairs for 1 script

  == Carriage return (1) ==
  /etc/b
      /etc/b begins #!/bin/sh\\r
      FAILS: /etc/b has a carriage return in its first line
      NEEDS: convert /etc/b to Unix line endings; add the library libc.so.6

  == Missing library (1) ==
  /etc/a
      /etc/a begins #!/bin/sh
      /bin/sh is a program
      /bin/sh needs the library libc.so.6
      FAILS: libc.so.6 isn't staged as a library for this processor
      NEEDS: add the library libc.so.6

  """

test "an interpreter that lacks a library doesn't start" with scenarios {
  with_stage(() => {
    add_dynamic_shell()
    expect run_command("stage /etc") == CommandResult { exit_code: 1, stdout: without_libc }
  })
}

test "a link anywhere will do, if it leads to a library for the same processor" with scenarios {
  with_stage(() => {
    add_dynamic_shell()
    add_file("/opt/lib/README", "")
    add_link("/opt/lib/libc.so.6", "/opt/lib/libc-2.so")
    expect run_command("stage /etc").stdout == without_libc

    unsuitable: List<List<u8>> = [
      "hello\n".bytes,
      elf_bytes(processor: 183, kind: :library),
      elf_bytes(is_wide: false, kind: :library),
      elf_bytes(is_big: true, kind: :library),
      elf_bytes(kind: :movable),
    ]
    for contents in unsuitable {
      add_file("/opt/lib/libc-2.so", contents)
      expect run_command("stage /etc") == CommandResult { exit_code: 1, stdout: without_libc }
    }

    add_file("/opt/lib/libc-2.so", elf_bytes(kind: :library))
    expect run_command("stage /etc").stdout.starts_with("2 scripts: 1 will start, 1 won't.")
    expect run_command("stage /etc/a").exit_code == 0
  })
}

test "a library's own needs count, and libraries may need each other" with scenarios {
  with_stage(() => {
    add_program("/bin/sh")
    add_executable("/etc/a", "#!/usr/bin/env py\n")
    add_program("/usr/bin/env")
    add_program("/usr/bin/py")
    add_executable("/usr/local/bin/py", elf_bytes(libraries: ["libpy.so"]))
    add_executable("/lib/libpy.so", elf_bytes(libraries: ["libz.so.1"], kind: :library))
    report = run_command("stage /etc").stdout
    expect report.contains("1  add the library libz.so.1\n     brings back /etc/a\n")
    expect report.ends_with("""
          /usr/local/bin/py is a program
          /usr/local/bin/py needs the library libpy.so
          /lib/libpy.so needs the library libz.so.1
          FAILS: libz.so.1 isn't staged as a library for this processor
          NEEDS: add the library libz.so.1

      """)

    add_file("/lib/libz.so.1", elf_bytes(libraries: ["libpy.so"], kind: :library))
    expect run_command("stage /etc").exit_code == 0
  })
}

test "a missing loader takes one repair, though libc names it as a library" with scenarios {
  with_stage(() => {
    add_dynamic_shell()
    add_file("/lib/libc.so.6", elf_bytes(libraries: ["ld"], kind: :library))
    io.remove("stage/lib/ld")
    expect run_command("stage /etc/a").stdout.ends_with("NEEDS: put a working program at /lib/ld\n")
  })
}
