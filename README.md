# willstart

Predicts which scripts in a staged Linux system will fail to start, without running any. It follows
each script's `#!` line through links, wrapper scripts and `env`'s search path, all inside the staged
folder. Then it groups the doomed scripts by cause, and ranks the repairs.

    stet release -o out/willstart
    out/willstart STAGE [PLACE...] [--path FOLDERS] [--all]

- `STAGE` is the folder that will become the system's root. It's only read.
- A `PLACE` narrows the survey to a script or a folder in it, such as `/etc/init.d`. A whole system
  has many `#!` files that nothing ever starts, so this is usually what you want.
- `--path` is the search path at boot. The default is systemd's,
  `/usr/local/sbin:/usr/local/bin:/usr/sbin:/usr/bin:/sbin:/bin`.
- `--all` also shows the chains of the scripts that will start.

| Exit code | Meaning |
|-|-|
| 0 | Every script that was found will start |
| 1 | Some won't |
| 2 | There's no report: the arguments were wrong, or the stage couldn't be read |
| 3 | None is known to fail, but there's a broken link, an unreadable file or a script it can't judge |

## An example

This stages an x86-64 machine's own shell, with three faults.

```sh
mkdir -p kiosk/bin kiosk/etc
cp -L --parents /lib64/ld-linux-x86-64.so.2 kiosk
install -m 644 /bin/sh kiosk/bin/dash
ln -s /bin/dash kiosk/bin/sh
printf '#!/bin/sh\n' > kiosk/etc/network
printf '#!/bin/sh\r\n' > kiosk/etc/sound
printf '#!/opt/python\n' > kiosk/etc/slides
chmod +x kiosk/etc/*
out/willstart kiosk /etc
```
```text
3 scripts: 0 will start, 3 won't.

== Repairs, by how many scripts each brings back alone ==
1  make /bin/dash executable
     brings back /etc/network
     is one of several repairs for 1 script
1  put a working program at /opt/python
     brings back /etc/slides
0  convert /etc/sound to Unix line endings
     is one of several repairs for 1 script

== Missing execute bit (1) ==
/etc/network
    /etc/network begins #!/bin/sh
    /bin/sh is a link to /bin/dash
    FAILS: /bin/dash has no execute bit
    NEEDS: make /bin/dash executable

== Carriage return (1) ==
/etc/sound
    /etc/sound begins #!/bin/sh\r
    FAILS: /etc/sound has a carriage return in its first line
    NEEDS: convert /etc/sound to Unix line endings; make /bin/dash executable

== Missing file (1) ==
/etc/slides
    /etc/slides begins #!/opt/python
    FAILS: /opt/python doesn't exist
    NEEDS: put a working program at /opt/python
```

Mending the shell isn't credited with `/etc/sound`, since that has a carriage return too.

## What's proved

- The survey runs no program, writes no file and reads only below `STAGE`. The build and the runtime
  enforce that. All that comes after the scan works on a copy in memory.
- When the kernel's part of a start is predicted to succeed, every script on the way and the program
  at its end are in the stage and have an execute bit, and each is where the line before it leads.
- Following links and `#!` lines always ends. That a circle through `env` ends is only tested.
- A repair is credited with a script only if that's predicted to fail now, and to start after this
  repair alone.
- Repairs that are credited with more scripts come first.
- Every script that's found gets a prediction, and the outcome is the all-clear just when they all
  start and nothing was left unjudged.

## What's only tested

- That the predictions match Linux. test/kernel.py builds random systems, really starts their
  scripts with this machine's kernel and `env`, and then really makes each ranked repair.
- That a repair gets all the credit it's due, and names the scripts that it would stop.
- Reading the disk, finding the scripts, reading their lines and programs' headers, and the report.
- Size: test/large.py surveys 40,000 scripts, which takes about a second.

## What it doesn't check

A script "starts" once its interpreter is loaded. The survey doesn't look at the rest of the script,
at shared libraries other than the loader, or at whether a program suits the kiosk's processor. Nor
does it know about `noexec` mounts, `binfmt_misc` or security modules. NOTES.md has the finer rules.
