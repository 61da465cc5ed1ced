# Reviews

## 2027-01-08, of 880371d

I read the code and the claims, and ran the built program on:
- About 80 small stages, mostly with `--boot`: scripts and environment files, env's options, quotes,
  escapes, masks, byte-order marks, names that aren't UTF-8, a shell and a libc cut short, a pipe,
  1,500 nested folders, a stage behind a link, and README.md's example.
- Debian 12's own units, with and without their programs. I saw no wrong answer in those reports.
- 4,000 stages with random unit text. None made it panic or hang.
- Large cases. A service with 200 missing scripts takes 0.3 s, as does a unit of 3 million lines.
  10,000 scripts take 11 s if their interpreter lacks most of its libraries, and 0.2 s if it doesn't.

I didn't try unreadable files, since I ran as root, or a stage that changes during the scan. Nothing
was really booted. In what follows, units are in /etc/systemd/system, and every program works.

### Bugs

**1. One missing init script counts as four, and its repair is wrongly ranked first.** Survey with
`--boot` a stage whose default.target wants nothing. Each of /etc/rc2.d to /etc/rc5.d has the links
S01a, S02b, S02c and S02d, to ../init.d/a, b, c and d, as update-rc.d makes them. b, c and d are
executable and begin `#!/bin/sh`. /etc/init.d/a and /bin/sh are missing.
- Right: 4 scripts. `put a working program at /bin/sh` comes first with 3, and /etc/init.d/a's repair
  brings back 1. SPEC.md ranks repairs by how many scripts they bring back, and NOTES.md has "credited
  with each script once" and "a link to a script counts as that script, once". If /etc/init.d/a is
  there with no execute bit, the program does count it once.
- Seen: 7 scripts. `4  put a working program at /etc/init.d/a` comes above `3  put a working program
  at /bin/sh`, and the same failure is shown four times.
- NOTES.md does let PLACEs that differ by a link be separate. But the technician named none of these,
  and an init script usually has all four links.

**2. A false all-clear, if a unit's byte-order mark isn't on its first line.** That's what comes of
putting a comment in front of a file that was saved on Windows. default.target wants k.service, which
starts a program. /bin/bash is there, /gone.sh isn't, and k.service.d/o.conf is made by

    printf '# Local change\n\357\273\277[Service]\nExecStart=\nExecStart=/bin/bash /gone.sh\n'

- Right: exit 1, with `restore the file /gone.sh`, as the program says if the mark is on line 1.
  Units are to be read as systemd reads them, and it skips a file's first mark at the start of any
  line. With systemd 252, `systemctl --root STAGE enable` obeys an `[Install]` header that's written
  this way. NOTES.md's rules 10 and 13 rule out the all-clear.
- Seen: "1 script: 1 will start, 0 won't.", and exit 0. Likewise, a doomed service is passed over if
  it's wanted under such a `[Unit]` header.

### Gaps for the owner to decide

I tried each of these. They follow the tickets or NOTES.md, but could hurt.

These get the all-clear:
- A service with `Requires=` of a masked service, which systemd won't start. A required target that's
  missing goes unmentioned too, as do the doomed services in its .wants folder.
- `bash %h/s.sh`, `bash $S`, `bash -e /gone`, `bash -- /gone`, `zsh /gone` and `nodejs /gone`, with
  the script missing. So does `bash /s` where /s has Windows line endings.
- A missing WorkingDirectory=, two ExecStart= lines in a service that isn't oneshot, and a missing
  command in service.d or in a service that a timer starts.
- A libc.so.6 that's only in /srv/old/lib, where the loader won't look.
- A place where one script works, and another executable file has been filled with zero bytes.

These give advice that's wrong or missing:
- A service with a missing script and anything unknown, such as `ExecStartPost=/run/x`, is doomed but
  has no NEEDS, and `restore the file` appears nowhere. NOTES.md doesn't mention that.
- A repair "brings back" a service that still requires, and is ordered after, a doomed one.
- If a missing environment file would have set PATH, NEEDS also asks for a program in /usr/bin.
- With `WorkingDirectory=/opt`, `env ./ok` is doomed though /opt/ok is there, and the repair is to
  put a program at /ok. `node /opt/app` is doomed though /opt/app.js is there.
- A Rust file that begins `#![no_std]` is a doomed script, which needs a program at `/[no_std]`.

## 2027-01-08, of 3272be5

The code is as it was for the review above, so that one's bugs and gaps stand. I read it, and tried:
- Unreadable files and folders: 14 paths on the way of a boot, in three modes each, without root's
  right to read everything. None gave a wrong all-clear.
- 13,000 surveys of a stage whose folders and files kept being replaced by pipes and by links to the
  outside. None hung, left the stage or lost a script.
- 625 of Debian 12's programs, with their real libraries. All are said to start.
- About 30 small stages, and 6,000 random environment files. I compared their text with systemd 252,
  offline, by `systemctl --root` and by calling its `config_parse_environ` and `load_env_file`.
- A system with 100 snapshots inside it, each with its own libraries. Its 40,000 scripts take 13 s
  and 1.7 GB, or 0.6 s and 90 MB with the snapshots' programs and libraries removed.

Nothing was really booted.

### Bugs

Each is a false all-clear with `--boot`: "1 script: 1 will start, 0 won't.", and exit 0. NOTES.md's
rule 10 rules that out. In each, default.target wants k.service, and both are in /etc/systemd/system.
/opt/ok, /usr/bin/env and /opt/venv/bin/py are programs, and /opt/app begins `#!/usr/bin/env py`.

**1. A unit that systemd refuses for its encoding is said to start.** One accent in a file that's
saved as Latin-1 or Windows-1252 is enough. k.service is made by

    printf '[Unit]\nDescription=Mus\351e\n[Service]\nExecStart=/opt/ok\n'

- Right: no all-clear, as for a unit with a damaged `[Section]` line. systemd's message says that it's
  "ignoring assignment", but it gives up on the file. With an `[Install]` section added, `systemctl
  --root STAGE enable k.service` fails with "Invalid argument". It succeeds if the é is UTF-8, or if
  the byte is in a comment.

**2. A PATH that systemd throws away is trusted, if Environment= has a shell's escape.** k.service has
`ExecStart=/opt/app`, and any one of these:

    Environment=TITLE=Main\ Hall PATH=/opt/venv/bin
    Environment=PATH=/opt/venv/bin:/opt/Main\ Hall/bin
    Environment=PATH=/opt/venv/bin:\$PATH

- Right: exit 1, under "Not on the search path", as the program says with no such line. For each,
  systemd logs "Invalid syntax, ignoring" and sets nothing, so env won't find py. It does accept
  `"TITLE=Main Hall" PATH=/opt/venv/bin`.

**3. An environment file's PATH is continued over a Windows line ending, where systemd ends it.**
k.service has `EnvironmentFile=/etc/k.env` and `ExecStart=/opt/app`, and /etc/k.env is made by

    printf 'PATH=/usr/bin:\\\r\n/opt/venv/bin\r\n'

- Right: exit 1, under "Not on the search path". systemd reads this as `PATH=/usr/bin:`, and joins
  the lines only if they have Unix endings.

### Gaps for the owner to decide

I tried each of these. They follow the tickets or NOTES.md, or may depend on systemd's version.

These get the all-clear:
- `#!/bin/bash -euo pipefail`, `#!/bin/bash -e -u` and `#!/bin/bash # start`. Linux passes the words
  as one, and the real bash quits before the script's first command. The same slip after env is caught.
- An environment file that must be there, and has a Latin-1 value or is saved as UTF-16. systemd's
  reader returns an error for the whole file.
- A PATH line in an environment file that follows a comment such as `#OPTS=--kiosk \`. systemd 252
  takes it for part of the comment.
- A .wants entry that's a copy and not a link, as `cp -L` leaves it. systemctl calls that disabled.
- An empty unit file with its ExecStart= in a drop-in. systemctl calls that masked.
- `ExecStart=/usr/bin/nice /gone`, since only env is followed to its command.

These give advice that misleads:
- With a zero-width or no-break space after a path, as pasted from a web page, the report prints it
  unescaped. It seems to say that /bin/bash doesn't exist, and to put a program there, though one is.
- A script with three hard links counts as three, so its repair outranks one that mends two scripts.
- `Requires=old.service` is a "Missing unit" though /etc/init.d/old is there to generate it from.
- So is an alias that links into another unit folder than the one that has its target. systemctl
  accepts that alias.
