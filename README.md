# willstart

A museum kiosk has no keyboard, so a startup script that fails means a trip with a ladder. willstart
looks at the *stage*, which is the folder that will become the kiosk's Linux system, and predicts
which services and scripts will fail to start. It follows each `#!` line through links, wrapper
scripts and `env`'s search path, all inside the stage. Its report groups the doomed scripts by
cause, and ranks the repairs by how many each would bring back. It runs nothing and changes nothing.

## Checking a boot

Build the program with `stet release -o out/willstart`. Then give it the stage and `--boot`, and it
judges what systemd will start. These commands stage a small kiosk with three faults, and survey it.

```sh
units=kiosk/etc/systemd/system
mkdir -p $units kiosk/opt
cp -L --parents /bin/sh $(ldd /bin/sh | grep -o '/[^ ]*') kiosk
chmod -x kiosk/bin/sh

printf '[Unit]\nWants=network.service sound.service slides.service\n' > $units/default.target
printf '[Service]\nExecStart=/opt/network\n' > $units/network.service
printf '[Service]\nExecStart=/opt/sound\n' > $units/sound.service
printf '[Service]\nExecStart=/opt/slides\n' > $units/slides.service
printf '#!/bin/sh\n' > kiosk/opt/network
printf '#!/bin/sh\r\n' > kiosk/opt/sound
chmod +x kiosk/opt/*

out/willstart kiosk --boot
```
```text
3 scripts: 0 will start, 3 won't.

== Repairs, by how many scripts each brings back alone ==
1  make /bin/sh executable
     brings back network.service
     is one of several repairs for 1 script
1  put a working program at /opt/slides
     brings back slides.service
0  convert /opt/sound to Unix line endings
     is one of several repairs for 1 script

== Missing execute bit (1) ==
network.service
    /etc/systemd/system/network.service line 2 starts /opt/network
    /opt/network begins #!/bin/sh
    FAILS: /bin/sh has no execute bit
    NEEDS: make /bin/sh executable

== Carriage return (1) ==
sound.service
    /etc/systemd/system/sound.service line 2 starts /opt/sound
    /opt/sound begins #!/bin/sh\r
    FAILS: /opt/sound has a carriage return in its first line
    NEEDS: convert /opt/sound to Unix line endings; make /bin/sh executable

== Missing file (1) ==
slides.service
    /etc/systemd/system/slides.service line 2 starts /opt/slides
    FAILS: /opt/slides doesn't exist
    NEEDS: put a working program at /opt/slides
```

The report counts each service as one script. Below each one is the chain that leads to its first
obstacle, and NEEDS lists all the repairs that it takes. A repair brings a script back only if it
clears the last obstacle. So mending the shell isn't credited with sound.service, whose script has a
carriage return too.

| Exit code | Meaning |
|-|-|
| 0 | This is the *all-clear*. Scripts were found, and every one will start. |
| 1 | Some won't start. |
| 2 | There's no report, because the arguments were wrong, the stage couldn't be read, or `--boot` found no default.target. |
| 3 | None is known to fail, but none was found, or there's a broken link, an unreadable file or a script that can't be judged. |

Read the [limits](#limits) before you rely on an all-clear.

### Other ways to run it

    out/willstart STAGE [PLACE...] [--boot] [--path FOLDERS] [--all]

- A `PLACE` is a script or a folder in the stage, such as `/etc/init.d`. Links in it are followed,
  to scripts and to folders. Places are judged as well as the boot, or by themselves if you leave
  out `--boot`. With neither, every script in the stage is judged, even those that nothing starts.
- `--path` gives the search path at boot. The default is systemd's,
  `/usr/local/sbin:/usr/local/bin:/usr/sbin:/usr/bin:/sbin:/bin`.
- `--all` also shows the chains of the scripts that will start.

## What's proved, and what's only tested

The proofs compare the survey with a plain model of Linux, and hold for every stage as it was
scanned. They show these things:

- No path leads out of the stage, by `..` or by a link.
- Every script in a place is judged, and is said to start just when it would in the model.
- A service is said to start only if each of its commands would, and the scripts and environment
  files that are looked for are there. That goes by its settings as they were read.
- A script's prediction always ends, even if its chain is a circle.
- A repair is credited only with scripts that are doomed now and would start after that repair
  alone, and repairs that are credited with more come first.
- The all-clear is given just when scripts were found, all of them start, and nothing is listed as
  broken or unreadable.

The build and the runtime also enforce that the survey runs no program, writes no file and reads
only below the stage.

It's only tested that the model matches Linux, by really starting scripts with the real kernel,
loader, shells and `env`. Reading the disk, finding and reading units, reading `env`'s words, what a
repair would do to the stage, and the report's text are only tested too. No test runs systemd
itself. [The last section](#the-proofs-and-tests-in-detail) has the details.

## Limits

### False all-clears

A script "starts" once its interpreter is loaded, so these faults go unnoticed in any survey:

- The rest of the script isn't read, and an interpreter is taken to know the option that it's given.
  `#!/bin/bash #start` is one word, so it's said to start, although bash quits.
- A library counts as present wherever it is in the stage, even in a folder such as /srv/old/lib
  that the loader won't search. Its symbols and their versions aren't checked, and nor are libraries
  that a program opens as it runs.
- A program may be for another processor than the kiosk's, which the survey doesn't know.
- An executable file that has been filled with zero bytes isn't taken for a script, so a folder's
  survey passes over it.
- The survey knows nothing of `noexec` mounts, `binfmt_misc`, security modules or Linux's limit of
  4,096 bytes on a whole path.

With `--boot`, so do these:

- A service that only a timer or a socket starts isn't judged. Nor are users' own units, or those
  that generators write at boot.
- A service is judged apart from the units that it requires, so it's said to start even if one of
  them is masked. A required target that's missing goes unmentioned, and so do any doomed services
  in its .wants folder.
- Only the settings that are named [below](#services) are read. User=, WorkingDirectory=, Type=,
  BindsTo= and ExecSearchPath= are among those that aren't. So the working folder may be missing, or
  a service that isn't oneshot may have two ExecStart= lines.
- Drop-ins that are shared by a kind or a prefix, as in `service.d`, aren't read.
- Only `env` is followed to its command, so `/usr/bin/nice /gone` is said to start.
- Only some interpreters' scripts are looked for, and no other argument is. The script may be
  missing in `bash start.sh`, `bash -e /gone`, `bash -- /gone`, `zsh /gone` and `nodejs /gone`. One
  that's there isn't read, so `bash /start.sh` may trip over its Windows line endings.
- An entry of a .wants folder counts even if it's a copy and not a link, as `cp -L` leaves it.
  systemctl calls that service disabled.
- An empty unit file isn't taken for a link to /dev/null, so an ExecStart= in its drop-in counts.
  systemctl calls that service masked.
- In an environment file, a PATH line counts even after a comment that ends in a backslash, such as
  `#OPTS=--kiosk \`. systemd 252 takes the line for part of the comment.

### False alarms

- A Rust file that begins `#![no_std]` is a doomed script, which needs a program at `/[no_std]`.
- Conditions aren't read, so a service is judged even if a Condition...= line would skip it.
- With `WorkingDirectory=/opt`, `env ./ok` is doomed although /opt/ok is there, and the repair is to
  put a program at /ok.
- `Requires=old.service` is a "Missing unit" even if /etc/init.d/old is there to generate it from.
  So is an alias that links into another unit folder than the one that has its target, although
  systemctl accepts that alias.
- If a service's PATH has a `%` or a `$` in a folder that env never gets to, the service is still
  unknown when another path on its way has one in its name.

### Advice that misleads or is missing

- A doomed script has no NEEDS if it would still be unknown after its repairs. So for a service with
  a missing script and `ExecStartPost=/run/x`, `restore the file` appears nowhere.
- A repair may "bring back" a service that still requires, and is ordered after, a doomed one.
- A restored environment file is taken to set no PATH. If the missing file would have set one, NEEDS
  also asks for a program in /usr/bin.
- Each hard link to a script counts as a script, and so does each rc entry that's a hard link to one
  file. So the repair for a script with three names outranks one that mends two scripts.
- A missing init script counts once more for each other link to it that you name as a PLACE.
- A zero-width or no-break space after a path, as pasted from a web page, is printed unescaped. The
  report then seems to say that /bin/bash doesn't exist, although it's there.

### Slow cases

A survey of 40,000 scripts usually takes about a second. Two kinds of stage take far longer:

- If their interpreter lacks most of its libraries, 10,000 scripts have taken 11 seconds.
- If the stage holds 100 snapshots of itself, each with its own libraries, 40,000 scripts have taken
  13 seconds and 1.7 GB of memory.

## How it judges

NOTES.md has the finer rules.

### Scripts

A script is followed from its `#!` line to a program. The usual obstacles on the way are a missing
file, a missing execute bit, a carriage return in the line and a chain that goes round in a circle.

Linux passes all that follows the interpreter as one argument, so with `#!/bin/bash -euo pipefail`,
bash quits before the first command. A script is doomed if its interpreter is a program whose last
part, as written, is `sh`, `bash` or `dash`, and its argument begins with `-`, `+` or `#` and has a
space or a tab between words. The shell's own obstacles come first, and so does a carriage return.
The repair, `leave only the shell in the #! line of FILE`, keeps the line's ending. The options can
go in a `set` command below it.

### Shared libraries

Each program in a chain, `env` included, needs the shared libraries that it names, and those that
they name. A library is present if a file or link of that name, anywhere in the stage, leads to a
library for the program's processor. It needs no execute bit. Of several, any one whose own needs
are met will do, and libraries may need each other. A name with a slash is a path.

A missing one dooms the script, and `env`'s search doesn't go on past that program. If something
unreadable could be the library or hold it, the script is unknown. The repair `add the library NAME`
means one that needs nothing else.

### Services

`--boot` begins at default.target, and follows Wants=, Requires= and the entries of NAME.wants and
NAME.requires. It looks for units in /etc/systemd/system, /usr/local/lib/systemd/system,
/usr/lib/systemd/system and /lib/systemd/system, in that order, and heeds templates, aliases, links
to /dev/null and NAME.d/*.conf. /etc/rc.local and the S entries of /etc/rc2.d to /etc/rc5.d count as
places. Those that lead to the same missing path count as one script, under the first of their
names.

Each service counts as one script, listed by its name after any paths. It starts only if all of its
commands do: ExecCondition=, ExecStartPre=, ExecStart= and ExecStartPost=. One that's marked `-` is
skipped, unless it's an ExecStart=. A first word with no slash means the first file of that name
with an execute bit on `--path`. env searches the service's own PATH, from EnvironmentFile=, else
Environment=, else `--path`. In Environment=, a word with an escape that systemd doesn't know, such
as `\ ` or `\$`, sets nothing, and nor does the rest of that setting.

A service needs two kinds of file too:

- **Its script.** A command's first word, or env's command, is an interpreter if its last part is
  `sh`, `bash`, `dash`, `perl`, `node`, or `python` with any digits and dots after it. If its first
  argument, past any `-u`, begins with `/`, `%` or `$`, that's its script, which is checked after
  it. A script needs no execute bit or `#!` line. For node alone, if the path leads nowhere, and
  leads to a file once `.js` is added, that file is its script. No other ending is tried.
- **Its environment files,** which are checked in order, before any command. An EnvironmentFile=
  has to be there unless it's marked `-`, is relative or is /dev/null.

If such a path leads nowhere, the service is doomed, and the repair names where the links lead. If
it leads to anything but a file, or the stage can't settle it, the service is unknown, unless
something else dooms it.

The chain is that of the first doomed file or command, or else the first unknown one, and NEEDS
covers them all. A service is unknown if its answer rests on a `%`, a `$`, or something unreadable
or filled at boot. If it has no ExecStart=, has RootDirectory= or RootImage=, or has settings that
can't be read, it's unknown even if a command or a file is missing. It's a "Missing unit" if its
entry is a broken link, or if it has none and more than a Wants= names it.

systemd refuses a file with bytes that aren't UTF-8, outside a comment. Such a unit or drop-in
counts as unreadable. Such an environment file makes its service unknown, unless something else
dooms it. If the file is marked `-`, only the service's PATH is unknown.

## The proofs and tests in detail

### Proved

The model of Linux is in src/linux_*.stet, and "would" means "does in that model". The model knows
nothing but the stage as it was scanned, and it counts a start that NOTES.md says isn't followed as
no start. All that comes after the scan works on a copy in memory, except that `--boot` then reads
the text of its units and environment files.

With `--boot`, the proofs take a service's commands, PATH and settings as they were read. Reading
them from its unit and drop-ins, and passing them on to be judged, is only tested.

- **Paths.** A path leads to the file that it would with the stage as the root, or fails with the
  same error. Neither `..` nor a link gets out, and nothing that's staged at /dev, /proc, /run or
  /sys is found or followed.
- **Lines.** A `#!` line is accepted just when Linux would find an interpreter in the file's bytes.
  The interpreter is that word, and the argument is the rest of the line as far as Linux reads, give
  or take blanks at its end.
- **Predictions.** A script is said to start just when it would: through links, wrappers, `env` and
  its search path, to a program and any loader that it names, all with execute bits. The loader
  has to be for the program's processor. A start that runs into something unreadable, or filled at
  boot, is unknown. A script that Linux itself would refuse, before any `env` runs, is doomed.
  No start gets past a shell that's given several words, by the rule above, in any script or wrapper
  on the way.
- **Libraries.** No start gets past a program unless its libraries are present, by the rule above,
  and a program that has them isn't stopped for one. The start is unknown if only something unseen
  could supply them. If nothing could, `env` searches no further. The search for them always ends.
- **Causes.** When one call of execve is predicted to fail, its cause stands for the error that
  Linux would give, or for a missing library. Which of the causes for that error is named, and
  what's blamed, is only tested.
- **Chains.** A chain has the links, scripts and programs that the start would pass, in order, and
  no others. It leaves out a loader or libraries that work, and folders of the search path that lack
  the command. What it says of each link and `#!` line is so in the stage. For a circle, or for a
  service's commands and files, only that last sentence is proved.
- **Circles.** Every prediction ends, even in a circle through `env`, and a script that's doomed by
  a circle wouldn't start.
- **Finding scripts.** No file with a `#!` in its first 256 bytes, behind nothing but a UTF-8
  byte-order mark and white space, is taken for anything else. Nor is one that begins with `#!` in
  UTF-16. Every script below a place is judged, once, as is each script that a link there leads to,
  and each place that isn't a folder. A folder that a link there leads to counts as a place too.
  Nothing else is judged. Broken links and unreadable files there are listed.
- **Services.** A service is said to start only if each of its commands would. It's doomed if any
  one of them is. A command that would start is said to, unless env searched a PATH that's unknown
  or has a `%` or a `$`.
- **Given files.** A service is said to start only if its scripts, and the environment files that it
  must have, lead to files in the stage. That covers just the scripts that the rule above looks at,
  with `.js` added for node where it says so. It's never said to start if a script's path has a `%`
  or a `$`. It's doomed if such an environment file leads nowhere, and has no `%`, `$` or wildcard.
- **Units.** The search for units doesn't stop until it has each one that was found to be pulled in.
  Each service among them is judged, once, unless it was found to be masked, or absent and named
  only by Wants=. Finding a unit's file and what it pulls in is only tested.
- **The outcome** is the all-clear just when at least one script is found, every one starts, and
  nothing is listed as broken or unreadable. It's "some won't" just when one is doomed.
- **NEEDS.** Here and below, a service counts as a script. A script would start after the repairs in
  its NEEDS list, and not if any one is left out. If the repair of its reported obstacle is enough,
  that's the list. A doomed script may have no list.
- **Credit.** A repair is credited with a script only if that's predicted to fail now, and to start
  after this repair alone. BUT STOPS names only scripts that start now and wouldn't after it. Each
  prediction notes the paths that it looked at, and neither list misses a script that noted the
  repair's path. Every repair in a NEEDS list is ranked, once, and is credited with each script that
  needs nothing else.
- **Order.** Repairs that are credited with more scripts come first, and no path or service counts
  twice for a repair. Of the rc entries that are found to lead to one path, just one is kept as a
  place. Finding where they lead is only tested.

### Only tested

- That the model matches Linux. test/kernel.py builds random systems, really starts their scripts
  with this machine's kernel and `env`, and then really makes each ranked repair and NEEDS list.
  test/libraries.py does the same with the real loader, and libraries that gcc links.
- How `env` reads its words, which the model takes from the code. test/env.py compares 1,000 random
  lines, and each spelling of `-S`, with the real `env`.
- Whether a start that stops at `env`, at a carriage return in an argument or at a shell's several
  words is called doomed or unknown. test/shell.py runs each kind of line and line ending with a
  real sh and bash.
- Which files are BusyBox, which the model takes from the code.
- What a repair would do to the stage, which the model takes from the code too.
- That a repair changes nothing for the other scripts, and the count of those that it only helps.
- That the search for a script's NEEDS ends, and finds a list where several repairs are needed.
- A circle's chain, and the steps that tell of hard links, the loader and `env`'s attempts.
  test/kernel.py compares each chain in its reports, line by line, with one from test/chains.py.
- Which library is blamed, and the steps that lead to it.
- Reading the disk, even a failing one, and programs' headers and lists of libraries. Telling text
  from other data. That a link to something below an unreadable folder is listed.
- That the spellings of a place that leads nowhere count as one script.
- For `--boot`: finding units, their aliases and drop-ins, reading their commands and PATH, what's
  listed as broken or unreadable, the rc places, and that the search for units ends. test/boot.py
  compares random systems with a plain model of those rules, really starts their commands, and
  really makes each ranked repair. No test runs systemd itself.
- That no service is said to start by a setting that systemd throws away for its encoding or its
  escapes, and which byte-order mark is skipped. The tests draw cases from tables of bytes and
  escapes, which follow systemd 252.
- Whether env's search gets as far as a folder with a `%` or a `$`, which the model takes from the
  code. Whether a command that wouldn't start is doomed or unknown, which command is shown, and that
  its chain is whole. The unit files and line numbers in a chain, and a "Missing unit" chain.
- That a missing script makes its service doomed and not just unknown, and that an environment file
  that's marked `-`, relative or /dev/null is skipped. The heading, the chain and the repair for
  either kind of file. test/boot.py has a real shell open the scripts.
- The report's text, that it shows each doomed script once, and the exit codes. test/readme.py runs
  the example above.
- Size: test/large.py surveys 40,000 scripts, and boots of 20,000 services or 40,000 rc entries.
  Each takes about a second.
