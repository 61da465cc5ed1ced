# Notes

## Rules that must always hold
1. The survey runs nothing and changes nothing. Every path is resolved inside the staged folder,
   those of units, their links and their commands too. What the technician's own machine has makes
   no difference.
2. What can't be seen is reported as unknown, and isn't guessed. Nothing is ever said to start:
   - if Linux would refuse to start it
   - if a library that its start needs is nowhere in the stage
   - if its shell is given several words, as README.md describes
   - if it's a service whose script, or an environment file that it must have, isn't in the stage
   - on the strength of a setting that systemd throws away for its encoding or its escapes.
3. The all-clear means that at least one script was found, and that none was passed over: no script
   in a place, even behind a link to a folder, and with `--boot` no service that's pulled in. Each
   service's commands will start with its own PATH.
4. A repair is credited with a script only if the script fails now, and starts after that repair
   alone. For a service, all of its commands have to. Each script is counted and credited once,
   however many rc entries lead to it, and whether it's there or missing.
5. Repairs that bring back more scripts come first.
6. Every doomed script is shown once, under its cause, with the chain that led there. A circular
   chain is reported too, and never hangs the survey.

## Other rules
README.md gives the main ones, and the limits.

### Finding scripts
- A script is a file that begins with `#!`, even behind a byte-order mark or white space, or a text
  file with an execute bit, or any file that's named as a PLACE. The `#!` has to be in the first 256
  bytes. A file that begins with `#!` in UTF-16, in either byte order and with or without a mark, is
  a script too. It's doomed, and no repair of it is proposed.
- A link to a script counts as that script, once, under the script's own path. A folder that a link
  leads to is searched as if it had been named too, so a link to `/` takes in the whole system.
- A broken link is listed but isn't counted as a script. Name it as a PLACE to get its chain and its
  repair.
- A PLACE that leads nowhere counts as one script. It's shown with a leading slash, and without
  doubled slashes or `./` steps. Spellings that still differ, by `..`, a final `/` or `/.`, or a
  link on the way, are separate places. An empty PLACE is missing, and isn't the root.
- rc entries, /etc/rc.local among them, count once too if they lead to the same path in a circle of
  links, below a file, or below a folder that's unreadable or filled at boot.
- /dev, /proc, /run and /sys are filled at boot, so they aren't read, and a chain into one is
  unknown, even if the stage has nothing there, or a link. A link into one doesn't withhold the
  all-clear, since nearly every system has some, such as /etc/mtab. It's judged only if it's named
  as a PLACE.

### Starting a script
- Scripts are started as at boot: directly, by root, in the folder `/`. So one with no `#!` line
  fails, although a shell would have run it. Any one execute bit will do, and owners and folders'
  modes don't matter.
- A wrapper is an interpreter that is itself a script. Only its first line is followed, and not an
  `exec` further down.
- The limits are those of Linux 5.1 and later: 256 bytes of first line, five scripts in a row, and
  40 links in a path.
- A carriage return in the interpreter's argument dooms the script, even after `env -S`, and even
  if the interpreter would put up with it, as Perl does.
- A wrapper that's named as a shell isn't one, so it may be given several words. Nor is a link to
  env.

### env
- Any interpreter whose name or link target is `env` is taken to act as GNU's does. The survey
  follows `-S` with quotes, `-i`, `-u`, `-v` and `NAME=VALUE`. Other options or spellings, such as
  `-iS`, make the script unknown. So do escapes, variables, `-u` with a name that's empty or has
  `=`, `-S` with a link to BusyBox, and an `env` that's a script whose own line goes through `env`.
- BusyBox is any file with a name that begins with `busybox`, under all of its hard links. A copy
  under another name isn't recognized.
- If env's command has no `#!` line, or one that's misplaced, empty or too long, the script is
  unknown, since glibc then runs the command with /bin/sh. If it's the command's interpreter that
  Linux can't read, the script is doomed, even though /bin/sh might manage in its place.
- With old Mac line endings, a script's first line may be too long for Linux. That ends env's
  search, though other carriage returns don't.

### Programs and libraries
- A program and its loader have to be for the same processor, width and byte order. If they aren't,
  the program is blamed. A static program suits any processor.
- A library is a whole ELF shared object. An executable isn't one, even if it's
  position-independent, and nor is a file of debugging symbols. A program whose list of libraries is
  damaged isn't a program. The loader's own list counts only if it's named as a library too.
- A library's path is taken as it's written, from `/`, so `$ORIGIN` in it is just a folder's name.
- A library's name that leads into a folder that's filled at boot is unknown, but those folders
  aren't taken to hold any other library. One that's surely missing dooms a script, even if another
  is unknown.
- A program's libraries are checked after its loader, and before it can mind its argument. If every
  copy of a library lacks something, the chain follows one of them.

### Units
- A default.target that's a broken link, or linked to /dev/null, is refused as a missing one is. One
  that's unreadable, or may be in an unreadable folder, is listed.
- An entry of NAME.wants or NAME.requires counts by its name alone, wherever it leads. It isn't a
  Wants=, so a service that it names and that has no entry is doomed.
- In those folders and in NAME.d, names that begin with a dot are left out. A drop-in that's a
  broken link, or linked to /dev/null, is empty, and still hides a later one of its name. Within one
  unit folder, an instance's drop-in hides its template's, and a unit's hides its alias's.
- An alias's target is looked up afresh by its name, and the alias's folders count even if nothing
  pulls it in by that name. A broken link isn't an alias. A link to a file elsewhere keeps its name.
- A service is a "Missing unit" too if its entry is a folder, or its aliases go round in a circle.
  Its chain shows one thing that pulls it in, which is a Wants= only if they all are. Another kind
  of unit with such an entry, or a broken link, is listed as a broken link.
- A template that's pulled in as `a@.service` takes the instance of the unit that pulls it in, or
  else that unit's name.
- A service that's pulled in by a name with a `%` is unknown. Another kind of unit is listed as
  unreadable, if any entry could be the one that's meant.
- If one of the four unit folders can't be read, it's listed, and every service that it could
  change is unknown. A unit or a folder that leads to something filled at boot counts as unreadable.
  So does a unit with a damaged `[Section]` line, but if it isn't UTF-8 either, that's reported.
- The first byte-order mark that begins any line of a unit or a drop-in is skipped. As in systemd, a
  `#` that follows it doesn't begin a comment, so that line has to be UTF-8, and may be continued.
- As in systemd, Unicode's noncharacters, such as U+FFFE, aren't UTF-8. Nor is an environment file
  with a zero byte, even in a comment.

### A service's commands
- A lone `;` separates commands on one line. After `@`, the second word isn't an argument. An escape
  that systemd doesn't know is passed on as it's written. A command with a quote that's never closed
  is unknown.
- A first word such as `bin/start` is doomed, with no repair, since systemd refuses a relative path.
  If no file on `--path` by a command's name has an execute bit, the first file or broken link of
  that name is blamed.
- A command that's just env, with nothing for it to run, starts.
- A `%` or a `$` matters in the first word, in env's words as far as its command, in a script's
  path, and in a folder of PATH that env's search gets to. It doesn't in the value of another
  variable. None is expanded.
- A missing script dooms its service even if the interpreter is unknown. It isn't looked for if
  env's command can't be told, or if the command has a quote that's never closed. If env's command
  is env again, the script is that of the last command.
- A script or an environment file that's there counts, even if it can't be read. A wildcard in a
  script's path is just part of a name.

### A service's environment
- A word of Environment= whose escapes make bytes that aren't UTF-8, as `\xe9` does, sets nothing,
  but the words after it stand.
- An EnvironmentFile= that's unreadable, filled at boot or not UTF-8, or has a `%`, a `$` or a
  wildcard in its path, leaves PATH unknown unless a later one sets it. That's so even if it has no
  PATH line, and matters only if env searches PATH. One that's missing or relative sets no PATH.
- If it has no `-`, then a `%`, a `$`, a wildcard or a link to /dev/null makes its service unknown.
  One that begins with a `%` or a `$` isn't taken for relative.
- In an environment file, unlike a unit, a backslash doesn't continue a line over a Windows ending.

### Repairs
- "A working program" is one that starts and needs nothing else. It can serve as a library, as a
  loader does. For a command that's nowhere on the search path, it's proposed for /usr/bin if that's
  searched, or else for the first folder that could hold it.
- A library that's added suits any processor. If it's named by a path, it goes where that leads, in
  place of any file there. Otherwise it mends no link and no path.
- A restored file has no execute bit, so it's no help as a command. In a circle of links, it
  replaces the first by name. Any repair that puts a file at that path will do as well.
- Every other repair edits a file in place, so it reaches all of the file's hard links, and is
  listed under the first of their names. None is supposed to change a unit, or what an environment
  file says.
- A NEEDS list has nothing spare, but it needn't be the shortest one. BUT STOPS also names a script
  that would become unknown.
- Among repairs that bring back as many scripts, those that stop fewer come first, then those that
  more scripts need along with others, then the smaller jobs. Restoring a file is the largest.

### The report
- A script is grouped under the first obstacle that it meets. On the search path, that's the
  obstacle of the first file by that name, unless a later one ends the search.
- If a folder is missing, the report names the whole path that was wanted below it, as far as any
  `..`.
- `--all` shows the chain of each command of a service that will start, with its script. An
  environment file that's there isn't shown. If node's script is found with `.js` added, the chain
  gives it by that path.
- A backslash, a control character or a byte that isn't UTF-8 is shown as an escape, such as `\r` or
  `\xff`.
