// What a prediction is made of: the steps that a start would take, and what would stop it.
import ./first_line { Line }
import ./linux_lines { is_line_of }
import ./linux_paths { Error, entry_at }
import ./lookup { End, Link }
import ./stage { Stage, is_filled_at_boot }
import ./unit_file { Origin }

// `visited` has every link, file, missing path and library's name that the outcome depended on,
// shown or not. `lookup.visit` notes the paths.
pub data Chain { steps: List<Step> = [], visited: List<Text> = [] }

pub fn Chain.then(take self, take later: Chain) -> Chain {
  @steps.append(take later.steps)
  @visited.append(take later.visited)
  self
}

pub type Step =
  | link(Link)
  | hard_link(path: Text, first_name: Text)
  | script(Text, Line)
  | program(Text)
  | loader(Text)
  | library(needed_by: Text, name: Text)
  | search(name: Text, search_path: Text)
  | attempt(Text)
  | passed_over(Obstacle)
  | command(Origin, word: Text)
  | given(word: Text, script: Text)
  | environment_file(Origin, path: Text)
  | pull(file: Text, line: Int?, name: Text)  // An entry of a unit's folder has no line.

pub type Stop = doomed(Obstacle) | unknown(Doubt)

// `subject` is the path or the name that the cause's `problem` is said of.
// `vacancy` is where a new program or library would clear the obstacle, if what's wanted isn't
// there. `is_overlong` marks a carriage return that made the line too long for Linux to follow at
// all. `is_given` marks the lack of a file that a service is given, which needn't be a program.
pub data Obstacle {
  cause: Cause,
  subject: Text,
  vacancy: Text? = none,
  is_overlong: Bool = false,
  is_given: Bool = false,
}

pub table Cause      | heading: Str                | problem: Str {
  no_execute_bit     | "Missing execute bit"       | "has no execute bit"
  carriage_return    | "Carriage return"           | "has a carriage return in its first line"
  missing            | "Missing file"              | "doesn't exist"
  broken_link        | "Broken link"               | "doesn't exist"
  not_folder         | "File in place of a folder" | "isn't a folder"
  not_file           | "Not a file"                | "isn't a regular file"
  name_too_long      | "Name too long"             | "leads to a name of over 255 bytes"
  circular_links     | "Circular links"            | "leads back to itself"
  too_many_links     | "Too many links"            | "takes more than 40 links to reach"
  circular_scripts   | "Circular wrappers"         | "is needed to start itself"
  too_many_scripts   | "Too many wrappers"         | "leads to a sixth script in a row, and Linux allows five"
  misplaced_line     | "Something before the #!"   | "has a byte-order mark or white space before its #!"
  utf16              | "Saved as UTF-16"           | "is saved as UTF-16, in which Linux sees no #!"
  no_line            | "No #! line"                | "is text with no #! line"
  blank_line         | "Empty #! line"             | "names nothing after its #!"
  long_line          | "#! line too long"          | "names an interpreter that runs past the 256 bytes Linux reads"
  not_program        | "Not a program"             | "is neither a script nor a whole ELF program"
  missing_loader     | "Missing loader"            | "doesn't exist"
  bad_loader         | "Damaged loader"            | "isn't a program, so it can't be a loader"
  wrong_processor    | "Wrong processor"           | "is for another kind of processor than its loader"
  missing_library    | "Missing library"           | "isn't staged as a library for this processor"
  not_on_search_path | "Not on the search path"    | "is in no folder of the search path"
  joined_words       | "Several words for env"     | "gives env several words, which Linux passes as one"
  shell_words        | "Several words for a shell" | "gives its shell several words, which Linux passes as one"
  no_command         | "No command for env"        | "gives env no command, so env starts the script again"
  unclosed_quote     | "Unclosed quote"            | "gives env a quote that's never closed"
  relative_command   | "Relative command"          | "is a relative path, which systemd refuses"
  missing_unit       | "Missing unit"              | "has no unit file"
}

pub data Doubt { reason: Reason, subject: Text }

pub table Reason | problem: Str {
  filled_at_boot | "is filled at boot"
  unreadable     | "couldn't be read"
  not_file       | "isn't a regular file"
  env_syntax     | "gives env an option, an escape or a variable that the survey doesn't follow"
  small_env      | "needs env -S, which BusyBox may not have"
  wrapped_env    | "is a script in place of env, and is itself started through env"
  shell_fallback | "has no usable #! line, and only some C libraries let env pass it to /bin/sh"
  unit_syntax    | "has a quote or a bracket that's never closed"
  not_utf8       | "isn't UTF-8"
  placeholder    | "has a % or a $, which the survey doesn't expand"
  wildcard       | "has a wildcard, which the survey doesn't expand"
  no_start       | "has no ExecStart="
  own_root       | "has RootDirectory= or RootImage=, which the survey doesn't follow"
}

pub fn doomed(cause: Cause, subject: Str, vacancy: Str? = none) -> Stop {
  :doomed(Obstacle { cause, subject, vacancy })
}

// A circle is blamed on its first script by name, so that all who enter it share one repair.
pub fn circle_of(scripts: [Text]) -> Stop {
  doomed(:circular_scripts, scripts.min() else panic("a circle has a script"))
}

pub fn unknown(reason: Reason, subject: Str) -> Stop { :unknown(Doubt { reason, subject }) }

// What stops a start if the lookup of `name` ends anywhere but at a file.
pub fn stop_at(name: Str, end: End) -> Stop {
  match end {
    :found(path, _) => doomed(:not_file, path)
    :missing(gap) =>
      doomed(if gap.is_link_target { :broken_link } else { :missing }, gap.wanted, end.vacancy())
    :not_folder(path) => doomed(:not_folder, path)
    :circular(circle) => doomed(:circular_links, circle.link, end.vacancy())
    :too_many_links(_) => doomed(:too_many_links, name)
    :name_too_long => doomed(:name_too_long, name)
    :unseen(path) => :unknown(doubt_at(path))
  }
}

// Why what's at this path can't be seen.
pub fn doubt_at(path: Str) -> Doubt {
  Doubt {
    reason: if is_filled_at_boot(path) { :filled_at_boot } else { :unreadable },
    subject: path,
  }
}

// The rest is for claims.

// The links, scripts and programs that the steps name.
pub spec fn trail_of(steps: [Step]) -> [[u8]] {
  steps.flat_map(step => match step {
    :link(link) => [link.path.bytes]
    :script(path, _) | :program(path) => [path.bytes]
    else => []
  })
}

// What the steps say of links, scripts and programs is so in the stage.
pub spec fn are_true(stage: Stage, steps: [Step]) -> Bool {
  every step in steps { is_true(stage, step) }
}

spec fn is_true(stage: Stage, step: Step) -> Bool {
  match step {
    :link(link) => entry_at(stage, link.path) == :link(link.target)
    :hard_link(path, first_name) =>
      entry_at(stage, path) is some(:file(file)) and file.first_name == first_name
    :script(path, line) => entry_at(stage, path) is some(:file(file))
      and file.content is :script(head)
      and is_line_of(head, line)
    :program(path) => entry_at(stage, path) is some(:file(file)) and file.content is :program(_)
    else => true
  }
}

// The survey stops at such a circle as soon as it closes, where Linux goes round until it gives up.
pub spec fn is_circle(stop: Stop) -> Bool {
  stop is :doomed(obstacle) and obstacle.cause is :circular_links | :circular_scripts
}

// The error that execve gives for what stops it, or none if only env or an interpreter would mind.
pub spec fn error_for(stop: Stop) -> Error? {
  :doomed(obstacle) = stop else return :unseen
  if obstacle.is_overlong { return :bad_format }
  match obstacle.cause {
    :missing | :broken_link | :missing_loader | :carriage_return => :no_entry
    :not_folder => :not_folder
    :no_execute_bit | :not_file => :denied
    :name_too_long => :name_too_long
    :circular_links | :too_many_links | :circular_scripts | :too_many_scripts => :too_many_links
    :misplaced_line | :utf16 | :no_line | :blank_line | :long_line | :not_program => :bad_format
    :bad_loader | :wrong_processor => :bad_loader
    :missing_library => :no_library
    :not_on_search_path | :joined_words | :shell_words | :no_command | :unclosed_quote => none
    :relative_command | :missing_unit => none
  }
}
