// The repairs that a technician can make, and what each would do to the stage. None is ever made
// for real.
import ./elf { Program }
import ./first_line
import ./stage { Content, Entry, File, Stage, content_of, has_busybox_name }

// A library that's added has the name that it's needed by as its `library`. If that has no slash,
// it may go anywhere, and the name is its `path` too.
pub data Repair { action: Action, path: Text, library: Text? = none }

// The smaller jobs come first. The report puts the path between `before` and `after`.
pub table Action    | before: Str                               | after: Str {
  make_executable   | "make "                                   | " executable"
  convert_line_ends | "convert "                                | " to Unix line endings"
  trim_start        | "remove what comes before the #! in "     | ""
  add_split         | "add -S after env in "                    | ""
  drop_argument     | "leave only the shell in the #! line of " | ""
  add_library       | "add the library "                        | ""
  put_program       | "put a working program at "               | ""
  rewrite_line      | "give "                                   | " a #! line that names a working program"
  restore_file      | "restore the file "                       | ""
}

// The other actions change a file in place.
pub fn Action.adds_file(self) -> Bool { self is :add_library | :put_program | :restore_file }

// One change to a file is one repair, whichever of the file's names it was proposed for.
pub fn repair_of(stage: Stage, action: Action, path: Str) -> Repair {
  Repair { action, path: if action.adds_file() { path } else { stage.first_name(path) } }
}

// Returns what `path` would hold after the repair, if it holds `entry` now.
pub fn Repair.apply(self, path: Str, take entry: Entry?) -> Entry? {
  if @action.adds_file() {
    if path == @path {
      // What a restored file holds isn't known, so no start may rest on it.
      if @action == :restore_file {
        return :file(File { is_executable: false, content: :other_data })
      }

      // A program may be wanted as a loader, which libc names as a library too.
      return :file(File {
        is_executable: @action == :put_program,
        content: :program(Program { is_library: true }),
        is_busybox: has_busybox_name(path),
      })
    }

    return if entry is none and @path.starts_with(path + "/") { :folder } else { entry }
  }

  // A change in place shows under each of the file's hard links.
  if entry is some(:file(file)) and (file.first_name else path) == @path {
    return :file(edited(file, @action))
  }

  entry
}

fn edited(file: File, action: Action) -> File {
  match (action, file.content) {
    (:make_executable, _) => File { ..file, is_executable: true }
    (:rewrite_line, _) => File { ..file, content: :rewritten }
    (:convert_line_ends, :script(head)) => File {
      ..file,
      content: content_of(head.replace("\r", "\n")),
    }
    (:trim_start, :script(head)) => File { ..file, content: trimmed(head) }
    (:add_split, :script(head)) => File { ..file, content: with_split(head) }
    (:drop_argument, :script(head)) => File { ..file, content: without_argument(head) }
    else => file
  }
}

fn trimmed(head: [u8]) -> Content {
  content_of(head[first_line.marker_position(head) else panic("a script has a marker")..])
}

fn with_split(head: [u8]) -> Content {
  start = argument_start(head) else return :script(head)
  content_of(concat([head[..start], " -S", head[start..]]))
}

// The line keeps its ending, whichever kind that is.
fn without_argument(head: [u8]) -> Content {
  start = argument_start(head) else return :script(head)
  size = head[start..].find_in(first_line.line_ends) else head.size - start
  content_of(concat([head[..start], head[start + size..]]))
}

// Returns the position of the blank that follows the interpreter's name.
fn argument_start(head: [u8]) -> Int? {
  marker = first_line.marker_position(head) else panic("a script has a marker")
  name_start = head.skip(marker + 2, first_line.blanks)
  name_start + (try head[name_start..].find_in(first_line.blanks))
}
