// The staged folder, as a value in memory. Everything after the scan works on this alone, so no
// path can lead to the technician's own machine.
//
// A path here is absolute, with `/` for the staged folder itself, and has no link, `.` or `..` in
// it.
import ./elf
import ./first_line { Line }
import ./linux_lines { has_line, is_line_of }
import ./repair { Repair }

pub type Entry =
  | folder
  | file(File)
  | link(Text)
  | special  // A pipe, a socket or a device.
  | unseen   // What's here and below can't be known.

pub data File {
  is_executable: Bool,
  content: Content,
  first_name: Text? = none,  // Set if this is a hard link to a file that the scan had already met.
  is_busybox: Bool = false,  // This name of the file, or another, is one of BusyBox's.
}

// A `script` has the file's bytes, up to the end of its `#!` line or else of its head. If that cuts
// the line short, and the whole line ends in a carriage return, the scan adds "\r\n" to them. So
// they aren't always a prefix of the file.
pub type Content =
  | script(List<u8>)
  | program(elf.Program)
  | utf16_script
  | plain_text
  | other_data
  | unreadable
  | rewritten  // A script whose line a repair has pointed at a working program.

// `entries` is the folder as it was found, and `repairs` are supposed to have been made to it.
pub type Stage {
  pub readonly entries: Frozen<Map<Text, Entry>>,
  pub readonly repairs: List<Repair> = [],
  catalog: Frozen<Catalog>,
}
  claim is_catalog_of(@catalog, @entries)

// What a search of the whole stage would find. `hidden` is the first entry that couldn't be read.
data Catalog { paths_by_name: Map<Text, List<Text>>, hidden: Text? }

spec fn is_catalog_of(catalog: Catalog, entries: Map<Text, Entry>) -> Bool {
  opaque

  (every name, paths in catalog.paths_by_name {
    every path in paths { entries.has(path) and name_of(path) == name }
  })
    and (every path, _ in entries {
      catalog.paths_by_name.get(name_of(path)) is some(paths) and paths.has(path)
    })
    and (catalog.hidden is not none)
      == any path, entry in entries { entry is :unseen and not is_filled_at_boot(path) }
}

// BusyBox is often installed as hard links, and its own name may be any one of them.
pub fn Stage.new(take entries: Map<Text, Entry>) -> Stage {
  var busyboxes = Set<Text>()
  for path, entry in entries {
    if entry is :file(file) and has_busybox_name(path) { busyboxes.add(file.first_name else path) }
  }

  for path, edit entry in entries {
    if edit entry is :file(file) { file.is_busybox = busyboxes.has(file.first_name else path) }
  }

  catalog = catalog_of(entries)
  Stage { entries: Frozen.of(entries), catalog: Frozen.of(catalog) }
}

fn catalog_of(entries: Map<Text, Entry>) -> Catalog {
  claim is_catalog_of(result, entries)

  var paths_by_name = Map<Text, List<Text>>(), hidden: Text? = none
  for path, entry in entries {
    invariant every name, paths in paths_by_name {
      every listed in paths { entries.has(listed) and name_of(listed) == name }
    }

    invariant every done, _ in entries {
      _rest.has(done) or paths_by_name.get(name_of(done)) is some(paths) and paths.has(done)
    }

    paths_by_name.get_or_insert(name_of(path), []).push(path)
    if hidden is none and entry is :unseen and not is_filled_at_boot(path) { hidden = path }
  }

  Catalog { paths_by_name, hidden }
}

// Some systems add a suffix, as in busybox.nosuid.
pub fn has_busybox_name(path: Str) -> Bool { name_of(path).starts_with("busybox") }

pub fn Stage.entry(self, path: Str) -> Entry? {
  claim if path == "/" { result == :folder }
  claim if is_filled_at_boot(path) { result == :unseen }

  // No repair adds a script.
  claim if result is some(:file(file)) and file.content is :script(_) { @entries.has(path) }

  // Nor does any add a need for a library.
  claim if result is some(entry) and libraries_in(entry).size > 0 {
    @entries.get(path) is some(stored) and libraries_in(stored) == libraries_in(entry)
  }

  if path == "/" { return :folder }
  if is_filled_at_boot(path) { return :unseen }

  var entry: Entry? = copy @entries.get(path)
  for repair in @repairs { entry = repair.apply(path, entry) }
  entry
}

pub spec fn libraries_in(entry: Entry) -> [Text] {
  if entry is :file(file) and file.content is :program(program) { program.libraries } else { [] }
}

// Returns the one name by which all of a file's hard links are known.
pub fn Stage.first_name(self, path: Str) -> Text {
  if @entries.get(path) is some(:file(file)) { file.first_name else path } else { path }
}

// Returns each path that ends in this name, and that was scanned or has been repaired.
pub fn Stage.paths_named(self, name: Str) -> List<Text> {
  claim every path: Text {
    result.has(path)
      == (name_of(path) == name
        and (@entries.has(path) or any repair in @repairs { repair.path == path }))
  }

  var paths: List<Text> = copy (@catalog.paths_by_name.get(name) else [])
  for repair in @repairs {
    if name_of(repair.path) == name { paths.push(repair.path) }
  }

  paths
}

// Returns something that the scan couldn't look into, other than what's filled at boot.
pub fn Stage.hidden_path(self) -> Text? {
  claim (result is not none)
    == any path, entry in @entries { entry is :unseen and not is_filled_at_boot(path) }

  @catalog.hidden
}

// This is cheap, since the two stages share their entries.
pub fn Stage.after(self, repairs: [Repair]) -> Stage {
  Stage { ..self, repairs: @repairs + repairs }
}

// The same for claims, which can't suppose that a call returns.
pub spec fn with_repairs(stage: Stage, repairs: [Repair]) -> Stage {
  require stage.repairs.size + repairs.size <= 1 << 48

  Stage { ..stage, repairs: stage.repairs + repairs }
}

// How many bytes of a file `content_of` needs. A `#!` may be a whole window late and still be
// found.
pub const head_size = 2 * first_line.kernel_window

// Sorts a file that isn't an ELF program.
pub fn content_of(head: [u8]) -> Content {
  // What's kept of a script has the same line as the file does.
  claim if result is :script(kept) { kept.is_prefix_of(head) and has_line(kept) == has_line(head) }
  claim if result is :script(kept) {
    every line: Line { is_line_of(kept, line) == is_line_of(head, line) }
  }

  // No file with a `#!` near its start is taken for something else.
  claim every at in 0..255 {
    if has_marker_at(head, at) { result is :script(_) }
  }

  // Nor is one that begins with it in UTF-16, and no other file is taken for such a script.
  claim (result is :utf16_script) == (begins_as_utf16(head, 0) or begins_as_utf16(head, 1))

  if first_line.marker_position(head.first_items(first_line.kernel_window)) is some(marker) {
    line_end = marker + head[marker..].find_or_end('\n')
    return :script(head.first_items(line_end + 1))
  }

  if first_line.has_utf16_marker(head) { return :utf16_script }
  if head.has(0) or head.starts_with(elf.magic) { :other_data } else { :plain_text }
}

spec fn has_marker_at(head: [u8], at: Int) -> Bool {
  start = if head.starts_with([0xef, 0xbb, 0xbf]) { 3 } else { 0 }
  start <= at
    and appears_at(head, "#!", at)
    and every index in start..at { head[index] is ' ' | '\t' | '\r' | '\n' }
}

// The first characters are `#!`, after any byte-order mark. `high` is where each has its high byte.
spec fn begins_as_utf16(head: [u8], high: Int) -> Bool {
  start = if utf16_unit(head, high, 0) == 0xfeff { 2 } else { 0 }
  utf16_unit(head, high, start) == 0x23 and utf16_unit(head, high, start + 2) == 0x21
}

spec fn utf16_unit(head: [u8], high: Int, at: Int) -> Int? {
  256 * Int(try head.get(at + high)) + Int(try head.get(at + 1 - high))
}

// The running system mounts other things over these, so what's staged in them doesn't count. Nor
// does it matter if they aren't staged at all.
pub fn is_filled_at_boot(folder: Str) -> Bool { folder is "/dev" | "/proc" | "/run" | "/sys" }

pub fn child_of(folder: Str, name: Str) -> Text {
  if folder == "/" { "/{name}" } else { "{folder}/{name}" }
}

// The root is its own parent, which is what keeps `..` inside the staged folder.
pub fn parent_of(path: Str) -> Str {
  claim result == "/" or result.size < path.size
  claim every folder: Text {
    if path != "/" {
      is_below(path, folder) == (folder == result or is_below(result, folder))
    }
  }

  (folder, name) = path.cut_last('/')
  if folder.is_empty() or name is none { "/" } else { folder }
}

pub spec fn is_below(path: [u8], folder: [u8]) -> Bool {
  path != "/" and (folder == "/" or folder.size > 0 and path.starts_with(folder + "/"))
}

pub fn name_of(path: Str) -> Str {
  claim not result.has('/') and (path == result or path.ends_with("/" + result))

  (whole, name) = path.cut_last('/')
  name else whole
}

expect name_of(each("/usr/bin/env", "env")) == "env"
expect parent_of("/usr/bin") == "/usr"
expect parent_of(each("/usr", "/", "usr")) == "/"

expect content_of("#!/bin/sh\necho\n") == :script("#!/bin/sh\n".bytes)
expect content_of("\n#!/bin/sh") == :script("\n#!/bin/sh".bytes)
expect content_of([0xff, 0xfe, '#', 0, '!', 0, '/', 0]) == :utf16_script
expect content_of([0xfe, 0xff, 0, '#', 0, '!', 0, '/']) == :utf16_script
expect content_of(each("", "echo\n")) == :plain_text
expect content_of([1, 0]) == :other_data
