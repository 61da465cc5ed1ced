// Builds small stages for the other tests.
import ./command { Command }
import ./elf { Program }
import ./stage { Entry, File, Stage, content_of, parent_of }
import ./unit_file { Origin }

// The first of the unit folders, and the one that packages use.
pub const etc = "/etc/systemd/system"
pub const usr = "/usr/lib/systemd/system"

// The folders above each entry are added too.
pub fn stage_of(entries: [(Str, Entry)]) -> Stage {
  var staged = Map<Text, Entry>()
  for (path, entry) in entries {
    staged[path] = entry
    var folder = parent_of(path)
    while folder != "/" {
      staged[folder] = :folder
      folder = parent_of(folder)
    }
  }

  Stage(staged)
}

pub fn add_entry(edit staged: Stage, path: Str, entry: Entry) {
  var entries: Map<Text, Entry> = copy staged.entries
  entries[path] = entry
  staged = Stage(entries)
}

// A stage with text files. Any other file in it can't be read.
pub data Config { texts: List<(Text, Text)> = [], entries: List<(Text, Entry)> = [] }

pub fn Config.stage(self) -> Stage {
  files = @texts.map(((path, text)) => (path[..], without_execute_bit(script(text))))
  stage_of(files + @entries.map(((path, entry)) => (path[..], entry)))
}

pub fn Config.read(self, path: Str) -> Text? { @texts.last_where(((file, _)) => file == path)?.1 }

pub const origin = Origin { file: "/unit", line: 2 }

pub fn command_of(line: Text) -> Command {
  words: List<Text> = line.split(' ').map(word => copy word)
  Command { origin, word: words[0], arguments: words[1..] }
}

pub fn program(loader: Str? = none) -> Entry {
  :file(File { is_executable: true, content: :program(Program { loader }) })
}

pub fn program_needing(libraries: [Text]) -> Entry {
  :file(File { is_executable: true, content: :program(Program { libraries }) })
}

pub fn library(libraries: [Text] = []) -> Entry {
  :file(File { is_executable: false, content: :program(Program { libraries, is_library: true }) })
}

pub fn script(text: Str) -> Entry {
  :file(File { is_executable: true, content: content_of(text) })
}

pub fn unreadable() -> Entry { :file(File { is_executable: true, content: :unreadable }) }

pub fn link(target: Str) -> Entry { :link(target) }

pub fn without_execute_bit(entry: Entry) -> Entry {
  :file(file) = entry else panic("only a file has an execute bit")
  :file(File { ..file, is_executable: false })
}

// An executable has a fixed address, and a movable one is a shared file that's flagged as a
// program.
pub type Kind = executable | movable | library

const load_address = 0x4000

// The bytes of an ELF file. Its first segment names the loader if there is one. Unless it's an
// executable that names no library, a loaded segment and a dynamic one follow.
pub fn elf_bytes(
  loader: Str? = none,
  is_wide: Bool = true,
  is_big: Bool = false,
  processor: Int = 62,
  libraries: [Str] = [],
  kind: Kind = :executable,
) -> List<u8> {
  (word, header_size, entry_size) = if is_wide { (8, 64, 56) } else { (4, 52, 32) }
  is_dynamic = kind != :executable or not libraries.is_empty()
  count = if is_dynamic { 3 } else { 1 }
  start = header_size + count * entry_size
  var body = concat([loader else "code", [0]])
  var segments: List<(Int, Int, Int)> = [(if loader is none { 1 } else { 3 }, start, body.size)]
  if is_dynamic {
    names_at = start + body.size
    var tags: List<(Int, Int)> = [], names: List<u8> = [0]
    for name in libraries {
      tags.push((1, names.size))
      names.extend(concat([name, [0]]))
    }

    if kind == :movable { tags.push((0x6fff_fffb, 0x800_0001)) }
    tags += [(5, load_address + names_at), (10, names.size), (0, 0)]
    dynamic = packed(tags.flat_map(((tag, value)) => [(tag, word), (value, word)]), is_big)
    segments.push((1, names_at, names.size + dynamic.size))
    segments.push((2, names_at + names.size, dynamic.size))
    body += names + dynamic
  }

  var fields: List<(Int, Int)> = [(if kind == :executable { 2 } else { 3 }, 2), (processor, 2)]
  fields += [(1, 4), (0, word), (header_size, word), (0, word), (0, 4)]
  fields += [(header_size, 2), (entry_size, 2), (count, 2), (0, 6)]
  for (segment_kind, at, size) in segments {
    fields += [(segment_kind, 4), (0, word - 4), (at, word), (load_address + at, word)]
    fields += [(0, word), (size, word), (size, word), (0, 8 - word), (0, word)]
  }

  identity = concat(["\u{7f}ELF", [u8(word / 4), if is_big { 2 } else { 1 }, 1], [0; 9]])
  identity + packed(fields, is_big) + body
}

// Each field is a value and its size in bytes.
fn packed(fields: [(Int, Int)], is_big: Bool) -> List<u8> {
  fields.flat_map(((value, size)) => {
    little = List.filled_by(size, index => u8.wrap(value >> (8 * index)))
    if is_big { little.reversed() } else { little }
  })
}
