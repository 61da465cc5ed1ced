// Builds small stages for the other tests.
import ./elf { Program }
import ./stage { Entry, File, Stage, content_of, parent_of }

// The folders above each entry are added too.
pub fn stage_of(entries: [(Str, Entry)]) -> Stage {
  var staged = Map<Text, Entry>()
  for (path, entry) in entries {
    staged[path] = entry
    var folder = parent_of(path)
    while folder != "/" {
      staged[folder] = :folder
      folder = parent_of(folder)
    }
  }

  Stage(staged)
}

pub fn add_entry(edit staged: Stage, path: Str, entry: Entry) {
  staged.entries.edit_value(entries => entries[path] = entry)
}

pub fn program(loader: Str? = none) -> Entry {
  :file(File { is_executable: true, content: :program(Program { loader }) })
}

pub fn script(text: Str) -> Entry {
  :file(File { is_executable: true, content: content_of(text) })
}

pub fn link(target: Str) -> Entry { :link(target) }

pub fn without_execute_bit(entry: Entry) -> Entry {
  :file(file) = entry else panic("only a file has an execute bit")
  :file(File { ..file, is_executable: false })
}

// The bytes of a program with one segment, which names the loader if there is one.
pub fn elf_bytes(
  loader: Str? = none,
  is_wide: Bool = true,
  is_big: Bool = false,
  processor: Int = 62,
) -> List<u8> {
  (word, header_size, entry_size) = if is_wide { (8, 64, 56) } else { (4, 52, 32) }
  body = concat([loader else "code", [0]])
  var bytes = concat(["\u{7f}ELF", [u8(word / 4), if is_big { 2 } else { 1 }, 1], [0; 9]])
  file_header = [(2, 2), (processor, 2), (1, 4), (0, word), (header_size, word), (0, word), (0, 4)]
  counts = [(header_size, 2), (entry_size, 2), (1, 2), (0, 6)]
  segment = [
    (if loader is none { 1 } else { 3 }, 4),
    (0, word - 4),
    (header_size + entry_size, word),
  ]
  sizes = [(0, word), (0, word), (body.size, word), (body.size, word), (0, 8 - word), (0, word)]
  for (value, size) in file_header[..] + counts + segment + sizes {
    little = List.filled_by(size, index => u8.wrap(value >> (8 * index)))
    bytes.extend(if is_big { little.reversed() } else { little })
  }

  bytes + body
}
