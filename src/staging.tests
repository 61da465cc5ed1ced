// Builds small stages for the other tests.
import ./stage { Entry, File, Stage, content_of, parent_of }

// The folders above each entry are added too.
pub fn stage_of(entries: [(Str, Entry)]) -> Stage {
  var staged = Stage {}
  for (path, entry) in entries {
    staged.entries[path] = entry
    var folder = parent_of(path)
    while folder != "/" {
      staged.entries[folder] = :folder
      folder = parent_of(folder)
    }
  }

  staged
}

pub fn program() -> Entry { :file(File { is_executable: true, content: :program }) }

pub fn script(text: Str) -> Entry {
  :file(File { is_executable: true, content: content_of(text) })
}

pub fn link(target: Str) -> Entry { :link(target) }

pub fn without_execute_bit(entry: Entry) -> Entry {
  :file(file) = entry else panic("only a file has an execute bit")
  :file(File { ..file, is_executable: false })
}
