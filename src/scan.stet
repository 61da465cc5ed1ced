// Reads the staged folder into memory. It follows no link, and opens only regular files.
import file_trees { WalkEntry }
import io
import system
import ./elf
import ./first_line { line_ends }
import ./stage { Content, Entry, File, Stage }

// The first path of each file that has hard links, by its device and inode.
type FirstNames = Map<(Int, Int), Text>

// Fails only if the folder itself can't be listed. What can't be read below it is marked in the
// result.
pub fn read_stage(folder: Path) -> Stage {
  var entries = Map<Text, Entry>(), first_names = FirstNames()
  file_trees.walk_in(io.Folder.open_to_read(folder), found => {
    if found.event is :leaving(..) { return :enter }

    path = "/" + system.decode_file_name(found.relative_path)
    entry = read_entry(found, path, edit first_names) catch _ { :unseen }
    entries[path] = entry
    if entry is :folder { :enter } else { :skip }
  })

  Stage(entries)
}

// Reads a whole file, by its own path in the stage. Like the scan, this follows no link.
pub fn read_text(folder: Path, path: Str) -> Text? {
  bytes = io.Folder.open_to_read(folder).read(path.trim_prefix("/")) catch _ { return none }
  system.decode_file_name(bytes)
}

fn read_entry(found: WalkEntry, path: Str, edit first_names: FirstNames) -> Entry {
  :found(kind) = found.event else return :unseen
  match kind {
    :folder => if stage.is_filled_at_boot(path) { :unseen } else { :folder }
    :link => :link(system.decode_file_name(file_trees.link_target_of(found)))
    :file => {
      metadata = file_trees.metadata_of(found) else return :unseen
      content = read_content(found) catch _ { :unreadable }

      identity = (metadata.device, metadata.inode)
      first_name: Text? = copy first_names.get(identity)
      if first_name is none and metadata.links > 1 { first_names[identity] = path }

      // Root may execute a file that anyone may.
      :file(File { is_executable: (metadata.mode & 0o111) != 0, content, first_name })
    }
    :pipe | :socket | :char_device | :block_device => :special
    :unknown => :unseen
  }
}

fn read_content(found: WalkEntry) -> Content {
  file = file_trees.open_entry(found) else return :unreadable
  var head = [u8(0); stage.head_size]
  size = file.read_at(0, edit head)
  if head.starts_with(elf.magic) {
    found_program = elf.read_program(file.size(), (at, count) => file.read_exact(at, count))
    if found_program is some(program) { return :program(program) }
  }

  content = stage.content_of(head[..size])

  // Linux never reads as far as a long line's ending, but will once a repair has shortened the
  // line. So a carriage return there is kept.
  if content is :script(kept)
      and kept.find_in(line_ends) is none
      and next_line_end(file, size) == '\r' {
    return :script(concat([kept, "\r\n"]))
  }

  content
}

fn next_line_end(file: io.File, from: Int) -> u8? {
  var chunk = [u8(0); 4096], at = from
  loop {
    size = file.read_at(at, edit chunk)
    if chunk[..size].find_in(line_ends) is some(end) { return chunk[end] }
    if size < chunk.size { return none }
    at += size
  }
}
