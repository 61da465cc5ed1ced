// Reads just enough of an ELF file to tell whether it's a whole program, and which loader and
// libraries it needs.
import cursor { ByteOrder }
import system

pub const magic: [u8] = [0x7f, 'E', 'L', 'F']

// These limits are Linux's.
const max_table_bytes = 65_536
const max_path_bytes = 4096

// A static program has no loader. One that a repair supposes has no machine, and suits any.
pub data Program {
  loader: Text? = none,
  machine: Machine? = none,
  libraries: List<Text> = [],
  is_library: Bool = false,  // A loader would accept this file as one.
}

pub fn Program.suits(self, machine: Machine?) -> Bool {
  machine is none or @machine is none or @machine == machine
}

pub data Machine { word_size: Int, order: ByteOrder, processor: Int }

// The positions of the fields that matter, in the file's header and then in a segment's.
table Class | word_size: Int | table_at: Int | entry_size_at: Int | entry_size: Int | offset_at: Int
    | length_at: Int {
  narrow | 4 | 28 | 42 | 32 | 4 | 16
  wide   | 8 | 32 | 54 | 56 | 8 | 32
}

const header_size = 64  // A narrow header is shorter, but a segment's header has to follow it.
const executable_file = 2
const shared_file = 3
const loaded_segment = 1
const dynamic_segment = 2
const loader_segment = 3

const last_tag = 0
const library_tag = 1
const names_tag = 5
const flags_tag = 0x6fff_fffb
const executable_flag = 0x800_0000
const tags_per_read = 256

// A part of the file. It has no `address` if that's too large for a program's.
data Segment { offset: Size, length: Size, address: Size? }

// What the dynamic segment says. Each library's name is at an offset from `names_address`.
data Tags { libraries: List<Size> = [], names_address: Size? = none, is_executable: Bool = false }

// `read_exact` takes an offset and a size that lie inside the file. Returns none for anything but a
// whole program.
pub fn read_program<E>(file_size: Int, read_exact: fn(Int, Int) -> List<u8>? fails E) -> Program? {
  if file_size < header_size { return none }
  header = try read_exact(0, header_size)
  if not header.starts_with(magic) { return none }

  class: Class = match try header.get(4) {
    1 => :narrow
    2 => :wide
    else => return none
  }

  order: ByteOrder = match try header.get(5) {
    1 => :little
    2 => :big
    else => return none
  }

  kind = try number(header, 16, 2, order)
  if kind != executable_file and kind != shared_file { return none }
  if number(header, class.entry_size_at, 2, order) != class.entry_size { return none }

  table_offset = try number(header, class.table_at, class.word_size, order)
  table_size = class.entry_size * try number(header, class.entry_size_at + 2, 2, order)
  if not 0 < table_size <= max_table_bytes or table_offset > file_size - table_size { return none }

  processor = try number(header, 18, 2, order)
  var program = Program { machine: Machine { word_size: class.word_size, order, processor } }
  var loaded = List<Segment>(), dynamic: Segment? = none
  segments = try read_exact(table_offset, table_size)
  for segment in segments.chunks(class.entry_size) {
    segment_kind = try number(segment, 0, 4, order)
    if not [loaded_segment, dynamic_segment, loader_segment].has(segment_kind) { continue }

    // A copy that was cut short crashes as soon as it touches what's gone.
    offset = try number(segment, class.offset_at, class.word_size, order)
    length = try number(segment, class.length_at, class.word_size, order)
    if length > 0 and offset > file_size - length { return none }

    address = number(segment, class.offset_at + class.word_size, class.word_size, order)
    if segment_kind == loaded_segment { loaded.push(Segment { offset, length, address }) }
    if segment_kind == dynamic_segment { dynamic = Segment { offset, length, address } }
    if segment_kind == loader_segment and program.loader is none {
      if not 2 <= length <= max_path_bytes { return none }
      name = try read_exact(offset, length)
      if name.last() != 0 { return none }
      program.loader = system.decode_file_name(name[..name.find_or_end(0)])
    }
  }

  program.is_library = kind == shared_file
  if dynamic is some(segment) {
    tags = try read_tags(segment, class.word_size, order, read_exact)
    for offset in tags.libraries {
      program.libraries.push(try read_name(loaded, (try tags.names_address) + offset, read_exact))
    }

    // Most programs are shared files too, as are the debugging symbols that are split off a
    // library.
    if tags.is_executable or segment.length == 0 { program.is_library = false }
  }

  program
}

fn read_tags<E>(
  segment: Segment,
  word_size: Int,
  order: ByteOrder,
  read_exact: fn(Int, Int) -> List<u8>? fails E,
) -> Tags? {
  var tags = Tags {}
  tag_size = 2 * word_size
  block_size = tags_per_read * tag_size
  for done in 0..segment.length by block_size {
    block = try read_exact(segment.offset + done, min(block_size, segment.length - done))
    for entry in block.chunks(tag_size) {
      tag = number(entry, 0, word_size, order)
      value = number(entry, word_size, word_size, order)
      if tag == last_tag { return tags }
      if tag == library_tag { tags.libraries.push(try value) }
      if tag == names_tag { tags.names_address = value }
      if tag == flags_tag { tags.is_executable = ((try value) & executable_flag) != 0 }
    }
  }

  tags
}

// Returns the name that would be at this address once the file is loaded.
fn read_name<E>(
  loaded: [Segment],
  address: Int,
  read_exact: fn(Int, Int) -> List<u8>? fails E,
) -> Text? {
  for segment in loaded {
    skipped = address - (segment.address else continue)
    if not 0 <= skipped < segment.length { continue }

    bytes = try read_exact(segment.offset + skipped, min(max_path_bytes, segment.length - skipped))
    size = try bytes.find(0)
    return if size == 0 { none } else { system.decode_file_name(bytes[..size]) }
  }

  none
}

// Returns none if the number is too large to be a position in any file.
fn number(bytes: [u8], at: Int, size: Int, order: ByteOrder) -> Size? {
  field = try bytes.slice(at, at + size)
  var value: Size = 0
  for index in 0..field.size {
    byte = field[if order == :big { index } else { field.size - 1 - index }]
    value = try Size.of(i128(value) * 256 + i128(byte))
  }

  value
}
