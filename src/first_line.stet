// Reads a script's `#!` line the way that Linux 5.1 and later do.
import system
import ./linux_lines

// How many bytes of a file the kernel looks at.
pub const kernel_window = 256

pub const blanks = ascii_set(" \t")
pub const line_ends = ascii_set("\r\n")
const white_space = ascii_set(" \t\r\n")
const byte_order_mark: [u8] = [0xef, 0xbb, 0xbf]

// Everything after the interpreter's name is one argument, whatever spaces it holds.
pub data Line { interpreter: Text, argument: Text? = none }

pub type Flaw =
  | misplaced  // The file doesn't begin with `#!`.
  | blank      // No name follows the `#!`.
  | too_long   // The name runs past the kernel's window.

// Returns where the `#!` is, if nothing but a byte-order mark and white space comes before it.
pub fn marker_position(head: [u8]) -> Size? {
  at = head.skip(if head.starts_with(byte_order_mark) { 3 } else { 0 }, white_space)
  if head[at..].starts_with("#!") { at } else { none }
}

// Some Windows tools save text this way, in either byte order, with or without a byte-order mark.
pub fn has_utf16_marker(head: [u8]) -> Bool {
  (head.strip_prefix([0xff, 0xfe]) else head).starts_with(['#', 0, '!', 0])
    or (head.strip_prefix([0xfe, 0xff]) else head).starts_with([0, '#', 0, '!'])
}

// `head` is the start of a file: all of it, its whole first line, or at least the kernel's window.
pub fn parse(head: [u8]) -> Line {
  claim succeeds == linux_lines.has_line(head)
  claim if succeeds { linux_lines.is_line_of(head, result) }
  claim never panics
  claim terminates

  window = head.first_items(kernel_window).strip_prefix("#!") else fail Flaw.misplaced
  words = line_in(window)
  name_start = words.skip(0, blanks)
  if name_start == words.size { fail Flaw.blank }

  rest = words[name_start..]
  name_end = rest.find_in(blanks) else return Line { interpreter: system.decode_file_name(rest) }
  Line {
    interpreter: system.decode_file_name(rest[..name_end]),
    argument: system.decode_file_name(rest[rest.skip(name_end, blanks)..]),
  }
}

// Returns the part of the window, after its `#!`, that the kernel takes for the line.
fn line_in(window: [u8]) -> [u8] {
  if window.find_where(byte => byte is '\n' | 0) is some(end) {
    // The kernel drops blanks before a line feed, but not before a zero byte or the file's end.
    return if window[end] == '\n' { without_trailing_blanks(window[..end]) } else { window[..end] }
  }

  if window.size < kernel_window - 2 { return window }

  // An argument may be cut short, but a name may not.
  name = window[window.skip(0, blanks)..]
  if not name.is_empty() and name.find_in(blanks) is none { fail Flaw.too_long }
  without_trailing_blanks(window[..window.size - 1])
}

fn without_trailing_blanks(bytes: [u8]) -> [u8] {
  last = bytes.find_last_where(byte => not blanks.has(byte)) else return bytes[..0]
  bytes[..last + 1]
}
