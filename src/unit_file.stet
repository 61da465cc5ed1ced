// Reads the text of a unit file or a drop-in the way that systemd does.
import system
import ./chain { Doubt }
import ./encoding

const white_space = ascii_set(" \t\r\n")

// A continued line has the number of its first part.
pub data Origin { file: Text, line: Int }

pub data Setting { origin: Origin, section: Text, key: Text, value: Text }

// systemd refuses the file if it isn't UTF-8 outside comments, or if a section's header is damaged.
// If both are so, the `refusal` is for its encoding.
pub data UnitFile { settings: List<Setting> = [], refusal: Doubt? = none }

pub fn parse(file: Str, text: Str) -> UnitFile {
  var parsed = UnitFile {}, section = ""
  for (number, joined) in joined_lines(text) {
    line = joined.trim()
    if not encoding.is_valid(line) { parsed.refusal = Doubt { reason: :not_utf8, subject: file } }
    if line.strip_prefix("[") is some(header) {
      section = header.trim_suffix("]")
      if not header.ends_with("]") and parsed.refusal is none {
        parsed.refusal = Doubt { reason: :unit_syntax, subject: file }
      }

      continue
    }

    (key, some(value)) = line.cut('=') else continue
    origin = Origin { file, line: number }
    parsed.settings.push(Setting { origin, section, key: key.trim(), value: value.trim() })
  }

  parsed
}

// Leaves out comments, even in the middle of a continued line, and the first byte-order mark that
// begins a line. systemd looks for a comment first, so a # that follows the mark doesn't begin one.
fn joined_lines(text: Str) -> List<(Int, Text)> {
  var lines = List<(Int, Text)>(), is_continued = false, has_seen_mark = false
  unix_text = text.replace("\r\n", "\n").replace("\r", "\n")
  for index, written in unix_text.split('\n').list() {
    if written.trim_start().get(0) is some('#' | ';') { continue }

    line = if has_seen_mark { written } else { written.trim_prefix("\u{feff}") }
    if line.size < written.size { has_seen_mark = true }
    if not is_continued { lines.push((index + 1, "")) }

    is_continued = ends_in_escape(line)
    lines[lines.size - 1].1.add(if is_continued { "{line.trim_suffix(`\`)} " } else { line })
  }

  lines
}

// Two backslashes stand for one, and don't continue the line.
fn ends_in_escape(line: [u8]) -> Bool {
  last_other = line.find_last_where(byte => byte != '\\') else -1
  (line.size - 1 - last_other) % 2 == 1
}

// `is_plain` means that the word was written with no quote or escape. An escape that systemd
// doesn't know stays in `text` as it's written, which is what a command gets.
pub data Word { text: Text, is_plain: Bool, has_unknown_escape: Bool = false }

// If a quote is never closed, `words` has those that came before it.
pub data Words { words: List<Word> = [], has_open_quote: Bool = false }

// Splits the value of a command or of Environment=, and removes its quotes and escapes.
pub fn split(value: Str) -> Words {
  bytes = system.raw_name_bytes(value)
  var words = List<Word>(), at = bytes.skip(0, white_space)
  while at < bytes.size {
    (word, size) = first_word(bytes[at..]) else return Words { words, has_open_quote: true }
    words.push(word)
    at = bytes.skip(at + size, white_space)
  }

  Words { words }
}

// Returns the word, and how many bytes it was written in.
fn first_word(bytes: [u8]) -> (Word, Size)? {
  var word = List<u8>(), quote: u8? = none, at = 0, has_unknown_escape = false
  while bytes.get(at) is some(byte) and not (quote is none and white_space.has(byte)) {
    at += 1
    if byte == '\\' {
      known = escape(bytes[at..])
      if known is none { has_unknown_escape = true }
      (meaning, size) = known else as_written(bytes[at..])
      word.append(meaning)
      at += size
    } else if quote == byte {
      quote = none
    } else if quote is none and byte is '"' | '\'' {
      quote = byte
    } else {
      word.push(byte)
    }
  }

  if quote is not none { return none }
  (Word { text: system.decode_file_name(word), is_plain: word.size == at, has_unknown_escape }, at)
}

// Returns what an escape stands for, and how many of the bytes after its backslash it takes.
// Returns none if systemd doesn't know it.
fn escape(rest: [u8]) -> (List<u8>, Size)? {
  letter = try rest.first()
  match letter {
    'x' => coded_byte(rest.slice(1, 3), 16).map(bytes => (bytes, 3))
    '0'..='7' => coded_byte(rest.slice(0, 3), 8).map(bytes => (bytes, 3))
    'u' => short_coded_char(rest.slice(1, 5)).map(bytes => (bytes, 5))
    'U' => coded_char(rest.slice(1, 9)).map(bytes => (bytes, 9))
    else => named_byte(letter).map(byte => (List.filled(1, byte), 1))
  }
}

fn as_written(rest: [u8]) -> (List<u8>, Size) {
  if rest.first() is some(letter) { (['\\', letter], 1) } else { (['\\'], 0) }
}

fn coded_byte(digits: [u8]?, radix: Int) -> List<u8>? {
  byte = try u8.of(try (try digits).parse_digits(radix))
  if byte == 0 { none } else { [byte] }
}

// Unlike \U, \u may stand for a surrogate or a noncharacter.
fn short_coded_char(digits: [u8]?) -> List<u8>? {
  code = try u16.of(try (try digits).parse_digits(16))
  if code == 0 { return none }
  if Char.of(code) is some(char) { return "{char}".bytes }
  [0xed, u8(0x80 | ((code >> 6) & 0x3f)), u8(0x80 | (code & 0x3f))]
}

fn coded_char(digits: [u8]?) -> List<u8>? {
  char = try Char.of(try u32.of(try (try digits).parse_digits(16)))
  if Int(char) == 0 or encoding.is_noncharacter(char) { none } else { "{char}".bytes }
}

table named_byte(letter: u8) -> u8? {
  'a'  => 7
  'b'  => 8
  't'  => '\t'
  'n'  => '\n'
  'v'  => 11
  'f'  => 12
  'r'  => '\r'
  's'  => ' '
  '"'  => '"'
  '\'' => '\''
  '\\' => '\\'
  else => none
}
