// Reads the file that an EnvironmentFile= names, the way that systemd does. It looks like a shell
// script, but nothing in it is expanded, and `export` isn't understood.
import scan { Scanner }
import ./chain { Doubt }
import ./encoding

const blanks = ascii_set(" \t")
const white_space = ascii_set(" \t\n")
const end_of_name = ascii_set("=\n")

// `path` is the last value that the file gives to PATH. systemd refuses the file if it isn't UTF-8
// outside comments, or has a zero byte anywhere, as UTF-16 does.
pub data EnvironmentFile { path: Text?, refusal: Doubt? }

pub fn parse(file: Str, text: Str) -> EnvironmentFile {
  // A Windows line ending counts as two, so a backslash doesn't continue a line over it.
  unix_text = text.replace("\r", "\n")
  var input = scan.new(unix_text), path: Text? = none, is_utf8 = not text.has(0)
  loop {
    input.skip_while(white_space)
    if input.is_at_end() { break }
    if input.peek() is some('#' | ';') {
      _ = input.eat_until('\n')
      continue
    }

    start = input.offset()
    name = input.eat_until_one_of(end_of_name)
    if input.eat("=") {
      value = read_value(edit input)
      if name.trim() == "PATH" { path = value }
    }

    if not encoding.is_valid(input.text_since(start)) { is_utf8 = false }
  }

  refusal: Doubt? = if is_utf8 { none } else { Doubt { reason: :not_utf8, subject: file } }
  EnvironmentFile { path, refusal }
}

// Quotes count only until the first character that's outside them, and may hold several lines.
fn read_value(edit input: Scanner) -> Text {
  var value = ""
  loop {
    input.skip_while(blanks)
    if input.eat("'") {
      value.add(input.eat_until('\''))
      _ = input.eat("'")
    } else if input.eat(`"`) {
      value.add(read_quoted(edit input))
    } else {
      return value + read_unquoted(edit input)
    }
  }
}

fn read_quoted(edit input: Scanner) -> Text {
  var value = ""
  while input.next() is some(char) and char != '"' {
    if char != '\\' {
      value.push_char(char)
    } else if input.next() is some(escaped) and escaped != '\n' {
      if escaped is not '"' | '\\' | '`' | '$' { value.push('\\') }
      value.push_char(escaped)
    }
  }

  value
}

// Blanks at the end of the line are dropped, unless they're escaped.
fn read_unquoted(edit input: Scanner) -> Text {
  var value = "", kept = 0
  while input.next() is some(char) and char != '\n' {
    if char != '\\' {
      value.push_char(char)
    } else if input.next() is some(escaped) and escaped != '\n' {
      value.push_char(escaped)
    }

    if char is not ' ' | '\t' { kept = value.size }
  }

  value.truncate(kept)
  value
}
