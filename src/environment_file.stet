// Reads the file that an EnvironmentFile= names, the way that systemd does. It looks like a shell
// script, but nothing in it is expanded, and `export` isn't understood.
import scan { Scanner }

const blanks = ascii_set(" \t")
const white_space = ascii_set(" \t\n")
const end_of_name = ascii_set("=\n")

// Returns the last value that the text gives to PATH.
pub fn path_in(text: Str) -> Text? {
  unix_text = text.replace("\r\n", "\n").replace("\r", "\n")
  var input = scan.new(unix_text), path: Text? = none
  loop {
    input.skip_while(white_space)
    if input.is_at_end() { return path }
    if input.peek() is some('#' | ';') {
      _ = input.eat_until('\n')
      continue
    }

    name = input.eat_until_one_of(end_of_name)
    if not input.eat("=") { continue }
    value = read_value(edit input)
    if name.trim() == "PATH" { path = value }
  }
}

// Quotes count only until the first character that's outside them, and may hold several lines.
fn read_value(edit input: Scanner) -> Text {
  var value = ""
  loop {
    input.skip_while(blanks)
    if input.eat("'") {
      value.add(input.eat_until('\''))
      _ = input.eat("'")
    } else if input.eat(`"`) {
      value.add(read_quoted(edit input))
    } else {
      return value + read_unquoted(edit input)
    }
  }
}

fn read_quoted(edit input: Scanner) -> Text {
  var value = ""
  while input.next() is some(char) and char != '"' {
    if char != '\\' {
      value.push_char(char)
    } else if input.next() is some(escaped) and escaped != '\n' {
      if escaped is not '"' | '\\' | '`' | '$' { value.push('\\') }
      value.push_char(escaped)
    }
  }

  value
}

// Blanks at the end of the line are dropped, unless they're escaped.
fn read_unquoted(edit input: Scanner) -> Text {
  var value = "", kept = 0
  while input.next() is some(char) and char != '\n' {
    if char != '\\' {
      value.push_char(char)
    } else if input.next() is some(escaped) and escaped != '\n' {
      value.push_char(escaped)
    }

    if char is not ' ' | '\t' { kept = value.size }
  }

  value.truncate(kept)
  value
}

test path_in {
  "PATH=/a\nPATH=/b"                        => "/b"
  "A=1\r\n  PATH = /a b \t\r\nB=2\r\n"      => "/a b"
  "PATH=\"/a\"\n"                           => "/a"
  `PATH='/a\' "\"\d\$" :"b"`                => `/a\"\d$:"b"`
  "PATH=/a:\\\n/b\\  \n"                    => "/a:/b "
  "PATH=\"/a:\\\n/b\""                      => "/a:/b"
  "PATH=\n/a"                               => ""
  "PATH=/a # note"                          => "/a # note"
  "junk\n# it's\nPATH=/a\n#PATH=/b\n;PATH=" => "/a"
  "A='\nPATH=/a\n'\nB=\\\nPATH=/b"          => none
  "export PATH=/a\nMYPATH=/b\npath=/c"      => none
}

test "the last line sets PATH, whatever comes before it" (before: Text) {
  // This closes any quote that's open, whichever kind it is.
  expect path_in(before + "\n#'\n#\"\nPATH=/a") == "/a"
}
