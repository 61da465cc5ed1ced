import ./chain { Reason }

fn settings(text: Str) -> List<Text> {
  parse("/a", text).settings
    .map(setting => "{setting.origin.line} [{setting.section}] {setting.key}={setting.value}")
}

fn refusal(bytes: [u8]) -> Reason? { parse("/a", system.decode_file_name(bytes)).refusal?.reason }

test "a setting has its section and its line, with any kind of line ending" {
  lines = ["\u{feff}[Unit]", "Wants = a b ", "", "junk", " [Service] ", "\tA=b=c", "B="]
  expect settings(lines.join(each("\n", "\r\n", "\r")))
    == ["2 [Unit] Wants=a b", "6 [Service] A=b=c", "7 [Service] B="]
}

table Row   | text: Str {
  blank     | ""
  comment   | "# note"
  header    | "[S]"
  setting   | "A=1"
  continued | `B=2\`
}

test "the first mark that begins a line is skipped, wherever it is" (rows: List<(Row, Bool)>) {
  var marked = List<Text>(), plain = List<Text>(), is_first = true
  for (row, has_mark) in rows {
    // A comment that follows a mark has its own test.
    mark = if has_mark and row != :comment { "\u{feff}" } else { "" }
    marked.push(mark + row.text)

    // Any later mark is a character like another.
    plain.push(if is_first or mark.is_empty() { row.text } else { "?" + row.text })
    if not mark.is_empty() { is_first = false }
  }

  ending = each("\n", "\r\n")
  expect settings(marked.join(ending)).map(line => line.replace("\u{feff}", "?"))
    == settings(plain.join(ending))
}

test "a mark counts only at the very start of a line" {
  expect settings(" \u{feff}[A]\n# \u{feff}\n\u{feff}[S]\nA=\u{feff}") == ["4 [S] A=\u{feff}"]
}

test "systemd looks for a comment before it skips a mark" {
  expect settings("\u{feff}# note\n[S]\n\u{feff}[T]\nA=1") == ["4 [S] A=1"]
  expect settings("\u{feff}# note \\\n[S]\nA=1") == ["3 [] A=1"]
  expect refusal(concat(["\u{feff}# ", [0xe9]])) == :not_utf8
}

test "a comment takes a whole line, and is never continued" {
  expect settings("[S]\n# A=1\n  ; B=2 \\\nC=3 # 4\n") == ["4 [S] C=3 # 4"]
}

test "a backslash continues a line, even past a comment" {
  expect settings("[S]\r\nA=1\\\r\n# 2 \\\r\n3 \\\r\n\r\nB=4\\") == ["2 [S] A=1 3", "6 [S] B=4"]
  expect settings("[S]\nA=1\\\n[T]\nB=2\n") == ["2 [S] A=1 [T]", "4 [S] B=2"]
}

test "a backslash that's escaped, or isn't last, doesn't" {
  expect settings("[S]\nA=\\\\\nB=\\ \nC=\n") == [`2 [S] A=\\`, `3 [S] B=\`, "4 [S] C="]
}

test "a header has to end with its bracket" {
  expect refusal(each("[Service\n", "[Service] # note\n")) == :unit_syntax
  expect refusal("[Service]\r\nA=[\r\n") is none
}

test "a file is refused for its encoding, wherever a damaged header comes" {
  (before, after) = each(("[S\nA=", "\n"), ("A=", "\n[S\n"), ("[S", "\n"))
  expect refusal(concat([before, [0xe9], after])) == :not_utf8
}

fn words(value: Str) -> List<Text> { split(value).words.map(word => word.text) }

test words {
  " a \t b "                  => ["a", "b"]
  `"a b" 'c "d' e" f"g ""`    => ["a b", `c "d`, "e fg", ""]
  `a\sb '\'' \x2d\101\u00e9`  => ["a b", "'", "-Aé"]
  `\\ \U000000e9 \t`          => [`\`, "é", "\t"]
  `\d a\ b \x0 \x00 \777 \u1` => [`\d`, `a\ b`, `\x0`, `\x00`, `\777`, `\u1`]
}

test "a quote that's never closed ends the words" {
  expect split(`a "b c`)
    == Words { words: [Word { text: "a", is_plain: true }], has_open_quote: true }
}

test "any word can be quoted, whatever its bytes" (name: List<u8>) {
  text = system.decode_file_name(name)
  quoted = text.replace(`\`, `\\`).replace(`"`, `\"`)
  expect words(`a "` + quoted + `" b`) == ["a", text, "b"]
}

test "no text is too odd to read" (text: Text) {
  for setting in parse("/a", text).settings { expect not setting.value.has('\n') }
  expect split(text).words.size <= text.size
}
