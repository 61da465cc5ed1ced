// Which of a file's bytes Linux takes for its interpreter and its argument. These are for claims,
// and mustn't share helpers or limits with first_line.
import system
import ./first_line { Line }

const blanks = ascii_set(" \t")

// Linux reads 256 bytes, and has to see where the name ends.
pub spec fn has_line(file: [u8]) -> Bool {
  file.starts_with("#!") and name_start(file) < name_end(file) <= 255
}

// The interpreter is the first word after the `#!`. The argument is all that follows it on the
// line, apart from the blanks around it.
pub spec fn is_line_of(file: [u8], line: Line) -> Bool {
  if not has_line(file) { return false }
  rest = file[name_end(file)..line_end(file)]
  words = rest[rest.skip(0, blanks)..]
  argument = if line.argument is some(text) { system.unescaped_name(text) } else { [] }
  system.unescaped_name(line.interpreter) == file[name_start(file)..name_end(file)]
    and argument.is_prefix_of(words)
    and every index in argument.size..words.size { words[index] is ' ' | '\t' }
}

spec fn name_start(file: [u8]) -> Int { file.skip(min(2, file.size), blanks) }

spec fn name_end(file: [u8]) -> Int {
  rest = file[name_start(file)..]
  name_start(file) + (rest.find_where(byte => byte is ' ' | '\t' | '\n' | 0) else rest.size)
}

spec fn line_end(file: [u8]) -> Int {
  rest = file[name_end(file)..]
  min(name_end(file) + (rest.find_where(byte => byte is '\n' | 0) else rest.size), 255)
}
