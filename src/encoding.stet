// Which text systemd takes for UTF-8.
import system

// `text` has its bytes escaped as a file's name does, which is how the scan reads it.
pub fn is_valid(text: Str) -> Bool {
  if text.is_ascii() { return true }
  bytes = system.raw_name_bytes(text)
  bytes.utf8() is some(decoded) and decoded.chars.all(char => not is_noncharacter(char))
}

pub fn is_noncharacter(char: Char) -> Bool {
  0xfdd0 <= Int(char) <= 0xfdef or (Int(char) & 0xfffe) == 0xfffe
}
