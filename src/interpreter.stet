// Finds the script that a command's words give to a well-known interpreter.
import ./linux_command { is_script_at, names_interpreter }
import ./stage { name_of }

const version_characters = ascii_set("0123456789.")

// A relative path isn't looked at, but a specifier or a variable may begin an absolute one.
pub fn script_in(word: Str, arguments: [Text]) -> Text? {
  claim every at in 0..arguments.size {
    if is_script_at(word, arguments, at) { result == arguments[at] }
  }

  claim if result is some(script) {
    any at in 0..arguments.size {
      is_script_at(word, arguments, at) and arguments[at] == script
    }
  }

  if not is_interpreter(word) { return none }
  first = try arguments.first_where(argument => argument != "-u")
  if first.get(0) is some('/' | '%' | '$') { first } else { none }
}

// This goes by the word as it's written, wherever that leads.
fn is_interpreter(word: Str) -> Bool {
  claim result == names_interpreter(word)

  name = name_of(word)
  name is "sh" | "bash" | "dash" | "perl" | "node"
    or name.starts_with("python") and name.skip("python".size, version_characters) == name.size
}

test "an interpreter is known by the last part of its word" {
  folder = each("", "/usr/bin/")
  known = each("sh", "bash", "dash", "perl", "node", "python", "python3", "python3.11", "python.")
  expect script_in(folder + known, ["/app"]) == "/app"
}

test "no other word is one" {
  other = each("zsh", "perl5", "nodejs", "python-viewer", "python3m", "/sh/", "/sh/x")
  expect script_in(other, ["/app"]) is none
}

test script_in {
  "sh", ["/a", "/b"]       => "/a"
  "sh", ["-u", "-u", "/a"] => "/a"
  "sh", []                 => none
  "sh", ["-u"]             => none
  "sh", ["-e", "/a"]       => none
  "sh", ["a", "/b"]        => none
  "sh", ["%h/a"]           => "%h/a"
  "sh", ["-u", "$A", "/b"] => "$A"
  "sh", ["a/%i"]           => none
}
