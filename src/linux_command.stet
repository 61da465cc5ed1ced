// What happens when systemd starts one of a service's commands. This is a plain model for claims.
// It's never built, and it mustn't share helpers with the command module. It does read env's words
// by `env.parse`, which is only tested.
import ./command { Command }
import ./env
import ./linux_exec { Outcome, execve }
import ./linux_paths { entry_at, resolved }
import ./linux_search { execvp }
import ./linux_start { command_in, is_env, is_named, is_plain_wrapper, starts }
import ./stage { Stage }

// systemd looks for the first word on `search_path`, and env for its command on `env_path`.
pub spec fn command_starts(
  stage: Stage,
  search_path: [u8],
  env_path: [u8],
  command: Command,
) -> Bool {
  opaque

  sure = command.arguments.find_where(word => is_unsure(word)) else command.arguments.size
  not command.has_open_quote
    and file_for(stage, command.word, search_path) is some(path)
    and runs(
      stage,
      execve(stage, path).outcome,
      command.word,
      command.arguments[..sure],
      command.arguments[sure..],
      env_path,
    )
}

pub spec fn file_for(stage: Stage, word: [u8], search_path: [u8]) -> [u8]? {
  if is_expanded(word) { return none }
  if word.starts_with("/") { return word }
  if word.has('/') { none } else { first_executable(stage, word, search_path.parts(':')) }
}

// There's no answer past something that can't be seen.
pub spec fn first_executable(stage: Stage, name: [u8], folders: [[u8]]) -> [u8]? {
  decreases folders.size

  path = "/" + (try folders.first()) + "/" + name
  match resolved(stage, path).end {
    :found(at) if entry_at(stage, at) is some(:file(file)) and file.is_executable => path
    :failed(:unseen) => none
    else => first_executable(stage, name, folders[1..])
  }
}

// `outcome` is that of starting `word` with these words, and then the `later` ones, the first of
// which could stand for anything.
pub spec fn runs(
  stage: Stage,
  outcome: Outcome,
  word: [u8],
  words: [Text],
  later: [Text],
  env_path: [u8],
) -> Bool {
  decreases env.length_of(words)

  :loaded(files) = outcome else return false
  first = files.first() else return false
  has_script = has_its_script(stage, word, words + later)
  if not is_env(first) {
    return starts(stage, env_path, first.called_as) and has_script
  }

  if not is_plain_wrapper(files) { return false }

  wanted = command_in(words) else return later.size == 0 and name_no_command(words) and has_script
  if is_expanded(wanted.name) or wanted.uses_split and files.any(file => file.is_busybox) {
    return false
  }

  path = if wanted.search_path is some(given) { given.bytes } else { env_path }
  runs(stage, execvp(stage, wanted.name, path).outcome, wanted.name, wanted.arguments, later, path)
}

spec fn name_no_command(words: [Text]) -> Bool {
  fits = words.size <= 1 << 48 and every word in words { word.size <= 1 << 48 }
  fits and env.parse(words) fails :no_command
}

pub spec fn is_expanded(text: [u8]) -> Bool { text.has('%') or text.has('$') }

// Whatever a variable's value turns out to be, env still takes the word for a variable.
pub spec fn is_unsure(word: [u8]) -> Bool {
  is_expanded(if word.starts_with("-") { word } else { word[..word.find('=') else word.size] })
}

pub spec fn has_its_script(stage: Stage, word: [u8], arguments: [Text]) -> Bool {
  every at in 0..arguments.size {
    if is_script_at(word, arguments, at) { finds_script(stage, word, arguments[at]) }
  }
}

// node tries again with .js on the end.
pub spec fn finds_script(stage: Stage, word: [u8], path: [u8]) -> Bool {
  is_there(stage, path)
    or is_named(word, "node") and leads_nowhere(stage, path) and is_there(stage, path + ".js")
}

// A specifier or a variable may stand for an absolute path.
pub spec fn is_script_at(word: [u8], arguments: [Text], at: Int) -> Bool {
  names_interpreter(word)
    and 0 <= at < arguments.size
    and arguments[at].get(0) is some('/' | '%' | '$')
    and every earlier in 0..at { arguments[earlier] == "-u" }
}

pub spec fn names_interpreter(word: [u8]) -> Bool {
  name = word[(word.find_last('/') else -1) + 1..]
  name is "sh" | "bash" | "dash" | "perl" | "node"
    or name.starts_with("python") and every at in 6..name.size { name[at] is '0'..='9' | '.' }
}

// The path leads to a file, which needn't be one that could be executed.
pub spec fn is_there(stage: Stage, path: [u8]) -> Bool {
  not is_expanded(path)
    and resolved(stage, path).end is :found(at)
    and entry_at(stage, at) is some(:file(_))
}

pub spec fn leads_nowhere(stage: Stage, path: [u8]) -> Bool {
  not is_expanded(path) and resolved(stage, path).end is :failed(error) and error != :unseen
}
