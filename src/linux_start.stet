// What happens when a script is started: one call of execve, and then a turn for each time that env
// replaces itself. This is a plain model for claims. It's never built, and it mustn't share helpers
// with the launch module. It does read env's words by `env.parse`, which is only tested.
import ./env
import ./linux_exec { Call, Loaded, execve }
import ./linux_search { execvp }
import ./stage { Stage }

// `script` is the one whose line the words came from.
pub spec data EnvStart { script: [u8], words: [Text], search_path: [u8], is_busybox: Bool }

pub spec type Next =
  | env(EnvStart)
  | started
  | stopped  // It fails, or does something that NOTES.md says isn't followed.
  | unseen   // It leads to something that's unreadable, or filled at boot.

// `trail` has the path of each link, script and program that was followed, in order.
pub spec data Progress { trail: [[u8]], next: Next }

pub spec data Turns { count: Int }

pub spec fn starts(stage: Stage, search_path: [u8], script: [u8]) -> Bool {
  any turns: Turns {
    progress(stage, search_path, script, turns.count).next is :started
  }
}

pub spec fn meets_unseen(stage: Stage, search_path: [u8], script: [u8]) -> Bool {
  any turns: Turns {
    progress(stage, search_path, script, turns.count).next is :unseen
  }
}

pub spec fn progress(stage: Stage, search_path: [u8], script: [u8], turns: Int) -> Progress {
  if turns <= 0 {
    call = execve(stage, script)
    :loaded(files) = call.outcome else return refusal(call)
    return Progress { trail: call.trail, next: after_lines(files, search_path) }
  }

  before = progress(stage, search_path, script, turns - 1)
  :env(start) = before.next else return before
  turn = env_turn(stage, start)
  Progress { ..turn, trail: before.trail + turn.trail }
}

pub spec fn env_turn(stage: Stage, start: EnvStart) -> Progress {
  command = command_in(start.words) else return Progress { trail: [], next: :stopped }
  has_carriage_return = any word in start.words { word.has('\r') }
  if command.uses_split and (has_carriage_return or start.is_busybox) {
    return Progress { trail: [], next: :stopped }
  }

  search_path = if command.search_path is some(given) { given.bytes } else { start.search_path }
  call = execvp(stage, command.name, search_path)
  :loaded(files) = call.outcome else return refusal(call)
  next = if files.size > 0 and is_env(files[0]) {
    into_env(files, 0, start.script, command.arguments, search_path)
  } else {
    after_lines(files, search_path)
  }

  Progress { trail: call.trail, next }
}

pub spec fn command_in(words: [Text]) -> env.Command? {
  fits = words.size <= 1 << 48 and every word in words { word.size <= 1 << 48 }
  if fits and env.parse(words) returns command { return command }
  none
}

spec fn refusal(call: Call) -> Progress {
  Progress {
    trail: call.trail,
    next: if call.outcome is :refused(:unseen) { :unseen } else { :stopped },
  }
}

// The first interpreter that's env gets the argument of the line that named it.
pub spec fn after_lines(files: [Loaded], search_path: [u8]) -> Next {
  for at in 1..files.size {
    script = files[at - 1]
    if is_env(files[at]) {
      return into_env(files, at, script.path, words_of(script), search_path)
    }

    if is_rejected(script, files[at]) { return :stopped }
  }

  :started
}

// The file at `at` is env. If it's a wrapper, the lines from there on have to be plain ones.
pub spec fn into_env(
  files: [Loaded],
  at: Int,
  script: [u8],
  words: [Text],
  search_path: [u8],
) -> Next {
  require 0 <= at < files.size

  if not is_plain_wrapper(files[at..]) { return :stopped }
  is_busybox = any file in files[at..] { file.is_busybox }
  :env(EnvStart { script, words, search_path, is_busybox })
}

pub spec fn is_plain_wrapper(files: [Loaded]) -> Bool {
  every at in 1..files.size {
    not is_env(files[at]) and not is_rejected(files[at - 1], files[at])
  }
}

pub spec fn words_of(script: Loaded) -> [Text] {
  if script.line?.argument is some(word) { [word] } else { [] }
}

// The interpreter quits at the argument that the script's line gives it.
pub spec fn is_rejected(script: Loaded, interpreter: Loaded) -> Bool {
  script.line?.argument is some(word)
    and (word.has('\r') or is_shell(interpreter) and is_several_words(word))
}

pub spec fn is_shell(file: Loaded) -> Bool {
  name = file.called_as
  file.is_program and (is_named(name, "sh") or is_named(name, "bash") or is_named(name, "dash"))
}

// It begins as an option or a comment does, and another word begins later.
pub spec fn is_several_words(argument: [u8]) -> Bool {
  argument.get(0) is some('-' | '+' | '#') and any at in 1..argument.size {
    argument[at - 1] is ' ' | '\t' and argument[at] is not ' ' | '\t'
  }
}

pub spec fn is_env(file: Loaded) -> Bool {
  is_named(file.called_as, "env") or is_named(file.path, "env")
}

pub spec fn is_named(path: [u8], name: [u8]) -> Bool { path == name or path.ends_with("/" + name) }
