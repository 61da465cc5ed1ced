// Predicts whether one script will start: the kernel's part, and then env's, for as long as they
// take turns.
import ./chain { Chain, Stop, circle_of, doomed, unknown }
import ./env
import ./kernel { Loaded }
import ./lookup
import ./search
import ./stage { Stage, name_of }

// The script starts if there's no `stop`.
pub data Prediction { chain: Chain, stop: Stop? }

pub fn predict(stage: Stage, search_path: Str, script: Str) -> Prediction {
  var chain = Chain {}
  launch(stage, search_path, script, edit chain) catch stop { return Prediction { chain, stop } }
  Prediction { chain, stop: none }
}

// A start of env. `script` is the one whose line the words came from.
data EnvCall { script: Text, words: List<Text>, search_path: Text, is_busybox: Bool }

fn launch(stage: Stage, search_path: Str, script: Str, edit chain: Chain) {
  var next = env_call_by_line(kernel.execute(stage, script, edit chain), search_path)
  var earlier = List<EnvCall>()
  while next is some(call) {
    // env replaces itself, so Linux would let this go round for ever.
    if earlier.find(call) is some(start) {
      fail circle_of(earlier[start..].map(turn => turn.script))
    }

    earlier.push(call)
    next = run_env(stage, call, edit chain)
  }
}

// Returns the call of env that one of these files' lines makes, or none if the program is reached.
fn env_call_by_line(loaded: [Loaded], search_path: Str) -> EnvCall? {
  for index in 1..loaded.size {
    script = loaded[index - 1].path
    argument = loaded[index - 1].line?.argument
    if is_env(loaded[index]) {
      check_env_wrapper(loaded[index..])
      words: List<Text> = if argument is some(word) { [word] } else { [] }
      return EnvCall { script, words, search_path, is_busybox: is_busybox(loaded) }
    }

    check_argument(loaded[index - 1])
  }

  none
}

// `files` begins with env. If that's a wrapper, its own line has to work before it can act as env.
fn check_env_wrapper(files: [Loaded]) {
  for index in 1..files.size {
    if is_env(files[index]) { fail unknown(:wrapped_env, files[0].path) }
    check_argument(files[index - 1])
  }
}

// The kernel passes a carriage return on in an argument, and the interpreter then rejects it.
fn check_argument(script: Loaded) {
  if script.line?.argument is some(word) and word.has('\r') {
    fail doomed(:carriage_return, script.path)
  }
}

// Either name will do, since env may be a link to BusyBox, or a wrapper around a multi-call
// program.
fn is_env(file: Loaded) -> Bool {
  name_of(file.called_as) == "env" or name_of(file.path) == "env"
}

fn is_busybox(loaded: [Loaded]) -> Bool { loaded.any(file => name_of(file.path) == "busybox") }

// Returns the next call of env, or none if a program is reached.
fn run_env(stage: Stage, call: EnvCall, edit chain: Chain) -> EnvCall? {
  command = env.parse(call.words) catch problem {
    fail call.mistake_in_line() else match problem {
      :no_command => doomed(:no_command, call.script)
      :unclosed_quote => doomed(:unclosed_quote, call.script)
      :not_understood => unknown(:env_syntax, call.script)
    }
  }

  if command.uses_split and call.is_busybox { fail unknown(:small_env, call.script) }
  search_path = command.search_path else call.search_path
  loaded = execute_command(stage, call, command.name, search_path, edit chain)
  if not is_env(loaded[0]) { return env_call_by_line(loaded, search_path) }

  check_env_wrapper(loaded)
  EnvCall {
    script: call.script,
    words: command.arguments,
    search_path,
    is_busybox: is_busybox(loaded),
  }
}

fn execute_command(
  stage: Stage,
  call: EnvCall,
  name: Str,
  search_path: Str,
  edit chain: Chain,
) -> List<Loaded> {
  if name.has('/') {
    return search.attempt(stage, name, edit chain) catch stop {
      is_absent = lookup.resolve(stage, name).end is :missing(_)
      fail if is_absent { call.mistake_in_line() else stop } else { stop }
    }
  }

  search.execute(stage, name, search_path, edit chain) else fail call.mistake_in_line()
    else doomed(:not_on_search_path, name, search.vacancy(stage, name, search_path))
}

// When env can't use its argument, this finds the usual reasons in how the line was written.
fn EnvCall.mistake_in_line(self) -> Stop? {
  [word] = @words else return none
  if env.text_to_split(word) is not none { return none }
  if word.has('\r') { return doomed(:carriage_return, @script) }
  if word.has(' ') or word.has('\t') { doomed(:joined_words, @script) } else { none }
}
