// Predicts whether one of a service's commands will start. That has two parts: its program, which
// may be reached through env, and the script that the program is given, if it's an interpreter.
import ./chain { Chain, Stop, are_true, doomed, unknown }
import ./env
import ./expansion { has_placeholder }
import ./given_file
import ./interpreter
import ./kernel { as_modeled }
import ./launch { Prediction }
import ./linux_command {
  command_starts, file_for, first_executable, has_its_script, is_expanded, is_unsure, runs,
}
import ./linux_exec { execve }
import ./lookup
import ./own_path { OwnPath, unexpanded }
import ./search
import ./stage { Stage, name_of }
import ./unit_file { Origin }

// `word` is the first one, without its prefixes.
pub data Command {
  origin: Origin,
  word: Text,
  arguments: List<Text> = [],
  has_open_quote: Bool = false,
}

// systemd looks for a first word on `search_path`, whatever PATH the service sets for env.
pub fn predict(stage: Stage, search_path: Str, own_path: OwnPath, command: Command) -> Prediction {
  claim (result.stop is none) == starts(stage, search_path, own_path, command)

  // Only a PATH with a placeholder can keep a command that would start from being said to.
  claim if would_start(stage, search_path, own_path, command) and result.stop is not none {
    result.stop is some(:unknown(_))
      and any step in result.chain.steps { step is :search(_, path) and is_expanded(path) }
  }

  claim are_true(stage, result.chain.steps)
  claim terminates

  (program, call) = predict_program(stage, search_path, own_path, command)
  if program.is_doomed() or command.has_open_quote { return program }
  script = predict_script(stage, call) else return program

  // A missing script dooms the command even if its interpreter is unknown.
  if program.stop is not none and not script.is_doomed() { return program }
  Prediction { chain: program.chain.then(script.chain), stop: script.stop }
}

// Returns the last call too, which is the one that may have a script.
fn predict_program(
  stage: Stage,
  search_path: Str,
  own_path: OwnPath,
  command: Command,
) -> (Prediction, Call) {
  claim if own_path.doubt_about(result.0.chain) is some(doubt) {
    result.0.stop == :unknown(doubt)
  } else {
    would_start(stage, search_path, own_path, command)
      == (result.0.stop is none and is_given_its_script(stage, result.1))
  }

  claim if would_start(stage, search_path, own_path, command) {
    is_given_its_script(stage, result.1)
  }

  claim if command.has_open_quote { result.0.stop is not none }
  claim are_true(stage, result.0.chain.steps)

  var chain = Chain { steps: [:command(command.origin, command.word)] }
  var call = first_call(command), stop: Stop? = none
  env_path = own_path.as_written(search_path)
  follow(stage, search_path, env_path, command, edit call, edit chain) catch reached {
    stop = reached
    call = past_env(call)
  }

  if own_path.doubt_about(chain) is some(doubt) { stop = :unknown(doubt) }
  (Prediction { chain, stop }, call)
}

// Returns none if the call isn't that of an interpreter with a script.
fn predict_script(stage: Stage, call: Call) -> Prediction? {
  claim (result?.stop is none) == is_given_its_script(stage, call)
  claim if result is some(script) { are_true(stage, script.chain.steps) }

  path = try interpreter.script_in(call.word, call.words + call.later)
  var chain = Chain {}
  script = given_file.script_for(stage, call.word, path, edit chain.visited)
  chain.steps.push(:given(call.word, script))
  given_file.check(stage, script, edit chain) catch stop { return Prediction { chain, stop } }
  Prediction { chain, stop: none }
}

// Follows the first word, each env among the words, and then the `#!` lines. Fails with a Stop, and
// leaves `call` at the word that it has reached.
fn follow(
  stage: Stage,
  search_path: Str,
  env_path: Str,
  command: Command,
  edit call: Call,
  edit chain: Chain,
) {
  proved require call == first_call(command)
  claim command_starts(stage, search_path, env_path, command)
    == (succeeds and is_given_its_script(stage, call))
  claim if are_true(stage, old chain.steps) { are_true(stage, chain.steps) }
  claim terminates

  file = command.origin.file
  if command.has_open_quote { fail unknown(:unit_syntax, file) }

  first = locate(stage, command.word, search_path, edit chain)
  var loaded = kernel.execute(stage, first, edit chain), path = copy env_path
  while launch.is_env(loaded[0]) {
    decreases env.length_of(call.words)
    invariant command_starts(stage, search_path, env_path, command)
      == runs(stage, :loaded(as_modeled(loaded)), call.word, call.words, call.later, path)

    launch.check_env_wrapper(loaded)
    wanted = env.parse(call.words) catch problem {
      match problem {
        :no_command if call.later.first() is some(vague) => fail unknown(:placeholder, vague)
        :no_command => return  // It just prints its variables.
        :unclosed_quote => fail doomed(:unclosed_quote, file)
        :not_understood => fail unknown(:env_syntax, file)
      }
    }

    call = Call { ..call, word: wanted.name, words: wanted.arguments }
    if wanted.uses_split and launch.is_busybox(loaded) { fail unknown(:small_env, file) }
    if has_placeholder(call.word) { fail unknown(:placeholder, call.word) }
    if wanted.search_path is some(given) { path = given }
    loaded = search.execute(stage, call.word, path, edit chain)
  }

  launch.follow_lines(stage, path, loaded, edit chain)
}

// Returns the path that a first word stands for. Unlike env, systemd settles on the first file with
// an execute bit, even if that then fails. If there's none, this returns the path to blame.
fn locate(stage: Stage, word: Str, search_path: Str, edit chain: Chain) -> Text {
  claim if file_for(stage, word, search_path) is some(path) {
    succeeds and result == path
  } else {
    fails or execve(stage, result).outcome is :refused(_)
  }

  claim chain.steps == old chain.steps

  if has_placeholder(word) { fail unknown(:placeholder, word) }
  if word.starts_with("/") { return word }
  if word.has('/') { fail doomed(:relative_command, word) }

  var blamed: Text? = none
  for folder in search_path.split(':') {
    invariant first_executable(stage, word, search_path.parts(':'))
      == first_executable(stage, word, _rest.remaining())
    invariant if blamed is some(earlier) { execve(stage, earlier).outcome is :refused(_) }

    path = "/{folder}/{word}"
    found = lookup.visit(stage, path, edit chain.visited)
    match found.end {
      :unseen(_) => return path
      :found(_, :file(file)) => if file.is_executable { return path }
      :found(_, _) => continue
      else => if not search.has_name(stage, folder, word) { continue }
    }

    if blamed is none { blamed = path }
  }

  blamed else fail search.not_found(stage, word, search_path)
}

// A word that systemd or env starts, and its arguments. `later` begins at the first vague one. env
// is given only the `words` before that, so it runs out of them if it needs another.
data Call { word: Text, words: List<Text>, later: List<Text> }

fn first_call(command: Command) -> Call {
  sure = command.arguments.find_where(word => is_vague(word)) else command.arguments.size
  Call { word: command.word, words: command.arguments[..sure], later: command.arguments[sure..] }
}

// A placeholder in a variable's value can't change which word is env's command.
fn is_vague(word: Str) -> Bool {
  claim result == is_unsure(word)

  has_placeholder(if word.starts_with("-") { word } else { word.cut('=').0 })
}

// If env itself couldn't be followed, its words may still say what it would start.
fn past_env(take call: Call) -> Call {
  while name_of(call.word) == "env" {
    decreases env.length_of(call.words)

    wanted = env.parse(call.words) catch _ { break }
    call = Call { ..call, word: wanted.name, words: wanted.arguments }
  }

  call
}

// The rest is for claims.

// It would start, and not by a guess at its PATH. What counts as a guess is only tested.
pub spec fn starts(stage: Stage, search_path: Str, own_path: OwnPath, command: Command) -> Bool {
  would_start(stage, search_path, own_path, command)
    and not is_guess(stage, search_path, own_path, command)
}

pub spec fn would_start(
  stage: Stage,
  search_path: Str,
  own_path: OwnPath,
  command: Command,
) -> Bool {
  match own_path {
    :unset => command_starts(stage, search_path, search_path, command)
    :set(path) => command_starts(stage, search_path, path, command)
    :unknown(_) => command_starts(stage, search_path, unexpanded, command)
  }
}

spec fn is_guess(stage: Stage, search_path: Str, own_path: OwnPath, command: Command) -> Bool {
  if predict_program(stage, search_path, own_path, command) returns (program, _) {
    return own_path.doubt_about(program.chain) is not none
  }

  true
}

spec fn is_given_its_script(stage: Stage, call: Call) -> Bool {
  has_its_script(stage, call.word, call.words + call.later)
}
