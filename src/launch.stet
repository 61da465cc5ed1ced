// Predicts whether one script will start: the kernel's part, and then env's, for as long as they
// take turns.
part proofs/launch, proofs/env_starts

import ./chain { Chain, Stop, are_true, circle_of, doomed, is_circle, trail_of, unknown }
import ./env
import ./first_line { Line, blanks }
import ./kernel { Loaded, are_loaded, as_modeled }
import ./linux_exec
import ./linux_paths { entry_at, resolved }
import ./linux_search { execvp }
import ./linux_start {
  EnvStart, Next, Turns, after_lines, command_in, env_turn, meets_unseen, progress, starts,
}
import ./lookup
import ./search
import ./stage { Stage, name_of }

// The script starts if there's no `stop`.
pub data Prediction { chain: Chain, stop: Stop? }

pub fn Prediction.is_doomed(self) -> Bool { @stop is some(:doomed(_)) }

pub fn predict(stage: Stage, search_path: Str, script: Str) -> Prediction {
  // A script is said to start just when it would, by way of links, wrappers, env and the loader.
  claim (result.stop is none) == starts(stage, search_path, script)
  claim if meets_unseen(stage, search_path, script) { result.stop is some(:unknown(_)) }

  // If Linux itself would refuse the script, that's never passed off as unknown.
  claim if is_refused(stage, script) { result.stop is some(:doomed(_)) }

  // The chain has each link, script and program that the start would pass, in order, and no others.
  claim is_whole_chain(stage, search_path, script, result.chain.steps, result.stop)
  claim are_true(stage, result.chain.steps)
  claim terminates

  var chain = Chain {}
  launch(stage, search_path, script, edit chain) catch stop { return Prediction { chain, stop } }
  Prediction { chain, stop: none }
}

spec fn is_refused(stage: Stage, script: Str) -> Bool {
  linux_exec.execve(stage, script).outcome is :refused(error) and error != :unseen
}

// The steps go as far as the start does. This says nothing of a circle's steps, which end where the
// circle closes.
spec fn is_whole_chain(
  stage: Stage,
  search_path: Str,
  script: Str,
  steps: [chain.Step],
  stop: Stop?,
) -> Bool {
  (stop is some(reason) and is_circle(reason)) or any turns: Turns {
    end = progress(stage, search_path, script, turns.count)
    end.next is not :env(_) and trail_of(steps) == end.trail
  }
}

// A start of env. `script` is the one whose line the words came from.
data EnvCall { script: Text, words: List<Text>, search_path: Text, is_busybox: Bool }

fn launch(stage: Stage, search_path: Str, script: Str, edit chain: Chain) {
  proved require chain.steps.is_empty()
  claim succeeds == starts(stage, search_path, script)
  claim if meets_unseen(stage, search_path, script) { fails :unknown(_) }
  claim if is_refused(stage, script) { fails :doomed(_) }
  claim if succeeds {
    is_whole_chain(stage, search_path, script, chain.steps, none)
  }

  claim if fails stop {
    is_whole_chain(stage, search_path, script, chain.steps, stop)
  }

  claim are_true(stage, chain.steps)
  claim terminates

  proof ends_at(stage, search_path, script, 0)
  follow_lines(stage, search_path, kernel.execute(stage, script, edit chain), edit chain)
}

// Goes on from the files that one call of execve has loaded, through any env that a line names.
pub fn follow_lines(stage: Stage, search_path: Str, loaded: [Loaded], edit chain: Chain) {
  proved require are_loaded(stage, loaded)

  spec script = loaded[0].called_as[..]
  claim succeeds == starts(stage, search_path, script)
  claim if meets_unseen(stage, search_path, script) { fails :unknown(_) }

  // A chain that begins with that call is made whole.
  spec is_from_start = trail_of(old chain.steps) == linux_exec.execve(stage, script).trail
  claim if is_from_start and succeeds {
    is_whole_chain(stage, search_path, script, chain.steps, none)
  }

  claim if is_from_start and fails stop {
    is_whole_chain(stage, search_path, script, chain.steps, stop)
  }

  claim if are_true(stage, old chain.steps) { are_true(stage, chain.steps) }
  claim terminates

  proof ends_at(stage, search_path, script, 0)
  var next = env_call_by_line(loaded, search_path)
  var earlier = List<EnvCall>()
  spec possible = possible_starts(stage, search_path)
  while next is some(call) {
    spec now = progress(stage, search_path, script, earlier.size)

    invariant now.next == next_of(next)
    invariant if is_from_start { now.trail == trail_of(chain.steps) }
    invariant every turn, made in earlier {
      progress(stage, search_path, script, turn).next == :env(start_of(made))
    }

    // No start of env repeats, and the stage allows only so many, so the loop ends.
    invariant earlier.all_distinct(made => start_of(made))
    invariant every made in earlier { possible.has(start_of(made)) }
    invariant earlier.size <= possible.size
    decreases possible.size - earlier.size

    // env replaces itself, so Linux would let this go round for ever.
    if earlier.find(call) is some(start) {
      prove every turns: Turns {
        progress(stage, search_path, script, turns.count).next is :env(_)
      } by {
        circle_goes_on(stage, search_path, script, start, earlier.size, turns.count)
      }

      fail circle_of(earlier[start..].map(turn => turn.script))
    }

    proof every_turn_is_possible(stage, search_path, script, earlier.size)
    earlier.push(call)
    proof pigeonhole(earlier, made => start_of(made), possible)
    proof ends_at(stage, search_path, script, earlier.size)
    next = run_env(stage, call, edit chain)
  }

  proof ends_at(stage, search_path, script, earlier.size)
}

// Returns the call of env that one of these files' lines makes, or none if the program is reached.
fn env_call_by_line(loaded: [Loaded], search_path: Str) -> EnvCall? {
  claim after_lines(as_modeled(loaded), search_path)
    == if succeeds { next_of(result) } else { :stopped }

  for index in 1..loaded.size {
    script = loaded[index - 1].path
    argument = loaded[index - 1].line?.argument
    if is_env(loaded[index]) {
      check_env_wrapper(loaded[index..])
      words: List<Text> = if argument is some(word) { [word] } else { [] }
      return EnvCall { script, words, search_path, is_busybox: is_busybox(loaded[index..]) }
    }

    check_argument(loaded[index - 1], loaded[index])
  }

  none
}

// `files` begins with env. If that's a wrapper, its own line has to work before it can act as env.
pub fn check_env_wrapper(files: [Loaded]) {
  claim succeeds == linux_start.is_plain_wrapper(as_modeled(files))

  for index in 1..files.size {
    if is_env(files[index]) { fail unknown(:wrapped_env, files[0].path) }
    check_argument(files[index - 1], files[index])
  }
}

// The kernel passes the rest of the line on as one argument, which the interpreter may then reject.
fn check_argument(script: Loaded, interpreter: Loaded) {
  argument = script.line?.argument else return
  if argument.has('\r') { fail doomed(:carriage_return, script.path) }
  if is_shell(interpreter) and is_several_words(argument) { fail doomed(:shell_words, script.path) }
}

// A wrapper by such a name is passed the argument unread, and may well cope with it.
fn is_shell(file: Loaded) -> Bool {
  file.is_program and name_of(file.called_as) is "sh" | "bash" | "dash"
}

// An argument that begins any other way is the name of a file, which may have blanks in it.
fn is_several_words(argument: [u8]) -> Bool {
  claim result == linux_start.is_several_words(argument)

  gap = argument.find_in(blanks) else return false
  argument[0] is '-' | '+' | '#' and argument.skip(gap, blanks) < argument.size
}

// Either name will do, since env may be a link to BusyBox, or a wrapper around a multi-call
// program.
pub fn is_env(file: Loaded) -> Bool {
  name_of(file.called_as) == "env" or name_of(file.path) == "env"
}

pub fn is_busybox(loaded: [Loaded]) -> Bool { loaded.any(file => file.is_busybox) }

// Returns the next call of env, or none if a program is reached.
fn run_env(stage: Stage, call: EnvCall, edit chain: Chain) -> EnvCall? {
  spec turn = env_turn(stage, start_of(call))
  claim if succeeds { turn.next == next_of(result) } else { turn.next is :stopped | :unseen }
  claim if turn.next is :unseen { fails :unknown(_) }
  claim if succeeds or (fails stop and not is_circle(stop)) {
    trail_of(chain.steps) == trail_of(old chain.steps) + turn.trail
  }

  claim if are_true(stage, old chain.steps) { are_true(stage, chain.steps) }

  command = env.parse(call.words) catch problem {
    fail call.mistake_in_line() else match problem {
      :no_command => doomed(:no_command, call.script)
      :unclosed_quote => doomed(:unclosed_quote, call.script)
      :not_understood => unknown(:env_syntax, call.script)
    }
  }

  // -S takes a carriage return for white space, but the interpreter meets the ones that follow.
  if command.uses_split and call.words.any(word => word.has('\r')) {
    fail doomed(:carriage_return, call.script)
  }

  if command.uses_split and call.is_busybox { fail unknown(:small_env, call.script) }
  search_path = command.search_path else call.search_path
  loaded = search.execute(stage, command.name, search_path, edit chain, call.mistake_in_line())
  if not is_env(loaded[0]) { return env_call_by_line(loaded, search_path) }

  check_env_wrapper(loaded)
  EnvCall {
    script: call.script,
    words: command.arguments,
    search_path,
    is_busybox: is_busybox(loaded),
  }
}

// When env can't use its argument, this finds the usual reasons in how the line was written.
fn EnvCall.mistake_in_line(self) -> Stop? {
  [word] = @words else return none
  if word.has('\r') { return doomed(:carriage_return, @script) }
  if env.asks_to_split(word) { return none }
  if word.has(' ') or word.has('\t') { doomed(:joined_words, @script) } else { none }
}
