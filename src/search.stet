// Predicts execvp, by which env finds its command on the search path.
import ./chain { Cause, Chain, Obstacle, Stop, are_true, doomed, is_circle, trail_of, unknown }
import ./kernel { Loaded, are_loaded, as_modeled }
import ./linux_exec { execve }
import ./linux_search { execvp, holds, moves_on, searched }
import ./lookup
import ./stage { Stage, child_of }

// Starts env's command. Fails with a Stop. If there's nothing by that name, and the caller knows of
// a `mistake` in how the name was written, that's blamed instead.
pub fn execute(
  stage: Stage,
  name: Str,
  search_path: Str,
  edit chain: Chain,
  mistake: Stop? = none,
) -> List<Loaded> {
  spec call = execvp(stage, name, search_path)
  claim if succeeds {
    call.outcome == :loaded(as_modeled(result)) and are_loaded(stage, result)
  } else {
    call.outcome is :refused(_)
  }

  claim if call.outcome is :refused(:unseen) { fails :unknown(_) }
  claim if succeeds or (fails stop and not is_circle(stop)) {
    trail_of(chain.steps) == trail_of(old chain.steps) + call.trail
  }

  claim if are_true(stage, old chain.steps) { are_true(stage, chain.steps) }
  claim terminates

  if name.has('/') {
    return attempt(stage, name, edit chain) catch stop {
      blamed = mistake else fail stop
      fail if lookup.resolve(stage, name).end is :missing(_) { blamed } else { stop }
    }
  }

  try_folders(stage, name, search_path, edit chain)
    else fail mistake else not_found(stage, name, search_path)
}

// Returns none if no folder has anything by that name. Fails with a Stop if some do, but none
// starts.
fn try_folders(stage: Stage, name: Str, search_path: Str, edit chain: Chain) -> List<Loaded>? {
  spec call = searched(stage, name, search_path.parts(':'), [])

  // It loads what execvp would, and finds nothing if execvp wouldn't.
  claim if succeeds and result is some(loaded) {
    call.outcome == :loaded(as_modeled(loaded)) and are_loaded(stage, loaded)
  } else {
    call.outcome is :refused(_)
  }

  claim if call.outcome is :refused(:unseen) { fails :unknown(_) }
  claim if succeeds or (fails stop and not is_circle(stop)) {
    trail_of(chain.steps) == trail_of(old chain.steps) + call.trail
  }

  claim if are_true(stage, old chain.steps) { are_true(stage, chain.steps) }
  claim terminates

  chain.steps.push(:search(name, search_path))
  var first_obstacle: Obstacle? = none
  spec var trail: [[u8]] = []
  for folder in search_path.split(':') {
    invariant searched(stage, name, search_path.parts(':'), [])
      == searched(stage, name, _rest.remaining(), trail)
    invariant trail_of(chain.steps) == trail_of(old chain.steps) + trail
    invariant if are_true(stage, old chain.steps) { are_true(stage, chain.steps) }

    // An empty folder means the working folder.
    candidate = if folder.is_empty() { "./{name}" } else { "{folder}/{name}" }
    steps_before = chain.steps.size
    return attempt(stage, candidate, edit chain) catch stop {
      :doomed(obstacle) = stop else fail stop
      if not is_passed_over(obstacle) { fail stop }
      if has_name(stage, folder, name) {
        spec trail = trail + execve(stage, candidate).trail
        chain.steps.push(:passed_over(obstacle))
        if first_obstacle is none { first_obstacle = obstacle }
      } else {
        chain.steps.truncate(steps_before)
      }

      continue
    }
  }

  fail Stop.doomed(try first_obstacle)
}

// Tries one path, which is all that env does for a name that has a slash.
fn attempt(stage: Stage, path: Str, edit chain: Chain) -> List<Loaded> {
  spec call = execve(stage, path)
  claim if succeeds {
    call.outcome == :loaded(as_modeled(result)) and are_loaded(stage, result)
  } else {
    call.outcome is :refused(_)
  }

  claim if fails stop {
    moves_on(call.outcome) == (stop is :doomed(obstacle) and is_passed_over(obstacle))
  }

  claim if call.outcome is :refused(:unseen) { fails :unknown(_) }
  claim if succeeds or (fails stop and not is_circle(stop)) {
    trail_of(chain.steps) == trail_of(old chain.steps) + call.trail
  }

  claim (old chain.steps).is_prefix_of(chain.steps)
  claim if are_true(stage, old chain.steps) { are_true(stage, chain.steps) }

  chain.steps.push(:attempt(path))
  kernel.execute(stage, path, edit chain) catch stop {
    // glibc hands a file with no usable line to /bin/sh, and musl doesn't. If the flaw is in a
    // later file, sh would get a script that isn't its own.
    if stop is :doomed(obstacle)
        and obstacle.cause is :no_line | :misplaced_line | :blank_line | :long_line
        and is_at_attempt(chain) {
      fail unknown(:shell_fallback, obstacle.subject)
    }

    fail stop
  }
}

pub fn not_found(stage: Stage, name: Str, search_path: Str) -> Stop {
  doomed(:not_on_search_path, name, vacancy(stage, name, search_path))
}

// Returns where to put a command that's in no folder. /usr/bin is best, as lines without env name
// it too.
fn vacancy(stage: Stage, name: Str, search_path: Str) -> Text? {
  folders = search_path.split(':').list().sorted_by(folder => folder != "/usr/bin")
  folders.filter_map(folder => lookup.resolve(stage, "/{folder}/{name}").end.vacancy()).first()
}

// Whether no `#!` line has been followed since env's latest attempt began.
fn is_at_attempt(chain: Chain) -> Bool {
  chain.steps.last_where(step => step is :attempt(_) | :script(_, _)) is some(:attempt(_))
}

// The search goes on after ENOENT, ENOTDIR and EACCES, even if they're about the interpreter of the
// file that it tried. Any other error ends it.
fn is_passed_over(obstacle: Obstacle) -> Bool {
  not obstacle.is_overlong and match obstacle.cause {
    :missing | :missing_loader | :broken_link | :carriage_return => true
    :not_folder => true
    :no_execute_bit | :not_file => true
    else => false
  }
}

pub fn has_name(stage: Stage, folder: Str, name: Str) -> Bool {
  claim result == holds(stage, folder, name)

  :found(path, :folder) = lookup.resolve(stage, "/{folder}").end else return false
  stage.entry(child_of(path, name)) is not none
}
