// Predicts execvp, by which env finds its command on the search path.
import ./chain { Cause, Chain, Obstacle, Stop, unknown }
import ./kernel { Loaded }
import ./lookup
import ./stage { Stage, child_of }

// Returns none if no folder has anything by that name. Fails with a Stop if some do, but none
// starts.
pub fn execute(stage: Stage, name: Str, search_path: Str, edit chain: Chain) -> List<Loaded>? {
  chain.steps.push(:search(name, search_path))
  var first_obstacle: Obstacle? = none
  for folder in search_path.split(':') {
    // An empty folder means the working folder.
    candidate = if folder.is_empty() { "./{name}" } else { "{folder}/{name}" }
    steps_before = chain.steps.size
    return attempt(stage, candidate, edit chain) catch stop {
      :doomed(obstacle) = stop else fail stop
      if obstacle.is_overlong or not is_passed_over(obstacle.cause) { fail stop }
      if has_name(stage, folder, name) {
        chain.steps.push(:passed_over(obstacle))
        if first_obstacle is none { first_obstacle = obstacle }
      } else {
        chain.steps.truncate(steps_before)
      }

      continue
    }
  }

  fail Stop.doomed(try first_obstacle)
}

// Tries one path, which is all that env does for a name that has a slash.
pub fn attempt(stage: Stage, path: Str, edit chain: Chain) -> List<Loaded> {
  chain.steps.push(:attempt(path))
  kernel.execute(stage, path, edit chain) catch stop {
    // glibc hands the file to /bin/sh, and musl doesn't. If a later file lacks the line, sh would
    // get a script that isn't its own.
    if stop is :doomed(obstacle) and obstacle.cause == :no_line and is_at_attempt(chain) {
      fail unknown(:shell_fallback, obstacle.subject)
    }

    fail stop
  }
}

// Returns where to put a command that's in no folder. /usr/bin is best, as lines without env name
// it too.
pub fn vacancy(stage: Stage, name: Str, search_path: Str) -> Text? {
  folders = search_path.split(':').list().sorted_by(folder => folder != "/usr/bin")
  folders.filter_map(folder => lookup.resolve(stage, "/{folder}/{name}").end.vacancy()).first()
}

// Whether no `#!` line has been followed since env's latest attempt began.
fn is_at_attempt(chain: Chain) -> Bool {
  chain.steps.last_where(step => step is :attempt(_) | :script(_, _)) is some(:attempt(_))
}

// The search goes on after ENOENT, ENOTDIR and EACCES, even if they're about the interpreter of the
// file that it tried. Any other error ends it.
table is_passed_over(cause: Cause) -> Bool {
  :missing or :missing_loader or :broken_link or :carriage_return => true
  :not_folder                  => true
  :no_execute_bit or :not_file => true
  else                         => false
}

fn has_name(stage: Stage, folder: Str, name: Str) -> Bool {
  :found(path, :folder) = lookup.resolve(stage, "/{folder}").end else return false
  stage.entry(child_of(path, name)) is not none
}
