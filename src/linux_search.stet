// How the C library's execvp finds a command. This is a plain model for claims. It's never built,
// and it mustn't share helpers with the search module.
import ./linux_exec { Call, Outcome, execve }
import ./linux_paths { entry_at, resolved }
import ./stage { Stage }

pub spec fn execvp(stage: Stage, name: [u8], search_path: [u8]) -> Call {
  if name.has('/') {
    execve(stage, name)
  } else {
    searched(stage, name, search_path.parts(':'), [])
  }
}

// The trail leaves out the folders that have nothing by that name.
pub spec fn searched(stage: Stage, name: [u8], folders: [[u8]], trail: [[u8]]) -> Call {
  decreases folders.size

  folder = folders.first() else return Call { trail, outcome: :refused(:no_entry) }
  call = execve(stage, (if folder.size == 0 { "." } else { folder }) + "/" + name)
  if not moves_on(call.outcome) { return Call { ..call, trail: trail + call.trail } }

  shown = if holds(stage, folder, name) { call.trail } else { [] }
  searched(stage, name, folders[1..], trail + shown)
}

pub spec fn moves_on(outcome: Outcome) -> Bool {
  outcome is :refused(:no_entry | :not_folder | :denied)
}

pub spec fn holds(stage: Stage, folder: [u8], name: [u8]) -> Bool {
  resolved(stage, "/" + folder).end is :found(path)
    and entry_at(stage, path) == :folder
    and entry_at(stage, (if path == "/" { [] } else { path }) + "/" + name) is not none
}
