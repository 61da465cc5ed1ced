// When a program has its shared libraries, by the rule in README.md. This is a plain model for
// claims. It's never built, and it mustn't share helpers with the libraries module.
import ./elf { Machine, Program }
import ./linux_paths { Error, entry_at, resolved }
import ./stage { Stage }

pub spec fn library_error(stage: Stage, program: Program) -> Error? {
  opaque

  if is_supplied(stage, program, false) { return none }
  if is_supplied(stage, program, true) { :unseen } else { :no_library }
}

pub spec data Supply { names: [Text] }

// Some set of libraries has all that the program names, and all that they name themselves. If
// `is_hopeful`, whatever can't be seen is taken to be just what's wanted.
pub spec fn is_supplied(stage: Stage, program: Program, is_hopeful: Bool) -> Bool {
  any supply: Supply {
    covers(supply, program) and is_whole(stage, program.machine, supply, is_hopeful)
  }
}

pub spec fn covers(supply: Supply, program: Program) -> Bool {
  every name in program.libraries { supply.names.has(name) }
}

pub spec fn is_whole(stage: Stage, machine: Machine?, supply: Supply, is_hopeful: Bool) -> Bool {
  every name in supply.names {
    is_present(stage, machine, name, supply) or is_hopeful and may_be_hidden(stage, name)
  }
}

// Some library by that name needs nothing beyond the supply.
pub spec fn is_present(stage: Stage, machine: Machine?, name: Str, supply: Supply) -> Bool {
  is_added(stage, name) or any path: Text {
    is_place_for(stage, name, path)
      and library_at(stage, machine, path) is some(library)
      and covers(supply, library)
  }
}

// A repair that gives a path puts its library there, where it's found as any other is.
pub spec fn is_added(stage: Stage, name: Str) -> Bool {
  not name.has('/')
    and any repair in stage.repairs { repair.action == :add_library and repair.path == name }
}

pub spec fn may_be_hidden(stage: Stage, name: Str) -> Bool {
  (any path: Text { is_place_for(stage, name, path) and is_hidden(stage, path) })
    or not name.has('/') and any path, entry in stage.entries {
      entry is :unseen and path is not "/dev" | "/proc" | "/run" | "/sys"
    }
}

pub spec fn is_place_for(stage: Stage, name: Str, path: Str) -> Bool {
  if name.has('/') { return path == name }
  (path == name or path.ends_with("/" + name.bytes))
    and (stage.entries.has(path) or any repair in stage.repairs { repair.path == path })
}

pub spec fn library_at(stage: Stage, machine: Machine?, path: [u8]) -> Program? {
  :found(target) = resolved(stage, path).end else return none
  :file(file) = try entry_at(stage, target) else return none
  :program(library) = file.content else return none
  match (machine, library.machine) {
    (some(wanted), some(found)) if wanted != found => none
    else => if library.is_library { library } else { none }
  }
}

pub spec fn is_hidden(stage: Stage, path: [u8]) -> Bool {
  match resolved(stage, path).end {
    :found(target) => entry_at(stage, target) is some(:file(file)) and file.content is :unreadable
    :failed(error) => error == :unseen
  }
}
