// Predicts one call of execve: from a file, through the interpreter lines, to a program and
// its libraries.
part proofs/kernel

import ./chain {
  Chain, Obstacle, Stop, are_true, circle_of, doomed, error_for, is_circle, stop_at, trail_of,
  unknown,
}
import ./elf { Machine }
import ./first_line { Line }
import ./libraries
import ./linux_exec { execve, loader_error, loading, opened }
import ./linux_paths { entry_at, resolved }
import ./lookup
import ./stage { File, Stage }

// Linux follows this many `#!` lines in one call.
const max_scripts = 5

// A file on the way to the program. `called_as` is how it was spelled, and a script has a `line`.
pub data Loaded {
  called_as: Text,
  path: Text,
  line: Line?,
  is_busybox: Bool,
  // The last file isn't one if it's a script that a repair has rewritten.
  is_program: Bool = false,
}

// Returns the scripts in order, and then the program. Fails with a Stop.
pub fn execute(stage: Stage, name: Str, edit chain: Chain) -> List<Loaded> {
  spec call = execve(stage, name)

  // Linux loads the same files, or else refuses with the error that the stop stands for.
  claim if succeeds { call.outcome == :loaded(as_modeled(result)) }
  claim if fails stop { call.outcome is :refused(error) and error_for(stop) == error }

  // The chain gains each link and file that Linux passes, in order, and nothing that's untrue.
  claim if succeeds or (fails stop and not is_circle(stop)) {
    trail_of(chain.steps) == trail_of(old chain.steps) + call.trail
  }

  claim (old chain.steps).is_prefix_of(chain.steps)
  claim if are_true(stage, old chain.steps) { are_true(stage, chain.steps) }

  // Nothing starts unless every file on the way is in the stage and has an execute bit.
  claim if succeeds {
    every file in result { is_executable(stage, file.path) }
  }

  // The way begins at the name, follows each line, and ends at a program.
  claim if succeeds { 1 <= result.size <= 6 and result[0].called_as == name }
  claim if succeeds {
    every index in 1..result.size {
      result[index - 1].line?.interpreter == result[index].called_as
    }
  }

  claim if succeeds {
    every file in result { leads_to(stage, file.called_as, file.path) }
  }

  claim if succeeds { is_program(stage, result[result.size - 1].path) }
  claim terminates

  var loaded = List<Loaded>(), called_as = copy name
  spec var trail: [[u8]] = []
  loop {
    invariant execve(stage, name) == loading(stage, called_as, as_modeled(loaded), trail)
    invariant trail_of(chain.steps) == trail_of(old chain.steps) + trail

    // This is what makes a script that's met again a true circle.
    invariant is_way_to(stage, as_modeled(loaded), called_as)

    named_by: Source = if loaded.last() is some(script) { :line_of(script.path) } else { :caller }
    (path, file) = open(stage, called_as, named_by, edit chain)
    if loaded.find_where(earlier => earlier.path == path) is some(start) {
      spec way = as_modeled(loaded)
      proof circle_is_refused(stage, way, called_as, start, called_as, start, way, trail)
      fail circle_of(loaded[start..].map(script => script.path))
    }

    check_depth(loaded)

    is_busybox = file.is_busybox
    match file.content {
      :script(head) => {
        line = read_line(path, head)
        chain.steps.push(:script(path, line))
        spec trail = trail + resolved(stage, called_as).links + [path.bytes]
        loaded.push(Loaded { called_as, path, line, is_busybox })
        called_as = line.interpreter
      }
      :program(program) => {
        chain.steps.push(:program(path))
        if program.loader is some(loader) {
          check_loader(stage, loader, path, program.machine, edit chain)
        }

        libraries.check(stage, path, program, edit chain)
        loaded.push(Loaded { called_as, path, line: none, is_busybox, is_program: true })
        return loaded
      }
      :rewritten => {
        loaded.push(Loaded { called_as, path, line: none, is_busybox })
        check_depth(loaded)
        return loaded
      }
      :utf16_script => fail doomed(:utf16, path)
      :plain_text => fail doomed(:no_line, path)
      :other_data => fail doomed(:not_program, path)
      :unreadable => fail unknown(:unreadable, path)
    }
  }
}

// Linux would load just these files, if it were given the first one's name.
pub spec fn are_loaded(stage: Stage, files: [Loaded]) -> Bool {
  files.size > 0 and execve(stage, files[0].called_as).outcome == :loaded(as_modeled(files))
}

pub spec fn as_modeled(files: [Loaded]) -> [linux_exec.Loaded] {
  files.map(file => linux_exec.Loaded {
    called_as: file.called_as,
    path: file.path,
    line: file.line,
    is_busybox: file.is_busybox,
    is_program: file.is_program,
  })
}

spec fn leads_to(stage: Stage, name: Str, path: Str) -> Bool {
  lookup.resolve(stage, name).end is :found(found, _) and found == path
}

spec fn is_executable(stage: Stage, path: Str) -> Bool {
  stage.entry(path) is some(:file(file)) and file.is_executable
}

spec fn is_program(stage: Stage, path: Str) -> Bool {
  stage.entry(path) is some(:file(file)) and file.content is :program(_) | :rewritten
}

fn check_depth(scripts: [Loaded]) {
  if scripts.size > max_scripts {
    fail doomed(:too_many_scripts, scripts[max_scripts - 1].path)
  }
}

// The kernel opens a dynamic program's loader too, and fails the whole call without it.
fn check_loader(stage: Stage, name: Str, program: Str, machine: Machine?, edit chain: Chain) {
  claim if succeeds {
    loader_error(stage, name, machine) is none and chain.steps == old chain.steps
  }

  claim if fails stop {
    loader_error(stage, name, machine) is some(error) and error_for(stop) == error
  }

  claim if fails stop and not is_circle(stop) {
    trail_of(chain.steps) == trail_of(old chain.steps) + resolved(stage, name).links
  }

  claim (old chain.steps).is_prefix_of(chain.steps)
  claim if are_true(stage, old chain.steps) { are_true(stage, chain.steps) }

  steps_before = chain.steps.size
  chain.steps.push(:loader(name))
  (path, file) = open(stage, name, :program, edit chain)
  match file.content {
    // The program is blamed, since others may need the loader as it is.
    :program(loader) if not loader.suits(machine) => fail doomed(:wrong_processor, program)
    // Nearly every program has a loader, so one that works is left out of the chain.
    :program(_) => chain.steps.truncate(steps_before)
    :unreadable => fail unknown(:unreadable, path)
    :script(_) | :rewritten | :utf16_script | :plain_text | :other_data =>
      fail doomed(:bad_loader, path)
  }
}

// Where the name of a file came from.
type Source = caller | line_of(Text) | program

// Finds a file that may be executed.
fn open(stage: Stage, name: Str, named_by: Source, edit chain: Chain) -> (Text, File) {
  claim if succeeds {
    stage.entry(result.0) == :file(result.1)
      and result.1.is_executable
      and leads_to(stage, name, result.0)
  }

  claim if succeeds {
    opened(stage, name) returns (path, file)
      and path == result.0
      and file == result.1
      and entry_at(stage, path) == :file(file)
  }

  claim if fails stop { opened(stage, name) fails error and error_for(stop) == error }

  claim if succeeds or (fails stop and not is_circle(stop)) {
    trail_of(chain.steps) == trail_of(old chain.steps) + resolved(stage, name).links
  }

  claim (old chain.steps).is_prefix_of(chain.steps)
  claim if are_true(stage, old chain.steps) { are_true(stage, chain.steps) }

  found = lookup.visit(stage, name, edit chain.visited)
  for done, link in found.links {
    invariant trail_of(chain.steps)
      == trail_of(old chain.steps) + found.links[..done].map(passed => passed.path.bytes)

    chain.steps.push(:link(link))
  }

  if found.end is :found(path, :file(file)) and file.first_name is some(first_name) {
    chain.steps.push(:hard_link(path, first_name))
  }

  match found.end {
    :found(path, :file(file)) if file.is_executable => (path, file)
    :found(path, :file(_)) => fail doomed(:no_execute_bit, path)
    :missing(_) if named_by is :line_of(script) and name.has('\r') =>
      fail doomed(:carriage_return, script)
    :missing(gap) if named_by is :program =>
      fail doomed(:missing_loader, gap.wanted, found.end.vacancy())
    else => fail stop_at(name, found.end)
  }
}

fn read_line(path: Str, head: [u8]) -> Line {
  first_line.parse(head) catch flaw {
    fail match flaw {
      :misplaced => doomed(:misplaced_line, path)
      :blank => doomed(:blank_line, path)
      // With old Mac line endings, the whole file is one line.
      :too_long if head.has('\r') and not head.has('\n') =>
        :doomed(Obstacle { cause: :carriage_return, subject: path, is_overlong: true })
      :too_long => doomed(:long_line, path)
    }
  }
}
