// What Linux does in one call of execve. This is a plain model for claims, after fs/exec.c. It's
// never built, and it mustn't share helpers or limits with the kernel module. It does read lines by
// `first_line.parse`, which is proved against a file's bytes.
import ./elf { Machine }
import ./first_line { Line }
import ./linux_libraries { library_error }
import ./linux_paths { Error, entry_at, resolved }
import ./stage { File, Stage }

pub spec data Loaded {
  called_as: [u8],
  path: [u8],
  line: Line?,
  is_busybox: Bool,
  is_program: Bool,
}

// A call that works has loaded some scripts, and then a program with its libraries.
pub spec type Outcome = loaded([Loaded]) | refused(Error)

// `trail` has the path of each link, script and program that was followed, in order.
pub spec data Call { trail: [[u8]], outcome: Outcome }

pub spec fn execve(stage: Stage, name: [u8]) -> Call { loading(stage, name, [], []) }

pub spec fn loading(stage: Stage, name: [u8], scripts: [Loaded], earlier: [[u8]]) -> Call {
  decreases max(6 - scripts.size, 0)

  trail = earlier + resolved(stage, name).links
  (path, file) = opened(stage, name) catch error { return Call { trail, outcome: :refused(error) } }
  if scripts.size > 5 { return Call { trail, outcome: :refused(:too_many_links) } }

  is_program = file.content is :program(_)
  last = Loaded { called_as: name, path, line: none, is_busybox: file.is_busybox, is_program }
  match file.content {
    :script(head) => {
      line = line_in(head) else return Call { trail, outcome: :refused(:bad_format) }

      loading(stage, line.interpreter, scripts + [Loaded { ..last, line }], trail + [path])
    }
    :program(program) => if program.loader is some(loader)
        and loader_error(stage, loader, program.machine) is some(error) {
      Call { trail: trail + [path] + resolved(stage, loader).links, outcome: :refused(error) }
    } else if library_error(stage, program) is some(error) {
      Call { trail: trail + [path], outcome: :refused(error) }
    } else {
      Call { trail: trail + [path], outcome: :loaded(scripts + [last]) }
    }
    // This stands for one more script, which names a working program.
    :rewritten if scripts.size == 5 => Call { trail, outcome: :refused(:too_many_links) }
    :rewritten => Call { trail, outcome: :loaded(scripts + [last]) }
    :utf16_script | :plain_text | :other_data => Call { trail, outcome: :refused(:bad_format) }
    :unreadable => Call { trail, outcome: :refused(:unseen) }
  }
}

pub spec fn line_in(head: [u8]) -> Line? {
  if head.size <= 1 << 48 and first_line.parse(head) returns line { return line }
  none
}

// Only a regular file that has an execute bit can be opened to execute.
pub spec fn opened(stage: Stage, name: [u8]) -> ([u8], File) fails Error {
  match resolved(stage, name).end {
    :found(path) if entry_at(stage, path) is some(:file(file)) and file.is_executable =>
      (path, file)
    :found(_) => fail Error.denied
    :failed(error) => fail error
  }
}

// The kiosk's processor isn't known, but it can't suit both of two files that disagree.
pub spec fn loader_error(stage: Stage, name: [u8], machine: Machine?) -> Error? {
  (_, file) = opened(stage, name) catch error { return error }
  match file.content {
    :program(loader) => match (machine, loader.machine) {
      (some(wanted), some(found)) if wanted != found => :bad_loader
      else => none
    }
    :unreadable => :unseen
    else => :bad_loader
  }
}
