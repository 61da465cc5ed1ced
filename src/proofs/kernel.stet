// Shows that a script which is met twice in one call would make Linux give up.
part of kernel

// The script is where its name leads, and has that line.
spec fn is_loaded(stage: Stage, script: linux_exec.Loaded) -> Bool {
  opened(stage, script.called_as) returns (path, file)
    and path == script.path
    and file.is_busybox == script.is_busybox
    and not script.is_program
    and file.content is :script(head)
    and script.line == linux_exec.line_in(head)
}

// Each script names the next, and the last one names `next`.
spec fn is_way_to(stage: Stage, scripts: [linux_exec.Loaded], next: [u8]) -> Bool {
  every index, script in scripts {
    is_loaded(stage, script)
      and script.line is some(line)
      and line.interpreter
        == if index + 1 < scripts.size { scripts[index + 1].called_as } else { next }
  }
}

spec fn opens(stage: Stage, name: [u8], script: linux_exec.Loaded) -> Bool {
  opened(stage, name) returns (path, _) and path == script.path
}

// From any script on a way that leads back into itself, Linux goes round until its limit.
proof fn circle_is_refused(
  stage: Stage,
  way: [linux_exec.Loaded],
  next: [u8],
  start: Int,
  name: [u8],
  at: Int,
  scripts: [linux_exec.Loaded],
  trail: [[u8]],
) {
  require is_way_to(stage, way, next)
  require 0 <= start < way.size and opens(stage, next, way[start])
  require 0 <= at < way.size and opens(stage, name, way[at])
  decreases max(6 - scripts.size, 0)
  claim loading(stage, name, scripts, trail).outcome == :refused(:too_many_links)

  script = way[at]
  if scripts.size <= 5 and script.line is some(line) {
    circle_is_refused(
      stage,
      way,
      next,
      start,
      line.interpreter,
      if at + 1 < way.size { at + 1 } else { start },
      scripts + [linux_exec.Loaded { ..script, called_as: name }],
      trail + resolved(stage, name).links + [script.path],
    )
  }
}
