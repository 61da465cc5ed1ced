// Shows that a stage allows only so many different starts of env, so that a chain which never
// repeats one has to end. Each has a staged script, some of the words from a staged line, and a
// search path that's the given one or was set by such words.
part of launch

spec fn staged_paths(stage: Stage) -> [[u8]] {
  stage.entries.entry_list().map(entry => entry.key.bytes)
}

// These words, and what's left of them each time that env starts env.
spec fn remainders(words: [Text]) -> [[Text]] {
  decreases env.length_of(words)
  claim result.has(words)

  command = command_in(words) else return [words]
  [words] + remainders(command.arguments)
}

proof fn remainders_go_on(first: [Text], words: [Text]) {
  require remainders(first).has(words)
  decreases env.length_of(first)
  claim if command_in(words) is some(command) { remainders(first).has(command.arguments) }

  if words != first and command_in(first) is some(command) {
    remainders_go_on(command.arguments, words)
  }
}

spec fn line_at(stage: Stage, path: [u8]) -> Line? {
  :file(file) = try entry_at(stage, path) else return none
  if file.content is :script(head) { linux_exec.line_in(head) } else { none }
}

spec fn words_at(stage: Stage, path: [u8]) -> [Text] {
  if line_at(stage, path)?.argument is some(word) { [word] } else { [] }
}

spec fn possible_words(stage: Stage) -> [[Text]] {
  staged_paths(stage).flat_map(path => remainders(words_at(stage, path)))
}

spec fn path_set_by(words: [Text]) -> [u8] {
  if command_in(words)?.search_path is some(path) { path.bytes } else { [] }
}

spec fn possible_paths(stage: Stage, given: [u8]) -> [[u8]] {
  [given] + possible_words(stage).map(words => path_set_by(words))
}

spec fn is_possible(stage: Stage, given: [u8], start: EnvStart) -> Bool {
  staged_paths(stage).has(start.script)
    and remainders(words_at(stage, start.script)).has(start.words)
    and possible_paths(stage, given).has(start.search_path)
}

spec fn starts_with_words(script: [u8], words: [Text], search_paths: [[u8]]) -> [EnvStart] {
  search_paths.flat_map(search_path => [
    EnvStart { script, words, search_path, is_busybox: false },
    EnvStart { script, words, search_path, is_busybox: true },
  ])
}

spec fn starts_from(stage: Stage, given: [u8], script: [u8]) -> [EnvStart] {
  remainders(words_at(stage, script))
    .flat_map(words => starts_with_words(script, words, possible_paths(stage, given)))
}

spec fn possible_starts(stage: Stage, given: [u8]) -> [EnvStart] {
  opaque

  staged_paths(stage).flat_map(script => starts_from(stage, given, script))
}

proof fn is_listed(stage: Stage, given: [u8], start: EnvStart) {
  require is_possible(stage, given, start)
  claim possible_starts(stage, given).has(start)

  prove starts_with_words(start.script, start.words, possible_paths(stage, given)).has(start)
  prove starts_from(stage, given, start.script).has(start)
}

// Each file but the last is a staged script, with the line that it has there.
spec fn are_staged(stage: Stage, files: [linux_exec.Loaded], count: Int) -> Bool {
  every at, file in files {
    if at < count {
      staged_paths(stage).has(file.path) and file.line == line_at(stage, file.path)
    }
  }
}

proof fn loading_is_staged(stage: Stage, name: [u8], scripts: [linux_exec.Loaded], trail: [[u8]]) {
  require are_staged(stage, scripts, scripts.size)
  decreases max(6 - scripts.size, 0)
  claim if linux_exec.loading(stage, name, scripts, trail).outcome is :loaded(files) {
    are_staged(stage, files, files.size - 1)
  }

  if scripts.size <= 5
      and linux_exec.opened(stage, name) returns (path, file)
      and line_at(stage, path) is some(line) {
    loading_is_staged(
      stage,
      line.interpreter,
      scripts + [
        linux_exec.Loaded {
          called_as: name,
          path,
          line,
          is_busybox: file.is_busybox,
          is_program: false,
        },
      ],
      trail + resolved(stage, name).links + [path],
    )
  }
}

proof fn search_is_staged(stage: Stage, name: [u8], folders: [[u8]], trail: [[u8]]) {
  decreases folders.size
  claim if linux_search.searched(stage, name, folders, trail).outcome is :loaded(files) {
    are_staged(stage, files, files.size - 1)
  }

  if folders.first() is some(folder) {
    path = (if folder.size == 0 { "." } else { folder }) + "/" + name
    loading_is_staged(stage, path, [], [])
    shown = if linux_search.holds(stage, folder, name) {
      linux_exec.execve(stage, path).trail
    } else {
      []
    }

    search_is_staged(stage, name, folders[1..], trail + shown)
  }
}

proof fn lines_are_possible(
  stage: Stage,
  given: [u8],
  files: [linux_exec.Loaded],
  search_path: [u8],
) {
  require are_staged(stage, files, files.size - 1), possible_paths(stage, given).has(search_path)
  claim if after_lines(files, search_path) is :env(start) { is_possible(stage, given, start) }
}

proof fn turn_is_possible(stage: Stage, given: [u8], start: EnvStart) {
  require is_possible(stage, given, start)
  claim if env_turn(stage, start).next is :env(next) { is_possible(stage, given, next) }

  if command_in(start.words) is some(command) {
    search_path = if command.search_path is some(set) { set.bytes } else { start.search_path }
    prove possible_words(stage).has(start.words)
    remainders_go_on(words_at(stage, start.script), start.words)
    loading_is_staged(stage, command.name, [], [])
    search_is_staged(stage, command.name, search_path.parts(':'), [])
    if execvp(stage, command.name, search_path).outcome is :loaded(files) {
      lines_are_possible(stage, given, files, search_path)
    }
  }
}

proof fn every_turn_is_possible(stage: Stage, given: [u8], script: [u8], turns: Int) {
  decreases max(turns, 0)
  claim if progress(stage, given, script, turns).next is :env(start) {
    is_possible(stage, given, start) and possible_starts(stage, given).has(start)
  }

  if turns > 0 {
    every_turn_is_possible(stage, given, script, turns - 1)
    if progress(stage, given, script, turns - 1).next is :env(start) {
      turn_is_possible(stage, given, start)
    }
  } else {
    loading_is_staged(stage, script, [], [])
    if linux_exec.execve(stage, script).outcome is :loaded(files) {
      // The first start of env comes from a staged line, with the given search path.
      lines_are_possible(stage, given, files, given)
    }
  }

  if progress(stage, given, script, turns).next is :env(start) { is_listed(stage, given, start) }
}
