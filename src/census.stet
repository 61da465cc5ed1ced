// Decides which of the stage's files are scripts to judge.
import ./lookup
import ./stage { File, Stage, is_filled_at_boot, parent_of }

// Each list is sorted. A script that links lead to is there once, under its own path.
pub data Census {
  scripts: List<Text>,
  broken_links: List<Text>,  // These and the next may have been scripts, or held some.
  unreadable: List<Text>,
}

// Each place is a folder to search, or a file that's a script whatever it holds.
pub fn take_census(stage: Stage, places: [Text]) -> Census {
  var scripts = Set<Text>(), folders = Set<Text>()
  for place in places {
    match lookup.resolve(stage, place).end {
      :found(path, :folder) => folders.add(path)
      :found(path, _) => scripts.add(path)
      else => scripts.add(place)
    }
  }

  var broken_links = Set<Text>(), unreadable = Set<Text>()
  for path, _ in stage.entries {
    if not is_below_any(path, folders) { continue }
    match lookup.resolve(stage, path).end {
      :found(target, :file(file)) if file.content is :unreadable => unreadable.add(target)
      :found(target, :file(file)) => if is_script(file) { scripts.add(target) }
      :found(_, _) => {}
      :unseen(target) => if not is_filled_at_boot(target) { unreadable.add(target) }
      :missing(_) | :not_folder(_) | :circular(_) | :too_many_links | :name_too_long =>
        broken_links.add(path)
    }
  }

  Census {
    scripts: scripts.keys().sorted(),
    broken_links: broken_links.keys().sorted(),
    unreadable: unreadable.keys().sorted(),
  }
}

// Text with an execute bit is meant to be started, even if its `#!` line was forgotten.
fn is_script(file: File) -> Bool {
  match file.content {
    :script(_) | :utf16_script | :rewritten => true
    :plain_text => file.is_executable
    :program(_) | :other_data | :unreadable => false
  }
}

fn is_below_any(path: Str, folders: Set<Text>) -> Bool {
  var above = path
  while above != "/" {
    above = parent_of(above)
    if folders.has(above) { return true }
  }

  false
}
