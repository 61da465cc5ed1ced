// Decides which of the stage's files are scripts to judge.
part proofs/census

import ./linux_paths { entry_at, resolved }
import ./lookup { End }
import ./stage { Entry, File, Stage, is_below, is_filled_at_boot, parent_of }

// Each list is sorted. A script that links lead to is there once, under its own path.
pub data Census {
  scripts: List<Text>,
  broken_links: List<Text>,  // These and the next may have been scripts, or held some.
  unreadable: List<Text>,
}

// Each place is a folder to search, or a file that's a script whatever it holds.
pub fn take_census(stage: Stage, places: [Text]) -> Census {
  // Nothing in a place is missed, even behind links, and nor is a place that isn't a folder.
  claim every path, entry in stage.entries {
    if is_surveyed(stage, places, path) {
      match due_for(stage, path, entry) {
        :script(due) => any script in result.scripts { script == due }
        :unreadable(due) => any hidden in result.unreadable { hidden == due }
        :broken_link => result.broken_links.has(path)
        :nothing | :into_unseen => true
      }
    }
  }

  claim every place in places {
    if script_named(stage, place) is some(due) {
      any script in result.scripts { script == due }
    }
  }

  // Each script is there once, and only for one of those reasons.
  claim result.scripts.all_distinct(script => script)
  claim every script in result.scripts { is_due(stage, places, script) }
  claim terminates

  folders = folders_to_search(stage, places)
  var scripts = named_scripts(stage, places), broken_links = Set<Text>(), unreadable = Set<Text>()
  spec at_first = scripts
  for path, entry in stage.entries {
    invariant every script in at_first { scripts.has(script) }
    invariant every script in scripts { is_due(stage, places, script) }
    invariant every done, stored in stage.entries {
      if not _rest.has(done) and is_surveyed(stage, places, done) {
        match due_for(stage, done, stored) {
          :script(due) => any script in scripts { script == due }
          :unreadable(due) => any hidden in unreadable { hidden == due }
          :broken_link => broken_links.has(done)
          :nothing | :into_unseen => true
        }
      }
    }

    prove is_below_any(path, folders) == is_surveyed(stage, places, path)
    if not is_below_any(path, folders) { continue }
    match end_of(stage, path, entry) {
      :found(target, :file(file)) if file.content is :unreadable => unreadable.add(target)
      :found(target, :file(file)) => if is_script(file) { scripts.add(target) }
      :found(_, _) => {}
      :unseen(target) => if not is_filled_at_boot(target) { unreadable.add(target) }
      :missing(_) | :not_folder(_) | :circular(_) | :too_many_links(_) | :name_too_long =>
        broken_links.add(path)
    }
  }

  Census {
    scripts: in_order(scripts),
    broken_links: in_order(broken_links),
    unreadable: in_order(unreadable),
  }
}

// Returns the places that aren't folders.
fn named_scripts(stage: Stage, places: [Text]) -> Set<Text> {
  claim every place in places {
    if script_named(stage, place) is some(due) {
      any script in result { script == due }
    }
  }

  claim every script in result {
    any place in places { script_named(stage, place) == script.bytes }
  }

  var scripts = Set<Text>()
  for place in places {
    match lookup.resolve(stage, place).end {
      :found(_, :folder) => {}
      :found(path, _) => scripts.add(path)
      else => scripts.add(plain_spelling(place))
    }
  }

  scripts
}

// A final slash or dot stays, as does `..`, since each asks for a folder. An empty place isn't the
// root.
fn plain_spelling(place: Str) -> Text {
  if place.is_empty() { return "" }

  names = place.split('/').list()
  var plain = ""
  for index, name in names {
    if name is not "" | "." or index == names.size - 1 { plain.add("/{name}") }
  }

  plain
}

// Returns the folders that the places lead to. Each link below one is followed as a place is.
fn folders_to_search(stage: Stage, places: [Text]) -> Set<Text> {
  claim every path: Text {
    is_surveyed(stage, places, path) == any folder in result { is_below(path, folder) }
  }

  claim terminates

  var folders = Set<Text>(), pending = places.map(place => place[..])
  var unfollowed = links_by_folder(stage)
  while pending.pop() is some(name) {
    decreases (unfollowed.size, pending.size)
    invariant are_links_below(stage, unfollowed)
    invariant every waiting in pending { is_followed(stage, places, waiting) }
    invariant every folder in folders { is_searched(stage, places, folder) }
    invariant every folder in folders { not unfollowed.has(folder) }
    invariant every place in places { pending.has(place) or is_taken_in(stage, place, folders) }
    invariant every link, entry in stage.entries {
      if entry is :link(_) {
        is_listed(unfollowed, link) or pending.has(link) or is_taken_in(stage, link, folders)
      }
    }

    :found(folder, :folder) = lookup.resolve(stage, name).end else continue
    proof following_searches(stage, places, name, folder)
    folders.add(folder)
    if unfollowed.swap_remove(folder) is some(links) { pending.append(links) }
  }

  proof nothing_is_left(stage, places, folders)
  folders
}

// Lists each link under every folder that's above it.
fn links_by_folder(stage: Stage) -> Map<Text, List<Str>> {
  claim are_links_below(stage, result)
  claim every link, entry in stage.entries {
    if entry is :link(_) { is_listed(result, link) }
  }

  claim terminates

  var links = Map<Text, List<Str>>()
  for path, entry in stage.entries {
    invariant are_links_below(stage, links)
    invariant every link, stored in stage.entries {
      if stored is :link(_) and not _rest.has(link) { is_listed(links, link) }
    }

    if entry is not :link(_) { continue }
    var above = path[..]
    spec before = links
    while above != "/" {
      decreases if above == "/" { 0 } else { above.size + 1 }
      invariant are_links_below(stage, links)
      invariant every link: Text {
        if is_listed(before, link) { is_listed(links, link) }
      }

      invariant every folder: Text {
        if is_below(above, folder) { is_below(path, folder) }
      }

      invariant every folder: Text {
        if is_below(path, folder) and not is_below(above, folder) {
          links.get(folder) is some(below) and below.has(path)
        }
      }

      above = parent_of(above)
      links.get_or_insert(above, []).push(path)
    }
  }

  links
}

fn in_order(paths: Set<Text>) -> List<Text> {
  claim result.all_distinct(path => path)
  claim every path in paths { result.has(path) }
  claim every path in result { paths.has(path) }

  paths.keys().sorted()
}

// A stored path has no link above it, so only a link needs looking up.
fn end_of(stage: Stage, path: Str, entry: Entry) -> End {
  match entry {
    :link(_) => lookup.resolve(stage, path).end
    :unseen => :unseen(path)
    else => :found(path, entry)
  }
}

// Text with an execute bit is meant to be started, even if its `#!` line was forgotten.
fn is_script(file: File) -> Bool {
  match file.content {
    :script(_) | :utf16_script | :rewritten => true
    :plain_text => file.is_executable
    :program(_) | :other_data | :unreadable => false
  }
}

fn is_below_any(path: Str, folders: Set<Text>) -> Bool {
  claim result == any folder in folders { is_below(path, folder) }
  claim terminates

  var above = path
  while above != "/" {
    decreases if above == "/" { 0 } else { above.size + 1 }
    invariant every folder in folders { is_below(path, folder) == is_below(above, folder) }

    above = parent_of(above)
    if folders.has(above) { return true }
  }

  false
}

// The rest is for claims.

pub spec fn is_surveyed(stage: Stage, places: [Text], path: [u8]) -> Bool {
  any hops: Hops { is_reached(stage, places, path, hops.count) }
}

spec data Hops { count: Int }

// The path is below a place, or below a folder that this many links lead to, each below the last.
spec fn is_reached(stage: Stage, places: [Text], path: [u8], hops: Int) -> Bool {
  decreases max(hops, 0)

  if hops <= 0 {
    return any place in places { leads_above(stage, place, path) }
  }

  any link, entry in stage.entries {
    entry is :link(_)
      and leads_above(stage, link, path)
      and is_reached(stage, places, link, hops - 1)
  }
}

spec fn leads_above(stage: Stage, name: [u8], path: [u8]) -> Bool {
  folder_named(stage, name) is some(folder) and is_below(path, folder)
}

spec fn folder_named(stage: Stage, place: [u8]) -> [u8]? {
  :found(path) = resolved(stage, place).end else return none
  if entry_at(stage, path) == :folder { path } else { none }
}

spec fn script_named(stage: Stage, place: Str) -> [u8]? {
  if resolved(stage, place).end is :found(path) {
    return if entry_at(stage, path) == :folder { none } else { path }
  }

  if plain_spelling(place) returns plain { return plain.bytes }
  none
}

// What the census has to list for one entry. A link into the unseen is only tested.
spec type Due = script([u8]) | unreadable([u8]) | broken_link | into_unseen | nothing

// A link counts as what it leads to.
spec fn due_for(stage: Stage, path: [u8], entry: Entry) -> Due {
  if entry is not :link(_) { return due_at(path, entry) }
  match resolved(stage, path).end {
    :found(target) => due_at(target, entry_at(stage, target) else :special)
    :failed(:unseen) => :into_unseen
    :failed(_) => :broken_link
  }
}

spec fn due_at(path: [u8], entry: Entry) -> Due {
  match entry {
    _ if looks_like_script(entry) => :script(path)
    :file(file) if file.content is :unreadable => :unreadable(path)
    :unseen if path != "/dev" and path != "/proc" and path != "/run" and path != "/sys" =>
      :unreadable(path)
    else => :nothing
  }
}

pub spec fn looks_like_script(entry: Entry) -> Bool {
  entry is :file(file)
    and (file.content is :script(_) | :utf16_script | :rewritten
      or file.is_executable and file.content is :plain_text)
}

spec fn is_due(stage: Stage, places: [Text], script: [u8]) -> Bool {
  (any place in places { script_named(stage, place) == script })
    or any path, entry in stage.entries {
      is_surveyed(stage, places, path) and due_for(stage, path, entry) == :script(script)
    }
}
