// Resolves a path inside the stage, one name at a time, as the kernel will once the stage is its
// root.
part proofs/lookup, proofs/link_circles

import system
import ./linux_paths { Walk, entry_at, path_of, resolved, walked }
import ./stage { Entry, Stage, child_of, parent_of }

// These two limits are Linux's.
const max_links = 40
const max_name_bytes = 255

pub data Link { path: Text, target: Text }
pub data Lookup { links: List<Link>, end: End }

pub type End =
  | found(Text, Entry)
  | missing(Gap)
  | not_folder(Text)
  | circular(Circle)
  | too_many_links(Text)  // The link that was one too many.
  | name_too_long
  | unseen(Text)

pub data Gap {
  wanted: Text,          // Where the lookup was heading, as far as any `..`.
  is_link_target: Bool,  // The missing name came from a link.
  could_be_file: Bool,   // A file at `wanted` would end the lookup.
}

pub data Circle {
  link: Text,           // The circle's first link by name, wherever the lookup entered it.
  could_be_file: Bool,  // A file in place of `link` would end the lookup.
}

// Returns the links that were followed, and the path where the lookup ended or was heading.
pub fn Lookup.paths(self) -> List<Text> {
  var paths = @links.map(link => link.path)
  match @end {
    :found(path, _) | :not_folder(path) | :too_many_links(path) | :unseen(path) => paths.push(path)
    :missing(gap) => paths.push(gap.wanted)
    :circular(_) | :name_too_long => {}
  }

  paths
}

// Returns the path at which a new file would have been found.
pub fn End.vacancy(self) -> Text? {
  match self {
    :missing(gap) if gap.could_be_file => gap.wanted
    :circular(circle) if circle.could_be_file => circle.link
    else => none
  }
}

// What's left to resolve. `end_of_link` follows the names that a link's target added.
type Pending = name(Text) | end_of_link

// A relative path starts at the root, which is the working folder at boot.
pub fn resolve(stage: Stage, path: Str) -> Lookup {
  // It ends as Linux would. It follows the same links too, but stops as soon as a circle closes.
  claim is_same_walk(result.links, result.end, resolved(stage, path))
  claim if result.end is :found(at, entry) {
    entry_at(stage, at) == entry and entry is :folder | :file(_) | :special
  }

  claim every link in result.links { entry_at(stage, link.path) == :link(link.target) }

  // Whatever is staged where the running system mounts its own, it's never followed or found.
  claim every link in result.links { link.path is not "/dev" | "/proc" | "/run" | "/sys" }
  claim if result.end is :found(at, _) { at is not "/dev" | "/proc" | "/run" | "/sys" }
  claim terminates

  var links = List<Link>(), pending = List<Pending>()
  end = walk(stage, path, edit links, edit pending)
  Lookup { links, end }
}

// Resolves a path for a prediction, and notes each path at which a repair could change what's
// found. A repair is only tried on the predictions that noted its path, so every credit rests on
// this. An edit reaches all of a file's hard links, and goes by the first of their names.
pub fn visit(stage: Stage, path: Str, edit visited: List<Text>) -> Lookup {
  claim result == resolve(stage, path)
  claim (old visited).is_prefix_of(visited)
  claim every link in result.links { visited.has(link.path) }
  claim if result.end is :found(at, entry) {
    visited.has(at) and if entry is :file(file) { visited.has(file.first_name else at) }
  }

  found = resolve(stage, path)
  visited.append(found.paths())
  if found.end is :found(_, :file(file)) and file.first_name is some(first_name) {
    visited.push(first_name)
  }

  found
}

// Paths with the same destination mean the same file, even if it can't be reached.
pub type Destination =
  | at(Text)                       // It's there, or would be found if it were put there.
  | past(Text, names: List<Text>)  // The lookup stops short, with these names still to go.

pub fn destination(stage: Stage, path: Str) -> Destination {
  var links = List<Link>(), pending = List<Pending>()
  end = walk(stage, path, edit links, edit pending)
  if end.vacancy() is some(vacancy) { return :at(vacancy) }

  var names = List<Text>()
  for next in reverse pending {
    if next is :name(name) and name is not "" | "." { names.push(name) }
  }

  match end {
    :found(found, _) => :at(found)
    :missing(gap) => :past(gap.wanted, names)
    :circular(circle) => :past(circle.link, names)
    :not_folder(stop) | :too_many_links(stop) | :unseen(stop) => :past(stop, names)
    :name_too_long => :past(path, names)
  }
}

spec fn is_same_walk(links: [Link], end: End, walk: Walk) -> Bool {
  (end is :circular(_) or links.map(link => link.path.bytes) == walk.links) and match end {
    :found(path, _) => walk.end == :found(path.bytes)
    :missing(_) => walk.end == :failed(:no_entry)
    :not_folder(_) => walk.end == :failed(:not_folder)
    :circular(_) | :too_many_links(_) => walk.end == :failed(:too_many_links)
    :name_too_long => walk.end == :failed(:name_too_long)
    :unseen(_) => walk.end == :failed(:unseen)
  }
}

// Leaves in `pending` what it didn't get to.
fn walk(stage: Stage, path: Str, edit links: List<Link>, edit pending: List<Pending>) -> End {
  proved require links.is_empty()
  claim is_same_walk(links, result, resolved(stage, path))
  claim every link in links { entry_at(stage, link.path) == :link(link.target) }

  // What's found is in the stage, and a lookup never stops at a link.
  claim if result is :found(at, entry) { entry_at(stage, at) == entry }
  claim if result is :found(at, :file(file)) { stage.entry(at) == :file(file) }
  claim result is not :found(_, :link(_) | :unseen)
  claim terminates

  if path.is_empty() {
    return :missing(Gap { wanted: "", is_link_target: false, could_be_file: false })
  }

  pending = names_in(path)
  var here = "/", open_links = List<Text>()
  spec var folders: [[u8]] = []
  proof names_pushed(stage, open_links, folders, [], [], pending)
  while pending.pop() is some(next) {
    decreases (max_links - links.size, pending.size)
    invariant here == path_of(folders) and are_folders(stage, folders)
    invariant every waiting in pending {
      if waiting is :name(name) { not name.has('/') }
    }

    invariant links.size <= 40 and are_open(stage, open_links, folders, [], pending)
    invariant resolved(stage, path)
      == walked(stage, folders, names_of(pending), links.map(link => link.path.bytes))

    :name(name) = next else {
      _ = open_links.pop()
      continue
    }

    proof stay_open(stage, open_links, folders, name, [], pending)
    if name is "" | "." { continue }
    if name == ".." {
      here = copy parent_of(here)
      proof parent_is_one_up(stage, folders)
      spec folders = folders[..max(folders.size - 1, 0)]
      continue
    }

    if is_too_long(name) { return :name_too_long }
    child = child_of(here, name)
    prove child == path_of(folders + [name.bytes])
    entry = stage.entry(child) else return :missing(gap_at(child, pending, open_links))
    match entry {
      :folder => {
        here = child
        spec folders = folders + [name.bytes]
      }
      :unseen => return :unseen(child)
      :file(_) | :special => return if has_names(pending) {
        :not_folder(child)
      } else {
        :found(child, entry)
      }
      :link(target) => {
        if open_links.find(child) is some(start) {
          proof {
            circle_runs_out(stage, open_links, folders, name, [], pending)
            more_names_run_out(stage, folders, [name], names_of(pending), 40, 40 - links.size)
            running_out_fails(
              stage,
              folders,
              [name.bytes] + names_of(pending),
              links.map(link => link.path.bytes),
            )
          }

          link = open_links[start..].min() else panic("the circle holds the link that was found")
          return :circular(Circle { link, could_be_file: not has_names(pending) })
        }

        if links.size >= max_links { return :too_many_links(child) }
        proof link_opens(stage, folders, name)
        spec followed = links.map(link => link.path.bytes) + [child.bytes]
        links.push(Link { path: child, target })
        prove links.map(link => link.path.bytes) == followed
        open_links.push(child)
        pending.push(:end_of_link)
        proof names_of_joined(pending, names_in(target))
        spec from = if target.starts_with("/") { [] } else { folders }
        proof names_pushed(stage, open_links, from, [], pending, names_in(target))
        spec names = target.parts('/') + names_of(pending)
        prove resolved(stage, path) == walked(stage, from, names, followed)
        pending.append(names_in(target))
        if target.starts_with("/") {
          here = "/"
          spec folders = []
        }
      }
    }
  }

  prove entry_at(stage, path_of(folders)) == :folder
  :found(here, :folder)
}

// The first name comes last, to be popped first. Empty names are kept, since `file/` is an error.
fn names_in(path: Str) -> List<Pending> {
  claim names_of(result) == path.parts('/')
  claim every waiting in result {
    if waiting is :name(name) { not name.has('/') }
  }

  pending = path.split('/').map(name => Pending.name(name)).reversed()
  proof names_of_reversed(pending, path.parts('/'))
  pending
}

fn has_names(pending: [Pending]) -> Bool {
  claim result == (names_of(pending).size > 0)

  pending.any(next => next is :name(_))
}

fn is_too_long(name: Str) -> Bool { system.raw_name_bytes(name).size > max_name_bytes }

fn gap_at(missing: Str, pending: [Pending], open_links: [Text]) -> Gap {
  var gap = Gap { wanted: missing, is_link_target: not open_links.is_empty(), could_be_file: true }
  for next in reverse pending {
    :name(name) = next else continue
    if name == ".." or is_too_long(name) { return Gap { ..gap, could_be_file: false } }
    gap.could_be_file = name is not "" | "."
    if gap.could_be_file { gap.wanted = child_of(gap.wanted, name) }
  }

  gap
}
