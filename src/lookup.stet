// Resolves a path inside the stage, one name at a time, as the kernel will once the stage is its
// root.
import system
import ./stage { Entry, Stage, child_of, parent_of }

// These two limits are Linux's.
const max_links = 40
const max_name_bytes = 255

pub data Link { path: Text, target: Text }
pub data Lookup { links: List<Link>, end: End }

pub type End =
  | found(Text, Entry)
  | missing(Gap)
  | not_folder(Text)
  | circular(Circle)
  | too_many_links
  | name_too_long
  | unseen(Text)

pub data Gap {
  wanted: Text,          // Where the lookup was heading, as far as any `..`.
  is_link_target: Bool,  // The missing name came from a link.
  could_be_file: Bool,   // A file at `wanted` would end the lookup.
}

pub data Circle {
  link: Text,           // The circle's first link by name, wherever the lookup entered it.
  could_be_file: Bool,  // A file in place of `link` would end the lookup.
}

// Returns the links that were followed, and the path where the lookup ended or was heading.
pub fn Lookup.visited(self) -> List<Text> {
  var paths = @links.map(link => link.path)
  match @end {
    :found(path, _) | :not_folder(path) | :unseen(path) => paths.push(path)
    :missing(gap) => paths.push(gap.wanted)
    :circular(_) | :too_many_links | :name_too_long => {}
  }

  paths
}

// Returns the path at which a new file would have been found.
pub fn End.vacancy(self) -> Text? {
  match self {
    :missing(gap) if gap.could_be_file => gap.wanted
    :circular(circle) if circle.could_be_file => circle.link
    else => none
  }
}

// What's left to resolve. `end_of_link` follows the names that a link's target added.
type Pending = name(Text) | end_of_link

// A relative path starts at the root, which is the working folder at boot.
pub fn resolve(stage: Stage, path: Str) -> Lookup {
  var links = List<Link>()
  end = walk(stage, path, edit links)
  Lookup { links, end }
}

fn walk(stage: Stage, path: Str, edit links: List<Link>) -> End {
  // A file that's found is in the stage, and a lookup never stops at a link.
  claim if result is :found(at, :file(file)) { stage.entry(at) == :file(file) }
  claim result is not :found(_, :link(_))
  claim terminates

  if path.is_empty() {
    return :missing(Gap { wanted: "", is_link_target: false, could_be_file: false })
  }

  var here = "/", pending = names_in(path), open_links = List<Text>()
  while pending.pop() is some(next) {
    decreases (max_links - links.size, pending.size)

    :name(name) = next else {
      _ = open_links.pop()
      continue
    }

    if name is "" | "." { continue }
    if name == ".." {
      here = copy parent_of(here)
      continue
    }

    if is_too_long(name) { return :name_too_long }
    child = child_of(here, name)
    entry = stage.entry(child) else return :missing(gap_at(child, pending, open_links))
    match entry {
      :folder => here = child
      :unseen => return :unseen(child)
      :file(_) | :special => return if has_names(pending) {
        :not_folder(child)
      } else {
        :found(child, entry)
      }
      :link(target) => {
        if open_links.find(child) is some(start) {
          link = open_links[start..].min() else panic("the circle holds the link that was found")
          return :circular(Circle { link, could_be_file: not has_names(pending) })
        }

        if links.size >= max_links { return :too_many_links }
        links.push(Link { path: child, target })
        open_links.push(child)
        pending.push(:end_of_link)
        pending.append(names_in(target))
        if target.starts_with("/") { here = "/" }
      }
    }
  }

  :found(here, :folder)
}

// The first name comes last, to be popped first. Empty names are kept, since `file/` is an error.
fn names_in(path: Str) -> List<Pending> {
  path.split('/').map(name => Pending.name(name)).reversed()
}

fn has_names(pending: [Pending]) -> Bool { pending.any(next => next is :name(_)) }

fn is_too_long(name: Str) -> Bool { system.raw_name_bytes(name).size > max_name_bytes }

fn gap_at(missing: Str, pending: [Pending], open_links: [Text]) -> Gap {
  var gap = Gap { wanted: missing, is_link_target: not open_links.is_empty(), could_be_file: true }
  for next in reverse pending {
    :name(name) = next else continue
    if name == ".." or is_too_long(name) { return Gap { ..gap, could_be_file: false } }
    gap.could_be_file = name is not "" | "."
    if gap.could_be_file { gap.wanted = child_of(gap.wanted, name) }
  }

  gap
}
