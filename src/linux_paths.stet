// How Linux resolves a path, if the stage is its root. This is a plain model for claims, after
// path_resolution(7). It's never built, and it mustn't share helpers or limits with the lookup.
import system
import ./stage { Entry, Stage }

pub spec type Error =
  | no_entry        // ENOENT
  | not_folder      // ENOTDIR
  | too_many_links  // ELOOP
  | name_too_long   // ENAMETOOLONG
  | denied          // EACCES
  | bad_format      // ENOEXEC
  | bad_loader      // ELIBBAD
  | no_library      // execve works, but the loader gives up.
  | unseen

pub spec type End = found([u8]) | failed(Error)

// `links` has the path of each link that was followed, in order.
pub spec data Walk { links: [[u8]], end: End }

pub spec fn resolved(stage: Stage, path: [u8]) -> Walk {
  if path.size == 0 { return Walk { links: [], end: :failed(:no_entry) } }
  walked(stage, [], path.parts('/'), [])
}

// `folders` leads from the root to where the walk stands, and `names` are still to be resolved.
pub spec fn walked(stage: Stage, folders: [[u8]], names: [[u8]], links: [[u8]]) -> Walk {
  decreases (max(40 - links.size, 0), names.size)

  if names.size == 0 { return Walk { links, end: :found(path_of(folders)) } }
  name = names[0]
  rest = names[1..]
  if name == "" or name == "." { return walked(stage, folders, rest, links) }
  if name == ".." {
    return walked(stage, folders[..max(folders.size - 1, 0)], rest, links)
  }

  if system.unescaped_name(name).size > 255 { return Walk { links, end: :failed(:name_too_long) } }

  path = path_of(folders + [name])
  entry = entry_at(stage, path) else return Walk { links, end: :failed(:no_entry) }
  match entry {
    :folder => walked(stage, folders + [name], rest, links)
    :file(_) | :special => Walk {
      links,
      end: if rest.size == 0 { :found(path) } else { :failed(:not_folder) },
    }
    :link(_) if links.size >= 40 => Walk { links, end: :failed(:too_many_links) }
    :link(target) => walked(
      stage,
      if target.starts_with("/") { [] } else { folders },
      target.parts('/') + rest,
      links + [path],
    )
    :unseen => Walk { links, end: :failed(:unseen) }
  }
}

pub spec fn path_of(names: [[u8]]) -> [u8] {
  if names.size == 0 { "/" } else { names.flat_map(name => "/" + name) }
}

// Only text that a program could hold can name something in the stage.
pub spec fn entry_at(stage: Stage, path: [u8]) -> Entry? {
  if path == "/" { return :folder }
  if path.size <= 1 << 48 and is_utf8(path) and stage.entry(path) returns entry { return entry }
  none
}
