// Finds the text of a file, or the names in a folder, by a path inside the stage.
import ./chain { Doubt, doubt_at }
import ./lookup { Lookup }
import ./stage { Stage, name_of, parent_of }

// `file` is the file's own path, with no link in it.
pub type Reading = text(file: Text, text: Text) | nothing | unseen(Doubt)

// The scan keeps no file's whole text, so `read` fetches it by the file's own path, or returns none
// if it can't.
pub fn read_at(stage: Stage, path: Str, read: fn(Str) -> Text?) -> Reading {
  found = lookup.resolve(stage, path)
  match found.end {
    :found(file, :file(_)) => :text(file, read(file) else return :unseen(doubt_at(file)))
    :unseen(hidden) if not is_null(found) => :unseen(doubt_at(hidden))
    else => :nothing
  }
}

// Whether a link led to /dev/null. The lookup itself stops at /dev.
pub fn is_null(found: Lookup) -> Bool {
  found.end == :unseen("/dev") and found.links.any(link => {
    names = link.target.split('/').filter(name => name is not "" | ".")
    names.last_items(2) is ["dev", "null"]
  })
}

// The names in each of the stage's folders.
pub type Listing { names_by_folder: Map<Text, List<Text>> }

pub fn Listing.new(stage: Stage) -> Listing {
  var names_by_folder = Map<Text, List<Text>>()
  for path, _ in stage.entries {
    names_by_folder.get_or_insert(parent_of(path), []).push(name_of(path))
  }

  Listing { names_by_folder }
}

// `folder` is the folder's own path, and the names are sorted.
pub type Contents = names(folder: Text, names: List<Text>) | nothing | unseen(Hidden)

// Leaves out names that begin with a dot, as systemd does.
pub fn Listing.list(self, stage: Stage, path: Str) -> Contents {
  found = lookup.resolve(stage, path)
  match found.end {
    :found(folder, :folder) => {
      names = @names_by_folder.get(folder) else []
      :names(folder, names.filter(name => not name.starts_with(".")).sorted())
    }
    :unseen(hidden) if not is_null(found) => :unseen(hidden_at(path, doubt_at(hidden)))
    else => :nothing
  }
}

// Something that can't be seen, and the path to list for it.
pub data Hidden { path: Text, doubt: Doubt }

// A folder such as /run would say little, so the path that led there is listed.
pub fn hidden_at(path: Str, doubt: Doubt) -> Hidden {
  Hidden { path: if doubt.reason == :filled_at_boot { path } else { doubt.subject }, doubt }
}
