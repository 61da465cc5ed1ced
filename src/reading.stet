// Finds the text of a unit, a drop-in or an environment file inside the stage.
import ./chain { Doubt, doubt_at }
import ./lookup { Lookup }
import ./stage { Stage }

// `file` is the file's own path, with no link in it.
pub type Reading = text(file: Text, text: Text) | nothing | unseen(Doubt)

// The scan keeps no file's whole text, so `read` fetches it by the file's own path, or returns none
// if it can't.
pub fn read_at(stage: Stage, path: Str, read: fn(Str) -> Text?) -> Reading {
  found = lookup.resolve(stage, path)
  match found.end {
    :found(file, :file(_)) => :text(file, read(file) else return :unseen(doubt_at(file)))
    :unseen(hidden) if not is_null(found) => :unseen(doubt_at(hidden))
    else => :nothing
  }
}

// Whether a link led to /dev/null. The lookup itself stops at /dev.
pub fn is_null(found: Lookup) -> Bool {
  found.end == :unseen("/dev") and found.links.any(link => {
    names = link.target.split('/').filter(name => name is not "" | ".")
    names.last_items(2) is ["dev", "null"]
  })
}
