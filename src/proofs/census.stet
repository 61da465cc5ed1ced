// Shows that following links until none is left finds just the folders that are surveyed.
part of census

spec fn are_links_below(stage: Stage, links: Map<Text, List<Str>>) -> Bool {
  every folder, below in links {
    every link in below {
      stage.entries.get(link) is some(:link(_)) and is_below(link, folder)
    }
  }
}

// The link is under every folder that's above it.
spec fn is_listed(links: Map<Text, List<Str>>, link: Str) -> Bool {
  every folder: Text {
    if is_below(link, folder) { links.get(folder) is some(below) and below.has(link) }
  }
}

spec fn is_followed(stage: Stage, places: [Text], name: Str) -> Bool {
  places.has(name) or stage.entries.get(name) is some(:link(_)) and is_surveyed(stage, places, name)
}

spec fn is_searched(stage: Stage, places: [Text], folder: [u8]) -> Bool {
  every path: Text {
    if is_below(path, folder) { is_surveyed(stage, places, path) }
  }
}

// If the name leads to a folder, it's one of these.
spec fn is_taken_in(stage: Stage, name: [u8], folders: Set<Text>) -> Bool {
  due = folder_named(stage, name) else return true
  any folder in folders { folder == due }
}

proof fn reached_is_surveyed(stage: Stage, places: [Text], path: [u8], hops: Int) {
  require is_reached(stage, places, path, hops)
  claim is_surveyed(stage, places, path)
}

proof fn following_searches(stage: Stage, places: [Text], name: Str, folder: [u8]) {
  require is_followed(stage, places, name), folder_named(stage, name) == folder
  claim is_searched(stage, places, folder)

  prove every path: Text {
    if is_below(path, folder) { is_surveyed(stage, places, path) }
  } by {
    if not places.has(name) {
      prove every hops: Hops {
        if is_reached(stage, places, name, hops.count) { is_surveyed(stage, places, path) }
      } by {
        reached_is_surveyed(stage, places, path, max(hops.count, 0) + 1)
      }
    }
  }
}

spec fn is_closed(stage: Stage, places: [Text], folders: Set<Text>) -> Bool {
  (every place in places { is_taken_in(stage, place, folders) })
    and every link, entry in stage.entries {
      if entry is :link(_) and any folder in folders { is_below(link, folder) } {
        is_taken_in(stage, link, folders)
      }
    }
}

proof fn reached_is_below(stage: Stage, places: [Text], folders: Set<Text>, path: [u8], hops: Int) {
  require is_closed(stage, places, folders), is_reached(stage, places, path, hops)
  decreases max(hops, 0)
  claim any folder in folders { is_below(path, folder) }

  if hops > 0 {
    prove every link, _ in stage.entries {
      if is_reached(stage, places, link, hops - 1) {
        any folder in folders { is_below(link, folder) }
      }
    } by {
      reached_is_below(stage, places, folders, link, hops - 1)
    }
  }
}

proof fn nothing_is_left(stage: Stage, places: [Text], folders: Set<Text>) {
  require is_closed(stage, places, folders)
  claim every path: Text {
    if is_surveyed(stage, places, path) {
      any folder in folders { is_below(path, folder) }
    }
  } by {
    prove every hops: Hops {
      if is_reached(stage, places, path, hops.count) {
        any folder in folders { is_below(path, folder) }
      }
    } by {
      reached_is_below(stage, places, folders, path, hops.count)
    }
  }
}
