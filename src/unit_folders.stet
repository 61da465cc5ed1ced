// Finds a unit's file and its folders by its name, through templates and aliases.
import ./chain { Doubt }
import ./lookup { Link, Lookup }
import ./reading { Contents, Hidden, Listing }
import ./stage { Stage, child_of, name_of, parent_of }
import ./unit_name { instance_of, kind_of, template_of, with_instance }

const searched: List<Text> = [
  "/etc/systemd/system",
  "/usr/local/lib/systemd/system",
  "/usr/lib/systemd/system",
  "/lib/systemd/system",
]

pub type UnitFolders {
  pub readonly stage: Stage,
  listing: Listing,
  folders: List<Contents>,
  names_by_kind: Map<Text, List<Text>> = Map(),
  aliases: Map<Text, List<Text>> = Map(),  // The names of links, by the unit that they lead to.
}

// `name` is the unit's own, and not an alias. There's a `doubt` if it could have another home.
pub data Located { name: Text, home: Home, doubt: Doubt? = none }

pub type Home =
  | entry(Text)               // It leads to a file, or to something that can't be seen.
  | broken(Text, List<Link>)  // It leads to no file.
  | masked
  | absent

pub fn UnitFolders.new(stage: Stage, take listing: Listing) -> UnitFolders {
  folders = searched.map(path => listing.list(stage, path))
  var names = Set<Text>()
  for folder in folders {
    if folder is :names(_, own) { names.extend(own) }
  }

  var units = UnitFolders { stage, listing, folders }
  for name in names {
    units.names_by_kind.get_or_insert(kind_of(name), []).push(name)
    own_name = units.locate(name).name
    if own_name != name { units.aliases.get_or_insert(own_name, []).push(name) }
  }

  units
}

// If there's no `kind`, any will do.
pub fn UnitFolders.has_entry_like(self, prefix: Str, kind: Str?) -> Bool {
  @names_by_kind.any((own_kind, names) => {
    (kind is none or kind == own_kind) and names.any(name => name.starts_with(prefix))
  })
}

// Those of the four folders that can't be seen.
pub fn UnitFolders.hidden(self) -> List<Hidden> {
  @folders.filter_map(folder => if folder is :unseen(hidden) { copy hidden } else { none })
}

pub fn UnitFolders.locate(self, name: Str) -> Located {
  var current = copy name, passed = Set<Text>(), doubt: Doubt? = none
  var first_alias: Text? = none
  while not passed.has(current) {
    passed.add(current)
    match @look_up(current, edit doubt) {
      :alias(entry, target) => {
        if first_alias is none { first_alias = entry }
        current = target
      }
      :home(home) => return Located { name: current, home, doubt }
    }
  }

  // The aliases go round in a circle.
  Located { name, home: :broken(first_alias else panic("a circle has an alias"), []), doubt }
}

type Meaning = alias(entry: Text, target: Text) | home(Home)

fn UnitFolders.look_up(self, name: Str, edit doubt: Doubt?) -> Meaning {
  for entry_name in with_template(name) {
    path = @first_entry(entry_name, edit doubt) else continue
    found = lookup.resolve(@stage, path)
    if found.end is not :found(_, :file(_)) | :unseen(_) {
      return :home(:broken(path, found.links))
    }

    target = @other_unit(found, entry_name)
      else return :home(if reading.is_null(found) { :masked } else { :entry(path) })

    // An instance that's linked to its own template just falls back on it.
    meant = with_instance(target, instance_of(name) else "")
    if meant != name { return :alias(path, meant) }
  }

  :home(:absent)
}

fn with_template(name: Str) -> List<Text> {
  if template_of(name) is some(template) { [name, template] } else { [name] }
}

fn UnitFolders.first_entry(self, name: Str, edit doubt: Doubt?) -> Text? {
  if name.has('/') { return none }
  for folder in @folders {
    match folder {
      :names(path, _) => if @stage.entries.has(child_of(path, name)) { return child_of(path, name) }
      :unseen(hidden) => if doubt is none { doubt = hidden.doubt }
      :nothing => {}
    }
  }

  none
}

// Returns the first other unit of the same kind that an entry's links lead to.
fn UnitFolders.other_unit(self, found: Lookup, name: Str) -> Text? {
  for path in found.paths() {
    other = name_of(path)
    is_unit = @folders.any(folder => folder is :names(own, _) and own == parent_of(path))
    if is_unit and other != name and kind_of(other) == kind_of(name) { return other }
  }

  none
}

// Lists a unit's folders that end in the suffix, such as `.d`. Earlier ones come first.
pub fn UnitFolders.folders_of(self, name: Str, suffix: Str) -> List<Contents> {
  names = @names_of(name)
  var found = List<Contents>()
  for folder in @folders {
    :names(path, _) = folder else continue
    for each in names {
      own = child_of(path, "{each}{suffix}")
      if @stage.entries.has(own) { found.push(@listing.list(@stage, own)) }
    }
  }

  found
}

// A unit's own name and its aliases, each followed by its template.
fn UnitFolders.names_of(self, name: Str) -> Set<Text> {
  var names = Set<Text>()
  direct: List<Text> = [name]
  for known in direct + (@aliases.get(name) else []) {
    names.extend(with_template(known))

    // An alias of a template serves each instance that has no entry of its own.
    template = template_of(known) else continue
    for other in @aliases.get(template) else [] {
      instance = with_instance(other, instance_of(known) else "")
      if @locate(instance).name == name { names.extend(with_template(instance)) }
    }
  }

  names
}
