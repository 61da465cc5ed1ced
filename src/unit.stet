// Gathers one unit's settings from its file and its drop-ins, and finds the units that it pulls in.
import ./chain { Doubt, Step }
import ./expansion { has_placeholder }
import ./reading { Hidden, hidden_at }
import ./stage { child_of }
import ./unit_file { Setting }
import ./unit_folders { Located, UnitFolders }
import ./unit_name { instance_of, is_service, kind_of, stem_of, with_instance }

pub data Unit {
  located: Located,
  settings: List<Setting> = [],
  pulls: List<Pull> = [],
  hidden_settings: List<Hidden> = [],  // Files and folders that could have held more settings.
  hidden_pulls: List<Hidden> = [],     // Folders that could only have pulled in more units.
}

// `is_optional` marks a Wants=, which may name a unit that isn't there.
pub data Pull { target: Located, step: Step, is_optional: Bool }

// A unit that has no file has no settings, and pulls in nothing.
pub fn load(units: UnitFolders, located: Located, read: fn(Str) -> Text?) -> Unit {
  claim result.located == located

  var unit = Unit { located }
  :entry(entry) = located.home else return unit
  unit.add_file(units, entry, read)
  for path in unit.drop_ins(units) { unit.add_file(units, path, read) }
  unit.add_named_pulls(units)
  for suffix in [".wants", ".requires"] { unit.add_linked_pulls(units, suffix) }
  unit
}

fn Unit.add_file(edit self, units: UnitFolders, path: Str, read: fn(Str) -> Text?) {
  match reading.read_at(units.stage, path, read) {
    :text(file, text) => {
      parsed = unit_file.parse(file, text)
      @settings.extend(parsed.settings)
      if parsed.refusal is some(doubt) { @hidden_settings.push(hidden_at(path, doubt)) }
    }
    :unseen(doubt) => @hidden_settings.push(hidden_at(path, doubt))
    :nothing => {}
  }
}

// Returns their paths in the order that they're read.
fn Unit.drop_ins(edit self, units: UnitFolders) -> List<Text> {
  var paths_by_name = Map<Text, Text>()
  for contents in units.folders_of(@located.name, ".d") {
    match contents {
      :names(folder, names) => for name in names {
        if name.ends_with(".conf") {
          _ = paths_by_name.get_or_insert(name, child_of(folder, name))
        }
      }
      :unseen(hidden) => @hidden_settings.push(hidden)
      :nothing => {}
    }
  }

  paths_by_name.keys().sorted().map(name => paths_by_name[name])
}

// An empty value doesn't clear these.
fn Unit.add_named_pulls(edit self, units: UnitFolders) {
  for setting in @settings {
    if setting.section != "Unit" or setting.key is not "Wants" | "Requires" { continue }
    for name in setting.value.words() {
      @pulls.push(Pull {
        target: target_of(units, name, @located.name),
        step: :pull(setting.origin.file, setting.origin.line, name),
        is_optional: setting.key == "Wants",
      })
    }
  }
}

fn Unit.add_linked_pulls(edit self, units: UnitFolders, suffix: Str) {
  for contents in units.folders_of(@located.name, suffix) {
    match contents {
      :names(folder, names) => for name in names {
        @pulls.push(Pull {
          target: target_of(units, name, @located.name),
          step: :pull(child_of(folder, name), none, name),
          is_optional: false,
        })
      }
      :unseen(hidden) => @hidden_pulls.push(hidden)
      :nothing => {}
    }
  }
}

fn target_of(units: UnitFolders, name: Str, pulled_by: Str) -> Located {
  if not has_placeholder(name) {
    return units.locate(with_instance(name, instance_of(pulled_by) else stem_of(pulled_by)))
  }

  matters = is_service(name) or could_have_entry(units, name)
  Located {
    name,
    home: :absent,
    doubt: if matters { Doubt { reason: :placeholder, subject: name } } else { none },
  }
}

const vague_from = ascii_set("%$@")

// Whether a name with a placeholder could turn out to be that of an entry, or of its instance.
fn could_have_entry(units: UnitFolders, name: Str) -> Bool {
  kind = kind_of(name)
  units.has_entry_like(
    name[..name.find_in(vague_from) else name.size],
    if kind.is_empty() or has_placeholder(kind) { none } else { kind },
  )
}
