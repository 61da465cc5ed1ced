// Works out a service's environment files, commands and PATH from its settings. That's done once,
// since no repair changes a unit or what an environment file says.
import ./chain { Chain, Doubt, Stop }
import ./command { Command }
import ./encoding
import ./environment_file
import ./expansion { has_placeholder, has_wildcard }
import ./own_path { OwnPath }
import ./reading
import ./stage { Stage }
import ./unit_file { Origin, Setting }

pub type Plan =
  | run(files: List<RequiredFile>, commands: List<Command>, own_path: OwnPath)
  | stopped(Chain, Stop)  // Its unit settles it, whatever is repaired.

// An environment file that the service can't start without. It has a `refusal` if it's there, but
// systemd won't accept what it holds.
pub data RequiredFile { origin: Origin, path: Text, refusal: Doubt? = none }

// In the order that they're run.
const command_keys: List<Text> = ["ExecCondition", "ExecStartPre", "ExecStart", "ExecStartPost"]

const prefixes = ascii_set("@-:+!")

pub fn unknown_plan(doubt: Doubt) -> Plan { :stopped(Chain {}, :unknown(doubt)) }

// `settings` are those of the unit's file, and then those of its drop-ins.
pub fn plan_of(stage: Stage, name: Str, settings: [Setting], read: fn(Str) -> Text?) -> Plan {
  // No environment file that systemd would insist on is left out.
  claim if result is :run(files, _, _) {
    every at, setting in settings {
      if is_insisted_on(settings, at) {
        any file in files { file.path == setting.value }
      }
    }
  }

  if ["RootDirectory", "RootImage"].any(key => not in_force(settings, key).is_empty()) {
    return unknown_plan(Doubt { reason: :own_root, subject: name })
  }

  if in_force(settings, "ExecStart").flat_map(commands_in).is_empty() {
    return unknown_plan(Doubt { reason: :no_start, subject: name })
  }

  commands = command_keys.flat_map(key => in_force(settings, key).flat_map(commands_in))

  // Files override Environment=, wherever they're named.
  var files = List<RequiredFile>(), own_path = path_from_settings(settings)
  named = in_force(settings, "EnvironmentFile")
  for done, setting in named {
    invariant every earlier in named[..done] {
      if is_required(earlier.value) {
        any file in files { file.path == earlier.value }
      }
    }

    variables = variables_in(stage, setting.value.trim_prefix("-"), read)
    if is_required(setting.value) {
      refusal: Doubt? = if variables is :refused(doubt) { doubt } else { none }
      files.push(RequiredFile { origin: setting.origin, path: setting.value, refusal })
    }

    match variables {
      :with_path(path) => own_path = :set(path)
      :without_path => {}
      :refused(doubt) | :unknown(doubt) => own_path = :unknown(doubt)
    }
  }

  :run(files, commands, own_path)
}

spec fn is_insisted_on(settings: [Setting], at: Int) -> Bool {
  stands(settings, "EnvironmentFile", at)
    and settings[at].value.starts_with("/")
    and settings[at].value != "/dev/null"
}

// The setting has this key, and neither it nor a later one is empty.
spec fn stands(settings: [Setting], key: [u8], at: Int) -> Bool {
  0 <= at < settings.size
    and settings[at].section == "Service"
    and settings[at].key == key
    and every later in at..settings.size {
      settings[later].section != "Service"
        or settings[later].key != key
        or settings[later].value != ""
    }
}

// An empty value clears the ones before it.
fn in_force(settings: [Setting], key: Str) -> List<Setting> {
  claim every at, setting in settings {
    if stands(settings, key, at) { result.has(setting) }
  }

  var kept = List<Setting>()
  for setting in settings {
    if setting.section != "Service" or setting.key != key { continue }
    if setting.value.is_empty() { kept.clear() } else { kept.push(setting) }
  }

  kept
}

// One that's marked `-` or is relative isn't. A placeholder may begin an absolute path.
fn is_required(file: Str) -> Bool { file.get(0) is some('/' | '%' | '$') and file != "/dev/null" }

// Leaves out those that the service can do without.
fn commands_in(setting: Setting) -> List<Command> {
  line = unit_file.split(setting.value)
  var commands = List<Command>()
  groups = line.words.split_where(word => word.is_plain and word.text == ";").list()
  for index, words in groups {
    has_open_quote = line.has_open_quote and index == groups.size - 1
    if words.is_empty() and not has_open_quote { continue }

    first = words.first()?.text else setting.value
    prefix = first[..first.skip(0, prefixes)]
    if prefix.has('-') and setting.key != "ExecStart" { continue }

    // After @, the second word is the name that the program is told it has.
    arguments = words[min(if prefix.has('@') { 2 } else { 1 }, words.size)..]
    commands.push(Command {
      origin: setting.origin,
      word: first[prefix.size..],
      arguments: arguments.map(word => word.text),
      has_open_quote,
    })
  }

  commands
}

fn path_from_settings(settings: [Setting]) -> OwnPath {
  var path = OwnPath.unset
  for setting in in_force(settings, "Environment") {
    for word in unit_file.split(setting.value).words {
      // An unknown escape loses the rest of the setting, but a bad byte loses just its word.
      if word.has_unknown_escape { break }
      if not encoding.is_valid(word.text) { continue }

      (variable, value) = word.text.cut('=')
      if variable == "PATH" and value is some(folders) { path = :set(folders) }
      if variable.has('%') {
        path = :unknown(Doubt { reason: :placeholder, subject: word.text })
      }
    }
  }

  path
}

// What an EnvironmentFile= gives the service.
type Variables =
  | with_path(Text)
  | without_path    // This covers a file that's missing or ignored too.
  | refused(Doubt)  // The file was read, and systemd won't accept it.
  | unknown(Doubt)  // The file couldn't be read, or the stage can't say which one is meant.

fn variables_in(stage: Stage, file: Str, read: fn(Str) -> Text?) -> Variables {
  if has_placeholder(file) {
    return :unknown(Doubt { reason: :placeholder, subject: file })
  }

  // systemd ignores a relative path.
  if not file.starts_with("/") or file == "/dev/null" { return :without_path }
  if has_wildcard(file) { return :unknown(Doubt { reason: :wildcard, subject: file }) }

  match reading.read_at(stage, file, read) {
    :text(found, text) => {
      parsed = environment_file.parse(found, text)
      if parsed.refusal is some(doubt) { return :refused(doubt) }
      :with_path(parsed.path else return :without_path)
    }
    :unseen(doubt) => :unknown(doubt)
    :nothing => :without_path
  }
}
