// Finds the services and the rc scripts that systemd will start at boot.
import ./chain { Chain, Step, doomed }
import ./reading { Hidden, Listing }
import ./service { Plan, Service, unknown_plan }
import ./stage { Stage }
import ./unit { Pull, Unit }
import ./unit_folders { Located, UnitFolders }
import ./unit_name { is_service }

// Each list is sorted.
pub data Boot {
  services: List<Service> = [],
  places: List<Text> = [],
  broken_links: List<Text> = [],  // These and the next may have started more.
  unreadable: List<Text> = [],
}

// Returns none if there's no default.target. `read` fetches a file's text by its own path.
pub fn find(stage: Stage, read: fn(Str) -> Text?) -> Boot? {
  listing = Listing(stage)
  (places, hidden_folders) = rc_places(stage, listing)
  folders = UnitFolders(stage, listing)
  first = folders.locate("default.target")
  if first.home is not :entry(_) and first.doubt is none { return none }

  units = pulled_in(folders, first, read)
  Boot {
    services: services_among(folders, units, read),
    places,
    broken_links: broken_links_among(units),
    unreadable: unreadable_among(units, folders.hidden() + hidden_folders),
  }
}

// Returns the scripts, and the folders that may have held more.
fn rc_places(stage: Stage, listing: Listing) -> (List<Text>, List<Hidden>) {
  var places = List<Text>(), hidden_folders = List<Hidden>()
  if listing.list(stage, "/etc") is :names(_, names) and names.has("rc.local") {
    places.push("/etc/rc.local")
  }

  for level in 2..=5 {
    folder = "/etc/rc{level}.d"
    match listing.list(stage, folder) {
      :names(_, names) => for name in names {
        if name.starts_with("S") { places.push("{folder}/{name}") }
      }
      :unseen(hidden) => hidden_folders.push(hidden)
      :nothing => {}
    }
  }

  (places, hidden_folders)
}

type Units = Map<Text, Unit>

// Returns the units by their own names.
fn pulled_in(folders: UnitFolders, first: Located, read: fn(Str) -> Text?) -> Units {
  var units = Units(), pending: List<Located> = [first]
  while pending.pop() is some(located) {
    if units.has(located.name) { continue }
    loaded = unit.load(folders, located, read)
    pending.append(loaded.pulls.map(pull => pull.target))
    units[located.name] = loaded
  }

  units
}

fn services_among(folders: UnitFolders, units: Units, read: fn(Str) -> Text?) -> List<Service> {
  reasons = reasons_for(units)
  var services = List<Service>()
  for name, loaded in units {
    if not is_service(name) { continue }
    plan = plan_for(folders, loaded, reasons[name], read) else continue
    services.push(Service { name, plan })
  }

  services.sort_by(each => each.name[..])
  services
}

// Picks one pull of each unit to show. It's a Wants= only if they all are.
fn reasons_for(units: Units) -> Map<Text, Pull> {
  var reasons = Map<Text, Pull>()
  for _, loaded in units {
    for pull in loaded.pulls {
      edit reason = reasons.get_or_insert(pull.target.name, pull)
      if reason.is_optional and not pull.is_optional { reason = pull }
    }
  }

  reasons
}

// Returns none if systemd would do without the service.
fn plan_for(folders: UnitFolders, loaded: Unit, reason: Pull, read: fn(Str) -> Text?) -> Plan? {
  located = loaded.located
  if located.doubt is some(doubt) { return unknown_plan(doubt) }
  match located.home {
    :masked => none
    :absent => if reason.is_optional { none } else { missing(located.name, [reason.step]) }
    :broken(_, links) => {
      steps: List<Step> = [reason.step]
      missing(located.name, steps + links.map(link => Step.link(link)))
    }
    :entry(_) => if (loaded.hidden_settings + folders.hidden()).first() is some(hidden) {
      unknown_plan(hidden.doubt)
    } else {
      service.plan_of(folders.stage, located.name, loaded.settings, read)
    }
  }
}

fn missing(name: Str, steps: [Step]) -> Plan {
  :stopped(Chain { steps }, doomed(:missing_unit, name))
}

// A service's own faults are in its plan, so they aren't listed here or below.
fn broken_links_among(units: Units) -> List<Text> {
  var paths = Set<Text>()
  for name, loaded in units {
    if not is_service(name) and loaded.located.home is :broken(entry, _) { paths.add(entry) }
  }

  paths.keys().sorted()
}

fn unreadable_among(units: Units, hidden_folders: [Hidden]) -> List<Text> {
  var paths = Set.of(hidden_folders.map(hidden => hidden.path))
  for name, loaded in units {
    paths.extend(loaded.hidden_pulls.map(hidden => hidden.path))
    if is_service(name) { continue }
    paths.extend(loaded.hidden_settings.map(hidden => hidden.path))
    if loaded.located.doubt is some(doubt) and doubt.reason == :placeholder { paths.add(name) }
  }

  paths.keys().sorted()
}
