// Finds the services and the rc scripts that systemd will start at boot.
import ./chain { Chain, Step, doomed }
import ./lookup { Destination }
import ./reading { Hidden, Listing }
import ./service { Service }
import ./service_plan { Plan, plan_of, unknown_plan }
import ./stage { Stage }
import ./unit { Pull, Unit }
import ./unit_folders { Located, UnitFolders }
import ./unit_name { is_service }

// Each list is sorted.
pub data Boot {
  services: List<Service> = [],
  places: List<Text> = [],
  broken_links: List<Text> = [],  // These and the next may have started more.
  unreadable: List<Text> = [],
}

// Returns none if there's no default.target. `read` fetches a file's text by its own path.
pub fn find(stage: Stage, read: fn(Str) -> Text?) -> Boot? {
  claim if result is some(boot) { boot.services.all_distinct(each => each.name) }

  listing = Listing(stage)
  (places, hidden_folders) = rc_places(stage, listing)
  folders = UnitFolders(stage, listing)
  first = folders.locate("default.target")
  if first.home is not :entry(_) and first.doubt is none { return none }

  units = pulled_in(folders, first, read)
  Boot {
    services: services_among(folders, units, read),
    places,
    broken_links: broken_links_among(units),
    unreadable: unreadable_among(units, folders.hidden() + hidden_folders),
  }
}

// Returns the scripts, and the folders that may have held more.
fn rc_places(stage: Stage, listing: Listing) -> (List<Text>, List<Hidden>) {
  var places = List<Text>(), hidden_folders = List<Hidden>()
  if listing.list(stage, "/etc") is :names(_, names) and names.has("rc.local") {
    places.push("/etc/rc.local")
  }

  for level in 2..=5 {
    folder = "/etc/rc{level}.d"
    match listing.list(stage, folder) {
      :names(_, names) => for name in names {
        if name.starts_with("S") { places.push("{folder}/{name}") }
      }
      :unseen(hidden) => hidden_folders.push(hidden)
      :nothing => {}
    }
  }

  (first_of_each(stage, places), hidden_folders)
}

// Keeps one entry for each script. The census would merge the others only if the script is there.
fn first_of_each(stage: Stage, entries: [Text]) -> List<Text> {
  claim result.all_distinct(kept => lookup.destination(stage, kept))
  claim every entry in entries {
    any kept in result {
      lookup.destination(stage, kept) == lookup.destination(stage, entry)
    }
  }

  var kept = List<Text>(), seen = Set<Destination>()
  for entry in entries {
    invariant every each in kept { seen.has(lookup.destination(stage, each)) }
    invariant every met in seen {
      any each in kept { lookup.destination(stage, each) == met }
    }

    destination = lookup.destination(stage, entry)
    if seen.has(destination) { continue }
    seen.add(destination)
    kept.push(entry)
  }

  kept
}

type Units = Map<Text, Unit>

// Returns the units by their own names.
fn pulled_in(folders: UnitFolders, first: Located, read: fn(Str) -> Text?) -> Units {
  // The search doesn't stop until it has every unit that any of them pulls in.
  claim result.has(first.name)
  claim every _, loaded in result {
    every pull in loaded.pulls { result.has(pull.target.name) }
  }

  var units = Units(), pending: List<Located> = [first]
  while pending.pop() is some(located) {
    invariant is_in_hand(first.name, units, pending)
    invariant every _, done in units {
      every pull in done.pulls { is_in_hand(pull.target.name, units, pending) }
    }

    if units.has(located.name) { continue }
    loaded = unit.load(folders, located, read)
    pending.append(loaded.pulls.map(pull => pull.target))
    units[located.name] = loaded
  }

  units
}

spec fn is_in_hand(name: Str, units: Units, pending: [Located]) -> Bool {
  units.has(name) or any waiting in pending { waiting.name == name }
}

fn services_among(folders: UnitFolders, units: Units, read: fn(Str) -> Text?) -> List<Service> {
  // A service is left out just if it's surely masked, or is surely absent and only wanted.
  claim every name, loaded in units {
    if name.ends_with(".service") and not is_dispensable(units, name, loaded.located) {
      any each in result { each.name == name }
    }
  }

  claim every each in result {
    units.get(each.name) is some(loaded) and not is_dispensable(units, each.name, loaded.located)
  }

  claim result.all_distinct(each => each.name)

  // None is judged by its commands unless all of its settings were read.
  claim every each in result {
    if each.plan is :run(_, _, _) {
      units.get(each.name) is some(loaded) and loaded.hidden_settings.is_empty()
    }
  }

  reasons = reasons_for(units)
  var services = List<Service>()
  for name, loaded in units {
    invariant services.all_distinct(each => each.name)
    invariant every each in services { not _rest.has(each.name) }

    if not is_service(name) { continue }
    plan = plan_for(folders, loaded, reasons[name], read) else continue
    services.push(Service { name, plan })
  }

  services.sort_by(each => each.name[..])
  services
}

spec fn is_dispensable(units: Units, name: Str, located: Located) -> Bool {
  located.doubt is none
    and (located.home is :masked or located.home is :absent and is_only_wanted(units, name))
}

spec fn is_only_wanted(units: Units, name: Str) -> Bool {
  every _, loaded in units {
    every pull in loaded.pulls { pull.target.name != name or pull.is_optional }
  }
}

// Picks one pull of each unit to show. It's a Wants= only if they all are.
fn reasons_for(units: Units) -> Map<Text, Pull> {
  claim every name, reason in result { reason.is_optional == is_only_wanted(units, name) }

  var reasons = Map<Text, Pull>()
  for _, loaded in units {
    invariant every wanted, reason in reasons {
      reason.is_optional or not is_only_wanted(units, wanted)
    }

    invariant every done, other in units { _rest.has(done) or are_noted(reasons, other.pulls) }

    spec before = reasons
    for at, pull in loaded.pulls {
      invariant every wanted, reason in reasons {
        reason.is_optional or not is_only_wanted(units, wanted)
      }

      invariant every _, other in units {
        if are_noted(before, other.pulls) { are_noted(reasons, other.pulls) }
      }

      invariant are_noted(reasons, loaded.pulls[..at])

      edit reason = reasons.get_or_insert(pull.target.name, pull)
      if reason.is_optional and not pull.is_optional { reason = pull }
    }
  }

  reasons
}

spec fn are_noted(reasons: Map<Text, Pull>, pulls: [Pull]) -> Bool {
  every pull in pulls {
    reasons.get(pull.target.name) is some(reason) and (pull.is_optional or not reason.is_optional)
  }
}

// Returns none if systemd would do without the service.
fn plan_for(folders: UnitFolders, loaded: Unit, reason: Pull, read: fn(Str) -> Text?) -> Plan? {
  claim (result is none)
    == (loaded.located.doubt is none
      and (loaded.located.home is :masked or loaded.located.home is :absent and reason.is_optional))
  claim if result is some(:run(_, _, _)) { loaded.hidden_settings.is_empty() }

  located = loaded.located
  if located.doubt is some(doubt) { return unknown_plan(doubt) }
  match located.home {
    :masked => none
    :absent => if reason.is_optional { none } else { missing(located.name, [reason.step]) }
    :broken(_, links) => {
      steps: List<Step> = [reason.step]
      missing(located.name, steps + links.map(link => Step.link(link)))
    }
    :entry(_) => if (loaded.hidden_settings + folders.hidden()).first() is some(hidden) {
      unknown_plan(hidden.doubt)
    } else {
      plan_of(folders.stage, located.name, loaded.settings, read)
    }
  }
}

fn missing(name: Str, steps: [Step]) -> Plan {
  :stopped(Chain { steps }, doomed(:missing_unit, name))
}

// A service's own faults are in its plan, so they aren't listed here or below.
fn broken_links_among(units: Units) -> List<Text> {
  var paths = Set<Text>()
  for name, loaded in units {
    if not is_service(name) and loaded.located.home is :broken(entry, _) { paths.add(entry) }
  }

  paths.keys().sorted()
}

fn unreadable_among(units: Units, hidden_folders: [Hidden]) -> List<Text> {
  var paths = Set.of(hidden_folders.map(hidden => hidden.path))
  for name, loaded in units {
    paths.extend(loaded.hidden_pulls.map(hidden => hidden.path))
    if is_service(name) { continue }
    paths.extend(loaded.hidden_settings.map(hidden => hidden.path))
    if loaded.located.doubt is some(doubt) and doubt.reason == :placeholder { paths.add(name) }
  }

  paths.keys().sorted()
}
