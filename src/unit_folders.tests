import ./chain { doubt_at }
import ./stage { Entry }
import ./staging { etc, link, script, stage_of, usr }

fn file() -> Entry { script("") }

fn units_of(entries: [(Text, Entry)]) -> UnitFolders {
  staged = stage_of(entries.map(((path, entry)) => (path[..], entry)))
  UnitFolders(staged, Listing(staged))
}

fn at(name: Str, path: Str) -> Located { Located { name, home: :entry(path) } }

test "the first entry with a unit's name is its file" {
  folders = [etc, "/usr/local/lib/systemd/system", usr, "/lib/systemd/system"]
  first = each(0..4)
  units = units_of(folders[first..].map(folder => ("{folder}/a.service", file())))
  expect units.locate("a.service") == at("a.service", "{folders[first]}/a.service")
  expect units.locate(each("b.service", "../system/a.service")).home == :absent
}

test "an instance falls back on its template only if no folder has its own entry" {
  units = units_of([
    ("{etc}/a@.service", file()),
    ("{usr}/a@.service", file()),
    ("{usr}/a@1.service", file()),
    ("{etc}/a@3.service", link("{usr}/a@.service")),
  ])
  expect units.locate("a@1.service") == at("a@1.service", "{usr}/a@1.service")
  name = each("a@2.service", "a@3.service")
  expect units.locate(name) == at(name, "{etc}/a@.service")
}

test "an alias stands for whichever entry comes first by its target's name" {
  units = units_of([
    ("/lib", link("usr/lib")),
    ("{etc}/a.service", link("/lib/systemd/system/b.service")),
    ("{usr}/b.service", link("c.service")),
    ("{usr}/c.service", file()),
    ("{etc}/c.service", file()),
    ("{usr}/d@.service", link("e@.service")),
    ("{usr}/e@.service", file()),
  ])
  expect units.locate(each("a.service", "b.service")) == at("c.service", "{etc}/c.service")
  expect units.locate("d@1.service") == at("e@1.service", "{usr}/e@.service")
}

test "a link to any other file keeps its own name" {
  target = each("/opt/b.service", "{usr}/a.service", "{usr}/a.service.real")
  units = units_of([("{etc}/a.service", link(target)), (target, file())])
  expect units.locate("a.service") == at("a.service", "{etc}/a.service")
}

test "a link to /dev/null masks a unit, but one to elsewhere in /dev doesn't" {
  target = each("/dev/null", "../../../dev//null", "/null", "b.service")
  units = units_of([
    ("/null", link("dev/null")),
    ("{etc}/a.service", link(target)),
    ("{usr}/a.service", file()),
    ("{etc}/b.service", link("/dev/null")),
    ("{etc}/c.service", link("/dev/shm/null")),
  ])
  expect units.locate("a.service").home == :masked
  expect units.locate("c.service").home == :entry("{etc}/c.service")
}

test "an entry that leads to no file is broken, and hides a later one" {
  entry = each(link("gone.service"), link("a.service"), :folder, link("{usr}/b.service"))
  units = units_of([
    ("{etc}/a.service", entry),
    ("{usr}/a.service", file()),
    ("{etc}/b.service", link("{usr}/a.service")),
    ("{usr}/b.service", file()),
  ])
  expect units.locate("a.service") is Located { name: "a.service", home: :broken(_, _), .. }
}

test "an unreadable folder puts in doubt what isn't found before it" {
  units =
    units_of([("{etc}/a.service", file()), ("/usr/local", :unseen), ("{usr}/b.service", file())])
  expect units.locate("a.service").doubt is none
  expect units.locate(each("b.service", "c.service")).doubt == doubt_at("/usr/local")
}

test "a unit has its template's folders and its aliases', in the order of the four" {
  owned = [
    "{etc}/a@.service.d",
    "{etc}/b@1.service.d",
    "{usr}/a@1.service.d",
    "{usr}/b@.service.d",
    "{usr}/c.service.d",
  ]
  others = ["{etc}/a@2.service.d", "{etc}/d@1.service.d", "{etc}/a@1.service.wants"]
  entries: List<(Text, Entry)> = [
    ("{usr}/a@.service", file()),
    ("{usr}/a@1.service", file()),
    ("{usr}/b@.service", link("a@.service")),
    ("{usr}/c.service", link("a@1.service")),
    ("{usr}/d@.service", link("a@.service")),
    ("{usr}/d@1.service", file()),
  ]
  units = units_of(entries + (owned[..] + others).map(path => (path, Entry.folder)))
  expect units.folders_of("a@1.service", ".d") == owned.map(path => Contents.names(path, []))
}
