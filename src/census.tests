import ./staging { link, program, script, stage_of, unreadable, without_execute_bit }

fn kiosk() -> Stage {
  stage_of([
    ("/etc/rc.local", script("start-kiosk\n")),
    ("/etc/rc/S1", link("../init/net")),
    ("/etc/rc/S2", link("/etc/init/net")),
    ("/etc/rc/S3", link("../init/gone")),
    ("/etc/init/net", without_execute_bit(script("#!/bin/sh\n"))),
    ("/etc/motd", without_execute_bit(script("Welcome\n"))),
    ("/etc/mtab", link("/proc/mounts")),
    ("/etc/shadow", without_execute_bit(unreadable())),
    ("/bin/sh", program()),
    ("/proc", :unseen),
    ("/root", :unseen),
  ])
}

test "a script has a #! line or is executable text, and links don't count it twice" {
  expect take_census(kiosk(), ["/"]) == Census {
    scripts: ["/etc/init/net", "/etc/rc.local"],
    broken_links: ["/etc/rc/S3"],
    unreadable: ["/etc/shadow", "/root"],
  }
}

test "a folder's scripts include those that its links lead to" {
  expect take_census(kiosk(), ["etc/rc/", "/etc/rc"])
    == Census { scripts: ["/etc/init/net"], broken_links: ["/etc/rc/S3"], unreadable: [] }
}

test "a file that's named is judged whatever it is, even if it's missing" {
  expect take_census(kiosk(), ["/etc/motd", "/etc/rc/S1", "/etc/rc/S3", "/typo"]).scripts
    == ["/etc/init/net", "/etc/motd", "/etc/rc/S3", "/typo"]
}

test "a link that leads out of a place to something unreadable withholds the all-clear" {
  var staged = kiosk()
  staging.add_entry(edit staged, "/etc/rc/S4", link("/root/start"))
  staging.add_entry(edit staged, "/etc/rc/S5", link("../shadow"))
  expect take_census(staged, ["/etc/rc"]).unreadable == ["/etc/shadow", "/root"]
}

test "a place doesn't take in a folder whose name only begins the same way" {
  staged = stage_of([("/rc/a", script("#!/sh\n")), ("/rc.d/b", script("#!/sh\n"))])
  expect take_census(staged, ["/rc"]).scripts == ["/rc/a"]
}

type Padding = slash | dot_step

// Writes each name after a slash and its padding. The first slash may be left out.
fn padded(names: [Str], paddings: [List<Padding>], is_absolute: Bool) -> Text {
  var place = ""
  for index, name in names {
    if index > 0 or is_absolute { place.add("/") }
    for padding in paddings.get(index) else [] {
      place.add(if padding == :slash { "/" } else { "./" })
    }

    place.add(name)
  }

  place
}

const plain_places: List<Text> = [
  "/etc/rc.local",
  "/etc/gone",
  "/etc/rc/S3",
  "/run/start",
  "/root/start",
  "/.gone./...",
  "/../etc/../gone",
  "/etc/gone/",
  "/etc/rc.local/",
  "/etc/rc.local/.",
]

test "every spelling of a place is one script" (spellings: List<(List<List<Padding>>, Bool)>) {
  staged = kiosk()
  for place in plain_places {
    names = place[1..].split('/').list()
    places = spellings.map(((paddings, is_absolute)) => padded(names, paddings, is_absolute))
    expect take_census(staged, places + [place]).scripts == [place]
  }
}

test "an empty place isn't taken for the root" { expect take_census(kiosk(), [""]).scripts == [""] }

test "a folder that a link leads to is searched as a place is" {
  var staged = kiosk()
  staging.add_entry(edit staged, "/boot", :folder)
  staging.add_entry(edit staged, "/boot/rc", link(each("/etc/rc", "../../etc/init/../rc/")))
  expect take_census(staged, ["/boot"]) == take_census(staged, ["/etc/rc"])
  staging.add_entry(edit staged, "/etc/rc/top", link(each("/", "../../..")))
  expect take_census(staged, ["/boot"]) == take_census(staged, ["/"])
}

test "links to folders are followed further than one path's 40 links" {
  var staged = stage_of([("/100/start", script("#!/sh\n")), ("/101/other", script("#!/sh\n"))])
  for count in reverse 0..100 {
    staging.add_entry(edit staged, "/{count}", :folder)
    staging.add_entry(edit staged, "/{count}/next", link("/{count + 1}"))
  }

  expect take_census(staged, ["/0"]).scripts == ["/100/start"]
}

test "a link to a folder that's filled at boot is passed over, but not one that's unreadable" {
  staged = stage_of([
    ("/etc/run", link(each("/run", "/run/init"))),
    ("/etc/home", link("/root")),
    ("/run/init/start", script("#!/sh\n")),
    ("/root", :unseen),
  ])
  expect take_census(staged, ["/etc"])
    == Census { scripts: [], broken_links: [], unreadable: ["/root"] }
}
