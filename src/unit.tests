import ./chain { doubt_at }
import ./reading { Listing }
import ./staging { Config, etc, link, program, usr }

fn loaded(name: Str, config: Config) -> Unit {
  staged = config.stage()
  units = UnitFolders(staged, Listing(staged))
  load(units, units.locate(name), path => config.read(path))
}

test "drop-ins are read after the file, by name, and an earlier folder's hides a later one's" {
  paths = [
    "{usr}/a.service",
    "{usr}/a.service.d/1.conf",
    "{etc}/a.service.d/2.conf",
    "/opt/linked",
    "{usr}/a.service.d/2.conf",
    "{usr}/a.service.d/4.conf",
    "{usr}/a.service.d/5.conf",
    "{etc}/a.service.d/6.txt",
    "{etc}/a.service.d/.7.conf",
  ]
  unit = loaded("a.service", Config {
    texts: paths.map(path => (path, "[Service]\nA=1\n")),
    entries: [
      ("{usr}/a.service.d/3.conf", link("/opt/linked")),
      ("{etc}/a.service.d/4.conf", link("/dev/null")),
      ("{etc}/a.service.d/5.conf", link("gone")),
    ],
  })

  expect unit.settings.map(setting => setting.origin.file) == paths[..4]
  expect unit.hidden_settings == []
}

test "a unit pulls in what its settings name, and what's in its folders" {
  unit = loaded("a.target", Config {
    texts: [
      ("{usr}/a.target", "[Unit]\nWants=b c\nWants=\nAfter=x\n[Install]\nWants=y\n"),
      ("{etc}/a.target.d/more.conf", "[Unit]\nRequires=d\\x2de\n"),
      ("{etc}/a.target.requires/g", ""),
    ],
    entries: [("{usr}/a.target.wants/f", link("gone"))],
  })

  expect unit.pulls.map(pull => (pull.step, pull.is_optional)) == [
    (:pull("{usr}/a.target", 2, "b"), true),
    (:pull("{usr}/a.target", 2, "c"), true),
    (:pull("{etc}/a.target.d/more.conf", 2, `d\x2de`), false),
    (:pull("{usr}/a.target.wants/f", none, "f"), false),
    (:pull("{etc}/a.target.requires/g", none, "g"), false),
  ]
}

test "a unit that's masked, broken or absent pulls in nothing" {
  var config = Config { texts: [("{etc}/a.target.wants/b.service", "")] }
  if each(none, "/dev/null", "gone") is some(target) {
    config.entries.push(("{etc}/a.target", link(target)))
  }

  expect loaded("a.target", config).pulls == []
}

test "a template that's pulled in takes the instance, or else the name, of what pulls it in" {
  config = Config {
    texts: ["a@.target", "b.target"].map(name => ("{etc}/{name}", "[Unit]\nWants=c@.service\n")),
  }

  expect loaded("a@1.target", config).pulls[0].target.name == "c@1.service"
  expect loaded("b.target", config).pulls[0].target.name == "c@b.service"
}

test "a name with a placeholder is in doubt, unless it's no service and no entry could match" {
  names = "b@%i.service a@%i.target %i.target %n b@%i.target dev-%i.device"
  unit = loaded("a@1.target", Config { texts: [("{etc}/a@.target", "[Unit]\nWants={names}\n")] })
  expect unit.pulls.map(pull => pull.target.doubt is not none)
    == [true, true, true, true, false, false]
}

test "what can't be read is kept, and the rest is still followed" {
  unit = loaded("a.target", Config {
    texts: [("{etc}/a.target.d/1.conf", "[Unit]\nWants=b\n[Oops\n")],
    entries: [
      ("{etc}/a.target", program()),
      ("{usr}/a.target.d", :unseen),
      ("{etc}/a.target.d/2.conf", link("/run/2.conf")),
      ("{etc}/a.target.wants", :unseen),
    ],
  })

  expect unit.hidden_settings.map(hidden => hidden.path)
    == ["{etc}/a.target", "{usr}/a.target.d", "{etc}/a.target.d/1.conf", "{etc}/a.target.d/2.conf"]
  expect unit.hidden_pulls.map(hidden => hidden.doubt) == [doubt_at("{etc}/a.target.wants")]
  expect unit.pulls.size == 1
}
