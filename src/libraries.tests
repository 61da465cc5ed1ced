import ./chain { unknown }
import ./stage { Entry }
import ./staging { library, link, program, script, stage_of, unreadable, without_execute_bit }

// The steps and the stop for a program /py that needs these libraries.
fn verdict(needs: [Text], entries: [(Str, Entry)]) -> (List<Step>, Stop?) {
  var made = Chain {}
  check(stage_of(entries), "/py", Program { libraries: needs }, edit made) catch stop {
    return (made.steps, stop)
  }

  (made.steps, none)
}

fn locked() -> Entry { without_execute_bit(unreadable()) }

test "the chain leads past a circle of libraries to the one that's missing" {
  entries = [("/lib/a", link("a.1")), ("/lib/a.1", library(["b"])), ("/b", library(["a", "z"]))]
  (steps, stop) = verdict(["a"], entries)
  expect steps == [:library("/py", "a"), :library("/lib/a", "b"), :library("/b", "z")]
  expect stop == doomed(:missing_library, "z", vacancy: "z")
  expect verdict(["a"], entries + [("/z", library(["a"]))]) == ([], none)
}

test "only a library by that very name will do" {
  entry = each(Entry.folder, :special, program(), script("ls\n"), link("gone"), link("z"))
  expect verdict(["z"], [("/lib/z", entry), ("/lib/libz", library()), ("/lib/z.1", library())]).1
    == doomed(:missing_library, "z", vacancy: "z")
}

test "a name with a slash is a path" {
  entries = [("/lib", link("usr/lib")), ("/usr/lib/z", library()), ("/root", :unseen)]
  expect verdict([each("/lib/z", "usr/lib/z", "./lib/../lib/z")], entries).1 is none
  expect verdict(["/opt/z"], entries).1 is some(:doomed(_))
  expect verdict(["/root/z"], entries).1 == unknown(:unreadable, "/root")
}

test "a library that something unreadable could be, or hold, isn't guessed" {
  expect verdict(["z"], [("/lib/z", locked())]).1 == unknown(:unreadable, "/lib/z")
  expect verdict(["z"], [("/z", link("y")), ("/y", locked())]).1 == unknown(:unreadable, "/y")
  expect verdict(["z"], [("/z", link("/run/y"))]).1 == unknown(:filled_at_boot, "/run")
  expect verdict(["a"], [("/a", library(["z"])), ("/root", :unseen)])
    == ([:library("/py", "a"), :library("/a", "z")], unknown(:unreadable, "/root"))
}

test "what's unreadable makes no difference if it couldn't help" {
  expect verdict(["z"], [("/a/z", locked()), ("/b/z", library()), ("/root", :unseen)]).1 is none
  expect verdict(["y", "z"], [("/y", locked()), ("/run", :unseen)]).1
    == doomed(:missing_library, "z", vacancy: "z")
}

type Name = a | b | c | d
type Thing = library(List<Name>) | link(Name) | locked | text

// Each thing is in a folder of its own, and a link leads to the next folder.
test "the blame follows real needs to a name that's missing or in doubt" (
  needs: List<Name>,
  things: List<(Name, Thing)>,
) {
  var entries = Map<Text, Entry>()
  for index, (name, thing) in things {
    entry = match thing {
      :library(wanted) => library(wanted.map(other => other.name))
      :link(target) => link("/{index + 1}/{target.name}")
      :locked => locked()
      :text => script("ls\n")
    }

    entries["/{index}"] = :folder
    entries["/{index}/{name.name}"] = entry
  }

  staged = Stage(entries)
  libraries: List<Text> = needs.map(name => name.name)
  var made = Chain {}
  check(staged, "/py", Program { libraries }, edit made) catch stop {
    var offer = Offer { copies: [Binary { path: "/py", needs: libraries }] }, last = ""
    for step in made.steps {
      :library(needed_by, name) = step else panic("only libraries are added")
      expect offer.copies.any(found => found.path == needed_by and found.needs.has(name))
      offer = look_for(staged, none, name, edit made.visited)
      last = name
    }

    match stop {
      :doomed(obstacle) => expect obstacle.subject == last and offer == Offer {}
      :unknown(doubt) => expect offer.doubt == doubt
    }
  }
}
