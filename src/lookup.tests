import ./stage { File }
import ./staging { link, program, stage_of }

fn merged_usr() -> Stage {
  stage_of([
    ("/bin", link("usr/bin")),
    ("/usr/bin/dash", program()),
    ("/usr/bin/sh", link("/bin/dash")),
    ("/usr/bin/python", link("../../opt/python/")),
    ("/usr/bin/escape", link("../../../../../usr/bin/dash")),
    ("/proc", :unseen),
  ])
}

fn end_of(path: Str) -> End { resolve(merged_usr(), path).end }

test "every link on the way is recorded, and one may be passed twice" {
  expect resolve(merged_usr(), "/bin/sh") == Lookup {
    links: [
      Link { path: "/bin", target: "usr/bin" },
      Link { path: "/usr/bin/sh", target: "/bin/dash" },
      Link { path: "/bin", target: "usr/bin" },
    ],
    end: :found("/usr/bin/dash", program()),
  }
}

test "a visit notes each link, where it ended, and a hard link's first name" {
  :file(shell) = program() else panic("a program is a file")
  staged = stage_of([
    ("/ash", :file(shell)),
    ("/dash", :file(File { ..shell, first_name: "/ash" })),
    ("/sh", link("dash")),
  ])
  var visited = List<Text>()
  for path in ["/sh", "/opt/gone"] { _ = visit(staged, path, edit visited) }
  expect visited == ["/sh", "/dash", "/ash", "/opt/gone"]
}

test "no spelling leaves the stage" {
  path = each("/../../usr/bin/dash", "../usr/./bin//dash", "/bin/escape", "/bin/../bin/dash")
  expect end_of(path) == :found("/usr/bin/dash", program())
  expect end_of("/..") == :found("/", :folder)
}

test "a file can't stand where a folder has to" {
  expect end_of(each("/bin/sh/", "/bin/sh/.", "/bin/sh/../sh")) == :not_folder("/usr/bin/dash")
}

test "a gap says where the lookup was heading" {
  expect end_of("/bin/new/./perl")
    == :missing(Gap { wanted: "/usr/bin/new/perl", is_link_target: false, could_be_file: true })
  expect end_of("/bin/python/3")
    == :missing(Gap { wanted: "/opt/python/3", is_link_target: true, could_be_file: true })
  expect end_of("/bin/python")
    == :missing(Gap { wanted: "/opt/python", is_link_target: true, could_be_file: false })
  expect end_of("/opt/../bin/sh")
    == :missing(Gap { wanted: "/opt", is_link_target: false, could_be_file: false })
  expect end_of("") is :missing(_)
}

test "a lookup stops at what can't be seen, and at a name that no file can have" {
  expect end_of("/proc/self/exe") == :unseen("/proc")
  expect end_of("x".repeat(255)) is :missing(_)
  expect end_of("x".repeat(256)) == :name_too_long
}

test "a circle has the same name wherever it's entered" {
  staged = stage_of([("/a", link("c")), ("/b", link("c")), ("/c", link("/b"))])
  expect resolve(staged, each("/a", "/b", "/c")).end
    == :circular(Circle { link: "/b", could_be_file: true })
  expect resolve(staged, "/a/sh").end == :circular(Circle { link: "/b", could_be_file: false })
}

test "forty links are followed, and no more" {
  var staged = stage_of([("/0", program())])
  for count in 1..=41 {
    staging.add_entry(edit staged, "/{count}", link("{count - 1}"))
  }

  expect resolve(staged, "/40").end == :found("/0", program())
  expect resolve(staged, "/41").end == :too_many_links("/1")
}

table Name | text: Str {
  a        | "a"
  b        | "b"
  c        | "c"
  up       | ".."
  empty    | ""
}

type Names = List<Name> where 1 <= it.size <= 3

fn spelled(names: [Name]) -> Text { names.map(name => name.text).join("/") }

test "a circle is named after a link that was followed" (targets: [Names; 4], path: Names) {
  var staged = stage_of([("/c/c", program())])
  for index, at in ["/a", "/b", "/c/a", "/c/b"] {
    staging.add_entry(edit staged, at, link(spelled(targets[index])))
  }

  found = resolve(staged, spelled(path))
  if found.end is :circular(circle) { expect found.links.any(link => link.path == circle.link) }
}
