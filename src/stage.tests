import ./staging { link, program, stage_of }

test "paths are found by their last name, with those that repairs add" {
  staged = stage_of([("/a/x", program()), ("/b/x", link("gone")), ("/b/xx", program())])
  expect staged.paths_named("x") == ["/a/x", "/b/x"]
  expect staged.paths_named("y") == []
  expect staged.after([Repair { action: :put_program, path: "/c/y" }]).paths_named("y") == ["/c/y"]
}

test "what's filled at boot hides nothing" {
  expect stage_of([("/run", :unseen)]).hidden_path() is none
  expect stage_of([("/run", :unseen), ("/var/run", :unseen)]).hidden_path() == "/var/run"
}
