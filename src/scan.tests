import file_details
import system { FakeDisk }
import ./boot
import ./survey
import ./staging { elf_bytes, etc, link, script, stage_of, unreadable, without_execute_bit }

with Fs, Disk, FileInfo, FileControl = FakeDisk.new()

test "files, modes, folders and links are read as they're stored" {
  Fs.files["root/etc/start"] = "#!/bin/sh\necho\n".bytes
  Fs.files["root/etc/stop"] = "#!/bin/sh\n".bytes
  file_details.chmod("root/etc/start", each(0o744, 0o654, 0o645))
  file_details.make_symlink("/outside", "root/bin")
  file_details.make_pipe("root/pipe", 0o755)
  Fs.files["/outside/sh"] = []

  expect read_stage("root") == stage_of([
    ("/bin", link("/outside")),
    ("/etc", :folder),
    ("/etc/start", script("#!/bin/sh\n")),
    ("/etc/stop", without_execute_bit(script("#!/bin/sh\n"))),
    ("/pipe", :special),
  ])
}

test "what can't be read, or is covered at boot, is marked" {
  for path in ["secret", "private/start", "run/start"] { Fs.files["root/" + path] = [] }
  file_details.chmod("root/secret", 0o100)
  file_details.chmod("root/private", 0)

  expect read_stage("root")
    == stage_of([("/private", :unseen), ("/run", :unseen), ("/secret", unreadable())])
}

test "a hard link knows the file's first name" {
  Fs.files["root/b"] = []
  file_details.make_hard_link("root/b", "root/a")
  staged = read_stage("root")
  expect staged.first_name(each("/a", "/b")) == "/a"
}

type Route = symbolic_link | hard_link | link_to_hard_link | wrapper_around_hard_link

test "env -S is relied on just if env isn't BusyBox, however that's installed" {
  (name, is_busybox) = each(
    ("busybox", true),
    ("busybox.nosuid", true),
    ("busybox-armv7l", true),
    ("coreutils", false),
    ("env.coreutils", false),
  )

  // The scan meets /a before the other names, and /z after them.
  target = "/{each("a", "z")}/{name}"
  stored = system.any_path("root" + target)
  Fs.files["root" + target] = elf_bytes()
  Fs.files["root/bin/sh"] = elf_bytes()
  Fs.files["root/etc/split"] = "#!/bin/env -S sh -e\n".bytes
  Fs.files["root/etc/joined"] = "#!/bin/env sh -e\n".bytes
  file_details.make_hard_link(stored, "root/bin/ash")
  match each(Route.all) {
    :symbolic_link => file_details.make_symlink(system.any_path(target), "root/bin/env")
    :hard_link => file_details.make_hard_link(stored, "root/bin/env")
    :link_to_hard_link => file_details.make_symlink("ash", "root/bin/env")
    :wrapper_around_hard_link => {
      Fs.files["root/bin/env"] = "#!/bin/ash env\n".bytes
      file_details.chmod("root/bin/env", 0o755)
    }
  }

  for path in [target, "/bin/sh", "/etc/split", "/etc/joined"] {
    file_details.chmod(system.any_path("root" + path), 0o755)
  }

  result = survey.take_survey(read_stage("root"), ["/etc"], "/bin")
  expect result.findings.count(finding => finding.starts()) == if is_busybox { 0 } else { 1 }
  expect result.credits.is_empty() == is_busybox
}

test "a program starts just if its loader has the same width, byte order and processor" {
  py = (each(true, false), each(true, false), each(8, 62, 183))
  loader = (each(true, false), each(true, false), each(8, 62, 183))
  Fs.files["root/start"] = "#!/py\n".bytes
  Fs.files["root/py"] = elf_bytes("/ld", py.0, py.1, py.2)
  Fs.files["root/ld"] = elf_bytes(none, loader.0, loader.1, loader.2)
  for name in ["start", "py", "ld"] { file_details.chmod("root/{name}", 0o755) }

  expect survey.take_survey(read_stage("root"), ["/"], "").outcome()
    == if py == loader { :all_start } else { :some_doomed }
}

test "a staged folder that can't be listed is a failure" {
  Fs.files["root/start"] = []
  file_details.chmod("root", 0)
  expect read_stage("root") fails io.Error { reason: :denied, .. }
  expect read_stage("absent") fails io.Error { reason: :missing, .. }
}

test "a failing disk never hides a doomed script behind the all-clear" {
  Fs.files["root/bin/sh"] = elf_bytes()
  Fs.files["root/etc/fine"] = "#!/bin/sh\n".bytes
  Fs.files["root/etc/rc/doomed"] = "#!/bin/gone\n".bytes
  file_details.chmod("root/bin/sh", 0o755)
  file_details.chmod("root/etc/fine", 0o755)
  simulate(() => {
    staged = read_stage("root") catch _ { return }  // Then there's no report at all.
    expect survey.take_survey(staged, ["/"], "").outcome() != :all_start
  })
}

test "nor does it hide a doomed service" {
  units = "root{etc}"
  Fs.files["root/bin/env"] = elf_bytes()
  Fs.files["root/bin/sh"] = elf_bytes()
  Fs.files["root/etc/path"] = "PATH=/gone\n".bytes
  Fs.files["{units}/default.target"] = "[Unit]\nWants=fine.service\n".bytes
  Fs.files["{units}/fine.service"] = "[Service]\nExecStart=/bin/sh\n".bytes
  Fs.files["{units}/default.target.wants/more.target"] = []
  Fs.files["{units}/more.target"] = "[Unit]\nWants=a.service\n".bytes
  Fs.files["{units}/a.service"] = "[Service]\nExecStart=env sh\n".bytes
  Fs.files["{units}/a.service.d/1.conf"] = "[Service]\nEnvironmentFile=-/etc/path\n".bytes
  for name in ["env", "sh"] { file_details.chmod("root/bin/{name}", 0o755) }
  simulate(() => {
    staged = read_stage("root") catch _ { return }
    at_boot = boot.find(staged, path => read_text("root", path)) else return
    expect survey.take_survey(staged, [], "/bin", at_boot).outcome() != :all_start
  })
}
