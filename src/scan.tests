import file_details
import system { FakeDisk }
import ./survey
import ./staging { elf_bytes, link, script, stage_of, without_execute_bit }

with Fs, Disk, FileInfo, FileControl = FakeDisk.new()

test "files, modes, folders and links are read as they're stored" {
  Fs.files["root/etc/start"] = "#!/bin/sh\necho\n".bytes
  Fs.files["root/etc/stop"] = "#!/bin/sh\n".bytes
  file_details.chmod("root/etc/start", each(0o744, 0o654, 0o645))
  file_details.make_symlink("/outside", "root/bin")
  file_details.make_pipe("root/pipe", 0o755)
  Fs.files["/outside/sh"] = []

  expect read_stage("root") == stage_of([
    ("/bin", link("/outside")),
    ("/etc", :folder),
    ("/etc/start", script("#!/bin/sh\n")),
    ("/etc/stop", without_execute_bit(script("#!/bin/sh\n"))),
    ("/pipe", :special),
  ])
}

test "what can't be read, or is covered at boot, is marked" {
  for path in ["secret", "private/start", "run/start"] { Fs.files["root/" + path] = [] }
  file_details.chmod("root/secret", 0o100)
  file_details.chmod("root/private", 0)

  expect read_stage("root") == stage_of([
    ("/private", :unseen),
    ("/run", :unseen),
    ("/secret", :file(File { is_executable: true, content: :unreadable })),
  ])
}

test "a hard link knows the file's first name" {
  Fs.files["root/b"] = []
  file_details.make_hard_link("root/b", "root/a")
  staged = read_stage("root")
  expect staged.first_name(each("/a", "/b")) == "/a"
}

test "a staged folder that can't be listed is a failure" {
  Fs.files["root/start"] = []
  file_details.chmod("root", 0)
  expect read_stage("root") fails io.Error { reason: :denied, .. }
  expect read_stage("absent") fails io.Error { reason: :missing, .. }
}

test "a failing disk never hides a doomed script behind the all-clear" {
  Fs.files["root/bin/sh"] = elf_bytes()
  Fs.files["root/etc/fine"] = "#!/bin/sh\n".bytes
  Fs.files["root/etc/rc/doomed"] = "#!/bin/gone\n".bytes
  file_details.chmod("root/bin/sh", 0o755)
  file_details.chmod("root/etc/fine", 0o755)
  simulate(() => {
    staged = read_stage("root") catch _ { return }  // Then there's no report at all.
    expect survey.take_survey(staged, ["/"], "").outcome() != :all_start
  })
}
