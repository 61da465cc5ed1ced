// Runs the real main on a simulated machine. The tests are in scenes/, a file for each subject.
import file_details
import system
import server/scenarios { write_file }
import ./stage { parent_of }
import ./staging { elf_bytes, etc }

// Runs the scene on a machine with an empty folder `stage`. The paths below are inside that.
pub fn with_stage(scene: fn()) {
  scenarios.run(main, autostart: false, () => {
    io.make_folders("stage")
    scene()
  })
}

pub fn add_file(path: Str, contents: [u8]) { write_file("stage" + path, contents) }

pub fn add_executable(path: Str, contents: [u8]) {
  add_file(path, contents)
  file_details.chmod(system.any_path("stage" + path), 0o755)
}

// It needs no loader and no library.
pub fn add_program(path: Str) { add_executable(path, elf_bytes()) }

pub fn add_link(path: Str, target: Str) {
  io.make_folders(system.any_path("stage" + parent_of(path)))
  file_details.make_symlink(system.any_path(target), system.any_path("stage" + path))
}

// Adds a default.target that wants these services. Each has the lines that follow its `[Service]`.
pub fn add_services(services: [(Str, Str)]) {
  names = services.map(((name, _)) => name).join(" ")
  add_file("{etc}/default.target", "[Unit]\nWants={names}\n")
  for (name, lines) in services { add_file("{etc}/{name}", "[Service]\n{lines}\n") }
}
