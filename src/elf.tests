import ./staging { Kind, elf_bytes }

// A read outside the file panics here, which fails the test.
fn program_in(bytes: [u8]) -> Program? {
  read_program(bytes.size, (at, size) => copy bytes[at..at + size])
}

test "the loader and the processor are found in each width and byte order" {
  loader = each<Str?>(none, "/lib/ld.so")
  word_size = each(4, 8)
  order = each<ByteOrder>(:little, :big)
  expect program_in(elf_bytes(loader, word_size == 8, order == :big, 0x102))
    == Program { loader, machine: Machine { word_size, order, processor: 0x102 } }
}

test "a program that was cut short isn't one" {
  whole = elf_bytes(each<Str?>(none, "/lib/ld.so"), libraries: each<List<Str>>([], ["libc.so"]))
  for size in 0..whole.size { expect program_in(whole[..size]) is none }
}

test "an object file or a core dump isn't a program" {
  var bytes = elf_bytes()
  bytes[16] = each(1, 4)
  expect program_in(bytes) is none
}

test "damage never leads to a read outside the file" (changes: List<(u16, u8)>, is_wide: Bool) {
  var bytes =
    elf_bytes("/lib/ld.so", is_wide, libraries: each<List<Str>>([], ["libc.so", "libm.so"]))
  for (position, byte) in changes { bytes[Int(position) % bytes.size] = byte }
  _ = program_in(bytes)
}

test "a loader's name has 1 to 4,095 bytes" {
  expect program_in(elf_bytes("x".repeat(each(1, 4095)))) is not none
  expect program_in(elf_bytes("x".repeat(each(0, 4096)))) is none
}

test "libraries are found in each width and byte order, however many there are" {
  names = List.filled_by(each(1, 2, 600), index => "lib{index}.so")
  libraries = names.map(name => name[..])
  bytes = elf_bytes("/ld", each(true, false), each(true, false), 62, libraries, each(Kind.all))
  expect program_in(bytes)?.libraries == names
}

test "a library's name has 1 to 4,095 bytes" {
  expect program_in(elf_bytes(libraries: ["x".repeat(each(1, 4095))])) is not none
  expect program_in(elf_bytes(libraries: ["x".repeat(each(0, 4096))])) is none
}

test "a library may have a loader, as libc does, but no executable is a library" {
  kind = each(Kind.all)
  expect program_in(elf_bytes(each<Str?>(none, "/ld"), kind: kind))?.is_library
    == (kind == :library)
}

test "a library's debugging symbols aren't a library" {
  var bytes = elf_bytes(kind: :library)
  bytes[64 + 2 * 56 + 32] = 0  // The length of the dynamic segment.
  expect program_in(bytes)?.is_library == false
}
