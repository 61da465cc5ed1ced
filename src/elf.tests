import ./staging { elf_bytes }

// A read outside the file panics here, which fails the test.
fn program_in(bytes: [u8]) -> Program? {
  read_program(bytes.size, (at, size) => copy bytes[at..at + size])
}

test "the loader and the processor are found in each width and byte order" {
  loader = each<Str?>(none, "/lib/ld.so")
  word_size = each(4, 8)
  order = each<ByteOrder>(:little, :big)
  expect program_in(elf_bytes(loader, word_size == 8, order == :big, 0x102))
    == Program { loader, machine: Machine { word_size, order, processor: 0x102 } }
}

test "a program that was cut short isn't one" {
  whole = elf_bytes(each<Str?>(none, "/lib/ld.so"))
  for size in 0..whole.size { expect program_in(whole[..size]) is none }
}

test "an object file or a core dump isn't a program" {
  var bytes = elf_bytes()
  bytes[16] = each(1, 4)
  expect program_in(bytes) is none
}

test "damage never leads to a read outside the file" (changes: List<(u8, u8)>, is_wide: Bool) {
  var bytes = elf_bytes("/lib/ld.so", is_wide)
  for (position, byte) in changes { bytes[Int(position) % bytes.size] = byte }
  _ = program_in(bytes)
}

test "a loader's name has 1 to 4,095 bytes" {
  expect program_in(elf_bytes("x".repeat(each(1, 4095)))) is not none
  expect program_in(elf_bytes("x".repeat(each(0, 4096)))) is none
}
