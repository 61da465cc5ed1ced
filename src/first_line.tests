test "a line has an interpreter and at most one argument" {
  expect parse("#!/bin/sh\necho") == Line { interpreter: "/bin/sh" }
  expect parse("#! \t/bin/sh \t\n") == Line { interpreter: "/bin/sh" }
  expect parse("#!/bin/sh") == Line { interpreter: "/bin/sh" }
  expect parse("#!/bin/sh  -e  -u \n") == Line { interpreter: "/bin/sh", argument: "-e  -u" }
}

test "a carriage return is part of the last word" {
  expect parse("#!/bin/sh\r\n") == Line { interpreter: "/bin/sh\r" }
  expect parse("#!/bin/sh -e\r\n") == Line { interpreter: "/bin/sh", argument: "-e\r" }
  expect parse("#!/bin/sh \r\n") == Line { interpreter: "/bin/sh", argument: "\r" }
}

test "blanks are kept before a zero byte or the end of the file" {
  expect parse("#!/bin/env sh ") == Line { interpreter: "/bin/env", argument: "sh " }
  expect parse(concat(["#!/bin/env ", [0], "sh\n"]))
    == Line { interpreter: "/bin/env", argument: "" }
}

test "a line needs its marker first, and then a name" {
  expect parse(each("", "#", "echo\n", "\n#!/bin/sh\n", "\u{feff}#!/bin/sh\n")) fails :misplaced
  expect parse(each("#!", "#!\n", "#! \t\n/bin/sh")) fails :blank
  expect parse("#!" + " ".repeat(300) + "/bin/sh\n") fails :blank
}

test "the longest name has 253 bytes" {
  longest = "x".repeat(253)
  expect parse("#!" + longest + each("", "\n", " -e\n")) == Line { interpreter: longest }
  expect parse("#!" + longest + "x\n") fails :too_long
  expect parse("#! " + longest + "\n") fails :too_long
}

test "a long argument is cut short" {
  expect parse("#!/bin/sh " + "x".repeat(300) + "\n").argument == "x".repeat(245)
}

test "a marker is found behind a byte-order mark and white space" {
  expect marker_position("#!/bin/sh") == 0
  expect marker_position("\u{feff}\r\n #!/bin/sh") == 6
  expect marker_position(each("", "\n", "# !", "x#!")) is none
}

test "any bytes give a flaw, or a name with no blank in it" (rest: List<u8>) {
  line = parse(concat(["#!", rest])) catch _ { return }
  expect not line.interpreter.is_empty()
  expect not line.interpreter.bytes.any(byte => byte is ' ' | '\t' | '\n' | 0)
}
