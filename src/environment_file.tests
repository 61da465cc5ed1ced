fn path_in(text: Str) -> Text? { parse("/a", text).path }

test path_in {
  "PATH=/a\nPATH=/b"                        => "/b"
  "A=1\r\n  PATH = /a b \t\r\nB=2\r\n"      => "/a b"
  "PATH=\"/a\"\n"                           => "/a"
  `PATH='/a\' "\"\d\$" :"b"`                => `/a\"\d$:"b"`
  "PATH=/a:\\\n/b\\  \n"                    => "/a:/b "
  "PATH=\"/a:\\\n/b\""                      => "/a:/b"
  "PATH=\n/a"                               => ""
  "PATH=/a # note"                          => "/a # note"
  "junk\n# it's\nPATH=/a\n#PATH=/b\n;PATH=" => "/a"
  "A='\nPATH=/a\n'\nB=\\\nPATH=/b"          => none
  "export PATH=/a\nMYPATH=/b\npath=/c"      => none
}

test "the last line sets PATH, whatever comes before it" (before: Text) {
  // This closes any quote that's open, whichever kind it is.
  expect path_in(before + "\n#'\n#\"\nPATH=/a") == "/a"
}

// systemd takes a carriage return and a line feed for a line ending each.
table Ending | text: Str | count: Int {
  unix       | "\n"      | 1
  mac        | "\r"      | 1
  windows    | "\r\n"    | 2
}

test "a backslash joins two lines just if one character is between them" (endings: List<Ending>) {
  var text = "PATH=", expected = "", is_ended = false
  for index, ending in endings {
    text.add("/{index}:\\{ending.text}")
    if not is_ended { expected.add("/{index}:") }
    if ending.count > 1 { is_ended = true }
  }

  expect path_in(text) == expected
}
