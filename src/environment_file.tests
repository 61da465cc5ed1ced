fn path_in(text: Str) -> Text? { parse(text).path }

test path_in {
  "PATH=/a\nPATH=/b"                        => "/b"
  "A=1\r\n  PATH = /a b \t\r\nB=2\r\n"      => "/a b"
  "PATH=\"/a\"\n"                           => "/a"
  `PATH='/a\' "\"\d\$" :"b"`                => `/a\"\d$:"b"`
  "PATH=/a:\\\n/b\\  \n"                    => "/a:/b "
  "PATH=\"/a:\\\n/b\""                      => "/a:/b"
  "PATH=\n/a"                               => ""
  "PATH=/a # note"                          => "/a # note"
  "junk\n# it's\nPATH=/a\n#PATH=/b\n;PATH=" => "/a"
  "A='\nPATH=/a\n'\nB=\\\nPATH=/b"          => none
  "export PATH=/a\nMYPATH=/b\npath=/c"      => none
}

test "the last line sets PATH, whatever comes before it" (before: Text) {
  // This closes any quote that's open, whichever kind it is.
  expect path_in(before + "\n#'\n#\"\nPATH=/a") == "/a"
}
