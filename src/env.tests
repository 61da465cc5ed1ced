fn command_for(argument: Str) -> Command { parse([argument]) }

test "without -S, the whole argument is the name" {
  name = each("python3", "python3 -u", "python3\r")
  expect command_for(name) == Command { name, arguments: [] }
}

test "-S splits at white space, and keeps quoted words together" {
  option = each("-S ", "-S", "-vS\t", "--split-string=")
  expect command_for(option + `'my py'3  -c "it's" '' '$x' a#b #note`)
    == Command { name: "my py3", arguments: ["-c", "it's", "", "$x", "a#b"], uses_split: true }

  expect command_for("-S python3\r").name == "python3"
}

test "a second -S splits the word that follows it" {
  expect command_for(each("-S -S 'py -u'", "-S -vS 'py -u'")).name == "py"
  expect command_for("-S -S 'X=a b' py").name == "b"
}

test "options and assignments may change the search path" {
  expect command_for("-S -u HOME -- LANG=C sh").search_path is none
  expect command_for("-S -i PATH=/a:/b sh").search_path == "/a:/b"
  expect command_for(each("-S -i sh", "-S - sh", "-S -- - sh", "-S -u PATH sh")).search_path
    == "/bin:/usr/bin"
  expect command_for("-S sh PATH=/a").search_path is none
}

test "a line may leave env with no command" {
  expect parse([]) fails :no_command
  expect command_for(each("-S", "-i", "LANG=C python3", "-S LANG=C", "-S #sh")) fails :no_command
  expect command_for("-S sh 'x") fails :unclosed_quote
}

test "what isn't modeled isn't guessed" {
  expect command_for(each(`-S ${HOME}/sh`, `-S a\_b`, "-S -C /opt sh")) fails :not_understood
  expect command_for(each("-S -u A=B sh", "-S -u '' sh")) fails :not_understood
}
