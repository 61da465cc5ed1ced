// Works out what GNU env would run, given the words from a `#!` line.

// Where the C library looks when there's no PATH.
const fallback_path = "/bin:/usr/bin"

// The short options that take no value, and still let env run a command.
const flags = ascii_set("iv")

// `search_path` is set if the words replace the one that env was started with.
pub data Command {
  name: Text,
  arguments: List<Text>,
  search_path: Text? = none,
  uses_split: Bool = false,
}

pub type Problem =
  | no_command  // env would take the script itself for its command.
  | unclosed_quote
  | not_understood  // It may well work, but this module can't say.

pub fn parse(words: [Text]) -> Command {
  // So env can't start itself for ever with the words from one line.
  claim if succeeds { length_of(result.arguments) < length_of(words) }
  claim terminates

  var command = Command { name: "", arguments: words }
  command.take_options()
  loop {
    decreases command.arguments.size
    invariant length_of(command.arguments) <= length_of(words)

    word = command.take_word()
    (variable, some(value)) = word.cut('=') else return Command { ..command, name: word }
    if variable == "PATH" { command.search_path = value }
  }
}

pub spec fn length_of(words: [Text]) -> Int {
  claim result >= 0

  words.sum(word => word.size + 1)
}

// Whether the word is any spelling of -S, even one that isn't followed here, as in
// `-iS python3 -u`.
pub fn asks_to_split(word: Str) -> Bool {
  if word.starts_with("--") {
    (option, text) = word.cut('=')
    return text is not none and option != "--" and "--split-string".starts_with(option)
  }

  word.starts_with("-") and word.get(word.skip(1, flags)) == 'S'
}

// Returns the text that an option such as `-S python3 -u` asks env to split into words.
fn text_to_split(word: Str) -> Str? {
  word.strip_prefix("-S") else word.strip_prefix("-vS") else word.strip_prefix("--split-string=")
}

fn Command.take_word(edit self) -> Text {
  claim if succeeds {
    length_of(@arguments) + result.size + 1 == length_of(old @arguments)
  }

  if @arguments.is_empty() { fail Problem.no_command }
  @arguments.remove(0)
}

fn Command.take_options(edit self) {
  claim if succeeds { length_of(@arguments) <= length_of(old @arguments) }

  while @arguments.first()?.starts_with("-") else false {
    decreases length_of(@arguments)

    option = @take_word()
    if text_to_split(option) is some(text) {
      // With nothing joined to it, the option takes the next word.
      words = if option is "-S" | "-vS" { split(@take_word()) } else { split(text) }
      @arguments = words + @arguments
      @uses_split = true
      continue
    }

    match option {
      "--" if @arguments.first() == "-" => {}
      "--" => return
      "-" => {
        @search_path = fallback_path
        return
      }
      "-i" | "--ignore-environment" => @search_path = fallback_path
      "-u" | "--unset" => {
        variable = @take_word()

        // env rejects such a name, unless another option spares it from unsetting anything.
        if variable.is_empty() or variable.has('=') { fail Problem.not_understood }
        if variable == "PATH" { @search_path = fallback_path }
      }
      "-v" | "--debug" => {}
      else => fail Problem.not_understood
    }
  }
}

fn split(text: Str) -> List<Text> {
  claim if succeeds { length_of(result) <= text.size + 1 }

  var words = List<Text>(), word: Text? = none, quote: Char? = none
  for char in text.chars {
    invariant length_of(words) + (word?.size else 0) + _rest.size <= text.size

    // Variables depend on the environment at boot, and escapes are too rare to model.
    if char == '\\' or (char == '$' and quote != '\'') { fail Problem.not_understood }
    if quote is none {
      if char is ' ' | '\t'..='\r' {
        if word.take() is some(finished) { words.push(finished) }
        continue
      }

      if char == '#' and word is none { return words }
    }

    var grown = word.take() else ""
    if quote == char {
      quote = none
    } else if quote is none and char is '"' | '\'' {
      quote = char
    } else {
      grown.push_char(char)
    }

    word = grown
  }

  if quote is not none { fail Problem.unclosed_quote }
  if word is some(finished) { words.push(finished) }
  words
}
