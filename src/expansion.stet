// What systemd expands in a setting, and the survey doesn't.

const wildcards = ascii_set("*?[")

// A specifier or a variable, which may stand for anything.
pub fn has_placeholder(text: Str) -> Bool { text.has('%') or text.has('$') }

// systemd expands these only in the path of an environment file.
pub fn has_wildcard(path: Str) -> Bool { path.find_in(wildcards) is not none }
