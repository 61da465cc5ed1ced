"""Works out the chain that the report should show for a script in one of kernel.py's systems.

It's written from NOTES.md, and knows just the kinds of line that those systems have.
"""
import itertools, re, shlex

PASSED_OVER = {"Missing file", "Broken link", "Missing loader", "Carriage return", "File in place of a folder",
               "Missing execute bit", "Not a file"}
NO_USABLE_LINE = {"No #! line", "Something before the #!", "Empty #! line", "#! line too long"}


class Stop(Exception):
    """Has the heading that the script goes under, and the path or the name that's blamed."""


class Tracer:
    def __init__(self, system):
        self.lines = []
        self.files = {"": ("folder", "", 0)}
        for path, (kind, contents, mode) in system.items():
            text = contents.decode("latin-1") if kind == "program" else contents.replace("~", "")
            self.files[path] = (kind, text, mode)
            for slash in re.finditer("/", path):
                self.files[path[:slash.start()]] = ("folder", "", 0)

    def look_up(self, name):
        links = []

        def walk(here, path, open_links, later):
            names = path.split("/")
            here = "" if path.startswith("/") else here
            for index, part in enumerate(names):
                child, rest = here + "/" + part, names[index + 1:] + later
                if part in ("", ".", ".."):
                    here = here.rpartition("/")[0] if part == ".." else here
                elif child not in self.files:
                    below = [name for name in itertools.takewhile("..".__ne__, rest) if name not in ("", ".")]
                    raise Stop("Broken link" if open_links else "Missing file", "/".join([child] + below))
                elif self.files[child][0] == "link":
                    if child in open_links:
                        raise Stop("Circular links", min(open_links[open_links.index(child):]))
                    if len(links) == 40:
                        raise Stop("Too many links", name)
                    links.append(child)
                    self.lines.append(f"{child} is a link to {self.files[child][1]}")
                    here = walk(here, self.files[child][1], open_links + [child], rest)
                elif self.files[child][0] != "folder" and rest:
                    raise Stop("File in place of a folder", child)
                else:
                    here = child
            return here

        return walk("", name, [], [])

    def open(self, name):
        path = self.look_up(name)
        kind, text, mode = self.files[path]
        if kind == "folder" or mode != 0o755:
            raise Stop("Not a file" if kind == "folder" else "Missing execute bit", path)
        return path, kind, text

    def execve(self, name):
        """Returns each script's path and argument, and the program's path."""
        scripts = []
        while True:
            try:
                path, kind, text = self.open(name)
            except Stop as stop:
                is_missing = stop.args[0] in ("Missing file", "Broken link")
                raise Stop("Carriage return", scripts[-1][0]) if scripts and is_missing and "\r" in name else stop
            paths = [script for script, _ in scripts]
            if path in paths:
                raise Stop("Circular wrappers", min(paths[paths.index(path):]))
            if len(paths) > 5:
                raise Stop("Too many wrappers", paths[4])
            if kind == "program":
                self.lines.append(f"{path} is a program")
                if "\0ld\0\0" in text and "/ld" not in self.files:
                    self.lines.append("it needs the loader ld")
                    raise Stop("Missing loader", "/ld")
                return scripts, path
            if not text.startswith("#!"):
                raise Stop("Something before the #!" if "#!" in text else "No #! line", path)
            word = re.match(r"#![ \t]*([^ \t\n\0]*)", text)
            if not word[1] or word.end() > 255:
                raise Stop("#! line too long" if word[1] else "Empty #! line", path)
            rest = re.match(r"[^\n\0]*", text[word.end():255])[0].lstrip(" \t")
            name, argument = word[1], rest.rstrip(" \t") if "\n" in text else rest
            self.lines.append(f"{path} begins #!{name} {argument}" if argument else f"{path} begins #!{name}")
            scripts.append((path, argument))

    def attempt(self, path):
        self.lines.append(f"env tries {path}")
        before = len(self.lines)
        try:
            return self.execve(path)
        except Stop as stop:
            if stop.args[0] in NO_USABLE_LINE and not any(" begins " in line for line in self.lines[before:]):
                raise Stop("Can't tell", stop.args[1])
            raise

    def search(self, name, search_path):
        self.lines.append(f'env looks for "{name}" in {search_path}')
        stops = []
        for path in (folder + "/" + name for folder in search_path.split(":")):
            try:
                if path in self.files:
                    return self.attempt(path)
            except Stop as stop:
                if stop.args[0] not in PASSED_OVER:
                    raise
                self.lines.append(f"env moves on, since {stop.args[1]}")
                stops.append(stop)
        if stops:
            raise stops[0]

    def start(self, script, search_path):
        scripts, program = self.execve(script)
        turns = []
        while True:
            for path, argument in scripts[:-1] if program == "/env" else scripts:
                if "\r" in argument:
                    raise Stop("Carriage return", path)
            if program != "/env":
                return
            path, name = scripts[-1]
            if (path, search_path) in turns:
                raise Stop("Circular wrappers", min(turns[turns.index((path, search_path)):])[0])
            turns.append((path, search_path))
            if not name:
                raise Stop("No command for env", path)
            if name.startswith("-S"):
                if "\r" in name:
                    raise Stop("Carriage return", path)
                words = shlex.split(name[2:])
                search_path = words.pop(0)[len("PATH="):] if "=" in words[0] else search_path
                name = words[0]
            mistake = "Carriage return" if "\r" in name else "Several words for env" if " " in name else None
            try:
                loaded = self.attempt(name) if "/" in name else self.search(name, search_path)
            except Stop as stop:
                raise Stop(mistake, path) if mistake and stop.args[0] in ("Missing file", "Broken link") else stop
            if not loaded:
                raise Stop(mistake, path) if mistake else Stop("Not on the search path", name)
            scripts, program = loaded


def expected(system, script, search_path):
    """Returns the heading, and the chain's lines. A line that blames something ends at its name."""
    tracer = Tracer(system)
    try:
        tracer.start(script, search_path)
        heading = "Will start"
    except Stop as stop:
        heading, subject = stop.args
        tracer.lines.append(("UNKNOWN: " if heading == "Can't tell" else "FAILS: ") + subject)
    return heading, [line.replace("\r", "\\r") for line in tracer.lines]
