"""Builds a system, which maps each absolute path to an Entry, in a real folder.

A system can be built twice. The copy in stage/ is surveyed, and the scripts in live/ are really
started. In a script, a text file or a link, ~ stands for the root. It's left out in the stage, and
is the copy's own location in the live one.
"""
import collections, os, shutil
from host import RUNTIME

LIVE = os.path.abspath("live")

# The contents of a program are bytes, and any others are text.
Entry = collections.namedtuple("Entry", "kind contents mode")
FOLDER = Entry("folder", "", 0)


def program(contents, mode=0o755):
    return Entry("program", contents, mode)


def library(contents):
    return program(contents, 0o644)


def script(contents, mode=0o755):
    return Entry("script", contents, mode)


def text(contents):
    return script(contents, 0o644)


def link(target):
    return Entry("link", target, 0)


def put(path, entry, root=""):
    contents = entry.contents if entry.kind == "program" else entry.contents.replace("~", root).encode()
    os.makedirs(os.path.dirname(path), exist_ok=True)
    if entry.kind == "folder":
        os.mkdir(path)
    elif entry.kind == "link":
        os.symlink(contents, path)
    else:
        with open(path, "wb") as file:
            file.write(contents)
        os.chmod(path, entry.mode)


def _build(top, root, system):
    shutil.rmtree(top, ignore_errors=True)
    for path, entry in system.items():
        put(top + path, entry, root)


def build_stage(system):
    """Adds the loader and the libraries of this machine's programs, which a live copy finds by itself."""
    _build("stage", "", {**{path: program(contents) for path, contents in RUNTIME.items()}, **system})


def build_live(system):
    _build(LIVE, LIVE, system)
