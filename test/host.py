"""This machine's own programs, and what they need staged beside them."""
import re, shutil, subprocess

_paths = [shutil.which(name) for name in ("true", "echo", "env", "sh", "bash")]
_listing = subprocess.run(["ldd", *_paths], capture_output=True, text=True, check=True).stdout

TRUE, ECHO, ENV, SH, BASH = (open(path, "rb").read() for path in _paths)

# The contents of the loader and of each library, by path.
RUNTIME = {path: open(path, "rb").read() for path in re.findall(r"(/\S+) \(0x", _listing)}
