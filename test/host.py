"""What this machine's programs need staged beside them."""
import re, shutil, subprocess

_programs = [shutil.which(name) for name in ("true", "echo", "env", "sh", "bash")]
_listing = subprocess.run(["ldd", *_programs], capture_output=True, text=True, check=True).stdout

# The contents of the loader and of each library, by path.
RUNTIME = {path: open(path, "rb").read() for path in re.findall(r"(/\S+) \(0x", _listing)}
