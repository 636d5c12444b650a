#!/usr/bin/env python3
# Runs README.md's example, and compares what each command prints with what's shown there.
import re
import subprocess
import sys
from pathlib import Path

README = (Path(__file__).resolve().parent.parent / "README.md").read_text()


def blocks(language):
    return re.findall(rf"^```{language}\n(.*?)^```$", README, re.MULTILINE | re.DOTALL)


Path("profile.json").write_text(blocks("json")[0])
steps = re.findall(r"^\$ (.*)\n((?:[^$].*\n)*)", "".join(blocks("console")), re.MULTILINE)
if not steps:
    sys.exit("README.md shows no commands")

for command, shown in steps:
    script = f'wear() {{ "$PROGRAM" "$@"; }}; {command}'
    done = subprocess.run(["sh", "-c", script], capture_output=True, text=True)
    exit_code = 1 if " difference" in shown else 0
    if (done.stdout, done.returncode) != (shown, exit_code):
        sys.exit(f"`{command}` should print {shown!r}, and exit with {exit_code}: {done}")
