#!/usr/bin/env python3
"""Runs the commands in README.md's example, and expects the output that it shows."""
import os
import re
import subprocess
from pathlib import Path

readme = (Path(__file__).parent.parent / "README.md").read_text(encoding="utf-8")


def blocks(language):
    return "".join(re.findall(rf"^```{language}\n(.*?)^```$", readme, re.MULTILINE | re.DOTALL))


# The program is already built, and the other scripts run beside this one, each on its own port.
set_up = """
set -e
trap 'kill $SERVER 2> /dev/null || true' EXIT
stet() { mkdir tmp && ln -s "$PROGRAM" tmp/main; }
"""
commands = blocks("sh").replace(":8080", f":{os.environ['PORT']}")
run = subprocess.run(["sh", "-c", set_up + commands], stdout=subprocess.PIPE, encoding="utf-8", check=True)
assert run.stdout and run.stdout == blocks("text"), run.stdout
