#!/usr/bin/env python3
"""Runs the example in README.md, which has to print just the report that's shown there."""
import os
import re
import subprocess
from pathlib import Path

readme = (Path(__file__).parent.parent / "README.md").read_text()
commands, report = re.search(r"```sh\n(.*?)```.*?```json\n(.*?)```", readme, re.DOTALL).groups()

# The program is built already, so it only has to be where `stet build` would put it.
os.mkdir("tmp")
os.symlink(os.environ["PROGRAM"], "tmp/main")
printed = subprocess.check_output(["sh", "-ec", commands.replace("stet build\n", "")], text=True)
assert printed == report, printed
