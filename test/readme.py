#!/usr/bin/env python3
"""Runs the commands in README.md's example, and checks that they print what it shows."""

import os
import re
import subprocess
from pathlib import Path

project = Path(__file__).resolve().parent.parent
os.mkdir("tmp")
os.symlink(os.environ["PROGRAM"], "tmp/main")
os.symlink(project / "examples", "examples")

blocks = re.findall(r"^```console\n(.*?)^```$", (project / "README.md").read_text(), re.M | re.S)
steps = [step.split("\n", 1) for step in re.split(r"^\$ ", "".join(blocks), flags=re.M)[1:]]
assert steps, "README.md has no example"
for command, shown in steps:
    printed = subprocess.run(command, shell=True, check=True, text=True, stdout=subprocess.PIPE)
    assert printed.stdout == shown, f"{command} printed:\n{printed.stdout}"
