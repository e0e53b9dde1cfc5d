#!/usr/bin/env python3
"""Runs the examples in README.md, and checks that they print what it shows."""
import os
import re
import shutil
import subprocess
from pathlib import Path

project = Path(__file__).resolve().parent.parent
readme = (project / "README.md").read_text(encoding="utf-8")
examples = re.findall(r"```sh\n([^`]*)```\n```text\n([^`]*)```", readme)
assert len(examples) == readme.count("```sh") > 0, "each example should be followed by its output"

shutil.copytree(project / "example", "example")
os.mkdir("tmp")
os.symlink(os.environ["PROGRAM"], "tmp/skyline")

# They run in one shell, since one may use what an earlier one has set.
script = "".join(commands for commands, _ in examples)
printed = subprocess.run(["sh", "-eu", "-c", script], stdout=subprocess.PIPE, check=True).stdout.decode()
assert printed == "".join(output for _, output in examples), printed
