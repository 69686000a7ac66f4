#!/usr/bin/env python3
"""Runs the example in README.md, and checks that it prints what's shown there."""
import os
import re
import shutil
import subprocess
from pathlib import Path

project = Path(__file__).resolve().parent.parent
steps = re.findall(r"```sh\n(.*?)```\n(?:```text\n(.*?)```)?", (project / "README.md").read_text(), re.S)
assert any("chase serve" in commands for commands, _ in steps), "the example wasn't found"

# The program is built already, so this folder gets what `stet build` would leave.
shutil.copytree(project / "example", "example")
os.mkdir("tmp")
shutil.copy(os.environ["PROGRAM"], "tmp/main")
script = "echo ----\n".join(commands for commands, _ in steps).replace("stet build\n", "")

printed = subprocess.run(["sh", "-ec", script], check=True, stdout=subprocess.PIPE, text=True).stdout
for (commands, shown), actual in zip(steps, printed.split("----\n")):
    assert not shown or actual == shown, f"{commands}printed\n{actual}"
