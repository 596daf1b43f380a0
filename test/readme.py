#!/usr/bin/env python3
"""Runs each shell example in README.md, which has to print the block of text that follows it."""
import os
import re
import subprocess
from pathlib import Path

readme = (Path(__file__).resolve().parent.parent / "README.md").read_text(encoding="utf-8")
commands, outputs = (re.findall(f"```{kind}\n(.*?)```", readme, re.DOTALL) for kind in ("sh", "text"))
assert commands

Path("tmp").mkdir()
Path("tmp/roadclimb").symlink_to(os.environ["PROGRAM"])
for command, output in zip(commands, outputs, strict=True):
    done = subprocess.run(["sh", "-c", command], stdout=subprocess.PIPE, stderr=subprocess.STDOUT, text=True)
    assert done.stdout == output, done
