#!/usr/bin/env python3
"""Runs README.md's example, and compares what it prints with what's shown there."""
import os
import re
import subprocess
from pathlib import Path

readme = (Path(__file__).resolve().parent.parent / "README.md").read_text(encoding="utf-8")


def blocks(kind):
    return re.findall(rf"^```{kind}\n(.*?)^```$", readme, re.MULTILINE | re.DOTALL)


commands, shown = blocks("sh"), blocks("text")
assert len(commands) == len(shown) == 3

os.mkdir("tmp")
os.symlink(os.environ["PROGRAM"], "tmp/when-was")
printed = subprocess.run(
    ["sh", "-ec", "".join(commands)], capture_output=True, text=True, check=True, timeout=30,
).stdout
assert printed == "".join(shown), printed
