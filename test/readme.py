#!/usr/bin/env python3
"""Runs each command that README.md shows after a $, and expects the output that stands below it."""
import os
import pathlib
import re
import subprocess

PROJECT = pathlib.Path(__file__).parent.parent

os.mkdir("tmp")
os.symlink(PROJECT / "example", "example")
steps = re.findall(r"^    \$ (.*)\n((?:    (?!\$).*\n)*)", (PROJECT / "README.md").read_text(), re.MULTILINE)
assert steps, "README.md has no example"
for command, shown in steps:
    result = subprocess.run(
        command.replace("tmp/main", '"$PROGRAM"'), shell=True, capture_output=True, encoding="utf-8-sig"
    )
    expected = [line.removeprefix("    ") for line in shown.splitlines()]
    assert result.stdout.splitlines() == expected and not result.stderr, result
