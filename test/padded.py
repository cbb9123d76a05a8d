#!/usr/bin/env python3
"""Pads each of the example's files to over 1 GiB, and checks that the built program writes what it does without that.
The padding goes through a pipe, and isn't written out, so this needs no room on the disk."""
import filecmp
import os
import pathlib
import subprocess

EXAMPLE = pathlib.Path(__file__).parent.parent / "example"
INPUTS = [EXAMPLE / "vocabulary.xml", EXAMPLE / "records.xml"]


def update(inputs, folder, piped=b""):
    subprocess.run([os.environ["PROGRAM"], "update", *inputs, "--out", folder], input=piped, check=True)


update(INPUTS, "plain")
for padded in INPUTS:
    # The spaces follow the XML declaration, so all that the file says comes after them.
    xml = padded.read_bytes().replace(b"\n", b" " * 2**30, 1)
    update(["/dev/stdin" if path == padded else path for path in INPUTS], padded.stem, xml)
    for name in os.listdir("plain"):
        assert filecmp.cmp(f"plain/{name}", f"{padded.stem}/{name}", shallow=False), (padded.name, name)
