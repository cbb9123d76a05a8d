#!/usr/bin/env python3
"""Updates 500,000 records that each have a long note, with the built program. It takes the notes' length, and by
default makes a file of 1.08 GB. Run it from the project's top as `PROGRAM=tmp/main slow/huge_records.py`."""
import os
import pathlib
import subprocess
import sys
import tempfile

OBJECTS = 500_000
NOTE = "tekst " * (int(sys.argv[1] if sys.argv[1:] else 2100) // 6)
VOCABULARY = pathlib.Path(__file__).parent.parent / "example/vocabulary.xml"


def lines(uri):
    yield '<?xml version="1.0" encoding="UTF-8"?>\n'
    yield "<records>\n"
    for n in range(OBJECTS):
        yield f'<record id="{n}"><note>{NOTE}</note><subject ref="{uri}" /></record>\n'
    yield "</records>\n"


with tempfile.TemporaryDirectory() as folder:
    with open(f"{folder}/records.xml", "w") as out:
        out.writelines(lines("term:3"))

    command = [os.environ["PROGRAM"], "update", VOCABULARY, f"{folder}/records.xml", "--out", f"{folder}/revised"]
    totals = subprocess.check_output(command, text=True)
    assert f" {OBJECTS:,} replaced," in totals, totals
    with open(f"{folder}/revised/records.xml") as revised:
        assert all(found == expected for found, expected in zip(revised, lines("term:2"), strict=True))
