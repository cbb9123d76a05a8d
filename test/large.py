#!/usr/bin/env python3
"""Runs the built program on a large collection, and checks the result. It takes a number of terms and of objects."""
import csv
import filecmp
import os
import subprocess
import sys
import xml.etree.ElementTree as ET

TERMS, OBJECTS = map(int, sys.argv[1:] or (20_000, 50_000))
RING = TERMS // 10


def concept(uri, body, is_labeled=True):
    labels = "".join(f'<prefLabel xml:lang="{code}">{code} {uri}</prefLabel>' for code in ("nl", "en"))
    return f'<Concept rdf:about="{uri}">{labels if is_labeled else ""}{body}</Concept>\n'


def link(name, uri):
    return f'<{name} rdf:resource="{uri}"/>'


def term_of(number):
    return 1 + number % (TERMS - 1)


# A binary tree of current terms, a retired twin for each, a long loop and one split.
def write_vocabulary(retirement):
    with open("vocabulary.xml", "w") as out:
        out.write(
            '<rdf:RDF xmlns:rdf="http://www.w3.org/1999/02/22-rdf-syntax-ns#"'
            ' xmlns="http://www.w3.org/2004/02/skos/core#" xmlns:dct="http://purl.org/dc/terms/"'
            ' xmlns:owl="http://www.w3.org/2002/07/owl#">\n'
        )
        for n in range(TERMS):
            out.write(concept(f"t{n}", link("broader", f"t{n // 2}") if n else ""))
            out.write(concept(f"old{n}", retirement(f"t{n}"), is_labeled=False))
        for n in range(RING):
            out.write(concept(f"ring{n}", link("broader", f"ring{(n + 1) % RING}")))
        out.write(concept("split", link("dct:isReplacedBy", "t1") + link("dct:isReplacedBy", "t2")))
        out.write("</rdf:RDF>\n")


write_vocabulary(lambda twin: link("dct:isReplacedBy", twin))
with open("records.xml", "w") as out:
    out.write("<records>\n")
    for n in range(OBJECTS):
        uris = ["t0", f"old{term_of(n)}", "ring0", "split" if n % 3 == 0 else "ring1"]
        tags = "".join(f'<subject ref="{uri}"/>' for uri in uris)
        parent = f"<subject>nl t{term_of(n) // 2}</subject>"
        out.write(f'<record id="{n}"><title>Object {n}</title>{parent}{tags}</record>\n')
    out.write("</records>\n")

program = os.environ["PROGRAM"]
audit = subprocess.run([program, "audit", "vocabulary.xml"], capture_output=True, text=True)
assert audit.returncode == 1, audit.stderr
assert audit.stdout.count(" -> ") == RING

subprocess.run([program, "update", "vocabulary.xml", "records.xml", "--out", "revised"], check=True)
records = ET.parse("revised/records.xml").getroot()
assert len(records) == OBJECTS
for n, record in enumerate(records):
    assert record.get("id") == str(n) and record.findtext("title") == f"Object {n}"
    uris = [tag.get("ref") for tag in record.iter("subject")]
    assert uris == [f"t{term_of(n)}", "ring0", "split" if n % 3 == 0 else "ring1"], (n, uris)

csv.field_size_limit(sys.maxsize)
with open("revised/queue.csv", encoding="utf-8-sig", newline="") as file:
    queue = list(csv.DictReader(file))
counts = [(row["problem"], int(row["objects"])) for row in queue]
assert counts == [("broader loop", OBJECTS), ("split term", len(range(0, OBJECTS, 3)))], counts
assert queue[0]["description"].count(" -> ") == RING


def hand_back(name, decision_for):
    with open("revised/decisions.csv", encoding="utf-8-sig", newline="") as file:
        headings, *rows = csv.reader(file)
    with open(f"{name}.csv", "w", encoding="utf-8-sig", newline="") as file:
        csv.writer(file, delimiter=";").writerows([headings] + [row[:-1] + [decision_for(row[1])] for row in rows])
    command = [program, "update", "vocabulary.xml", "records.xml", "--out", name, "--decisions", f"{name}.csv"]
    return subprocess.run(command, capture_output=True, text=True)


# However many rows are bad, each is named.
splits = range(0, OBJECTS, 3)
refused = hand_back("refused", lambda _: "<split>")
assert refused.returncode == 2 and not os.path.exists("refused")
named = [line.split(":")[0].strip() for line in refused.stderr.splitlines()[1:]]
assert named == [f"row {number}" for number in range(2, len(splits) + 3)], refused.stderr[-500:]

# Every object has its own row, so the general one isn't used.
settled = hand_back("settled", lambda name: "nl ring2" if name else "remove")
assert settled.returncode == 0, settled.stderr
assert settled.stdout.endswith(f"\n{len(splits):,} tags settled by the curator\nrow 2 wasn't used\n"), settled.stdout
for n, record in enumerate(ET.parse("settled/records.xml").getroot()):
    uris = [tag.get("ref") for tag in record.iter("subject")]
    assert uris == [f"t{term_of(n)}", "ring0", "ring2" if n % 3 == 0 else "ring1"], (n, uris)

with open("settled/changes.csv", encoding="utf-8-sig", newline="") as file:
    details = [row["detail"] for row in csv.DictReader(file) if row["tag"] == "<split>"]
assert details == [f"nl ring2 <ring2> (row {n // 3 + 3})" for n in splits]

# If each retired term is under its twin, and isn't replaced by it, moving up gives the same records and queue.
write_vocabulary(lambda twin: "<owl:deprecated>true</owl:deprecated>" + link("broader", twin))
command = [program, "update", "vocabulary.xml", "records.xml", "--out", "broadened", "--broaden"]
totals = subprocess.check_output(command, text=True)
assert totals.endswith(f"\n{OBJECTS:,} tags moved up\n"), totals
for name in ("records.xml", "queue.csv", "decisions.csv"):
    assert filecmp.cmp(f"broadened/{name}", f"revised/{name}", shallow=False), name

with open("broadened/changes.csv", encoding="utf-8-sig", newline="") as file:
    moved = [row["tag"] for row in csv.DictReader(file) if row["detail"].endswith(" (moved up)")]
assert moved == [f"<old{term_of(n)}>" for n in range(OBJECTS)]
