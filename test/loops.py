#!/usr/bin/env python3
"""Checks that a large loop with many faults on it costs the built program little more than no loop does."""
import csv
import os
import random
import resource
import subprocess
import sys
import xml.etree.ElementTree as ET

TERMS, OBJECTS = 20_000, 20_000
RETIRED = "<owl:deprecated>true</owl:deprecated>"


def link(name, number):
    return f'<{name} rdf:resource="t{number}"/>'


def processor_time():
    usage = resource.getrusage(resource.RUSAGE_CHILDREN)
    return usage.ru_utime + usage.ru_stime


def time_update(name, body_of, *options):
    with open("vocabulary.xml", "w") as out:
        out.write(
            '<rdf:RDF xmlns:rdf="http://www.w3.org/1999/02/22-rdf-syntax-ns#"'
            ' xmlns="http://www.w3.org/2004/02/skos/core#" xmlns:owl="http://www.w3.org/2002/07/owl#">\n'
        )
        for n in range(TERMS):
            labels = "".join(f'<prefLabel xml:lang="{code}">{code} {n}</prefLabel>' for code in ("nl", "en"))
            out.write(f'<Concept rdf:about="t{n}">{labels}{body_of(n)}</Concept>\n')
        out.write("</rdf:RDF>\n")

    start = processor_time()
    command = [os.environ["PROGRAM"], "update", "vocabulary.xml", "records.xml", "--out", name, *options]
    subprocess.run(command, check=True)
    return processor_time() - start


def tree(n):
    return (link("broader", n // 5) if n else "") + (RETIRED if n % 10 == 3 else "")


def two_way_tree(n):
    return tree(n) + (link("narrower", n // 5) if n else "")


def check_loop(name, body_of, faults, *options):
    seconds = time_update(name, body_of, *options)
    assert seconds < 2 * plain_seconds + 1, f"{name} took {seconds:.1f} s, against {plain_seconds:.1f} s"

    # Every term is on the loop, so each fault affects all the objects that have a current term.
    current = {f"t{n}" for n in range(TERMS) if RETIRED not in body_of(n)}
    records = ET.parse(f"{name}/records.xml").getroot()
    affected = [record.get("id") for record in records if any(tag.get("ref") in current for tag in record)]
    with open(f"{name}/queue.csv", encoding="utf-8-sig", newline="") as file:
        rows = [row for row in csv.DictReader(file) if row["problem"] != "no successor"]
    assert len(rows) == faults, (name, len(rows))
    assert {(int(row["objects"]), row["first objects"]) for row in rows} == {(len(affected), "; ".join(affected[:10]))}


csv.field_size_limit(sys.maxsize)
random.seed(1)
with open("records.xml", "w") as out:
    out.write("<records>\n")
    for n in range(OBJECTS):
        tags = "".join(f'<subject ref="t{random.randrange(TERMS)}"/>' for _ in range(n % 10))
        out.write(f'<record id="A-{n}">{tags}</record>\n')
    out.write("</records>\n")

plain_seconds = time_update("plain", tree)
check_loop("two-way", two_way_tree, 4001)
check_loop("broadened", two_way_tree, 4001, "--broaden")

# A ring in a drawn order, with drawn links across it. Its terms are retired, under a missing term, or neither.
order = random.sample(range(TERMS), TERMS)
parents = {n: {order[at - 1], random.randrange(TERMS)} for at, n in enumerate(order)}
flaws = random.choices([RETIRED, link("broader", "missing"), ""], weights=[1, 1, 8], k=TERMS)
under_missing = flaws.count(link("broader", "missing"))
under_retired = sum(flaws[n] != RETIRED and flaws[parent] == RETIRED for n in order for parent in parents[n])


def ring(n):
    return "".join(link("broader", parent) for parent in parents[n]) + flaws[n]


check_loop("ring", ring, 1 + under_missing + under_retired)
