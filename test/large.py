#!/usr/bin/env python3
"""Runs the built program on a large collection, and checks the result. It takes a number of terms and of objects."""
import csv
import filecmp
import os
import sys

from fixtures import (
    RETIRED, concept, link, read_records, read_report, refs_of, run, tags, update, write_records, write_vocabulary,
)

TERMS, OBJECTS = map(int, sys.argv[1:] or (20_000, 50_000))
RING = TERMS // 10
SPLITS = range(0, OBJECTS, 3)  # The objects that have the split term.


def concepts(retirement):
    """A binary tree of current terms, a retired twin for each, a long loop and one split."""
    for n in range(TERMS):
        yield concept(f"t{n}", link("broader", f"t{n // 2}") if n else "")
        yield concept(f"old{n}", retirement(f"t{n}"), is_labeled=False)
    for n in range(RING):
        yield concept(f"ring{n}", link("broader", f"ring{(n + 1) % RING}"))
    yield concept("split", link("dct:isReplacedBy", "t1") + link("dct:isReplacedBy", "t2"))


def term_of(number):
    return 1 + number % (TERMS - 1)


def objects():
    for n in range(OBJECTS):
        uris = ["t0", f"old{term_of(n)}", "ring0", "split" if n in SPLITS else "ring1"]
        yield n, f"<title>Object {n}</title><subject>nl t{term_of(n) // 2}</subject>{tags(uris)}"


def expect_records(folder, in_place_of_split):
    records = read_records(folder)
    assert len(records) == OBJECTS
    for n, record in enumerate(records):
        assert record.get("id") == str(n) and record.findtext("title") == f"Object {n}"
        uris = refs_of(record)
        assert uris == [f"t{term_of(n)}", "ring0", in_place_of_split if n in SPLITS else "ring1"], (n, uris)


def fill_sheet(folder, decision_for):
    """Saves the folder's sheet as filled.csv, as a Dutch Excel would, with a decision in every row."""
    rows = read_report(f"{folder}/decisions.csv")
    with open("filled.csv", "w", encoding="utf-8-sig", newline="") as file:
        writer = csv.DictWriter(file, rows[0].keys(), delimiter=";")
        writer.writeheader()
        writer.writerows(row | {"decision": decision_for(row["object"])} for row in rows)


def check_audit_shows_the_whole_loop():
    assert run("audit", "vocabulary.xml", exit_code=1).stdout.count(" -> ") == RING


def check_plain_update(folder):
    update(folder)
    expect_records(folder, "split")
    queue = read_report(f"{folder}/queue.csv")
    counts = [(row["problem"], int(row["objects"])) for row in queue]
    assert counts == [("broader loop", OBJECTS), ("split term", len(SPLITS))], counts
    assert queue[0]["description"].count(" -> ") == RING


def check_every_bad_row_is_named(plain):
    fill_sheet(plain, lambda _: "<split>")
    errors = update("refused", "--decisions", "filled.csv", exit_code=2).stderr
    assert not os.path.exists("refused")
    named = [line.split(":")[0].strip() for line in errors.splitlines()[1:]]
    assert named == [f"row {number}" for number in range(2, len(SPLITS) + 3)], errors[-500:]


def check_own_rows_outrank_the_general_one(plain):
    fill_sheet(plain, lambda name: "nl ring2" if name else "remove")
    totals = update("settled", "--decisions", "filled.csv").stdout
    assert totals.endswith(f"\n{len(SPLITS):,} tags settled by the curator\nrow 2 wasn't used\n"), totals
    expect_records("settled", "ring2")
    details = [row["detail"] for row in read_report("settled/changes.csv") if row["tag"] == "<split>"]
    assert details == [f"nl ring2 <ring2> (row {n // 3 + 3})" for n in SPLITS]


def check_moving_up_gives_what_replacing_does(plain):
    """Rewrites the vocabulary, so that each retired term is under its twin and isn't replaced by it."""
    write_vocabulary(concepts(lambda twin: RETIRED + link("broader", twin)))
    totals = update("broadened", "--broaden").stdout
    assert totals.endswith(f"\n{OBJECTS:,} tags moved up\n"), totals
    for name in ("records.xml", "queue.csv", "decisions.csv"):
        assert filecmp.cmp(f"broadened/{name}", f"{plain}/{name}", shallow=False), name
    moved = [row["tag"] for row in read_report("broadened/changes.csv") if row["detail"].endswith(" (moved up)")]
    assert moved == [f"<old{term_of(n)}>" for n in range(OBJECTS)]


write_vocabulary(concepts(lambda twin: link("dct:isReplacedBy", twin)))
write_records(objects())
check_audit_shows_the_whole_loop()
check_plain_update("plain")
check_every_bad_row_is_named("plain")
check_own_rows_outrank_the_general_one("plain")
check_moving_up_gives_what_replacing_does("plain")
