#!/usr/bin/env python3
"""Checks that a large loop with many faults on it costs the built program little more than no loop does."""
import random
import resource

from fixtures import (
    RETIRED, concept, link, read_records, read_report, refs_of, tags, update, write_records, write_vocabulary,
)

TERMS, OBJECTS = 20_000, 20_000


# A vocabulary is given as a list, which has the links and any retirement of t0, t1 and so on.
def tree():
    return [(link("broader", f"t{n // 5}") if n else "") + (RETIRED if n % 10 == 3 else "") for n in range(TERMS)]


def two_way_tree():
    return [body + (link("narrower", f"t{n // 5}") if n else "") for n, body in enumerate(tree())]


def drawn_ring():
    """Returns a ring in a drawn order, with drawn links across it, and its number of faults. Its terms are retired,
    under a missing term, or neither."""
    order = random.sample(range(TERMS), TERMS)
    parents = {n: {order[at - 1], random.randrange(TERMS)} for at, n in enumerate(order)}
    flaws = random.choices([RETIRED, link("broader", "missing"), ""], weights=[1, 1, 8], k=TERMS)
    under_missing = flaws.count(link("broader", "missing"))
    under_retired = sum(flaws[n] != RETIRED and flaws[parent] == RETIRED for n in order for parent in parents[n])
    bodies = ["".join(link("broader", f"t{parent}") for parent in parents[n]) + flaws[n] for n in range(TERMS)]
    return bodies, 1 + under_missing + under_retired


def processor_time():
    usage = resource.getrusage(resource.RUSAGE_CHILDREN)
    return usage.ru_utime + usage.ru_stime


def time_update(name, bodies, *options):
    write_vocabulary(concept(f"t{n}", body) for n, body in enumerate(bodies))
    start = processor_time()
    update(name, *options)
    return processor_time() - start


def check_loop(name, bodies, faults, *options):
    seconds = time_update(name, bodies, *options)
    assert seconds < 2 * plain_seconds + 1, f"{name} took {seconds:.1f} s, against {plain_seconds:.1f} s"

    # Every term is on the loop, so each fault affects all the objects that have a current term.
    current = {f"t{n}" for n, body in enumerate(bodies) if RETIRED not in body}
    affected = [record.get("id") for record in read_records(name) if current.intersection(refs_of(record))]
    rows = [row for row in read_report(f"{name}/queue.csv") if row["problem"] != "no successor"]
    assert len(rows) == faults, (name, len(rows))
    assert {(int(row["objects"]), row["first objects"]) for row in rows} == {(len(affected), "; ".join(affected[:10]))}


random.seed(1)
write_records((f"A-{n}", tags(f"t{random.randrange(TERMS)}" for _ in range(n % 10))) for n in range(OBJECTS))
plain_seconds = time_update("plain", tree())
check_loop("two-way", two_way_tree(), 4001)
check_loop("broadened", two_way_tree(), 4001, "--broaden")
check_loop("ring", *drawn_ring())
