#!/usr/bin/env python3
# Holds the built program to README.md's times, on tables of many shapes at each of its sizes. It
# takes several minutes, so run it by hand from an empty folder, after changing either search:
#
#     PROGRAM=…/out/figures PORT=0 …/slow/shapes.py
import os
import random
import sys

sys.path.insert(0, os.path.join(os.path.dirname(__file__), "..", "test"))
import quarters
from program import publish_within

rng = random.Random(1)


# Each shape gives a cell's count. It's told the decision, and where the reason and the region come
# among the others, from 0 to 1.
def mix(*counts):
    return lambda reason, decision, region: rng.choice(counts)


def by_decision(**shapes):
    return lambda reason, decision, region: shapes[decision](reason, decision, region)


def two_blocks(reason, decision, region):
    if (reason < 0.5) == (region < 0.5):
        return rng.choice([0] * 5 + [1, 1, 2])
    return rng.choice([0, 0, 1]) if reason < 0.5 else 0


SHAPES = {
    "all 1": mix(1),
    "nearly all 1": mix(*[1] * 30_000, 2, 6),
    "half 1s": mix(0, 1),
    "a few 1s": mix(*[0] * 30, 1),
    "1s and a few 2s": mix(*[0] * 500, *[1] * 500, 2),
    "1s and 2s": mix(0, 0, 0, 1, 1, 2),
    "1s and 6s": mix(*[0] * 7, 1, 1, 6),
    "1s and a few larger counts": mix(*[0] * 270, *[1] * 120, *range(5, 15)),
    "a mix for each decision": by_decision(
        upheld=mix(*[0] * 7, 1, 1, 6), dismissed=mix(0, 1), undecided=mix(0, 0, 0, 1)
    ),
    "one large region": lambda reason, decision, region: 20 if region == 0.5 else rng.randrange(2),
    "one large reason": lambda reason, decision, region: 9 if reason == 0.5 else rng.randrange(2),
    "two blocks": two_blocks,
    "a triangle": lambda reason, decision, region: 2 if 0 <= region - reason < 0.01 else int(region > reason),
}

for regions, reasons, limit in [(250, 40, 5), (3000, 40, 30), (1000, 300, 60)]:
    place = {
        label: n / len(labels)
        for labels in [quarters.regions(regions), quarters.reasons(reasons)]
        for n, label in enumerate(labels)
    }
    for name, shape in SHAPES.items():
        cases = [
            (reason, decision, region)
            for reason, decision, region in quarters.plain_cells(regions, reasons)
            for _ in range(shape(place[reason], decision, place[region]))
        ]

        # README.md gives this exception. Its loops go down the diagonal, and have hundreds of cells.
        seconds = 300 if (name, reasons) == ("a triangle", 300) else limit

        # A second case in one cell keeps the quarter from being refused.
        publish_within(seconds, f"{regions} by {reasons}, {name}", cases + [rng.choice(cases)])
