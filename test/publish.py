#!/usr/bin/env python3
# Runs the built program against real servers on a large quarter, and checks its files against
# counts that are kept here as the records are made up. An argument sets the number of cases.
import collections
import os
import random
import sys

import program
from quarters import skewed
from servers import NOVEMBER, complaint, listings

CASES = int(sys.argv[1]) if len(sys.argv) > 1 else 200_000
REGIONS = [f"région {n}" for n in range(250)]
REASONS = [f"reason {n}" for n in range(40)]

rng = random.Random(1)
counts = collections.Counter()


def add_complaint(reason, decision, region, **fields):
    name = f"c{len(listings['/cases'])}"
    listings["/cases"].append({**complaint(name, reason, decision, region), **fields})
    return name


for number in range(CASES):
    region, reason = skewed(rng, REGIONS), skewed(rng, REASONS)
    decision = rng.choice(["upheld", "upheld", "dismissed", "undecided"])
    name = add_complaint(reason, decision, region)

    # The first case has a very long chain of merges.
    for _ in range(CASES // 4 if number == 0 else rng.choice([0, 0, 0, 1])):
        other_region, other_reason = skewed(rng, REGIONS), skewed(rng, REASONS)
        name = add_complaint(other_reason, "undecided", other_region, merged={"into": name, "at": NOVEMBER})

    if decision == "upheld" and rng.random() < 0.2:
        day = rng.choice(["2027-01-05", "2027-01-08"])
        listings["/appeals"].append(
            {"id": f"a{number}", "case_id": name, "outcome": "reversed_to_dismissed", "decided_at": f"{day}T00:00:00Z"}
        )
        if day < "2027-01-07":
            decision = "dismissed"

    for row in [(reason, decision), ("total", "all")]:
        for column in [region, "total"]:
            counts[(*row, column)] += 1

listings["/cases"].reverse()

os.umask(0o022)
for attempt in ["first", "repeated"]:
    run = program.run()
    assert run.exit_code == 0, run
    print(f"the {attempt} run took {run.seconds:.1f} s for {len(listings['/cases'])} complaints")

assert os.stat("table.csv").st_mode & 0o777 == 0o644
assert os.stat("why.csv").st_mode & 0o777 == 0o600

titles, *rows = program.rows_of(program.take("table.csv"))
explained = [(tuple(line[2:5]), int(line[5])) for line in program.rows_of(program.take("why.csv"))[1:]]

figures = {(row[2], row[3], region): figure for row in rows for region, figure in zip(titles[4:], row[4:])}
assert counts.keys() <= figures.keys()
for cell, figure in figures.items():
    assert figure == "hidden" or (int(figure) == counts[cell] and not 0 < counts[cell] < 5), cell

assert explained == [(cell, counts[cell]) for cell, figure in figures.items() if figure == "hidden"]
for line in [*rows, *zip(*rows)]:
    assert line.count("hidden") != 1, line

# No hidden count follows from adding and subtracting rows and columns. Each line's sum is a set of
# bits, one for each of its hidden cells. Signs make no difference to which cells can be isolated.
sums = collections.defaultdict(int)
for bit, ((reason, decision, region), _) in enumerate(explained):
    sums[reason, decision] |= 1 << bit
    sums[region] |= 1 << bit
for line in sums:
    lead = sums[line] & -sums[line]
    for other in sums:
        if other != line and sums[other] & lead:
            sums[other] ^= sums[line]
assert all(bin(bits).count("1") != 1 for bits in sums.values())

neighbors = sum(count >= 5 for _, count in explained)
print(f"of {len(figures)} cells, {len(explained) - neighbors} are small and {neighbors} protect them")
assert neighbors < len(rows) + len(titles), "far more was hidden than the small cells need"
