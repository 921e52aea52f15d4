#!/usr/bin/env python3
# Runs the built program with --subtotals on quarters of 250 regions and 40 reasons, with many kinds
# of small count. It checks the files against the ticket's rules, and the program's own time on the
# processor.
import collections
import csv
import itertools
import os
import random
import subprocess

import servers

REGIONS = [f"region {n:03}" for n in range(250)]
REASONS = [f"reason {n:02}" for n in range(40)]
DECISIONS = ["upheld", "dismissed", "undecided"]
PLAIN = list(itertools.product(REASONS, DECISIONS, REGIONS))
NOVEMBER = "2026-11-01T00:00:00Z"

rng = random.Random(1)
listings = {"/cases": [], "/appeals": []}
environment = servers.serve(listings)


def skewed(labels):
    return labels[int(len(labels) * rng.random() ** 3)]


def run(name, cases):
    listings["/cases"] = [
        {
            "id": f"c{number}",
            "opened_at": NOVEMBER,
            "region": region,
            "reason": reason,
            "decisions": [] if decision == "undecided" else [{"verdict": decision, "at": NOVEMBER}],
        }
        for number, (reason, decision, region) in enumerate(cases)
    ]
    arguments = f"2026-Q4 --cutoff 2027-01-07T00:00:00Z --subtotals --public {name}.csv --private why-{name}.csv"
    before = os.times().children_user
    exit_code = subprocess.run([os.environ["PROGRAM"], *arguments.split()], env=environment).returncode
    seconds = os.times().children_user - before
    print(f"{name} took {seconds:.1f} s")
    assert seconds < 60
    return exit_code


def publish(name, cases):
    assert run(name, cases) == 0
    with open(f"{name}.csv", encoding="utf-8-sig") as table, open(f"why-{name}.csv", encoding="utf-8-sig") as why:
        return list(csv.reader(table)), list(csv.reader(why))[1:]


# Returns the hidden figures that aren't small.
def check(name, cases):
    (titles, *rows), explained = publish(name, cases)
    figures = {(row[2], row[3], region): figure for row in rows for region, figure in zip(titles[4:], row[4:])}
    assert list(figures) == list(itertools.product([*REASONS, "total"], [*DECISIONS, "all"], [*REGIONS, "total"]))

    counts = collections.Counter(
        cell
        for reason, decision, region in cases
        for cell in itertools.product([reason, "total"], [decision, "all"], [region, "total"])
    )
    small = {cell for cell, count in counts.items() if count < 5}
    hidden = [cell for cell, figure in figures.items() if figure == "hidden"]
    for cell, figure in figures.items():
        assert figure == "hidden" or (int(figure) == counts[cell] and cell not in small), cell

    assert [(tuple(line[2:5]), int(line[5])) for line in explained] == [(cell, counts[cell]) for cell in hidden]
    for cell, line in zip(hidden, explained):
        if cell in small:
            assert line[6] == "fewer than 5 cases"
        else:
            assert counts[cell] >= 5
            assert tuple(line[6].removeprefix("protects the small count at ").split(" / ")) in small

    for axis in range(3):
        assert 1 not in collections.Counter(cell[:axis] + cell[axis + 1:] for cell in hidden).values()

    return [cell for cell in hidden if cell not in small]


trial = [(skewed(REASONS), rng.choice(DECISIONS[:2] * 5 + DECISIONS), skewed(REGIONS)) for _ in range(20_000)]
neighbors = check("trial", trial)
assert not [cell for cell in neighbors if cell[2] == "total" and (cell[0] == "total" or cell[1] == "all")]
assert len(neighbors) < 1000, "far more was hidden than the small counts need"

rng.shuffle(trial)
publish("shuffled", trial)
for file in ["{}.csv", "why-{}.csv"]:
    assert open(file.format("trial"), "rb").read() == open(file.format("shuffled"), "rb").read()

neighbors = check("all-small", [cell for cell in PLAIN for _ in range(rng.randint(1, 4))])
assert not [cell for cell in neighbors if cell[2] == "total"]

assert run("all-ones", PLAIN) == 4
assert not os.path.exists("all-ones.csv") and not os.path.exists("why-all-ones.csv")

# Every search has to find the one case that can be moved.
assert ("total", "all", "total") not in check("one-two", PLAIN + PLAIN[-1:])
