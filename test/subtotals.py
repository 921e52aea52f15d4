#!/usr/bin/env python3
# Runs the built program with --subtotals on quarters of 250 regions and 40 reasons, with many kinds
# of small count. It checks the files against NOTES.md's rules, and the program's time.
import collections
import itertools
import os
import random

import program
import servers
from quarters import DECISIONS, plain_cells, reasons, regions, skewed

REGIONS, REASONS, PLAIN = regions(250), reasons(40), plain_cells(250, 40)

rng = random.Random(1)


def check_time(name, seconds):
    print(f"{name} took {seconds:.1f} s")
    assert seconds < 60


def publish(name, cases):
    servers.list_cases(cases)
    table, explanation, seconds = program.publish("--subtotals")
    check_time(name, seconds)
    return table, explanation


# Returns the hidden figures that aren't small.
def check(files, cases):
    (titles, *rows), (_, *explained) = map(program.rows_of, files)
    figures = {(row[2], row[3], region): figure for row in rows for region, figure in zip(titles[4:], row[4:])}
    assert list(figures) == list(itertools.product([*REASONS, "total"], [*DECISIONS, "all"], [*REGIONS, "total"]))

    counts = collections.Counter(
        cell
        for reason, decision, region in cases
        for cell in itertools.product([reason, "total"], [decision, "all"], [region, "total"])
    )
    small = {cell for cell, count in counts.items() if count < 5}
    hidden = [cell for cell, figure in figures.items() if figure == "hidden"]
    for cell, figure in figures.items():
        assert figure == "hidden" or (int(figure) == counts[cell] and cell not in small), cell

    assert [(tuple(line[2:5]), int(line[5])) for line in explained] == [(cell, counts[cell]) for cell in hidden]
    for cell, line in zip(hidden, explained):
        if cell in small:
            assert line[6] == "fewer than 5 cases"
        else:
            assert counts[cell] >= 5
            assert tuple(line[6].removeprefix("protects the small count at ").split(" / ")) in small

    for axis in range(3):
        assert 1 not in collections.Counter(cell[:axis] + cell[axis + 1:] for cell in hidden).values()

    return [cell for cell in hidden if cell not in small]


trial = [
    (skewed(rng, REASONS), rng.choice(DECISIONS[:2] * 5 + DECISIONS), skewed(rng, REGIONS)) for _ in range(20_000)
]
files = publish("trial", trial)
neighbors = check(files, trial)
assert not [cell for cell in neighbors if cell[2] == "total" and (cell[0] == "total" or cell[1] == "all")]
assert len(neighbors) < 1000, "far more was hidden than the small counts need"

rng.shuffle(trial)
assert publish("shuffled", trial) == files

all_small = [cell for cell in PLAIN for _ in range(rng.randint(1, 4))]
neighbors = check(publish("all small", all_small), all_small)
assert not [cell for cell in neighbors if cell[2] == "total"]

servers.list_cases(PLAIN)
refused = program.run("--subtotals")
check_time("all 1", refused.seconds)
assert refused.exit_code == 4 and not os.path.exists("table.csv") and not os.path.exists("why.csv")

# Every search has to find the one case that can be moved.
one_two = PLAIN + PLAIN[-1:]
assert ("total", "all", "total") not in check(publish("all 1 but one 2", one_two), one_two)
