#!/usr/bin/env python3
# Runs the built program with and without --percent on a quarter of 250 regions and 40 reasons, some
# of them rare. It checks the new column against Python's decimals, and that nothing else changes.
import collections
import decimal
import itertools
import random

import servers
from program import publish, rows_of

rng = random.Random(1)
cases = [
    (f"reason {reason}", rng.choice(["upheld", "dismissed"] * 9 + ["undecided"]), f"region {rng.randrange(250)}")
    for reason in range(40)
    for _ in range(int(1.25**reason))
]
servers.list_cases(cases)
totals = collections.Counter(
    row for reason, decision, _ in cases for row in itertools.product([reason, "total"], [decision, "all"])
)

for options in [[], ["--subtotals"]]:
    without, added = publish(*options), publish(*options, "--percent")
    rows = rows_of(added.table)
    assert [row[:-1] for row in rows] == rows_of(without.table) and added.explanation == without.explanation
    assert rows[0][-2:] == ["total", "percent"]

    hidden = {(row[2], row[3]) for row in rows if row[-2] == "hidden"}
    for _, _, reason, decision, *_, percent in rows[1:]:
        part, whole = totals[reason, decision], totals[reason, "all"]
        exact = decimal.Decimal(100 * part) / whole
        true = str(exact.quantize(decimal.Decimal("0.1"), decimal.ROUND_HALF_UP))
        if part in (0, whole) or not any(name == reason for name, _ in hidden):
            assert percent == true, (reason, decision)
        elif (reason, decision) in hidden or (reason, "all") in hidden:
            assert percent == "n/a", (reason, decision)
        elif options:
            assert percent == true, (reason, decision)
        else:
            # It depends on whether the reason's total follows by subtraction, which
            # src/without_subtotals/group_totals.tests checks.
            assert percent in (true, "n/a"), (reason, decision)

    left_out = sum(row[-1] == "n/a" for row in rows)
    print(f"with {options}, {left_out} of {len(rows) - 1} rows have no percentage")
    assert left_out > 0, "this quarter is meant to have hidden totals"
