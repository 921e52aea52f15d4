#!/usr/bin/env python3
# Spreads the same number of cases over 250 regions and then 3,000. That's twelve times the cells,
# and mustn't take far more than twelve times as long.
import random

import program
import servers
from quarters import reasons, regions, skewed

rng = random.Random(1)


def seconds_for(region_count):
    columns, rows = regions(region_count), reasons(40)
    servers.list_cases(
        (skewed(rng, rows), rng.choice(["upheld", "dismissed"]), skewed(rng, columns)) for _ in range(200_000)
    )
    return program.publish().seconds


narrow, wide = seconds_for(250), seconds_for(3000)
print(f"250 regions took {narrow:.1f} s, and 3,000 took {wide:.1f} s")
assert wide < 3 * 12 * narrow
