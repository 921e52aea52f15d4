#!/usr/bin/env python3
# Times the built program on large tables with many 1s, where few cases can be moved.
import random

from program import publish_within
from quarters import plain_cells

rng = random.Random(1)
large, long = plain_cells(1000, 300), plain_cells(1000, 40)

publish_within(30, "30,000 complaints", rng.choices(large, k=30_000))
publish_within(30, "all 1 but one 2", long + [rng.choice(long)])
publish_within(60, "0s, 1s and 6s", [cell for cell in large for _ in range(rng.choice([0] * 7 + [1, 1, 6]))])
