#!/usr/bin/env python3
# Spreads the same number of cases over 250 regions and then 3,000. That's twelve times the cells,
# and mustn't take far more than twelve times as long. It compares the built program's own time on
# the processor, so that the machine's speed and load don't matter.
import os
import random
import subprocess

import servers

listings = {"/cases": [], "/appeals": []}
environment = servers.serve(listings)
rng = random.Random(1)
NOVEMBER = "2026-11-01T00:00:00Z"


def seconds_for(regions):
    listings["/cases"] = [
        {
            "id": f"c{number}",
            "opened_at": NOVEMBER,
            "region": f"region {int(regions * rng.random() ** 3)}",
            "reason": f"reason {int(40 * rng.random() ** 3)}",
            "decisions": [{"verdict": rng.choice(["upheld", "dismissed"]), "at": NOVEMBER}],
        }
        for number in range(200_000)
    ]
    arguments = f"2026-Q4 --cutoff 2027-01-07T00:00:00Z --public {regions}.csv --private why-{regions}.csv"
    before = os.times().children_user
    subprocess.run([os.environ["PROGRAM"], *arguments.split()], env=environment, check=True)
    return os.times().children_user - before


narrow, wide = seconds_for(250), seconds_for(3000)
print(f"250 regions took {narrow:.1f} s, and 3,000 took {wide:.1f} s")
assert wide < 3 * 12 * narrow
