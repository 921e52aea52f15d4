# A helper for the scripts that time the built program.
import itertools
import os
import subprocess

import servers

DECISIONS = ["upheld", "dismissed", "undecided"]
NOVEMBER = "2026-11-01T00:00:00Z"

listings = {"/cases": [], "/appeals": []}
environment = servers.serve(listings)


# Returns each plain cell, as the numbers of its reason, decision and region.
def plain_cells(regions, reasons):
    return list(itertools.product(range(reasons), range(len(DECISIONS)), range(regions)))


# Publishes a quarter that has a case for each of these plain cells, with subtotals and without. The
# limit is on the program's own seconds on the processor, so that the machine's load doesn't matter.
def publish_within(limit, name, cases):
    listings["/cases"] = [
        {
            "id": f"c{number}",
            "opened_at": NOVEMBER,
            "region": f"region {region:04}",
            "reason": f"reason {reason:03}",
            "decisions": [] if decision == 2 else [{"verdict": DECISIONS[decision], "at": NOVEMBER}],
        }
        for number, (reason, decision, region) in enumerate(cases)
    ]
    arguments = "2026-Q4 --cutoff 2027-01-07T00:00:00Z --public table.csv --private why.csv".split()
    for options in [[], ["--subtotals"]]:
        before = os.times().children_user
        run = subprocess.run(
            [os.environ["PROGRAM"], *arguments, *options], env=environment, capture_output=True, text=True
        )
        seconds = os.times().children_user - before
        print(f"{name}, with {options}, took {seconds:.1f} s", flush=True)
        assert run.returncode == 0, run.stderr
        assert seconds < limit
        os.remove("table.csv")
        os.remove("why.csv")
