# A helper for the scripts, which makes up cases. A case is a reason, a decision and a region.
import itertools

DECISIONS = ["upheld", "dismissed", "undecided"]


# The numbers are padded, so that the labels are sorted as they're listed.
def regions(count):
    return [f"region {n:04}" for n in range(count)]


def reasons(count):
    return [f"reason {n:03}" for n in range(count)]


# Returns one case for each plain cell.
def plain_cells(region_count, reason_count):
    return list(itertools.product(reasons(reason_count), DECISIONS, regions(region_count)))


# Picks a label, favoring the first few as a real quarter does.
def skewed(rng, labels):
    return labels[int(len(labels) * rng.random() ** 3)]
