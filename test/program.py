# A helper for the scripts, which runs the built program.
import collections
import csv
import os
import subprocess

import servers

Run = collections.namedtuple("Run", "exit_code stdout stderr seconds")


# Runs the program against the servers' listings as they are now. The seconds are its own on the
# processor, so that the machine's load doesn't matter.
def run(*options, public="table.csv", private="why.csv", timeout=None):
    arguments = ["2026-Q4", "--cutoff", "2027-01-07T00:00:00Z", "--public", public, "--private", private]
    before = os.times().children_user
    ended = subprocess.run(
        [os.environ["PROGRAM"], *arguments, *options],
        env=servers.environment, capture_output=True, text=True, timeout=timeout,
    )
    return Run(ended.returncode, ended.stdout, ended.stderr, os.times().children_user - before)


Published = collections.namedtuple("Published", "table explanation seconds")


# Publishes the quarter and returns the bytes of its two files. It removes them, so that the next run
# can use the same names.
def publish(*options):
    ended = run(*options)
    assert ended.exit_code == 0, ended
    return Published(take("table.csv"), take("why.csv"), ended.seconds)


def take(name):
    with open(name, "rb") as file:
        contents = file.read()
    os.remove(name)
    return contents


def rows_of(contents):
    return list(csv.reader(contents.decode("utf-8-sig").splitlines()))


# Publishes these cases with subtotals and without, each within a limit in seconds.
def publish_within(limit, name, cases):
    servers.list_cases(cases)
    for options in [[], ["--subtotals"]]:
        seconds = publish(*options).seconds
        print(f"{name}, with {options}, took {seconds:.1f} s", flush=True)
        assert seconds < limit
