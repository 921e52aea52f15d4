#!/usr/bin/env python3
# Names things that aren't regular files as the built program's outputs. It has to refuse each one,
# and not wait to read from it.
import os
import subprocess

import servers

environment = servers.serve({"/cases": [], "/appeals": []})

os.mkfifo("pipe")
os.mkdir("folder")
os.symlink("nowhere", "link")
for odd in ["/dev/stdout", "pipe", "/dev/null", "folder", "link"]:
    for public, private in [(odd, "why.csv"), ("table.csv", odd)]:
        arguments = f"2026-Q4 --cutoff 2027-01-07T00:00:00Z --public {public} --private {private}".split()
        run = subprocess.run(
            [os.environ["PROGRAM"], *arguments],
            env=environment, capture_output=True, text=True, timeout=20,
        )
        assert run.returncode == 3 and "isn't a regular file" in run.stderr and run.stdout == "", run
        assert not os.path.exists("table.csv") and not os.path.exists("why.csv"), run
