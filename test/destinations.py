#!/usr/bin/env python3
# Names things that aren't regular files as the built program's outputs. It has to refuse each one,
# and not wait to read from it. Then it has to make private an explanation that's already there.
import os

import program

os.mkfifo("pipe")
os.mkdir("folder")
os.symlink("nowhere", "link")
for odd in ["/dev/stdout", "pipe", "/dev/null", "folder", "link"]:
    for public, private in [(odd, "why.csv"), ("table.csv", odd)]:
        run = program.run(public=public, private=private, timeout=20)
        assert run.exit_code == 3 and "isn't a regular file" in run.stderr and run.stdout == "", run
        assert not os.path.exists("table.csv") and not os.path.exists("why.csv"), run


def publish(private):
    run = program.run(private=private, timeout=20)
    assert run.exit_code == 0 and run.stderr == "", run


publish("folder/why.csv")
os.symlink("folder/why.csv", "why.csv")
for private in ["folder/why.csv", "why.csv"]:
    for before, after in [(0o644, 0o600), (0o444, 0o600), (0o660, 0o600), (0o400, 0o400)]:
        os.chmod(private, before)
        publish(private)
        assert os.stat(private).st_mode & 0o777 == after and os.path.islink("why.csv"), (private, before)
