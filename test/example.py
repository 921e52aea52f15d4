#!/usr/bin/env python3
# Checks that README.md prints the files that the built program makes from the records in example/.
import json
import pathlib
import textwrap

import program
import servers

project = pathlib.Path(__file__).resolve().parent.parent
for route in ["cases", "appeals"]:
    servers.listings[f"/{route}"] = json.loads((project / "example" / route).read_text())["items"]

readme = (project / "README.md").read_text(encoding="utf-8")
usual = program.publish()
for file in [usual.table, usual.explanation, program.publish("--subtotals").table, program.publish("--percent").table]:
    block = textwrap.indent(file.decode("utf-8-sig"), "    ")
    assert f"\n\n{block}\n" in readme, block
