#!/usr/bin/env python3
"""Runs the built program on towers whose boilers can only just make a room or two comfortable."""
import json
import os
import re
import subprocess

from towers import tower

# The last number is the slowest room's temperature at the best plain setting that's safe.
for floors, risers, power_kw, plain_c in (11, 2, 43, 15.6), (20, 6, 201, 13.5):
    with open("weak.json", "w") as file:
        json.dump({**tower(floors, risers), "boiler": {"power_kw": power_kw}}, file)

    report = subprocess.check_output([os.environ["PROGRAM"], "weak.json", "weak.svg"], encoding="utf-8")
    _, rooms, _, verdict = report.split("\n\n")
    balanced = re.search(r"once balanced: .*, only (\S+) °C", verdict)
    assert balanced and float(balanced[1]) >= plain_c, verdict
    assert "min → only" not in rooms, rooms
