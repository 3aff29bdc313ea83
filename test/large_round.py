#!/usr/bin/env python3
"""Runs the built program on 42 rooms, whose round goes by today's results, and checks the whole report."""
import json
import os
import subprocess
from pathlib import Path

from towers import tower

building = tower(7, 3, 120)
for pipe in building["pipes"]:
    pipe["bore_mm"] = round(pipe["bore_mm"])

# These two are too tight today, so the round starts by opening them.
for room in building["rooms"]:
    if room["name"] in ("0/2A", "2/1B"):
        room["radiators"][0]["notch"] = 2

Path("tower.json").write_text(json.dumps(building))
report = subprocess.check_output([os.environ["PROGRAM"], "tower.json", "tower.svg", "--round"], encoding="utf-8")
assert report == Path(__file__).with_suffix(".txt").read_text("utf-8"), report
