#!/usr/bin/env python3
"""Runs the built program on a tower of 20 floors and 240 rooms, and checks its rounds and its SVG.

For other sizes, pass the floors, the risers and the minutes.
"""
import json
import os
import re
import subprocess
import sys
from xml.etree import ElementTree

from towers import tower

SVG = "{http://www.w3.org/2000/svg}"
floors, risers, minutes = map(int, sys.argv[1:] or (20, 6, 180))


def rows(table):
    return [re.split("  +", line.strip()) for line in table.splitlines()[1:]]


def score(result):
    """A room's result as a number. Lower is better."""
    *_, number, unit = result.split()
    return float(number) if unit.startswith("min") else 10_000 - float(number)


building = tower(floors, risers, minutes)
with open("large.json", "w") as file:
    json.dump(building, file)

report = subprocess.check_output([os.environ["PROGRAM"], "large.json", "large.svg", "--round"], encoding="utf-8")
_, _, valves, verdict, visits = report.split("\n\n")
print(verdict)
assert "Recommended: tighten" in verdict

# The visits make exactly the recommended turns, and end with the promised result.
valves, visits = rows(valves), rows(visits)
assert sorted(row[1:3] for row in visits) == sorted(row[:2] for row in valves if "→" in row[1])
assert f"once balanced: {visits[-1][3]}." in verdict and visits[-1][4] == "yes"

picture = ElementTree.parse("large.svg").getroot()
assert len(picture.findall(f".//{SVG}g[@class='room']")) == 2 * len(building["rooms"])

# A browser silently drops an animation whose times are out of order or don't match its values.
for animation in picture.iter(f"{SVG}animate"):
    times = [float(time) for time in animation.get("keyTimes").split(";")]
    assert times[0] == 0 and times[-1] == 1 and times == sorted(times), times
    assert len(times) == len(animation.get("values").split(";"))

# With time for half of the visits, the advice is the best safe start of that round, which may be empty.
most, total = len(visits) // 2, len(visits)
stops = [(score(row[3]), int(row[0])) for row in visits[:most] if row[4] == "yes"]
_, count = min(stops + [(score(verdict.splitlines()[0]), 0)])
command = [os.environ["PROGRAM"], "large.json", "short.svg", "--round", "--visits", str(most)]
_, _, valves, ending = subprocess.check_output(command, encoding="utf-8").split("\n\n", 3)
verdict, _, kept = ending.partition("\n\n")
valves, kept = rows(valves), rows(kept)
assert kept == visits[:count]
assert sorted(row[1:3] for row in kept) == sorted(row[:2] for row in valves if "→" in row[1])
assert (f"once balanced: {kept[-1][3]}." if kept else "Leave the valves as they are.") in verdict
assert f"That's {count} of {total} visits. Slowest room after all {total}: {visits[-1][3]}." in verdict
