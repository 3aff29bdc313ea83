#!/usr/bin/env python3
"""Runs the built program on README.md's examples. A line of "…" there stands for the report's start."""
import os
import re
import shutil
import subprocess
from pathlib import Path

project = Path(__file__).parent.parent
readme = (project / "README.md").read_text("utf-8")
shutil.copytree(project / "examples", "examples")
os.mkdir("tmp")

assert Path("examples/maple-house.json").read_text("utf-8") in readme

examples = re.findall(r"```console\n\$ tmp/main (.*?)\n(…\n)?(.*?)```", readme, re.DOTALL)
assert len(examples) == readme.count("$ tmp/main") > 0
for arguments, is_shortened, shown in examples:
    report = subprocess.check_output([os.environ["PROGRAM"], *arguments.split()], encoding="utf-8")
    assert report.endswith(f"\n{shown}") if is_shortened else report == shown, report
