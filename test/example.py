#!/usr/bin/env python3
"""Runs the built program on the files in example/, as README.md does."""
import os
import re
import subprocess
import textwrap
from pathlib import Path

project = Path(__file__).resolve().parent.parent
command = [os.environ["PROGRAM"], project / "example/plan.json", project / "example/people.csv"]

run = subprocess.run(command, capture_output=True, encoding="utf-8")
assert (run.returncode, run.stderr) == (1, ""), run
for words in ("637 of 640 frames", "17 of 18", "Conflicts:\npromise 6 ", "Left out:\ncole  Max Cole "):
    assert words in run.stdout, words

# README.md shows the report as an indented block.
readme = (project / "README.md").read_text(encoding="utf-8")
shown = re.search(r"^    Running time.*\n(\n*    .*\n)+", readme, re.MULTILINE).group()
assert run.stdout.startswith(textwrap.dedent(shown)), run.stdout

with open("/dev/full", "w") as full_device:
    run = subprocess.run(command, stdout=full_device, stderr=subprocess.PIPE, encoding="utf-8")
assert run.returncode == 3 and "the output is incomplete" in run.stderr, run
