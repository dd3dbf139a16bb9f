"""Runs the built program, $PROGRAM, and splits its report into cells."""
import json
import os
import re
import subprocess
from fractions import Fraction

DEFAULT_STEPS = 20_000_000


def run(tender, steps, seed):
    """Returns the exit code, and the report as a list of headings, each with its rows."""
    done = subprocess.run([os.environ["PROGRAM"], "-", "--steps", str(steps), "--seed", str(seed)],
                          input=json.dumps(tender), capture_output=True, text=True)
    assert done.returncode in (0, 1) and not done.stderr, done.stderr
    sections = [section.splitlines() for section in done.stdout.split("\n\n")]
    return done.returncode, [(title, [re.split(r"  +", line.strip()) for line in lines])
                             for title, *lines in sections]


def number(cell):
    return Fraction(cell.replace(",", ""))
