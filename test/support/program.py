"""Runs the built program, $PROGRAM, and splits its report into cells."""
import json
import os
import re
import subprocess
from fractions import Fraction

DEFAULT_STEPS = 20_000_000


def call(tender, *options):
    """Returns the exit code, standard output and standard error."""
    done = subprocess.run([os.environ["PROGRAM"], "-", *options],
                          input=json.dumps(tender).encode(), capture_output=True)
    return done.returncode, done.stdout.decode(), done.stderr.decode()


def run(tender, steps=DEFAULT_STEPS, seed=0):
    """Returns the exit code, and the report as a list of headings, each with its rows."""
    code, output, errors = call(tender, "--steps", str(steps), "--seed", str(seed))
    assert code in (0, 1) and not errors, errors
    sections = [section.splitlines() for section in output.split("\n\n")]
    return code, [(title, [re.split(r"  +", line.strip()) for line in lines])
                  for title, *lines in sections]


def number(cell):
    return Fraction(cell.replace(",", ""))
