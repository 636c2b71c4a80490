#!/usr/bin/env python3
"""Times the built program, $PROGRAM, on months of scattered loss.

Each has to take under 10 s on four cores. This goes by processor time, so that it doesn't depend on
how many cores are free, and counts on only three of the four being kept busy.
"""
import os
import random
import re
import subprocess
import sys

MAX_SECONDS = 3 * 10

# A month with no loss needs no fitting. A machine that takes longer over it gets more time for all.
READING_SECONDS = 0.3

# The share of probes that are lost, and of lines that are missing.
MONTHS = [(0.3, 0), (0.1, 0.5), (0.5, 1 / 3), (0.9, 0.1), (0.3, 0.9)]


def seconds_used():
    return os.times().children_user + os.times().children_system


def run_month(loss, missing):
    """Returns the report, and the processor time that it took."""
    rng = random.Random(1)
    logged = (n for n in range(2592000) if rng.random() >= missing)
    text = "".join(f"{n} {'lost' if rng.random() < loss else 'ok'}\n" for n in logged)
    before = seconds_used()
    report = subprocess.check_output(os.environ["PROGRAM"], input=text, text=True)
    return report, seconds_used() - before


slowness = max(1, run_month(0, 0)[1] / READING_SECONDS)
faults = []
for loss, missing in MONTHS:
    report, seconds = run_month(loss, missing)
    if seconds > MAX_SECONDS * slowness:
        faults.append(f"{loss:.0%} lost, {missing:.0%} missing: took {seconds:.0f} s")
    if not re.search(r"independent loss .* chosen", report):
        faults.append(f"{loss:.0%} lost, {missing:.0%} missing: got a bursty model")

sys.exit("\n".join(faults) or None)
