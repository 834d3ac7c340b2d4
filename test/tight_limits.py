#!/usr/bin/env python3
"""Checks that a tight overall limit doesn't make the built program much slower than an easy one."""
import os
import subprocess
import sys
import time
from concurrent.futures import ThreadPoolExecutor
from pathlib import Path

sys.dont_write_bytecode = True
from nursery import plants_csv


def run(crosses, limit):
    """Returns the seconds that a full list took, and its overall relatedness."""
    options = ["--crosses", str(crosses), "--overall-limit", f"{limit:.4f}"]
    start = time.monotonic()
    result = subprocess.run(
        [os.environ["PROGRAM"], "plants.csv", *options], capture_output=True, text=True, timeout=600
    )
    seconds = time.monotonic() - start

    comparison = result.stdout.split("\n\n")[1]
    new = {line.rsplit(None, 2)[0]: line.split()[-1] for line in comparison.splitlines()}
    overall = float(new["Overall relatedness"])
    assert int(new["Crosses"]) == crosses, result
    assert result.returncode == (overall >= round(limit, 4)), result
    return seconds, overall


def compare(crosses, easy_limit, tight_limits):
    """Returns each tight limit's overall relatedness. The runs are side by side, so that a busy
    machine slows them all alike."""
    limits = [easy_limit, *tight_limits]
    with ThreadPoolExecutor(len(limits)) as pool:
        (easy_seconds, _), *tight = pool.map(lambda limit: run(crosses, limit), limits)
    for limit, (seconds, _) in zip(tight_limits, tight):
        assert seconds <= 2 * easy_seconds, (
            f"{seconds:.1f} s at {limit:.4f}, and {easy_seconds:.1f} s at {easy_limit:.4f}"
        )
    return [overall for _, overall in tight]


text = plants_csv(1, founders=30, generations=4, per_generation=2000, candidates=4000)
Path("plants.csv").write_text(text)
assert compare(60, 0.06, [0.05])[0] <= 0.05

# The breeders find their limit by trying several. Some are far out of reach, and some are just on
# either side of the lowest that can be reached.
for seed, founders, generations, crosses in ((2, 20, 5, 48), (3, 60, 3, 96)):
    Path("plants.csv").write_text(plants_csv(seed, founders, generations, 1000, candidates=2000))
    _, lowest = run(crosses, 0)
    compare(crosses, 1.2 * lowest, [lowest / 2, lowest - 0.0001, lowest + 0.0003])
