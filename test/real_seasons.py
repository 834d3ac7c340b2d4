#!/usr/bin/env python3
"""Runs the built program on made-up seasons, and checks what it prints against the input file."""
import csv
import os
import subprocess
import sys
from collections import Counter
from functools import cache

sys.dont_write_bytecode = True
from most_crosses import most_crosses
from nursery import plants_csv


def run(text, crosses, overall_limit, pair_limit=None):
    with open("plants.csv", "w") as file:
        file.write(text)
    options = ["--crosses", str(crosses), "--overall-limit", str(overall_limit)]
    if pair_limit is not None:
        options += ["--pair-limit", str(pair_limit)]
    return subprocess.run(
        [os.environ["PROGRAM"], "plants.csv", *options], capture_output=True, text=True, timeout=120
    )


def check(text, crosses, overall_limit, exit_code, pair_limit=None):
    result = run(text, crosses, overall_limit, pair_limit)
    assert result.returncode == exit_code, result
    plants = {row["name"]: row for row in csv.DictReader(text.splitlines())}
    age = {name: at for at, name in enumerate(plants)}

    @cache
    def related(a, b):
        if not a or not b:
            return 0
        if age[a] < age[b]:
            return related(b, a)
        mother, father = plants[a]["mother"], plants[a]["father"]
        if a == b:
            return 1 + related(mother, father) / 2
        return (related(mother, b) + related(father, b)) / 2

    limit = 0.25 if pair_limit is None else pair_limit

    def may_cross(a, b):
        first = max(plants[a]["first_flower"], plants[b]["first_flower"])
        last = min(plants[a]["last_flower"], plants[b]["last_flower"])
        return a != b and first <= last and related(a, b) < limit

    listing, comparison = result.stdout.split("\n\n")
    rows = [line.split() for line in listing.splitlines()[2:]]
    for _, mother, father, first, last, quality, shown in rows:
        scores = [float(plants[name]["score"]) for name in (mother, father)]
        assert abs(sum(scores) / 2 - float(quality)) < 0.000501
        starts = [plants[name]["first_flower"] for name in (mother, father)]
        assert (starts[0], scores[0]) >= (starts[1], scores[1])
        assert first == max(plants[name]["first_flower"] for name in (mother, father))
        assert last == min(plants[name]["last_flower"] for name in (mother, father))
        assert first <= last and mother != father
        assert 0 <= related(mother, father) - float(shown) < 1e-4
        assert related(mother, father) < limit

    parents = [name for row in rows for name in row[1:3]]
    assert all(uses <= int(plants[name]["flowers"]) for name, uses in Counter(parents).items())
    assert len({frozenset(row[1:3]) for row in rows}) == len(rows) <= crosses

    # The warning says that there was no room for more.
    if len(rows) < crosses:
        flowers = {name: int(row["flowers"]) for name, row in plants.items() if row["flowers"]}
        assert len(rows) == most_crosses(flowers, may_cross)

    new = {line.rsplit(None, 2)[0]: line.split()[-1] for line in comparison.splitlines()}
    quality = sum(float(plants[name]["score"]) for name in parents) / len(parents)
    overall = sum(related(a, b) for a in parents for b in parents) / len(parents) ** 2
    assert abs(quality - float(new["Expected quality"])) < 0.000501
    assert 0 <= overall - float(new["Overall relatedness"]) < 0.000101
    assert ("crosses wanted" in result.stderr) == (len(rows) < crosses)
    assert ("overall limit" in result.stderr) == (overall >= overall_limit)
    return result.stdout


small = plants_csv(1, founders=12, generations=2, per_generation=24, candidates=48)
printed = check(small, 36, 0.25, exit_code=0)
check(small, 36, 0.12, exit_code=1)
check(small, 2**56, 0.5, exit_code=1)

# Without first cousins, only 32 crosses can be made.
check(small, 32, 0.25, exit_code=0, pair_limit=0.125)
check(small, 33, 0.25, exit_code=1, pair_limit=0.125)
assert check(small, 36, 0.25, exit_code=0, pair_limit=0.6) != printed

# These run out of flowers or partners.
for seed in range(2, 6):
    text = plants_csv(seed, founders=12, generations=2, per_generation=24, candidates=48)
    check(text, 999, 0.25, exit_code=1, pair_limit=0.125)

# The order of the rows makes no difference.
header, *lines = small.splitlines()
assert run("\n".join([header, *reversed(lines)]), 36, 0.25).stdout == printed

# A short list that couldn't be printed doesn't pass for one that was.
reader, writer = os.pipe()
os.close(reader)
command = [os.environ["PROGRAM"], "plants.csv", "--crosses", "99"]
lost = subprocess.run(command, stdout=writer, stderr=subprocess.PIPE, text=True, timeout=120)
assert lost.returncode == 3 and lost.stderr.startswith("crosses: output was lost"), lost

large = plants_csv(1, founders=40, generations=5, per_generation=600, candidates=1000)
check(large, 60, 0.12, exit_code=0)
