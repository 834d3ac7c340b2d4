#!/usr/bin/env python3
"""Runs the built program on made-up seasons, and checks what it prints against the input files."""
import csv
import os
import random
import subprocess
import sys
from collections import Counter
from datetime import date
from functools import cache

sys.dont_write_bytecode = True
from most_crosses import most_crosses
from nursery import plants_csv


def run(text, crosses, overall_limit, pair_limit=None, record=(), today="", min_days=None):
    with open("plants.csv", "w") as file:
        file.write(text)
    options = ["--crosses", str(crosses), "--overall-limit", str(overall_limit)]
    if pair_limit is not None:
        options += ["--pair-limit", str(pair_limit)]
    if record:
        with open("record.csv", "w") as file:
            csv.writer(file).writerows([("mother", "father", "status"), *record])
        options += ["--record", "record.csv"]
    if today:
        options += ["--today", today]
    if min_days is not None:
        options += ["--min-days", str(min_days)]
    return subprocess.run(
        [os.environ["PROGRAM"], "plants.csv", *options], capture_output=True, text=True, timeout=120
    )


def check(
    text, crosses, overall_limit, exit_code, pair_limit=None, record=(), today="", min_days=None
):
    result = run(text, crosses, overall_limit, pair_limit, record, today, min_days)
    assert result.returncode == exit_code, result
    plants = {row["name"]: row for row in csv.DictReader(text.splitlines())}
    age = {name: at for at, name in enumerate(plants)}

    @cache
    def related(a, b):
        if not a or not b:
            return 0
        if age[a] < age[b]:
            return related(b, a)
        mother, father = plants[a]["mother"], plants[a]["father"]
        if a == b:
            return 1 + related(mother, father) / 2
        return (related(mother, b) + related(father, b)) / 2

    limit = 0.25 if pair_limit is None else pair_limit
    days_needed = 1 if min_days is None else min_days

    barred = {frozenset(row[:2]) for row in record if row[2] == "barred"}
    fixed = {}
    for status in ("made", "wanted"):
        for row in record:
            if row[2] == status:
                fixed.setdefault(frozenset(row[:2]), row)

    flowers = Counter({name: int(row["flowers"]) for name, row in plants.items() if row["flowers"]})
    flowers.subtract(name for row in record if row[2] in ("made", "failed") for name in row[:2])
    flowers.subtract(name for row in fixed.values() if row[2] == "wanted" for name in row[:2])

    def may_cross(a, b):
        if frozenset((a, b)) in barred or frozenset((a, b)) in fixed:
            return False
        first = max(plants[a]["first_flower"], plants[b]["first_flower"], today)
        last = min(plants[a]["last_flower"], plants[b]["last_flower"])
        days = (date.fromisoformat(last) - date.fromisoformat(first)).days + 1
        return a != b and days >= days_needed and related(a, b) < limit

    listing, comparison = result.stdout.split("\n\n")
    rows = [line.split() for line in listing.splitlines()[2:]]
    for _, mother, father, first, last, quality, shown, *status in rows:
        scores = [float(plants[name]["score"]) for name in (mother, father)]
        assert abs(sum(scores) / 2 - float(quality)) < 0.000501
        starts = [plants[name]["first_flower"] for name in (mother, father)]
        if frozenset((mother, father)) in fixed:
            assert (mother, father, *status) == fixed[frozenset((mother, father))]
        else:
            assert status == (["new"] if record else []) and may_cross(mother, father)
            assert (starts[0], scores[0]) >= (starts[1], scores[1])
        assert first == (max(starts) if status == ["made"] else max(*starts, today))
        assert last == min(plants[name]["last_flower"] for name in (mother, father))
        assert first <= last and mother != father
        assert 0 <= related(mother, father) - float(shown) < 1e-4
        assert related(mother, father) < limit

    parents = [name for row in rows for name in row[1:3]]
    assert all(uses <= int(plants[name]["flowers"]) for name, uses in Counter(parents).items())
    assert len({frozenset(row[1:3]) for row in rows}) == len(rows) <= crosses

    new_rows = [row for row in rows if frozenset(row[1:3]) not in fixed]
    assert len(rows) == len(fixed) + len(new_rows)
    assert Counter(name for row in new_rows for name in row[1:3]) <= flowers

    def place(row):
        ranks = [(-float(plants[name]["score"]), name) for name in row[1:3]]
        return row[-1] != "made", row[3], ranks

    assert rows == sorted(rows, key=place)

    # The warning says that there was no room for more.
    if len(rows) < crosses:
        assert len(new_rows) == most_crosses(flowers, may_cross)

    new = {line.rsplit(None, 2)[0]: line.split()[-1] for line in comparison.splitlines()}
    quality = sum(float(plants[name]["score"]) for name in parents) / len(parents)
    overall = sum(related(a, b) for a in parents for b in parents) / len(parents) ** 2
    assert abs(quality - float(new["Expected quality"])) < 0.000501
    assert 0 <= overall - float(new["Overall relatedness"]) < 0.000101
    assert ("crosses wanted" in result.stderr) == (len(rows) < crosses)
    assert ("--min-days" in result.stderr) == (len(rows) < crosses and days_needed > 1)
    assert ("overall limit" in result.stderr) == (overall >= overall_limit)
    return result.stdout


def work_from(printed, today, rng):
    """Returns the rows that breeders who follow a printed list have recorded by today."""
    record = []
    for line in printed.split("\n\n")[0].splitlines()[2:]:
        _, mother, father, first, *_, status = line.split()
        if status == "made":
            continue
        if status == "wanted":
            statuses = ["made"] if first < today else ["wanted"]
        else:
            statuses = ["made", "made", "failed"] if first < today else ["wanted", "barred"]
        record.append((*rng.sample([mother, father], 2), rng.choice(statuses)))
    return record


small = plants_csv(1, founders=12, generations=2, per_generation=24, candidates=48)
printed = check(small, 36, 0.25, exit_code=0)
check(small, 36, 0.12, exit_code=1)
check(small, 2**56, 0.5, exit_code=1)

# Without first cousins, only 32 crosses can be made.
check(small, 32, 0.25, exit_code=0, pair_limit=0.125)
check(small, 33, 0.25, exit_code=1, pair_limit=0.125)
assert check(small, 36, 0.25, exit_code=0, pair_limit=0.6) != printed

# These run out of flowers or partners.
for seed in range(2, 6):
    text = plants_csv(seed, founders=12, generations=2, per_generation=24, candidates=48)
    check(text, 999, 0.25, exit_code=1, pair_limit=0.125)

# A season is replanned every few days. One has flowers to spare, and the other runs out.
rng = random.Random(1)
for crosses, exit_code in ((24, 0), (999, 1)):
    record, latest = [], check(small, crosses, 0.3, exit_code)
    for today in ("2027-03-08", "2027-03-13", "2027-03-18", "2027-03-23"):
        record += work_from(latest, today, rng)
        latest = check(small, crosses, 0.3, exit_code, record=record, today=today)

check(small, 999, 0.25, exit_code=1, today="2027-03-25")

# A minimum of days may leave a full list, a short one or none.
assert check(small, 36, 0.25, exit_code=0, min_days=1) == printed
assert check(small, 36, 0.25, exit_code=0, min_days=3) != printed
check(small, 999, 0.25, exit_code=1, min_days=10)
empty = run(small, 36, 0.25, min_days=10**30)
assert empty.returncode == 1 and empty.stdout.startswith("Crossing list\nNo crosses.\n"), empty
assert "--min-days" in empty.stderr

# Made and wanted crosses stay, though some of these have fewer than 7 days.
record = work_from(printed, "2027-03-13", random.Random(2))
check(small, 999, 0.3, exit_code=1, record=record, today="2027-03-13", min_days=7)

# The order of the rows makes no difference.
header, *lines = small.splitlines()
assert run("\n".join([header, *reversed(lines)]), 36, 0.25).stdout == printed

# A short list that couldn't be printed doesn't pass for one that was.
reader, writer = os.pipe()
os.close(reader)
command = [os.environ["PROGRAM"], "plants.csv", "--crosses", "99"]
lost = subprocess.run(command, stdout=writer, stderr=subprocess.PIPE, text=True, timeout=120)
assert lost.returncode == 3 and lost.stderr.startswith("crosses: output was lost"), lost

large = plants_csv(1, founders=40, generations=5, per_generation=600, candidates=1000)
record = work_from(check(large, 60, 0.12, exit_code=0), "2027-03-20", rng)
check(large, 60, 0.12, exit_code=0, record=record, today="2027-03-20")
check(large, 60, 0.12, exit_code=0, record=record, today="2027-03-20", min_days=7)
