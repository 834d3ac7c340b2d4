#!/usr/bin/env python3
"""Runs the built program on made-up seasons, and checks what it prints against the input files."""
import os
import random
import sys
from collections import Counter
from dataclasses import replace

sys.dont_write_bytecode = True
from model import Model, pair_of, parents_in
from most_crosses import most_crosses
from nursery import plants_csv
from program import RecordRow, Season, run


def check(season, exit_code):
    """Runs the season, checks all that's said about the new list, and returns the run."""
    result = run(season)
    assert result.exit_code == exit_code, result

    model, rows = Model(season), result.rows()
    for row in rows:
        check_pair(model, row)
        check_cells(model, row)
    check_whole_list(model, rows)
    check_order(model, rows)
    check_figures_and_warnings(model, result)
    return result


def check_pair(model, row):
    mother, father = row.mother, row.father
    assert mother != father and model.related(mother, father) < model.pair_limit
    if pair_of(row) in model.fixed:
        assert (mother, father, row.status) == model.fixed[pair_of(row)]
    else:
        assert row.status == ("new" if model.season.record else None)
        assert model.may_choose(mother, father)

        # The mother starts later, or else has the higher score.
        ranks = [(model.first_flower(name), model.score(name)) for name in (mother, father)]
        assert ranks[0] >= ranks[1]


def check_cells(model, row):
    mother, father = row.mother, row.father
    days = model.shared_days if row.status == "made" else model.days_left
    assert (row.first, row.last) == days(mother, father) and row.first <= row.last
    assert abs((model.score(mother) + model.score(father)) / 2 - float(row.quality)) < 0.000501
    assert 0 <= model.related(mother, father) - float(row.relatedness) < 1e-4


def check_whole_list(model, rows):
    assert Counter(parents_in(rows)) <= model.flowers()
    assert len({pair_of(row) for row in rows}) == len(rows) <= model.season.crosses

    new_rows = [row for row in rows if pair_of(row) not in model.fixed]
    assert len(rows) == len(model.fixed) + len(new_rows)
    assert Counter(parents_in(new_rows)) <= model.free_flowers()

    # The warning says that there was no room for more.
    if len(rows) < model.season.crosses:
        assert len(new_rows) == most_crosses(model.free_flowers(), model.may_choose)


def check_order(model, rows):
    def place(row):
        ranks = [(-model.score(name), name) for name in (row.mother, row.father)]
        return row.status != "made", row.first, ranks

    assert rows == sorted(rows, key=place)


def check_figures_and_warnings(model, result):
    parents = parents_in(result.rows())
    quality = sum(model.score(name) for name in parents) / len(parents)
    overall = sum(model.related(a, b) for a in parents for b in parents) / len(parents) ** 2
    assert abs(quality - result.figure("Expected quality")) < 0.000501
    assert 0 <= overall - result.figure("Overall relatedness") < 0.000101

    is_short = len(result.rows()) < model.season.crosses
    assert ("crosses wanted" in result.stderr) == is_short
    assert ("--min-days" in result.stderr) == (is_short and model.min_days > 1)
    assert ("overall limit" in result.stderr) == (overall >= model.season.overall_limit)


def move_on(season, result, today, rng):
    """Returns the season as it stands today, if the breeders have followed the run's list."""
    record = list(season.record)
    for row in result.rows():
        if row.status == "made":
            continue
        if row.status == "wanted":
            statuses = ["made"] if row.first < today else ["wanted"]
        else:
            statuses = ["made", "made", "failed"] if row.first < today else ["wanted", "barred"]
        record.append(RecordRow(*rng.sample([row.mother, row.father], 2), rng.choice(statuses)))
    return replace(season, record=tuple(record), today=today)


def small_plants(seed):
    return plants_csv(seed, founders=12, generations=2, per_generation=24, candidates=48)


SMALL = Season(small_plants(1), crosses=36, overall_limit=0.25)


def test_a_full_list_and_those_that_fall_short():
    check(SMALL, exit_code=0)
    check(replace(SMALL, overall_limit=0.12), exit_code=1)
    check(replace(SMALL, crosses=2**56, overall_limit=0.5), exit_code=1)
    check(replace(SMALL, crosses=999, today="2027-03-25"), exit_code=1)


def test_the_pair_limit():
    # Without first cousins, only 32 crosses can be made.
    check(replace(SMALL, crosses=32, pair_limit=0.125), exit_code=0)
    check(replace(SMALL, crosses=33, pair_limit=0.125), exit_code=1)
    assert check(replace(SMALL, pair_limit=0.6), exit_code=0).stdout != run(SMALL).stdout


def test_seasons_that_run_out_of_flowers_or_partners():
    for seed in range(2, 6):
        check(Season(small_plants(seed), 999, overall_limit=0.25, pair_limit=0.125), exit_code=1)


def test_replanning_every_few_days():
    rng = random.Random(1)

    # The first has flowers to spare, and the second runs out.
    for crosses, exit_code in ((24, 0), (999, 1)):
        season = replace(SMALL, crosses=crosses, overall_limit=0.3)
        latest = check(season, exit_code)
        for today in ("2027-03-08", "2027-03-13", "2027-03-18", "2027-03-23"):
            season = move_on(season, latest, today, rng)
            latest = check(season, exit_code)


def test_min_days_may_leave_a_full_list_a_short_one_or_none():
    usual = run(SMALL).stdout
    assert check(replace(SMALL, min_days=1), exit_code=0).stdout == usual
    assert check(replace(SMALL, min_days=3), exit_code=0).stdout != usual
    check(replace(SMALL, crosses=999, min_days=10), exit_code=1)

    empty = run(replace(SMALL, min_days=10**30))
    assert empty.exit_code == 1 and empty.stdout.startswith("Crossing list\nNo crosses.\n"), empty
    assert "--min-days" in empty.stderr


def test_made_and_wanted_crosses_stay_with_too_few_days():
    # Some of this record's crosses have fewer than 7 days.
    season = move_on(SMALL, run(SMALL), "2027-03-13", random.Random(2))
    check(replace(season, crosses=999, overall_limit=0.3, min_days=7), exit_code=1)


def test_the_order_of_the_rows_makes_no_difference():
    header, *lines = SMALL.plants_csv.splitlines()
    backward = replace(SMALL, plants_csv="\n".join([header, *reversed(lines)]))
    assert run(backward).stdout == check(SMALL, exit_code=0).stdout


def test_a_short_list_that_was_lost_does_not_pass_for_one_that_was_printed():
    reader, writer = os.pipe()
    os.close(reader)
    lost = run(Season(SMALL.plants_csv, crosses=99), stdout=writer)
    os.close(writer)
    assert lost.exit_code == 3 and lost.stderr.startswith("crosses: output was lost"), lost


def test_1000_candidates():
    plants = plants_csv(1, founders=40, generations=5, per_generation=600, candidates=1000)
    season = Season(plants, crosses=60, overall_limit=0.12)
    later = move_on(season, check(season, exit_code=0), "2027-03-20", random.Random(3))
    check(later, exit_code=0)
    check(replace(later, min_days=7), exit_code=0)


for name, test in list(globals().items()):
    if name.startswith("test_"):
        test()
