#!/usr/bin/env python3
"""Checks that a tight overall limit doesn't make the built program much slower than an easy one."""
import sys
from concurrent.futures import ThreadPoolExecutor
from functools import partial

sys.dont_write_bytecode = True
from nursery import plants_csv
from program import Season, run


def full_list(plants, crosses, limit):
    """Returns the seconds that a full list took, and its overall relatedness."""
    season = Season(plants, crosses, overall_limit=round(limit, 4))
    result = run(season, timeout=600)
    overall = result.figure("Overall relatedness")
    assert result.figure("Crosses") == crosses, result
    assert result.exit_code == (overall >= season.overall_limit), result
    return result.seconds, overall


def compare(plants, crosses, easy_limit, tight_limits):
    """Returns each tight limit's overall relatedness. The runs are side by side, so that a busy
    machine slows them all alike."""
    limits = [easy_limit, *tight_limits]
    with ThreadPoolExecutor(len(limits)) as pool:
        (easy_seconds, _), *tight = pool.map(partial(full_list, plants, crosses), limits)
    for limit, (seconds, _) in zip(tight_limits, tight):
        assert seconds <= 2 * easy_seconds, (
            f"{seconds:.1f} s at {limit:.4f}, and {easy_seconds:.1f} s at {easy_limit:.4f}"
        )
    return [overall for _, overall in tight]


def test_4000_candidates_just_out_of_reach():
    plants = plants_csv(1, founders=30, generations=4, per_generation=2000, candidates=4000)
    assert compare(plants, 60, 0.06, [0.05])[0] <= 0.05


def test_limits_around_the_lowest_that_can_be_reached():
    """The breeders find their limit by trying several. Some are far out of reach, and some are just
    on either side of the lowest that can be reached."""
    for seed, founders, generations, crosses in ((2, 20, 5, 48), (3, 60, 3, 96)):
        plants = plants_csv(seed, founders, generations, 1000, candidates=2000)
        _, lowest = full_list(plants, crosses, 0)
        compare(plants, crosses, 1.2 * lowest, [lowest / 2, lowest - 0.0001, lowest + 0.0003])


test_4000_candidates_just_out_of_reach()
test_limits_around_the_lowest_that_can_be_reached()
