"""Answers the port in old_module.stet by calling the old module."""
from graphlib import CycleError

import oldcross
from stet import AncestryLoop

MILLION = 1_000_000


def relatedness(family_tree, names):
    parents = {plant.name: (plant.mother, plant.father) for plant in family_tree}
    try:
        rows = oldcross.relatedness(parents, names)
    except CycleError as error:
        raise AncestryLoop(error.args[1]) from error
    return [[int(value * MILLION) for value in row] for row in rows]


def select(scores, related, count, pair_limit, overall_limit):
    return oldcross.select(
        scores,
        [[value / MILLION for value in row] for row in related],
        count,
        pair_limit / MILLION,
        overall_limit / MILLION,
    )
