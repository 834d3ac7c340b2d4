"""A stand-in for the breeders' old module, which didn't come with the spec (see NOTES.md).

It's plain Python, and knows nothing of the command that calls it.
"""
from array import array
from collections import Counter
from graphlib import TopologicalSorter
from itertools import combinations


def relatedness(parents, names):
    """Returns Wright's additive relationship between the named plants, as a row for each.

    `parents` maps every plant to its (mother, father), with None for one that's unknown.
    Raises graphlib.CycleError if a plant is its own ancestor.
    """
    position, rows = {}, []
    for plant in _oldest_first(parents, names):
        known = [position[parent] for parent in parents[plant] if parent is not None]

        # A plant is related to each earlier one by the mean of how its two parents are.
        unrelated = [0.0] * len(rows)
        mother, father, *_ = [rows[parent] for parent in known] + [unrelated, unrelated]
        row = array("d", [(a + b) / 2 for a, b in zip(mother, father)])
        for earlier, value in zip(rows, row):
            earlier.append(value)

        inbreeding = mother[known[1]] / 2 if len(known) == 2 else 0.0
        row.append(1 + inbreeding)
        position[plant] = len(rows)
        rows.append(row)

    wanted = [position[name] for name in names]
    return [[rows[a][b] for b in wanted] for a in wanted]


def select(scores, related, count, pair_limit, diversity_limit):
    """Pairs the highest-scoring plants until there are `count` pairs or the diversity limit is hit.

    Returns pairs of positions in `scores`. It skips close relatives, but knows nothing of flowers
    or dates. It stops at the first pair that would take a full list to the diversity limit, even
    if the rest of that list added no shared ancestry.
    """
    budget = diversity_limit * (2 * count) ** 2
    ranked = sorted(combinations(range(len(scores)), 2), key=lambda p: -scores[p[0]] - scores[p[1]])
    pairs, uses, spent = [], Counter(), 0
    for a, b in ranked:
        if related[a][b] >= pair_limit:
            continue
        for plant in (a, b):
            row = related[plant]
            spent += row[plant] + 2 * sum(times * row[other] for other, times in uses.items())
            uses[plant] += 1
        # Without the rounding, a float's error could put a list that's at the limit under it.
        if len(pairs) == count or round(spent - budget, 6) >= 0:
            break
        pairs.append((a, b))
    return pairs


def _oldest_first(parents, names):
    """Returns the named plants and their ancestors, with each parent before its offspring."""
    known = {plant: [p for p in pair if p is not None] for plant, pair in parents.items()}
    order = list(TopologicalSorter(known).static_order())
    needed = set(names)
    for plant in reversed(order):
        if plant in needed:
            needed.update(known[plant])
    return [plant for plant in order if plant in needed]
