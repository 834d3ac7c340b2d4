"""A stand-in for the breeders' old module, which didn't come with the spec (see NOTES.md).

It's plain Python, and knows nothing of the command that calls it.
"""
from array import array
from graphlib import TopologicalSorter


def relatedness(parents, names):
    """Returns Wright's additive relationship between the named plants, as a row for each.

    `parents` maps every plant to its (mother, father), with None for one that's unknown.
    Raises graphlib.CycleError if a plant is its own ancestor.
    """
    position, rows = {}, []
    for plant in _oldest_first(parents, names):
        known = [position[parent] for parent in parents[plant] if parent is not None]

        # A plant is related to each earlier one by the mean of how its two parents are.
        unrelated = [0.0] * len(rows)
        mother, father, *_ = [rows[parent] for parent in known] + [unrelated, unrelated]
        row = array("d", [(a + b) / 2 for a, b in zip(mother, father)])
        for earlier, value in zip(rows, row):
            earlier.append(value)

        inbreeding = mother[known[1]] / 2 if len(known) == 2 else 0.0
        row.append(1 + inbreeding)
        position[plant] = len(rows)
        rows.append(row)

    wanted = [position[name] for name in names]
    return [[rows[a][b] for b in wanted] for a in wanted]


def _oldest_first(parents, names):
    """Returns the named plants and their ancestors, with each parent before its offspring."""
    known = {plant: [p for p in pair if p is not None] for plant, pair in parents.items()}
    order = list(TopologicalSorter(known).static_order())
    needed = set(names)
    for plant in reversed(order):
        if plant in needed:
            needed.update(known[plant])
    return [plant for plant in order if plant in needed]
