"""What a season allows, worked out slowly from its files and README.md, to check the program by."""
import csv
from collections import Counter
from datetime import date
from functools import cache


def pair_of(row):
    """Returns a row's two plants, whichever is the mother."""
    return frozenset((row.mother, row.father))


def parents_in(rows):
    return [name for row in rows for name in (row.mother, row.father)]


class Model:
    def __init__(self, season):
        self.season = season
        self.pair_limit = 0.25 if season.pair_limit is None else season.pair_limit
        self.min_days = 1 if season.min_days is None else season.min_days
        self.plants = {row["name"]: row for row in csv.DictReader(season.plants_csv.splitlines())}

        # The nursery writes each parent before its offspring.
        self.position = {name: at for at, name in enumerate(self.plants)}

        self.barred = {pair_of(row) for row in season.record if row.status == "barred"}

        # Each made or wanted pair, with the row that settles its status and its mother.
        self.fixed = {}
        for status in ("made", "wanted"):
            for row in season.record:
                if row.status == status:
                    self.fixed.setdefault(pair_of(row), row)

    def score(self, name):
        return float(self.plants[name]["score"])

    def first_flower(self, name):
        return self.plants[name]["first_flower"]

    def flowers(self):
        return Counter(
            {name: int(row["flowers"]) for name, row in self.plants.items() if row["flowers"]}
        )

    def free_flowers(self):
        """Returns how many flowers the record leaves each candidate for new crosses."""
        spent = [row for row in self.season.record if row.status in ("made", "failed")]
        set_aside = [row for row in self.fixed.values() if row.status == "wanted"]
        flowers = self.flowers()
        flowers.subtract(parents_in(spent + set_aside))
        return flowers

    @cache
    def related(self, a, b):
        if not a or not b:
            return 0
        if self.position[a] < self.position[b]:
            return self.related(b, a)
        mother, father = self.plants[a]["mother"], self.plants[a]["father"]
        if a == b:
            return 1 + self.related(mother, father) / 2
        return (self.related(mother, b) + self.related(father, b)) / 2

    def shared_days(self, a, b):
        """Returns the first and the last, which are the wrong way round if there are none."""
        first = max(self.first_flower(a), self.first_flower(b))
        return first, min(self.plants[a]["last_flower"], self.plants[b]["last_flower"])

    def days_left(self, a, b):
        first, last = self.shared_days(a, b)
        return max(first, self.season.today or first), last

    def may_choose(self, a, b):
        """Whether these two may be a new cross, if they have the flowers."""
        if frozenset((a, b)) in self.barred or frozenset((a, b)) in self.fixed:
            return False
        first, last = self.days_left(a, b)
        days = (date.fromisoformat(last) - date.fromisoformat(first)).days + 1
        return a != b and days >= self.min_days and self.related(a, b) < self.pair_limit
