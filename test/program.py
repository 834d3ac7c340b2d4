"""Runs the built program on a season, and reads what it prints."""
import csv
import os
import subprocess
import tempfile
import time
from dataclasses import dataclass
from pathlib import Path
from typing import NamedTuple


class RecordRow(NamedTuple):
    mother: str
    father: str
    status: str


@dataclass(frozen=True)
class Season:
    """All that a run is given. An option that's None, or a record with no rows, is left out."""

    plants_csv: str
    crosses: int
    overall_limit: float | None = None
    pair_limit: float | None = None
    record: tuple[RecordRow, ...] = ()
    today: str | None = None
    min_days: int | None = None


class ListRow(NamedTuple):
    number: str
    mother: str
    father: str
    first: str
    last: str
    quality: str
    relatedness: str
    status: str | None = None


@dataclass(frozen=True)
class Run:
    exit_code: int
    stdout: str
    stderr: str
    seconds: float

    def rows(self):
        """Returns the crossing list, without its title and headings."""
        listing, _ = self.stdout.split("\n\n")
        return [ListRow(*line.split()) for line in listing.splitlines()[2:]]

    def figure(self, title):
        """Returns one of the new list's figures from the comparison."""
        _, comparison = self.stdout.split("\n\n")
        lines = [line.rsplit(None, 2) for line in comparison.splitlines()]
        return float({name: new for name, _, new in lines}[title])


def run(season, stdout=subprocess.PIPE, timeout=120):
    """Each run has a folder of its own, so none can see another's files."""
    options = {
        "--crosses": season.crosses,
        "--overall-limit": season.overall_limit,
        "--pair-limit": season.pair_limit,
        "--record": "record.csv" if season.record else None,
        "--today": season.today,
        "--min-days": season.min_days,
    }
    command = [os.environ["PROGRAM"], "plants.csv"]
    for option, value in options.items():
        if value is not None:
            command += [option, str(value)]

    with tempfile.TemporaryDirectory(dir=".") as folder:
        Path(folder, "plants.csv").write_text(season.plants_csv)
        with Path(folder, "record.csv").open("w") as file:
            csv.writer(file).writerows([RecordRow._fields, *season.record])

        start = time.monotonic()
        result = subprocess.run(
            command, cwd=folder, stdout=stdout, stderr=subprocess.PIPE, text=True, timeout=timeout
        )
        return Run(result.returncode, result.stdout, result.stderr, time.monotonic() - start)
