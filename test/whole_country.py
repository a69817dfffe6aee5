#!/usr/bin/env python3
"""Builds a year for 514 towns, as many as Indonesia has cities and regencies, and checks every time.

The dataset is read here as README.md describes it, with none of the program's code.
"""
import csv
import datetime
import json
import os
import pathlib
import random
import subprocess
import sys

sys.dont_write_bytecode = True
from solar import KINDS, clock, times, to_csv

EPOCH = datetime.date(1970, 1, 1)
LIMITS = {kind: (2, 0) if kind in ("imsak", "terbit") else (0, 2) for kind in KINDS}


def run(*arguments):
    command = [os.environ["PROGRAM"], *arguments]
    return subprocess.run(command, check=True, stdout=subprocess.PIPE, text=True).stdout


def approved_rows():
    """Some towns lack a few days, and a few times have been corrected by hand."""
    rng = random.Random(1)
    year = [datetime.date(2027, 1, 1) + datetime.timedelta(day) for day in range(365)]
    rows = {}
    for number in range(514):
        latitude, longitude = rng.uniform(-10.5, 5.9), rng.uniform(95, 141)
        for date in year:
            if number % 3 == 0 and rng.random() < 0.02:
                continue
            day = times(latitude, longitude, date)
            if rng.random() < 0.002:
                day[rng.randrange(len(KINDS))] += rng.choice([-7, 7])
            rows[f"Town {number:03}", date] = day
    return rows


def shown_rows(folder):
    dataset = json.loads(pathlib.Path(folder, "dataset.json").read_text())
    assert dataset["kinds"] == KINDS
    rows = {}
    for town in dataset["towns"]:
        reference = dict(dataset["references"][town["reference"]]["days"])
        days = [day for first, last in town["spans"] for day in range(first, last + 1)]
        columns = []
        for kind, adjustment in enumerate(town["adjustments"]):
            exceptions, ranges = dict(adjustment["exceptions"]), adjustment["offsets"][::-1]
            column, offset = [], None
            for day in days:
                while ranges and ranges[-1][0] <= day:
                    offset = ranges.pop()[1]
                column.append(exceptions[day] if day in exceptions else reference[day][kind] + offset)
            columns.append(column)
        for day, *shown in zip(days, *columns):
            rows[town["name"], EPOCH + datetime.timedelta(day)] = shown
    return rows


approved = approved_rows()
source = to_csv(approved)
pathlib.Path("tables.csv").write_text(source)
pathlib.Path("limits.csv").write_text(
    "time,earlier,later\n" + "".join(f"{kind},{a},{b}\n" for kind, (a, b) in LIMITS.items())
)

print(run("build", "tables.csv", "-o", "exact"))
assert shown_rows("exact") == approved
assert run("expand", "exact/dataset.json") == source
assert len(pathlib.Path("exact/changes.csv").read_text().splitlines()) == 1

print(run("build", "tables.csv", "-t", "limits.csv", "-o", "compact"))
shown = shown_rows("compact")
assert shown.keys() == approved.keys()
with open("compact/changes.csv", newline="") as file:
    account = csv.reader(file)
    next(account)
    for (town, date), day in shown.items():
        assert day == sorted(set(day)), (town, date)
        for kind, was, now in zip(KINDS, approved[town, date], day):
            earlier, later = LIMITS[kind]
            assert -earlier <= now - was <= later, (town, date, kind)
            if now != was:
                shift = [str(abs(now - was)), "earlier" if now < was else "later"]
                assert next(account) == [town, str(date), kind, clock(was), clock(now), *shift]
    assert next(account, None) is None

# Storing every time as an exception would keep all the rules, so the size is checked too.
assert os.path.getsize("compact/dataset.json") < len(source) / 20
assert os.path.getsize("exact/dataset.json") < len(source) / 3
