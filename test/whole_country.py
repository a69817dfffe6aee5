#!/usr/bin/env python3
"""Builds a year for 514 towns, as many as Indonesia has cities and regencies, and checks every time.

The dataset is read here as README.md describes it, with none of the program's code.
"""
import collections
import csv
import datetime
import json
import os
import pathlib
import random
import subprocess
import sys

sys.dont_write_bytecode = True
from solar import KINDS, clock, times, to_csv

EPOCH = datetime.date(1970, 1, 1)
TOLERANCES = {kind: (2, 0) if kind in ("imsak", "terbit") else (0, 2) for kind in KINDS}


def run(*arguments):
    command = [os.environ["PROGRAM"], *arguments]
    return subprocess.run(command, check=True, stdout=subprocess.PIPE, text=True).stdout


def approved_rows():
    """Some towns lack a few days, and a few times have been corrected by hand."""
    rng = random.Random(1)
    year = [datetime.date(2027, 1, 1) + datetime.timedelta(day) for day in range(365)]
    rows = {}
    for number in range(514):
        latitude, longitude = rng.uniform(-10.5, 5.9), rng.uniform(95, 141)
        for date in year:
            if number % 3 == 0 and rng.random() < 0.02:
                continue
            day = times(latitude, longitude, date)
            if rng.random() < 0.002:
                day[rng.randrange(len(KINDS))] += rng.choice([-7, 7])
            rows[f"Town {number:03}", date] = day
    return rows


def read_dataset(folder):
    return json.loads(pathlib.Path(folder, "dataset.json").read_text())


def rows_below_header(folder, name):
    with open(pathlib.Path(folder, name), newline="") as file:
        return list(csv.reader(file))[1:]


def shown_rows(folder):
    dataset = read_dataset(folder)
    assert dataset["kinds"] == KINDS
    rows = {}
    for town in dataset["towns"]:
        reference = dict(dataset["references"][town["reference"]]["days"])
        days = [day for first, last in town["spans"] for day in range(first, last + 1)]
        columns = []
        for kind, adjustment in enumerate(town["adjustments"]):
            exceptions, ranges = dict(adjustment["exceptions"]), adjustment["offsets"][::-1]
            column, offset = [], None
            for day in days:
                while ranges and ranges[-1][0] <= day:
                    offset = ranges.pop()[1]
                column.append(exceptions[day] if day in exceptions else reference[day][kind] + offset)
            columns.append(column)
        for day, *shown in zip(days, *columns):
            rows[town["name"], EPOCH + datetime.timedelta(day)] = shown
    return rows


def checked_moves(approved, shown, tolerances):
    """Checks each day's order and tolerances, and yields its place and the shift of each kind."""
    assert shown.keys() == approved.keys()
    for place, day in shown.items():
        assert day == sorted(set(day)), place
        moves = {kind: now - was for kind, was, now in zip(KINDS, approved[place], day)}
        for kind, (earlier, later) in tolerances.items():
            assert -earlier <= moves[kind] <= later, (place, kind)
        yield place, moves


def check_changes(folder, approved, shown):
    expected = []
    for (town, date), moves in checked_moves(approved, shown, TOLERANCES):
        for kind, was, now in zip(KINDS, approved[town, date], shown[town, date]):
            if now != was:
                shift = [str(abs(moves[kind])), "earlier" if now < was else "later"]
                expected.append([town, str(date), kind, clock(was), clock(now), *shift])

    assert rows_below_header(folder, "changes.csv") == expected


def check_exceptions(folder, approved):
    places = sorted(
        (town["name"], EPOCH + datetime.timedelta(day), kind, minute)
        for town in read_dataset(folder)["towns"]
        for kind, adjustment in enumerate(town["adjustments"])
        for day, minute in adjustment["exceptions"]
    )
    assert places
    assert all(approved[town, date][kind] == minute for town, date, kind, minute in places)
    assert [row[:4] for row in rows_below_header(folder, "exceptions.csv")] == [
        [town, str(date), KINDS[kind], clock(minute)] for town, date, kind, minute in places
    ]


def check_towns(folder, approved, shown, summary):
    dataset = read_dataset(folder)
    assert 1 < len(dataset["references"]) <= 12
    shifts = collections.defaultdict(list)
    for (town, date), day in approved.items():
        shifts[town] += [now - was for was, now in zip(day, shown[town, date])]

    expected = []
    for town in dataset["towns"]:
        name, reference = town["name"], dataset["references"][town["reference"]]["town"]
        moved = [shift for shift in shifts[name] if shift != 0]
        assert name != reference or not moved, name
        days = len(shifts[name]) // len(KINDS)
        ranges = sum(len(adjustment["offsets"]) for adjustment in town["adjustments"])
        exceptions = sum(len(adjustment["exceptions"]) for adjustment in town["adjustments"])
        changes = [len(moved), -min(moved + [0]), max(moved + [0])]
        expected.append([name, reference, days, 365 - days, ranges, exceptions, *changes])

    assert rows_below_header(folder, "towns.csv") == [list(map(str, row)) for row in expected]
    assert summary.splitlines() == [
        "Towns: 514",
        f"Reference tables: {len(dataset['references'])}",
        f"Offset ranges: {sum(row[4] for row in expected)}",
        f"Exceptions: {sum(row[5] for row in expected)}",
        f"Times changed: {sum(row[6] for row in expected)} of {len(approved) * len(KINDS)}",
        "Period: 2027-01-01 to 2027-12-31",
        f"Missing days: {514 * 365 - len(approved)}",
        f"Towns with missing days: {sum(row[3] != 0 for row in expected)}",
    ]


def limit_rows():
    """Ramadan is exact everywhere, and each town has three limits of its own, which may overlap."""
    rng = random.Random(2)
    rows = [[kind, 0, 0, "*", "2027-02-08", "2027-03-09"] for kind in ("imsak", "subuh", "maghrib")]
    for number in list(range(514)) * 3:
        first = datetime.date(2027, 1, 1) + datetime.timedelta(rng.randrange(350))
        last = first + datetime.timedelta(rng.randrange(10, 60))
        dates = [rng.choice([str(date)] * 9 + ["*"]) for date in (first, last)]
        minutes = [rng.randrange(4), rng.randrange(4)]
        rows.append([rng.choice(KINDS + ["*"]), *minutes, f"Town {number:03}", *dates])
    return rows


def check_limits(folder, approved, limits, summary):
    by_town = collections.defaultdict(list)
    for at, limit in enumerate(limits):
        by_town[limit[3]].append((at, limit))

    shifts, limited = [[] for _ in limits], {}
    for (town, date), moves in checked_moves(approved, shown_rows(folder), TOLERANCES):
        today = str(date)
        for at, (time, earlier, later, _, first, last) in by_town["*"] + by_town[town]:
            if (first == "*" or first <= today) and (last == "*" or today <= last):
                for kind in KINDS if time == "*" else [time]:
                    assert -earlier <= moves[kind] <= later, (town, date, kind)
                    shifts[at].append(moves[kind])
                    limited[town, date, kind] = moves[kind]

    expected = ["time,earlier,later,town,from,to,covered,changed,most_earlier,most_later"]
    for limit, moved in zip(limits, shifts):
        counts = [len(moved), len(moved) - moved.count(0), -min(moved + [0]), max(moved + [0])]
        expected.append(",".join(map(str, limit + counts)))

    assert pathlib.Path(folder, "compliance.csv").read_text().splitlines() == expected
    changed = sum(shift != 0 for shift in limited.values())
    assert changed > 0
    assert summary.splitlines()[5] == f"Limits: {len(limits)}"
    assert summary.splitlines()[6] == f"Limited times changed: {changed} of {len(limited)}"


def write_tolerances(name, tolerances):
    rows = "".join(f"{kind},{a},{b}\n" for kind, (a, b) in tolerances.items())
    pathlib.Path(name).write_text("time,earlier,later\n" + rows)


def check_follow(approved, follower, leader):
    """The follower may move a minute each way, and the leader two minutes later."""
    tolerances = {**TOLERANCES, follower: (1, 1)}
    write_tolerances("pair.csv", tolerances)
    folder, pair = f"{follower}-follows", f"{follower},{leader}"
    summary = run("build", "tables.csv", "-t", "pair.csv", "--follow", pair, "-o", folder)
    print(summary)
    shown = shown_rows(folder)
    shifts = set()
    for place, moves in checked_moves(approved, shown, tolerances):
        assert moves[follower] == moves[leader], place
        shifts.add(moves[leader])

    assert shifts == {0, 1}
    check_exceptions(folder, approved)
    check_towns(folder, approved, shown, summary)


approved = approved_rows()
source = to_csv(approved)
pathlib.Path("tables.csv").write_text(source)
write_tolerances("tolerances.csv", TOLERANCES)

print(run("build", "tables.csv", "-o", "exact"))
assert shown_rows("exact") == approved
assert run("expand", "exact/dataset.json") == source
assert len(pathlib.Path("exact/changes.csv").read_text().splitlines()) == 1

summary = run("build", "tables.csv", "-t", "tolerances.csv", "-o", "compact")
print(summary)
shown = shown_rows("compact")
check_changes("compact", approved, shown)
check_exceptions("compact", approved)
check_towns("compact", approved, shown, summary)
assert run("expand", "compact/dataset.json") == to_csv(shown)

limits = limit_rows()
pathlib.Path("limits.csv").write_text(
    "time,earlier,later,town,from,to\n" + "".join(",".join(map(str, row)) + "\n" for row in limits)
)

summary = run("build", "tables.csv", "-t", "tolerances.csv", "--limits", "limits.csv", "-o", "limited")
print(summary)
check_limits("limited", approved, limits, summary)

# The first gap is nearly always ten minutes, and the second changes through the year.
check_follow(approved, "imsak", "subuh")
check_follow(approved, "isya", "dzuhur")

# Storing every time as an exception would keep all the rules, so the size is checked too.
assert os.path.getsize("compact/dataset.json") < len(source) / 20
assert os.path.getsize("limited/dataset.json") < len(source) / 15
assert os.path.getsize("imsak-follows/dataset.json") < len(source) / 20
assert os.path.getsize("isya-follows/dataset.json") < len(source) / 10
assert os.path.getsize("exact/dataset.json") < len(source) / 3
