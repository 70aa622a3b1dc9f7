#!/usr/bin/env python3
"""Checks the built program's --catalogue against copying the numbers out of its reports.

Run by itself, this uses a small size. slow/full_size.py uses a large one.
"""
import csv
import io
import re
from collections import defaultdict

from made_up import make_delayed_events, mixed_up, write_readings
from program import run


def lines_in(report, status):
    return " ".join(re.findall(rf"^ *(\d+) .*  {status}$", report, re.M))


def row_of(report):
    def find(pattern):
        return re.search(pattern, report, re.M).groups()

    return [
        report.splitlines()[0],
        *find(r"^origin +(\S+)"),
        *find(r"^latitude +(\S+)"),
        *find(r"^longitude +(\S+)"),
        *find(r"^depth +(\S+) km +(\S+) to (\S+) km"),
        "yes" if "\nThe depth is pinned down.\n" in report else "no",
        str(report.count("\nWarning: ")),
        *find(r"RMS residual of (\S+) s"),
        lines_in(report, "used"),
        lines_in(report, "rejected: .*"),
        *find(r"^latitude .* (\S+) km south to (\S+) km north$"),
        *find(r"^longitude .* (\S+) km west to (\S+) km east$"),
    ]


def check_catalogue(event_count):
    station_counts = [1, 2, 3, 4, 7, 12]
    _, readings = make_delayed_events(event_count, station_counts, wild_share=0.08)
    readings += mixed_up(readings, count=2)
    readings += [(event, "nowhere", "P", 0, "0.1") for event in range(0, event_count, 3)]
    write_readings("readings", readings, defaultdict(int))

    options = "--max-depth 36 --depth-span 3"
    in_full = run(options)
    for words in "is pinned down", "wide range", "edge of the", "no source", "could be", "NOT LOC":
        assert words in in_full.stdout, words

    reports = in_full.stdout.split("Event ")[1:]
    ran = run(f"--catalogue {options}")
    table, errors = ran.stdout, ran.stderr
    _, *rows = csv.reader(io.StringIO(table))
    assert ran.returncode == in_full.returncode and "\r" not in table
    assert rows == [row_of(report) for report in reports if "NOT LOCATED" not in report]

    rowless = re.findall(r"^locate: Event (.*): NOT LOCATED. Rejected lines: (.*)$", errors, re.M)
    assert len(rowless) == errors.count("\n") and rowless == [
        (report.splitlines()[0], lines_in(report, "rejected: .*"))
        for report in reports
        if "NOT LOCATED" in report
    ]

    cells = [cell for row in rows for cell in row[10:12]] + [lines for _, lines in rowless]
    assert sorted(map(int, " ".join(cells).split())) == list(range(2, len(readings) + 2))


if __name__ == "__main__":
    check_catalogue(event_count=100)
