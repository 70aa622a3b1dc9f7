#!/usr/bin/env python3
"""Checks the built program's corrections against doing the same work by hand, from its reports.

Run by itself, this uses small sizes. slow/full_size.py uses large ones.
"""
import os
import re
import statistics
import time
from collections import Counter, defaultdict
from fractions import Fraction

from made_up import make_delayed_events, mixed_up, write_readings
from program import read_learned, reports_of

NO_FIT = "no source in the search fits"


def used_in(report):
    return re.findall(r"^ *(\d+) .* (\S+)  used$", report, re.M)


def rms_in(report):
    return Fraction(re.search(r"RMS residual of (\S+) s", report)[1])


def teachers_in(reports):
    """The reports of the events that teach, and of those that only fit too badly to."""
    able = [
        report
        for report in reports.split("Event ")[1:]
        if len(used_in(report)) >= 6
        and "could be the wild" not in report
        and "edge of the search" not in report
    ]
    limit = 3 * statistics.median(map(rms_in, able))
    barred = [report for report in able if NO_FIT in report and rms_in(report) > limit]
    return [report for report in able if report not in barred], barred


def lessons_in(reports, readings):
    """The residuals in ms that teach each station and phase, with their weights."""
    lessons = defaultdict(list)
    for report in teachers_in(reports)[0]:
        for line, residual in used_in(report):
            _, code, phase, _, error = readings[int(line) - 2]
            lessons[code, phase].append((1000 * Fraction(residual), 1 / Fraction(error) ** 2))
    return lessons


def without_corrections(reports):
    column = r"  correction s(?=  residual s)|.{14}(?=.{12}  (used|rejected: .*)$)"
    return re.sub(column, "", reports, flags=re.M)


def check_rounds(event_count, rounds):
    station_counts = [2, 3, 4, 4, 7, 12]
    _, readings = make_delayed_events(event_count, station_counts, wild_share=0.08)

    # Nothing fits these. The sharp one's residuals are ordinary, but its errors are tiny.
    whole = next(event for event, size in Counter(row[0] for row in readings).items() if size == 24)
    readings += [("sharp", *row[1:4], "0.01") for row in readings if row[0] == whole]
    readings += mixed_up(readings, count=4)

    # Events are located 400 at a time. With these before them, the rest fall in two batches or more.
    readings = [(f"lone{number}", "S1", "P", 0, "0.1") for number in range(375)] + readings
    write_readings("readings", readings, defaultdict(int))
    search = "--max-depth 36"
    before, start, reports = defaultdict(int), "", reports_of(search)
    assert "could be the wild" in reports and "edge of the search" in reports
    assert all(NO_FIT in "".join(group) for group in teachers_in(reports))
    for _ in range(rounds):
        lessons = lessons_in(reports, readings)
        reports = reports_of(f"{search} {start} --learn learned --rounds 1")
        os.replace("learned", "start")
        start = "--corrections start"
        after, counts = read_learned("start")
        assert len(after) == 24
        for key, ms in after.items():
            taught = lessons[key] if len(lessons[key]) >= 5 else [(0, 1)]
            mean = sum(late * weight for late, weight in taught) / sum(each[1] for each in taught)
            assert abs(ms - before[key] - mean) <= Fraction(1, 2), (key, ms, float(mean))
            assert counts[key] == len(lessons[key]), key
        before = after

    # Several rounds in one run come to the same, as do its file and times that are edited by hand.
    assert reports_of(f"{search} --learn learned --rounds {rounds}") == reports
    assert reports_of(f"{search} --corrections learned") == reports
    assert read_learned("learned") == (after, counts)
    write_readings("edited", readings, after)
    assert reports_of(search, "edited") == without_corrections(reports)


def check_depths(event_count):
    """Learning has to bring the depths back toward the truth, and quiet the false warnings."""
    depths, _ = make_delayed_events(event_count, station_counts=[12], wild_share=0)
    results = []
    for options in "", "--learn better":
        start = time.monotonic()
        reports = reports_of(options)
        found = map(float, re.findall(r"^depth +(\S+)", reports, re.M))
        miss = statistics.median(abs(a - b) for a, b in zip(found, depths))
        warned = reports.count("the readings disagree")
        took = time.monotonic() - start
        print(f"{event_count} events miss by {miss:.2f} km, with {warned} warnings: {took:.2f} s")
        results.append((miss, warned))
    (miss_before, warned_before), (miss, warned) = results
    assert miss < miss_before / 2 and warned < warned_before / 10


if __name__ == "__main__":
    check_rounds(event_count=50, rounds=2)
