#!/usr/bin/env python3
"""Locates made-up events with the built program, and compares its report with the truth.

Run by itself, this uses small sizes. slow/full_size.py uses large ones.
"""
import re
import time

from made_up import CRUST, predict, rng, scatter, write_csv, write_tables
from program import run
from reference import timestamp


def locate(layers, station_count, event_count, wild_share):
    """Checks each reading's row, and returns each true source with its part of the report."""
    stations = [(*scatter(0.6), rng.randint(1, 2500)) for _ in range(station_count)]
    sources = [(*scatter(0.9), rng.uniform(1, 60)) for _ in range(event_count)]
    readings, mistakes = [], {}
    for code, station in enumerate(stations):
        for event, source in enumerate(sources):
            for phase in "PS":
                mistake = rng.gauss(0, 0.1)
                if rng.random() < wild_share:
                    mistake += rng.choice([-60, 10, 7 * 3600])
                mistakes[len(readings) + 2] = abs(mistake)
                seconds = 600 * event + predict(layers, phase, source, station) + mistake
                readings.append((event, code, phase, timestamp(seconds)))

    write_tables(layers, dict(enumerate(stations)))
    write_csv("readings", "event,station,phase,time", readings)
    start = time.monotonic()
    ran = run()
    took = time.monotonic() - start
    print(f"{event_count} events, {len(readings)} readings, {len(layers)} layers: {took:.2f} s")

    assert ran.returncode == 0, ran.stderr
    reports = ran.stdout.split("Event ")[1:]
    assert len(reports) == event_count
    listed = [line for each in reports for line in check_rows(each, layers, stations, mistakes)]
    assert sorted(listed) == list(range(2, len(readings) + 2))
    return list(zip(sources, reports))


def check_rows(report, layers, stations, mistakes):
    """Yields the line number of each reading that's listed."""
    names = ("latitude", "longitude", "depth")
    found = [float(re.search(rf"^{name} +(\S+)", report, re.M)[1]) for name in names]
    rows = re.findall(r"^ *(\d+) +(\d+) +([PS]) .* (\S+) +\S+  (used|rejected)", report, re.M)
    for line, code, phase, seconds, status in rows:
        # Outliers begin at five errors from the fitted source, which is near the true one.
        mistake = mistakes[int(line)]
        assert mistake > 0.35 if status == "rejected" else mistake < 0.65, (line, mistake, report)
        # The printed source is rounded to about 10 m, which is worth up to 4 ms.
        plain = predict(layers, phase, found, stations[int(code)])
        assert abs(float(seconds) - plain) < 0.005, (line, plain, report)
        yield int(line)


def depth_range(report):
    return map(float, re.search(r"^depth .* (\S+) to (\S+) km", report, re.M).groups())


def check_ranges(event_count):
    covered = pinned = 0
    for source, report in locate(CRUST, 10, event_count, wild_share=0.01):
        low, high = depth_range(report)
        covered += low <= source[2] <= high
        if "The depth is pinned down" in report:
            pinned += 1
            assert high - low <= 10.02, report
    print(f"{covered} ranges hold the true depth, and {pinned} depths are pinned down")

    # Two standard errors cover 95.4%. Ranges that are too wide fail this too, given enough events.
    deviation = (event_count * 0.954 * 0.046) ** 0.5
    assert abs(covered - event_count * 0.954) < 3.5 * deviation
    assert pinned > event_count * 0.9


def check_large_event(station_count, layer_count):
    tops = range(0, 100, 100 // layer_count)
    gradient = [(top, 4 + top / 25, 2.3 + top / 45) for top in tops]
    [(source, report)] = locate(gradient, station_count, 1, wild_share=0.05)
    low, high = depth_range(report)
    assert source[2] - 2 < low < high < source[2] + 2, (source, report)


if __name__ == "__main__":
    check_ranges(event_count=60)
    check_large_event(station_count=20, layer_count=10)
