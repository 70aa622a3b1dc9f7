#!/usr/bin/env python3
"""Checks when the built program stops learning, and what it says if it hasn't settled.

Run by itself, this draws a few swarms. slow/full_size.py draws many.
"""
import csv
import os
import random
from pathlib import Path

from made_up import HEADER, predict, write_csv
from program import read_learned, run
from reference import timestamp

CASES = Path(__file__).resolve().parent / "settling"
EXAMPLE = CASES.parent.parent / "example"
COUNT = "locate: learned 10 of 10 corrections\n"


def unsettled(ms):
    moved = f"the last round moved one by {ms / 1000:.3f} s"
    return f"locate: the corrections haven't settled: {moved}\n"


def learn(readings, options="", **streams):
    """Learns at the example's first five stations, into the file `learned`."""
    Path("stations").write_text("".join(open(EXAMPLE / "stations.csv").readlines()[:6]))
    Path("learned").unlink(missing_ok=True)
    options = f"--catalogue --learn learned {options}"
    return run(options, readings, EXAMPLE / "layers.csv", **streams)


def check_cases():
    for readings, options, rows, remark in [
        ("late_station.csv", "", "settled.csv", ""),
        ("late_station.csv", "--rounds 20", "after_20.csv", unsettled(4)),
        ("slow_to_settle.csv", "", "after_100.csv", unsettled(3)),
    ]:
        ran = learn(CASES / readings, options)
        assert (ran.returncode, ran.stderr) == (0, COUNT + remark), (rows, ran.stderr)
        assert ran.stdout == (CASES / rows).read_text(), (rows, ran.stdout)


def write_swarm(rng):
    """Writes a few noisy events, with one station early or late by up to a second."""
    layers = [tuple(map(float, row)) for row in list(csv.reader(open(EXAMPLE / "layers.csv")))[1:]]
    stations = list(csv.reader(open(EXAMPLE / "stations.csv")))[1:6]
    odd, delay, rows = rng.choice(stations), rng.uniform(-1, 1) ** 3, []
    for event in range(rng.randint(5, 8)):
        source = (rng.uniform(-8.1, -7.8), rng.uniform(110.2, 110.6), rng.uniform(2, 30))
        for station in stations:
            for phase in "PS":
                seconds = predict(layers, phase, source, tuple(map(float, station[1:])))
                seconds += rng.gauss(0, 0.02) + (delay if station is odd else 0)
                rows.append((event, station[0], phase, timestamp(600 * event + seconds), 0.3))
    write_csv("swarm", HEADER, rows)


def check_by_hand(seed):
    """Learns a round at a time, to see how far each moves. Returns how many it needs."""
    rng = random.Random(seed)
    write_swarm(rng)
    rounds, start = [], ""
    while len(rounds) < 100 and sum(not remark for _, remark in rounds) < 3:
        ran = learn("swarm", f"--rounds 1 {start}")
        after = read_learned("learned")[0]
        before = rounds[-1][0] if rounds else dict.fromkeys(after, 0)
        moved = max(abs(after[key] - before[key]) for key in after)
        rounds.append((after, unsettled(moved) if moved > 1 else ""))
        assert ran.stderr == COUNT + rounds[-1][1], (seed, len(rounds), ran.stderr)
        os.replace("learned", "start")
        start = "--corrections start"

    needed = next((done for done, (_, remark) in enumerate(rounds, 1) if not remark), 100)
    runs = [("", needed)] + [(f"--rounds {n}", n) for n in (rng.randint(1, needed), len(rounds))]
    for options, count in runs:
        ran = learn("swarm", options)
        corrections, remark = rounds[count - 1]
        assert (ran.returncode, ran.stderr) == (0, COUNT + remark), (seed, options, ran.stderr)
        assert read_learned("learned")[0] == corrections, (seed, options)
    return needed


def check_lost_output():
    """The file outlasts lost reports, so the remark is still owed. Losing it is no error."""
    reader, writer = os.pipe()
    os.close(reader)
    ran = learn(CASES / "late_station.csv", "--rounds 1", stdout=writer)
    moved = max(map(abs, read_learned("learned")[0].values()))
    assert (ran.returncode, ran.stderr) == (141, unsettled(moved)), ran.stderr
    assert learn(CASES / "late_station.csv", "--rounds 1", stderr=writer).returncode == 0


def check_swarms(seeds):
    needed = [check_by_hand(seed) for seed in seeds]
    assert min(needed) < 20 < max(needed), needed


if __name__ == "__main__":
    check_swarms(seeds=[0, 1, 7])
    check_cases()
    check_lost_output()
