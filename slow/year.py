#!/usr/bin/env python3
"""Writes a year of made-up readings from a regional network. Usage: slow/year.py FOLDER [SEED]

It's the load that the program is timed on. The files are layers, stations and readings.
"""
import math
import os
import random
import sys
from pathlib import Path

sys.path.insert(0, str(Path(__file__).resolve().parent.parent / "test"))
from made_up import HEADER, predict, write_csv, write_tables
from reference import distance_km, timestamp

LAYERS = [
    (0, 4.3, 2.45), (2, 5.2, 3.0), (5, 5.8, 3.35), (10, 6.1, 3.5),
    (16, 6.4, 3.7), (24, 6.8, 3.9), (33, 7.8, 4.4), (60, 8.1, 4.55),
]
ERRORS = {"P": 0.05, "S": 0.1}


def place(rng, low_km, high_km):
    """A place whose distance east or north of the network's centre is in a range."""
    while True:
        east, north = rng.uniform(-high_km, high_km), rng.uniform(-high_km, high_km)
        if max(abs(east), abs(north)) >= low_km:
            return -7.9 + north / 110.6, 110.4 + east / (111.3 * math.cos(math.radians(7.9)))


def event_readings(rng, number, stations):
    epicentre = place(rng, 100, 135) if rng.random() < 0.4 else place(rng, 0, 100)
    source = (*epicentre, rng.uniform(0, 30) if rng.random() < 0.8 else rng.uniform(30, 150))
    nearest = sorted(stations, key=lambda code: distance_km(source, stations[code]))
    for code in nearest[: rng.randint(4, 25)]:
        for phase in "PS" if rng.random() < 0.7 else "P":
            seconds = predict(LAYERS, phase, source, stations[code]) + rng.gauss(0, ERRORS[phase])
            if rng.random() < 0.02:
                seconds += rng.choice([-1, 1]) * rng.uniform(3, 60)
            time = timestamp(round(6300 * number + seconds, 3))[:23] + "Z"
            yield f"ev{number:05}", code, phase, time, ERRORS[phase]


def write_year(rng):
    stations = {f"ST{code:02}": (*place(rng, 0, 100), rng.randint(5, 2500)) for code in range(40)}
    readings = [row for number in range(5000) for row in event_readings(rng, number, stations)]
    write_tables(LAYERS, stations)
    write_csv("readings", HEADER, readings)


if __name__ == "__main__":
    os.makedirs(sys.argv[1], exist_ok=True)
    os.chdir(sys.argv[1])
    write_year(random.Random(int(sys.argv[2]) if len(sys.argv) > 2 else 1))
