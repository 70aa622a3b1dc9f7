#!/usr/bin/env python3
"""Checks when the built program stops learning, and what it says if it hasn't settled."""
import os
import subprocess
from pathlib import Path

CASES = Path(__file__).resolve().parent / "settling"
EXAMPLE = CASES.parent.parent / "example"
COUNT = "locate: learned 10 of 10 corrections\n"


def unsettled(ms):
    return f"locate: the corrections haven't settled: the last round moved one by {ms / 1000:.3f} s\n"


def learn(readings, options="", **streams):
    """Learns at the example's first five stations, into the file `learned`."""
    Path("stations").write_text("".join(open(EXAMPLE / "stations.csv").readlines()[:6]))
    Path("learned").unlink(missing_ok=True)
    tables = ["--layers", EXAMPLE / "layers.csv", "--stations", "stations"]
    command = [os.environ["PROGRAM"], "--catalogue", *tables, "--learn", "learned", readings]
    streams = {"stdout": subprocess.PIPE, "stderr": subprocess.PIPE, **streams}
    return subprocess.run(command + options.split(), text=True, **streams)


def check_cases():
    for readings, options, rows, remark in [
        ("late_station.csv", "", "settled.csv", ""),
        ("late_station.csv", "--rounds 20", "after_20.csv", unsettled(4)),
        ("slow_to_settle.csv", "", "after_100.csv", unsettled(3)),
    ]:
        ran = learn(CASES / readings, options)
        assert (ran.returncode, ran.stderr) == (0, COUNT + remark), (rows, ran.stderr)
        assert ran.stdout == (CASES / rows).read_text(), (rows, ran.stdout)


if __name__ == "__main__":
    check_cases()
