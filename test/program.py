"""Runs the built program, $PROGRAM, for the scripts beside it, and reads what it learns."""
import csv
import os
import subprocess
from fractions import Fraction


def run(options="", readings="readings", layers="layers", **streams):
    """Runs it with the file `stations`. What it prints is decoded here, so that a CR would show."""
    tables = ["--layers", layers, "--stations", "stations"]
    command = [os.environ["PROGRAM"], *tables, readings, *options.split()]
    streams = {"stdout": subprocess.PIPE, "stderr": subprocess.PIPE, **streams}
    ran = subprocess.run(command, **streams)
    ran.stdout, ran.stderr = ((each or b"").decode() for each in (ran.stdout, ran.stderr))
    return ran


def reports_of(options="", readings="readings"):
    """The reports of a run, whose exit code has to say whether every event was located."""
    ran = run(options, readings)
    assert ran.returncode == int("NOT LOCATED" in ran.stdout), ran.stderr
    return ran.stdout


def read_learned(name):
    """Each station and phase's correction in ms, and how many readings taught it."""
    with open(name) as file:
        rows = {(row["station"], row["phase"]): row for row in csv.DictReader(file)}
    corrections = {key: 1000 * Fraction(row["correction_s"]) for key, row in rows.items()}
    counts = {key: int(row["readings"]) for key, row in rows.items()}
    return {key: int(ms) for key, ms in corrections.items()}, counts
