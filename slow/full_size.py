#!/usr/bin/env python3
"""Runs the Python checks in test/ at full size. Usage: slow/full_size.py OPTIMIZED_PROGRAM"""
import os
import sys
import tempfile
from pathlib import Path

sys.path.insert(0, str(Path(__file__).resolve().parent.parent / "test"))
import catalogue
import learning
import locations
import settling

os.environ["PROGRAM"] = os.path.abspath(sys.argv[1])
with tempfile.TemporaryDirectory() as folder:
    os.chdir(folder)
    locations.check_ranges(event_count=1000)
    locations.check_large_event(station_count=250, layer_count=100)
    learning.check_rounds(event_count=2400, rounds=5)
    learning.check_depths(event_count=2400)
    settling.check_swarms(seeds=range(60))
    catalogue.check_catalogue(event_count=2400)
