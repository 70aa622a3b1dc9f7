#!/usr/bin/env python3
"""Runs test/catalogue.py's checks at full size. Usage: slow/full_size.py OPTIMIZED_PROGRAM"""
import os
import sys
import tempfile
from pathlib import Path

sys.path.insert(0, str(Path(__file__).resolve().parent.parent / "test"))
import catalogue

os.environ["PROGRAM"] = os.path.abspath(sys.argv[1])
with tempfile.TemporaryDirectory() as folder:
    os.chdir(folder)
    catalogue.check_catalogue(event_count=1000)
    catalogue.check_large_event(station_count=250, layer_count=100)
