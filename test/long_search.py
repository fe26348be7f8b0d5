#!/usr/bin/env python3
# Runs the built program on a bus that takes minutes to search, and expects its verdict at once.
import json
import os
import select
import subprocess
import tempfile

from entries import EXAMPLE_LIMITS, axle, exact_tire, numbered

# Each tire's tread and diameter. Any one axle could be mended, but not all five at once.
AXLES = [
    [(14.7, 1013.1), (6.7, 1011.1)],
    [(15.6, 1033.1), (9.7, 1005.2), (8.8, 1017.6), (12.0, 1014.1)],
    [(10.1, 1015.6), (10.0, 1003.8), (2.3, 1002.7), (5.0, 1003.6)],
    [(3.8, 1003.3), (8.5, 998.9), (9.4, 1008.2), (5.9, 992.8)],
    [(10.6, 1023.0), (15.3, 1024.8), (8.6, 1015.2), (6.7, 1009.6)],
]

with open(EXAMPLE_LIMITS) as example:
    limits = json.load(example)
limits["axle"] = {"diameter_mm": {"watch": 25, "max": 40}, "tread_mm": {"watch": 8, "max": 12}}
bus = {"axles": [
    axle("drive" if index else "steer", numbered([exact_tire(*each) for each in tires], f"T{index}"), 990, 1040)
    for index, tires in enumerate(AXLES)
]}


def expect_at_once(arguments, entry, verdict):
    with tempfile.NamedTemporaryFile("w") as limits_file:
        json.dump(limits, limits_file)
        limits_file.flush()
        command = [os.environ["PROGRAM"], "--limits", limits_file.name, *arguments]
        with subprocess.Popen(command, stdin=subprocess.PIPE, stdout=subprocess.PIPE, text=True) as run:
            try:
                json.dump(entry, run.stdin)
                run.stdin.close()
                assert select.select([run.stdout], [], [], 20)[0], "no verdict after 20 s"
                assert run.stdout.readline() == verdict
                assert "2LO (T10), 2LI (T11)  diameters in the pair" in run.stdout.readline()
            finally:
                run.kill()


expect_at_once(["-"], bus, "OFF THE ROAD\n")
expect_at_once(["--depot", "-"], {"buses": [{"name": "long", **bus}]}, "Bus LONG: OFF THE ROAD\n")
