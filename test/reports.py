# Runs the built program, $PROGRAM, on one of nights.py's nights, and reads its report.
import json
import os
import re
import subprocess

from entries import EXAMPLE_LIMITS, axle, numbered

ORDINARY_NIGHT_SECONDS = 10


def bus(number, axles):
    return {"name": f"B{number}", "axles": [
        axle(["steer", "drive", "trailing"][index], numbered(tires, f"T{number}-{index}"), 970, 1030)
        for index, tires in enumerate(axles)
    ]}


def depot_file(buses, spares):
    return json.dumps({"buses": [bus(n, axles) for n, axles in enumerate(buses)], "spares": numbered(spares, "S")})


def run(depot, *options):
    """Returns the report for a depot that has a bus off the road, unless it takes too long."""
    done = subprocess.run(
        [os.environ["PROGRAM"], "--limits", EXAMPLE_LIMITS, "--depot", "-", *options],
        input=depot, capture_output=True, text=True, timeout=ORDINARY_NIGHT_SECONDS,
    )
    assert (done.returncode, done.stderr) == (1, ""), done
    return done.stdout


def spares_named(text):
    """Returns the serial numbers of the spares that are mounted, and then of those that are left."""
    return re.findall(r"mount spare (S\d+)", text) + re.findall(r"S\d+", text.splitlines()[-1])


def planned(text):
    """Returns the numbers of the buses that get a plan."""
    return [int(n) for n in re.findall(r"Bus B(\d+):\nPlan", text)]


def rescued(text):
    """Returns each bus that a report gets back on the road, and whether it ends fit."""
    off = re.findall(r"Bus (\w+): OFF THE ROAD", text)
    ends = re.findall(r"Bus (\w+):\nPlan.*?Afterward: (\w+)", text, re.DOTALL)
    return {name: verdict == "FIT" for name, verdict in ends if name in off}


def endings(text):
    """Returns a letter for each bus that isn't fit: F or W afterward, or - if others get its spares."""
    found = re.findall(r"Afterward: (\w)|go to other buses", text)
    return "".join(letter or "-" for letter in found)
