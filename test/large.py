#!/usr/bin/env python3
# Runs the built program on a bus with 14 wheels, with stocks that are large or awkward to search.
import json
import os
import random
import subprocess

from entries import EXAMPLE_LIMITS, axle, exact_tire, numbered

WHEELS = [2, 4, 4, 4]


def report(mounted, spares):
    tires = numbered(mounted + spares, "T")
    axles = []
    for count in WHEELS:
        axles.append(axle("drive" if axles else "steer", tires[:count], 890, 1100))
        tires = tires[count:]
    run = subprocess.run(
        [os.environ["PROGRAM"], "--limits", EXAMPLE_LIMITS, "-"],
        input=json.dumps({"axles": axles, "spares": tires}),
        capture_output=True, text=True, timeout=50,
    )
    assert (run.returncode, run.stderr) == (1, ""), run
    return run.stdout


def racks(*sizes):
    """Returns racks of tires that match the others in their rack, and none in another."""
    return [exact_tire(10, 900 + 30 * rack + n / 10) for rack, size in enumerate(sizes) for n in range(size)]


empty = [None] * 14

# Each axle could be filled by itself, but not all of them at once.
assert "No plan" in report(empty, racks(13))
assert "No plan" in report(empty, racks(7, 7, 3, 3, 3, 3))
assert "Plan, for 14 wheels" in report(empty, racks(7, 7, 4, 3, 3, 3))

# No two mounted tires match, so one stays on each axle, and a warehouse has matches for it.
rng = random.Random(1)
scattered = [exact_tire(10, 900 + 14 * n) for n in range(14)]
warehouse = [exact_tire(rng.uniform(1, 18), rng.uniform(890, 1100)) for _ in range(10_000)]
assert "Plan, for 10 wheels" in report(scattered, warehouse)
