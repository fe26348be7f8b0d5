#!/usr/bin/env python3
# Runs the built program on a bus with 14 wheels, with stocks that are large or awkward to search.
import json
import os
import random
import subprocess

LIMITS = os.path.join(os.path.dirname(__file__), "..", "examples", "limits.json")
WHEELS = [2, 4, 4, 4]


def tire(tread, diameter):
    return {
        "grooves_mm": [round(tread, 1)],
        "diameter_mm": round(diameter, 1),
        "repairs": [],
        "is_retread": False,
        "single_rating_kg": 3500,
        "dual_rating_kg": 3000,
    }


def report(mounted, spares):
    tires = [each and {**each, "serial": f"T{n}"} for n, each in enumerate(mounted + spares)]
    axles = []
    for count in WHEELS:
        axles.append({
            "role": "drive" if axles else "steer",
            "wheels": "dual" if count == 4 else "single",
            "load_kg": 3000 * count,
            "diameter_mm": {"min": 890, "max": 1100},
            "tires": tires[:count],
        })
        tires = tires[count:]
    run = subprocess.run(
        [os.environ["PROGRAM"], "--limits", LIMITS, "-"],
        input=json.dumps({"axles": axles, "spares": tires}),
        capture_output=True, text=True, timeout=50,
    )
    assert (run.returncode, run.stderr) == (1, ""), run
    return run.stdout


def racks(*sizes):
    """Returns racks of tires that match the others in their rack, and none in another."""
    return [tire(10, 900 + 30 * rack + n / 10) for rack, size in enumerate(sizes) for n in range(size)]


empty = [None] * 14

# Each axle could be filled by itself, but not all of them at once.
assert "No plan" in report(empty, racks(13))
assert "No plan" in report(empty, racks(7, 7, 3, 3, 3, 3))
assert "Plan, for 14 wheels" in report(empty, racks(7, 7, 4, 3, 3, 3))

# No two mounted tires match, so one stays on each axle, and a warehouse has matches for it.
rng = random.Random(1)
scattered = [tire(10, 900 + 14 * n) for n in range(14)]
warehouse = [tire(rng.uniform(1, 18), rng.uniform(890, 1100)) for _ in range(10_000)]
assert "Plan, for 10 wheels" in report(scattered, warehouse)
