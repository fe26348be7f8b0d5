#!/usr/bin/env python3
# Runs the built program on depots of 40 buses, with racks that are hard to share in different ways,
# with and without --fit.
# An argument gives the number of nights to draw of each kind, and has their times printed.
import json
import os
import random
import re
import subprocess
import sys
import time

import nights
from entries import EXAMPLE_LIMITS, axle, numbered, tire
from nights import near, ten_wheels


def bus(number, axles):
    return {"name": f"B{number}", "axles": [
        axle(["steer", "drive", "trailing"][index], numbered(tires, f"T{number}-{index}"), 970, 1030)
        for index, tires in enumerate(axles)
    ]}


def report(buses, spares, *options):
    """Returns the report and the seconds that it took, once its spares are all accounted for."""
    rack = numbered(spares, "S")
    depot = json.dumps({"buses": [bus(n, axles) for n, axles in enumerate(buses)], "spares": rack})
    start = time.monotonic()
    run = subprocess.run(
        [os.environ["PROGRAM"], "--limits", EXAMPLE_LIMITS, "--depot", "-", *options],
        input=depot, capture_output=True, text=True, timeout=10,
    )
    seconds = time.monotonic() - start
    assert (run.returncode, run.stderr) == (1, ""), run

    mounted = re.findall(r"mount spare (S\d+)", run.stdout)
    left = re.findall(r"S\d+", run.stdout.splitlines()[-1])
    assert sorted(mounted + left) == sorted(each["serial"] for each in rack), run.stdout
    return run.stdout, seconds


def planned(buses, spares):
    """Returns the numbers of the buses that get a plan, which --fit mustn't change."""
    usual, aimed = (
        [int(n) for n in re.findall(r"Bus B(\d+):\nPlan", report(buses, spares, *options)[0])]
        for options in [[], ["--fit"]]
    )
    assert aimed == usual
    return usual


def rescued(text):
    """Returns each bus that a report gets back on the road, and whether it ends fit."""
    off = re.findall(r"Bus (\w+): OFF THE ROAD", text)
    ends = re.findall(r"Bus (\w+):\nPlan.*?Afterward: (\w+)", text, re.DOTALL)
    return {name: verdict == "FIT" for name, verdict in ends if name in off}


def endings(text):
    """Returns a letter for each bus that isn't fit: F or W afterward, or - if others get its spares."""
    found = re.findall(r"Afterward: (\w)|go to other buses", text)
    return "".join(letter or "-" for letter in found)


def run_nights(kind):
    """Returns the reports without --fit, once they've been compared with those that have it."""
    drawn = kind.nights(int(sys.argv[1]) if sys.argv[1:] else None)
    usual, aimed = ([report(*night, *options) for night in drawn] for options in [[], ["--fit"]])
    for options, runs in [([], usual), (["--fit"], aimed)]:
        assert report(*drawn[0], *options)[0] == runs[0][0]
        if sys.argv[1:]:
            times = sorted(seconds for _, seconds in runs)
            print(f"{kind.name}:", *options, f"median {times[len(times) // 2]:.2f} s, slowest {times[-1]:.2f} s")

    # The same buses get back on the road. The first one whose verdict differs is the better for --fit.
    for (usual_text, _), (aimed_text, _) in zip(usual, aimed):
        before, after = rescued(usual_text), rescued(aimed_text)
        assert list(after) == list(before) and list(after.values()) >= list(before.values())
    return [text for text, _ in usual]


rng = random.Random(1)
sound_rear = [tire(9, 1000, is_retread=True)] * 4
no_front = [[None] * 2, sound_rear]
no_rear = [[tire(9, 1000)] * 2, [None] * 4]

# One spare is left over, whether the 25 are just alike or nearly so.
for spread in [0, 1]:
    assert planned([no_front] * 13, [near(rng, 9, 1000, spread) for _ in range(25)]) == list(range(12))

# There are enough spares in all, but no two batches match, and each has some left over.
batches = [(tread, diameter) for tread in [16, 24] for diameter in [980, 998, 1016]]
assert planned([no_front] * 13, [near(rng, *batch, 1) for batch in batches * 5]) == list(range(12))
assert planned([no_rear] * 7 + [no_front], [near(rng, *batch, 1) for batch in batches[:2] * 15]) == [
    0, 1, 2, 3, 4, 5, 7,
]

# A warehouse of retreads doesn't hide that only three of its tires can steer.
assert planned([no_front] * 3, [tire(9, 1000, is_retread=True)] * 1000 + [tire(9, 1000)] * 3) == [0]

# Nor does one of assorted retreads slow down two buses that want the one tire that can.
no_1l = ten_wheels([None, tire(9, 1000)] + sound_rear * 2)
for count in [100, 150, 200]:
    rng = random.Random(1)
    retreads = [tire(rng.randint(12, 30) / 2, rng.randint(988, 1012), True) for _ in range(count)]
    for options in [[], ["--fit"]]:
        text, _ = report([no_1l] * 2, [tire(9, 1000)] + retreads, *options)
        assert "Bus B0:\nPlan, for 1 wheel:\n  At 1L, mount spare S0.\n" in text, text
        assert endings(text) == "F-" and "1 of 2" in text, text

# Eight buses each take a pair of half-worn spares, where one spare would have left them on watch.
sound = [[tire(9, 1000)] * 2, sound_rear]
one_short = [sound[0], [None] + sound_rear[1:]]
text, _ = report([one_short] * 8 + [sound] * 32, [tire(6.5, 1000, is_retread=True)] * 30, "--fit")
assert text.count("Plan, for 2 wheels") == text.count("Afterward: FIT") == 8 and "40 of 40" in text

# On these nights, it's hard to show that one more bus can't be fit.
for draw, seed, expected in [
    (nights.lack_four_night, 270, "FFFFFFW-"),
    (nights.lack_four_night, 24, "FFFFFFW-"),
    (nights.lack_four_night, 386, "FFFFFFW-"),
    (nights.lack_four_night, 442, "FFFFWWW-"),
    (nights.lack_four_night, 103, "FFFFFWF-"),
    (nights.lack_four_night, 168, "FFFFWFF-"),
    (nights.lack_four_night, 404, "[FW]{7}-"),
    (nights.four_to_be_fit_night, 76, "FFFFFFWW"),
]:
    text, _ = report(*draw(seed), "--fit")
    assert re.fullmatch(expected, endings(text)) and f"{40 - expected.count('-')} of 40" in text, text

# On this one, it's hard to show that the seventh bus can't pass.
for rack in [nights.DRAWN_RACK, nights.NUDGED_RACK]:
    text, _ = report(nights.HALF_BARE_BUSES + [sound] * 32, rack)
    assert re.fullmatch("[FW]{6}-[FW]", endings(text)) and "39 of 40" in text, text

for kind in nights.BATCHES:
    assert any("go to other buses" in text for text in run_nights(kind))

assert any("Afterward: WATCH" in text for text in run_nights(nights.UNEVENLY_WORN))

for kind in nights.TIGHT:
    run_nights(kind)

# Prices can't see why one more bus can't pass, until large families have been joined.
text, _ = report(*nights.lack_up_to_six_night(47))
assert endings(text) == "WWWW-W--", text

# The steering tires go to the first buses that they're enough for.
for seed, text in enumerate(run_nights(nights.FEW_STEERING)):
    buses, spares = nights.few_steering_night(seed)
    left, expected = sum(not each["is_retread"] for each in spares), []
    for number, (front, *_) in enumerate(buses[:8]):
        if front.count(None) <= left:
            left -= front.count(None)
            expected.append(f"B{number}")
    assert list(rescued(text)) == expected, text
