#!/usr/bin/env python3
# Runs the built program on depots of 40 buses, with racks that are hard to share in different ways,
# with and without --fit.
# An argument gives the number of nights to draw of each kind, and has their times printed.
import json
import os
import random
import re
import subprocess
import sys
import time

from entries import EXAMPLE_LIMITS, axle, numbered, tire

LAYOUTS = [[2, 4], [2, 4, 2], [2, 4, 4]]


def near(rng, tread, diameter, spread, is_retread=False):
    return tire(tread + rng.uniform(-spread, spread), diameter + 2 * rng.uniform(-spread, spread), is_retread)


def bus(number, axles):
    return {"name": f"B{number}", "axles": [
        axle(["steer", "drive", "trailing"][index], numbered(tires, f"T{number}-{index}"), 970, 1030)
        for index, tires in enumerate(axles)
    ]}


def report(buses, spares, *options):
    """Returns the report and the seconds that it took, once its spares are all accounted for."""
    rack = numbered(spares, "S")
    depot = json.dumps({"buses": [bus(n, axles) for n, axles in enumerate(buses)], "spares": rack})
    start = time.monotonic()
    run = subprocess.run(
        [os.environ["PROGRAM"], "--limits", EXAMPLE_LIMITS, "--depot", "-", *options],
        input=depot, capture_output=True, text=True, timeout=10,
    )
    seconds = time.monotonic() - start
    assert (run.returncode, run.stderr) == (1, ""), run

    mounted = re.findall(r"mount spare (S\d+)", run.stdout)
    left = re.findall(r"S\d+", run.stdout.splitlines()[-1])
    assert sorted(mounted + left) == sorted(each["serial"] for each in rack), run.stdout
    return run.stdout, seconds


def planned(buses, spares):
    """Returns the numbers of the buses that get a plan, which --fit mustn't change."""
    usual, aimed = (
        [int(n) for n in re.findall(r"Bus B(\d+):\nPlan", report(buses, spares, *options)[0])]
        for options in [[], ["--fit"]]
    )
    assert aimed == usual
    return usual


def rescued(text):
    """Returns each bus that a report gets back on the road, and whether it ends fit."""
    off = re.findall(r"Bus (\w+): OFF THE ROAD", text)
    ends = re.findall(r"Bus (\w+):\nPlan.*?Afterward: (\w+)", text, re.DOTALL)
    return {name: verdict == "FIT" for name, verdict in ends if name in off}


def scattered(rng):
    return rng.uniform(5, 16), rng.uniform(990, 1015)


# Each kind of rack, as its number of batches, and how far a tire may be from its batch's tread.
RACKS = {
    "all alike": (1, 0),
    "batches": (5, 0),
    "batches that are nearly alike": (5, 0.5),
    "no two alike": (30, 0),
}


def night(seed, batch_count, spread):
    """Draws 40 buses and 30 spares. Eight of the buses have lost from one tire to all of them."""
    rng = random.Random(seed)
    batches = [(*scattered(rng), spread, n > 0 and rng.random() < 0.25) for n in range(batch_count)]
    spares = [near(rng, *batches[n % batch_count]) for n in range(30)]

    buses = []
    for _ in range(40):
        kinds = [(count, scattered(rng), rng.choice([0.5, 1, 1.4])) for count in rng.choice(LAYOUTS)]
        buses.append([[near(rng, *kind, wear) for _ in range(count)] for count, kind, wear in kinds])

    for axles in rng.sample(buses, 8):
        wheels = [(tires, wheel) for tires in axles for wheel in range(len(tires))]
        for tires, wheel in rng.sample(wheels, rng.choice([1, 2, 3, 4, 5, 6, len(wheels)])):
            tires[wheel] = rng.choice([None, tire(1, 984)])
    return buses, spares


def worn_night(seed):
    """Draws a night whose eight buses have ten wheels. Each needs a few spares to pass, and many to be fit."""
    rng = random.Random(seed)
    spread, uneven_share = rng.uniform(2, 6), rng.uniform(0.2, 0.8)
    spares = [near(rng, 9, 1000, spread, rng.random() < 0.25) for _ in range(30)]

    buses = [[[near(rng, 9, 1000, 1.5) for _ in range(count)] for count in [2, 4, 4]] for _ in range(8)]
    for axles in buses:
        wheels = [(tires, wheel) for tires in axles for wheel in range(len(tires))]
        for tires, wheel in wheels:
            if rng.random() < uneven_share:
                tires[wheel]["grooves_mm"][0] = 14
        for tires, wheel in rng.sample(wheels, rng.randint(1, 4)):
            tires[wheel] = None
    return buses + [[[tire(9, 1000)] * 2, [tire(9, 1000)] * 4]] * 32, spares


def ten_wheels(tires):
    return [tires[:2], tires[2:6], tires[6:]]


def stepped(rng, tread, spread, across, retread_share):
    """Draws a tire whose tread is in half millimeters, and its diameter in whole ones."""
    return tire(
        tread + rng.randint(-2 * spread, 2 * spread) / 2,
        1000 + rng.randint(-across, across),
        rng.random() < retread_share,
    )


def tight_night(rng, rack, own, empty, uneven):
    """Draws 30 spares, and eight buses with so many empty positions and unevenly worn tires."""
    spares = [stepped(rng, *rack) for _ in range(30)]
    buses = []
    for _ in range(8):
        tires = [stepped(rng, *own[:3], own[3] * (wheel > 1)) for wheel in range(10)]
        for count, wheel in enumerate(rng.sample(range(10), empty + uneven)):
            if count < empty:
                tires[wheel] = None
            else:
                tires[wheel]["grooves_mm"][0] += 2.5
        buses.append(ten_wheels(tires))
    return buses + [ten_wheels([tire(9, 1000)] * 10)] * 32, spares


def short_night(seed):
    """The buses lack 32 tires, so seven of them need nearly the whole rack."""
    return tight_night(random.Random(seed), (11, 5, 12, 0.5), (9, 4, 6, 1), 4, 0)


def uneven_night(seed):
    """Each bus lacks one tire, but needs at least four to be fit."""
    return tight_night(random.Random(seed), (13, 4, 12, 0.7), (9, 2, 9, 0.5), 1, 3)


def mixed_night(seed):
    """Draws how alike the tires are, and how many the buses need, as well as the tires."""
    rng = random.Random(seed)
    rack = rng.randint(9, 13), rng.randint(1, 6), rng.randint(3, 15), rng.uniform(0, 0.8)
    own = 9, rng.randint(0, 4), rng.randint(0, 10), rng.choice([0, 0.5, 1])
    return tight_night(rng, rack, own, rng.randint(1, 4), rng.randint(0, 4))


def bare_night(seed):
    """Each bus may lack up to six tires, and have the rest unevenly worn."""
    rng = random.Random(seed)
    rack = 11, 5, 12, rng.choice([0.5, 0.8, 0.95])
    own = 9, rng.randint(0, 4), rng.randint(0, 8), rng.choice([0.5, 1])
    empty = rng.randint(1, 6)
    return tight_night(rng, rack, own, empty, min(rng.randint(0, 6), 10 - empty))


def steering_night(seed):
    """Draws 100 to 200 assorted retreads, and too few tires that can steer. Any two of those match."""
    rng = random.Random(seed)
    buses = []
    for _ in range(8):
        front = rng.choice([[None, None], [None, near(rng, 9, 1000, 1)]])
        rear = [rng.choice([None] + [near(rng, 9, 1000, 1.5, True)] * 7) for _ in range(8)]
        buses.append(ten_wheels(front + rear))
    spares = [stepped(rng, 11, 5, 12, 1) for _ in range(rng.randint(100, 200))]
    spares += [near(rng, 9, 1000, 1) for _ in range(rng.randint(2, 7))]
    rng.shuffle(spares)
    return buses + [ten_wheels([tire(9, 1000)] * 10)] * 32, spares


def written(text):
    """Reads tires such as 9/1011, with r for a retread, u for uneven wear, and - for none."""
    tires = []
    for word in text.split():
        parts = re.fullmatch(r"([\d.]+)/(\d+)(r?)(u?)", word)
        tires.append(parts and tire(float(parts[1]), int(parts[2]), bool(parts[3])))
        if parts and parts[4]:
            tires[-1]["grooves_mm"][0] += 2.5
    return tires


def endings(text):
    """Returns a letter for each bus that isn't fit: F or W afterward, or - if others get its spares."""
    found = re.findall(r"Afterward: (\w)|go to other buses", text)
    return "".join(letter or "-" for letter in found)


def run_nights(name, draw, count=12):
    """Returns the reports without --fit, once they've been compared with those that have it."""
    seeds = range(int(sys.argv[1]) if sys.argv[1:] else count)
    usual, aimed = ([report(*draw(seed), *options) for seed in seeds] for options in [[], ["--fit"]])
    for options, runs in [([], usual), (["--fit"], aimed)]:
        assert report(*draw(0), *options)[0] == runs[0][0]
        if sys.argv[1:]:
            times = sorted(seconds for _, seconds in runs)
            print(f"{name}:", *options, f"median {times[len(times) // 2]:.2f} s, slowest {times[-1]:.2f} s")

    # The same buses get back on the road. The first one whose verdict differs is the better for --fit.
    for (usual_text, _), (aimed_text, _) in zip(usual, aimed):
        before, after = rescued(usual_text), rescued(aimed_text)
        assert list(after) == list(before) and list(after.values()) >= list(before.values())
    return [text for text, _ in usual]


rng = random.Random(1)
sound_rear = [tire(9, 1000, is_retread=True)] * 4
no_front = [[None] * 2, sound_rear]
no_rear = [[tire(9, 1000)] * 2, [None] * 4]

# One spare is left over, whether the 25 are just alike or nearly so.
for spread in [0, 1]:
    assert planned([no_front] * 13, [near(rng, 9, 1000, spread) for _ in range(25)]) == list(range(12))

# There are enough spares in all, but no two batches match, and each has some left over.
batches = [(tread, diameter) for tread in [16, 24] for diameter in [980, 998, 1016]]
assert planned([no_front] * 13, [near(rng, *batch, 1) for batch in batches * 5]) == list(range(12))
assert planned([no_rear] * 7 + [no_front], [near(rng, *batch, 1) for batch in batches[:2] * 15]) == [
    0, 1, 2, 3, 4, 5, 7,
]

# A warehouse of retreads doesn't hide that only three of its tires can steer.
assert planned([no_front] * 3, [tire(9, 1000, is_retread=True)] * 1000 + [tire(9, 1000)] * 3) == [0]

# Nor does one of assorted retreads slow down two buses that want the one tire that can.
no_1l = ten_wheels([None, tire(9, 1000)] + sound_rear * 2)
for count in [100, 150, 200]:
    rng = random.Random(1)
    retreads = [tire(rng.randint(12, 30) / 2, rng.randint(988, 1012), True) for _ in range(count)]
    for options in [[], ["--fit"]]:
        text, _ = report([no_1l] * 2, [tire(9, 1000)] + retreads, *options)
        assert "Bus B0:\nPlan, for 1 wheel:\n  At 1L, mount spare S0.\n" in text, text
        assert endings(text) == "F-" and "1 of 2" in text, text

# Eight buses each take a pair of half-worn spares, where one spare would have left them on watch.
sound = [[tire(9, 1000)] * 2, sound_rear]
one_short = [sound[0], [None] + sound_rear[1:]]
text, _ = report([one_short] * 8 + [sound] * 32, [tire(6.5, 1000, is_retread=True)] * 30, "--fit")
assert text.count("Plan, for 2 wheels") == text.count("Afterward: FIT") == 8 and "40 of 40" in text

# On these nights, it's hard to show that one more bus can't be fit.
for draw, seed, expected in [
    (short_night, 270, "FFFFFFW-"),
    (short_night, 24, "FFFFFFW-"),
    (short_night, 386, "FFFFFFW-"),
    (short_night, 442, "FFFFWWW-"),
    (short_night, 103, "FFFFFWF-"),
    (short_night, 168, "FFFFWFF-"),
    (short_night, 404, "[FW]{7}-"),
    (uneven_night, 76, "FFFFFFWW"),
]:
    text, _ = report(*draw(seed), "--fit")
    assert re.fullmatch(expected, endings(text)) and f"{40 - expected.count('-')} of 40" in text, text

# On this one, it's hard to show that the seventh bus can't pass.
half_bare = [ten_wheels(written(line)) for line in """
    6.5/1003 10.5/1003 12.5/995r 6/995r 11.5/998r - - 12.5/994r 6/997r -
    - 7.5/998 7.5/997r - 11.5/1003r - 11/1002r 10.5/996r 10.5/1004r -
    - - 11/995r - 6/995r 11/1003r 13/995r 11/1000r 8.5/1002r -
    - 11.5/994 6/1001r - - - - 6/1005r 12/996r 7/1000r
    - 6.5/1001 9/996r 8.5/1000r - - 11/999r - 8/996r 8/1001r
    - 11/1006 13/1001r 6.5/999r - 9.5/1000r 9/999r - - -
    6/996 - 8.5/998r 8/999r 12/998r 5.5/1002r 7.5/995r - - -
    - 11.5/994 12.5/1005r 11/994r 5.5/996r 9.5/994r - 7.5/1006r 10/1005r -
""".strip().splitlines()]
for rack in [
    """
        9.5/1009r 13.5/989r 10.5/996r 13/987 14/1002 8/998 11/992r 13.5/989r 6/1013r 11/999r 13/993ru
        13.5/1009 14.5/987r 7.5/989r 6.5/989r 11/1015r 10/1011r 7.5/1006r 12/1015 14.5/999r 14.5/1015r
        9.5/1014 10.5/998r 11.5/1003r 8/1006r 10.5/988r 10.5/1007r 9/1011u 16/1009 14.5/1011r
    """,
    """
        10/1008r 13.5/989r 10.5/996r 13/987 13.5/999 8.5/995 11/992r 14.5/991r 6/1013r 10.5/1002r 12/995ru
        14/1007 14.5/987r 7.5/989r 6.5/989r 11/1015r 10/1011r 7.5/1006r 12/1012 13.5/997r 15/1015r 10/1014
        10.5/998r 12/1005r 8/1006r 10.5/988r 10.5/1007r 8.5/1008u 15.5/1009 13.5/1010r
    """,
]:
    text, _ = report(half_bare + [sound] * 32, written(rack))
    assert re.fullmatch("[FW]{6}-[FW]", endings(text)) and "39 of 40" in text, text

for name, kind in RACKS.items():
    assert any("go to other buses" in text for text in run_nights(name, lambda seed: night(seed, *kind)))

assert any("Afterward: WATCH" in text for text in run_nights("unevenly worn buses", worn_night))

# The seeds start after those of the nights above.
run_nights("buses that lack four tires", lambda seed: short_night(1000 + seed))
run_nights("buses that need four tires to be fit", lambda seed: uneven_night(1000 + seed), 60)
run_nights("any mix", mixed_night, 30)
run_nights("buses that lack up to six tires", bare_night)

# Prices can't see why one more bus can't pass, until large families have been joined.
text, _ = report(*bare_night(47))
assert endings(text) == "WWWW-W--", text

# The steering tires go to the first buses that they're enough for.
for seed, text in enumerate(run_nights("a large rack with few steering tires", steering_night, 30)):
    buses, spares = steering_night(seed)
    left, expected = sum(not each["is_retread"] for each in spares), []
    for number, (front, *_) in enumerate(buses[:8]):
        if front.count(None) <= left:
            left -= front.count(None)
            expected.append(f"B{number}")
    assert list(rescued(text)) == expected, text
