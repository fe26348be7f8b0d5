#!/usr/bin/env python3
# Checks the built program on depots whose racks are hard to share in different ways, with and
# without --fit. Each function whose name begins with check_ is run, in order.
# An argument gives the number of nights to draw of each kind, in place of the usual few.
import os
import random
import re
import sys
from concurrent.futures import ThreadPoolExecutor

import nights
import reports
from entries import tire
from nights import near, ten_wheels
from reports import endings, planned, rescued

NIGHT_COUNT = int(sys.argv[1]) if sys.argv[1:] else None
EITHER_AIM = [[], ["--fit"]]

SOUND_FRONT = [tire(9, 1000)] * 2
SOUND_REAR = [tire(9, 1000, is_retread=True)] * 4
SOUND = [SOUND_FRONT, SOUND_REAR]
NO_FRONT = [[None] * 2, SOUND_REAR]
NO_REAR = [SOUND_FRONT, [None] * 4]


def report(buses, spares, *options):
    """Returns the report, once its spares are all accounted for."""
    text = reports.run(reports.depot_file(buses, spares), *options)
    assert sorted(reports.spares_named(text)) == sorted(f"S{n}" for n in range(len(spares))), text
    return text


def buses_with_plans(buses, spares):
    """Returns the numbers of the buses that get a plan, which --fit mustn't change."""
    usual, aimed = (planned(report(buses, spares, *options)) for options in EITHER_AIM)
    assert aimed == usual
    return usual


def repeatable_reports(drawn, options):
    """Returns each night's report, once the first has come out the same a second time."""
    with ThreadPoolExecutor(min(3, os.cpu_count())) as pool:
        texts = list(pool.map(lambda night: report(*night, *options), drawn))
    assert report(*drawn[0], *options) == texts[0]
    return texts


def compared_reports(kind):
    """Returns the reports without --fit, once they've been compared with those that have it."""
    usual, aimed = (repeatable_reports(kind.nights(NIGHT_COUNT), options) for options in EITHER_AIM)

    # The same buses get back on the road. The first one whose verdict differs is the better for --fit.
    for usual_text, aimed_text in zip(usual, aimed):
        before, after = rescued(usual_text), rescued(aimed_text)
        assert list(after) == list(before) and list(after.values()) >= list(before.values())
    return usual


def check_odd_spares_are_left_over():
    rng = random.Random(1)

    # One spare is left over, whether the 25 are just alike or nearly so.
    for spread in [0, 1]:
        spares = [near(rng, 9, 1000, spread) for _ in range(25)]
        assert buses_with_plans([NO_FRONT] * 13, spares) == list(range(12))

    # There are enough spares in all, but no two batches match, and each has some left over.
    batches = [(tread, diameter) for tread in [16, 24] for diameter in [980, 998, 1016]]
    spares = [near(rng, *batch, 1) for batch in batches * 5]
    assert buses_with_plans([NO_FRONT] * 13, spares) == list(range(12))
    spares = [near(rng, *batch, 1) for batch in batches[:2] * 15]
    assert buses_with_plans([NO_REAR] * 7 + [NO_FRONT], spares) == [0, 1, 2, 3, 4, 5, 7]


def check_a_warehouse_of_retreads_does_not_hide_that_few_tires_can_steer():
    spares = [tire(9, 1000, is_retread=True)] * 1000 + [tire(9, 1000)] * 3
    assert buses_with_plans([NO_FRONT] * 3, spares) == [0]


def check_assorted_retreads_do_not_slow_two_buses_that_want_one_steering_tire():
    no_1l = ten_wheels([None, tire(9, 1000)] + SOUND_REAR * 2)
    for count in [100, 150, 200]:
        rng = random.Random(1)
        retreads = [tire(rng.randint(12, 30) / 2, rng.randint(988, 1012), True) for _ in range(count)]
        for options in EITHER_AIM:
            text = report([no_1l] * 2, [tire(9, 1000)] + retreads, *options)
            assert "Bus B0:\nPlan, for 1 wheel:\n  At 1L, mount spare S0.\n" in text, text
            assert endings(text) == "F-" and "1 of 2" in text, text


def check_eight_buses_each_take_a_pair_of_half_worn_spares_to_be_fit():
    one_short = [SOUND_FRONT, [None] + SOUND_REAR[1:]]
    text = report([one_short] * 8 + [SOUND] * 32, [tire(6.5, 1000, is_retread=True)] * 30, "--fit")
    assert text.count("Plan, for 2 wheels") == text.count("Afterward: FIT") == 8 and "40 of 40" in text


def check_nights_where_it_is_hard_to_show_that_one_more_bus_cannot_be_fit():
    for draw, seed, expected in [
        (nights.lack_four_night, 270, "FFFFFFW-"),
        (nights.lack_four_night, 24, "FFFFFFW-"),
        (nights.lack_four_night, 386, "FFFFFFW-"),
        (nights.lack_four_night, 442, "FFFFWWW-"),
        (nights.lack_four_night, 103, "FFFFFWF-"),
        (nights.lack_four_night, 168, "FFFFWFF-"),
        (nights.lack_four_night, 404, "[FW]{7}-"),
        (nights.four_to_be_fit_night, 76, "FFFFFFWW"),
    ]:
        text = report(*draw(seed), "--fit")
        assert re.fullmatch(expected, endings(text)) and f"{40 - expected.count('-')} of 40" in text, text


def check_nights_where_it_is_hard_to_show_that_the_seventh_bus_cannot_pass():
    for rack in [nights.DRAWN_RACK, nights.NUDGED_RACK]:
        text = report(nights.HALF_BARE_BUSES + [SOUND] * 32, rack)
        assert re.fullmatch("[FW]{6}-[FW]", endings(text)) and "39 of 40" in text, text


def check_drawn_racks_of_batches():
    for kind in nights.BATCHES:
        assert any("go to other buses" in text for text in compared_reports(kind))


def check_drawn_buses_that_are_unevenly_worn():
    assert any("Afterward: WATCH" in text for text in compared_reports(nights.UNEVENLY_WORN))


def check_drawn_nights_that_need_nearly_the_whole_rack():
    for kind in nights.TIGHT:
        compared_reports(kind)


def check_steering_tires_go_to_the_first_buses_that_they_are_enough_for():
    kind = nights.FEW_STEERING
    for (buses, spares), text in zip(kind.nights(NIGHT_COUNT), compared_reports(kind)):
        left, expected = sum(not each["is_retread"] for each in spares), []
        for number, (front, *_) in enumerate(buses[:8]):
            if front.count(None) <= left:
                left -= front.count(None)
                expected.append(f"B{number}")
        assert list(rescued(text)) == expected, text


# This night is the nearest to the time limit, so it comes last, when the other scripts have ended.
def check_a_night_that_prices_cannot_settle_until_large_families_are_joined():
    text = report(*nights.lack_up_to_six_night(47))
    assert endings(text) == "WWWW-W--", text


for name, check in list(globals().items()):
    if name.startswith("check_"):
        check()
