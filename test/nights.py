# Draws a depot's nights. A night is its buses and its spares, a bus is a list of axles, and an axle
# a list of tires.
#
# Some seeds were picked for being hard, so don't change the order in which numbers are drawn.
import random
import re
from functools import partial
from typing import Callable, NamedTuple

from entries import tire

LAYOUTS = [[2, 4], [2, 4, 2], [2, 4, 4]]


def near(rng, tread, diameter, spread, is_retread=False):
    return tire(tread + rng.uniform(-spread, spread), diameter + 2 * rng.uniform(-spread, spread), is_retread)


def scattered(rng):
    return rng.uniform(5, 16), rng.uniform(990, 1015)


def ten_wheels(tires):
    return [tires[:2], tires[2:6], tires[6:]]


class Assortment(NamedTuple):
    """Tires around a tread and a diameter of 1,000 mm. The spreads are in millimeters, either way."""
    tread: int
    tread_spread: int
    diameter_spread: int
    retread_share: float

    def draw(self, rng):
        """Draws a tire whose tread is in half millimeters, and its diameter in whole ones."""
        return tire(
            self.tread + rng.randint(-2 * self.tread_spread, 2 * self.tread_spread) / 2,
            1000 + rng.randint(-self.diameter_spread, self.diameter_spread),
            rng.random() < self.retread_share,
        )


ASSORTED_RACK = Assortment(tread=11, tread_spread=5, diameter_spread=12, retread_share=0.5)


def batch_night(seed, batch_count, spread):
    """Draws 40 buses and 30 spares. Eight of the buses have lost from one tire to all of them.

    The spares come in batches, and each is within `spread` of its batch's tread.
    """
    rng = random.Random(seed)
    batches = [(*scattered(rng), spread, n > 0 and rng.random() < 0.25) for n in range(batch_count)]
    spares = [near(rng, *batches[n % batch_count]) for n in range(30)]

    buses = []
    for _ in range(40):
        kinds = [(count, scattered(rng), rng.choice([0.5, 1, 1.4])) for count in rng.choice(LAYOUTS)]
        buses.append([[near(rng, *kind, wear) for _ in range(count)] for count, kind, wear in kinds])

    for axles in rng.sample(buses, 8):
        wheels = [(tires, wheel) for tires in axles for wheel in range(len(tires))]
        for tires, wheel in rng.sample(wheels, rng.choice([1, 2, 3, 4, 5, 6, len(wheels)])):
            tires[wheel] = rng.choice([None, tire(1, 984)])
    return buses, spares


def unevenly_worn_night(seed):
    """Draws a night whose eight buses have ten wheels. Each needs a few spares to pass, and many to be fit."""
    rng = random.Random(seed)
    spread, uneven_share = rng.uniform(2, 6), rng.uniform(0.2, 0.8)
    spares = [near(rng, 9, 1000, spread, rng.random() < 0.25) for _ in range(30)]

    buses = [[[near(rng, 9, 1000, 1.5) for _ in range(count)] for count in [2, 4, 4]] for _ in range(8)]
    for axles in buses:
        wheels = [(tires, wheel) for tires in axles for wheel in range(len(tires))]
        for tires, wheel in wheels:
            if rng.random() < uneven_share:
                tires[wheel]["grooves_mm"][0] = 14
        for tires, wheel in rng.sample(wheels, rng.randint(1, 4)):
            tires[wheel] = None
    return buses + [[[tire(9, 1000)] * 2, [tire(9, 1000)] * 4]] * 32, spares


def tight_night(rng, rack, own, empty, uneven):
    """Draws 30 spares, and eight buses with so many empty positions and unevenly worn tires."""
    spares = [rack.draw(rng) for _ in range(30)]
    own_front = own._replace(retread_share=0)
    buses = []
    for _ in range(8):
        tires = [(own_front if wheel < 2 else own).draw(rng) for wheel in range(10)]
        for count, wheel in enumerate(rng.sample(range(10), empty + uneven)):
            if count < empty:
                tires[wheel] = None
            else:
                tires[wheel]["grooves_mm"][0] += 2.5
        buses.append(ten_wheels(tires))
    return buses + [ten_wheels([tire(9, 1000)] * 10)] * 32, spares


def lack_four_night(seed):
    """The buses lack 32 tires, so seven of them need nearly the whole rack."""
    own = Assortment(tread=9, tread_spread=4, diameter_spread=6, retread_share=1)
    return tight_night(random.Random(seed), ASSORTED_RACK, own, empty=4, uneven=0)


def four_to_be_fit_night(seed):
    """Each bus lacks one tire, but needs at least four to be fit."""
    rack = Assortment(tread=13, tread_spread=4, diameter_spread=12, retread_share=0.7)
    own = Assortment(tread=9, tread_spread=2, diameter_spread=9, retread_share=0.5)
    return tight_night(random.Random(seed), rack, own, empty=1, uneven=3)


def mixed_night(seed):
    """Draws how alike the tires are, and how many the buses need, as well as the tires."""
    rng = random.Random(seed)
    rack = Assortment(
        tread=rng.randint(9, 13),
        tread_spread=rng.randint(1, 6),
        diameter_spread=rng.randint(3, 15),
        retread_share=rng.uniform(0, 0.8),
    )
    own = Assortment(
        tread=9,
        tread_spread=rng.randint(0, 4),
        diameter_spread=rng.randint(0, 10),
        retread_share=rng.choice([0, 0.5, 1]),
    )
    return tight_night(rng, rack, own, empty=rng.randint(1, 4), uneven=rng.randint(0, 4))


def lack_up_to_six_night(seed):
    """Each bus may lack up to six tires, and have the rest unevenly worn."""
    rng = random.Random(seed)
    rack = ASSORTED_RACK._replace(retread_share=rng.choice([0.5, 0.8, 0.95]))
    own = Assortment(
        tread=9,
        tread_spread=rng.randint(0, 4),
        diameter_spread=rng.randint(0, 8),
        retread_share=rng.choice([0.5, 1]),
    )
    empty = rng.randint(1, 6)
    return tight_night(rng, rack, own, empty, uneven=min(rng.randint(0, 6), 10 - empty))


def few_steering_night(seed):
    """Draws 100 to 200 assorted retreads, and too few tires that can steer. Any two of those match."""
    rng = random.Random(seed)
    buses = []
    for _ in range(8):
        front = rng.choice([[None, None], [None, near(rng, 9, 1000, 1)]])
        rear = [rng.choice([None] + [near(rng, 9, 1000, 1.5, True)] * 7) for _ in range(8)]
        buses.append(ten_wheels(front + rear))
    spares = [ASSORTED_RACK._replace(retread_share=1).draw(rng) for _ in range(rng.randint(100, 200))]
    spares += [near(rng, 9, 1000, 1) for _ in range(rng.randint(2, 7))]
    rng.shuffle(spares)
    return buses + [ten_wheels([tire(9, 1000)] * 10)] * 32, spares


class Kind(NamedTuple):
    name: str
    draw: Callable
    count: int = 12  # of nights that depot.py checks
    first_seed: int = 0

    def nights(self, count=None):
        return [self.draw(self.first_seed + n) for n in range(count or self.count)]


BATCHES = [
    Kind("spares that are all alike", partial(batch_night, batch_count=1, spread=0)),
    Kind("spares in batches", partial(batch_night, batch_count=5, spread=0)),
    Kind("batches that are nearly alike", partial(batch_night, batch_count=5, spread=0.5)),
    Kind("no two spares alike", partial(batch_night, batch_count=30, spread=0)),
]
UNEVENLY_WORN = Kind("unevenly worn buses", unevenly_worn_night)

# The first two start after the seeds that depot.py picks for being hard.
TIGHT = [
    Kind("buses that lack four tires", lack_four_night, first_seed=1000),
    Kind("buses that need four tires to be fit", four_to_be_fit_night, count=60, first_seed=1000),
    Kind("any mix", mixed_night, count=30),
    Kind("buses that lack up to six tires", lack_up_to_six_night),
]
FEW_STEERING = Kind("a large rack with few steering tires", few_steering_night, count=30)
KINDS = [*BATCHES, UNEVENLY_WORN, *TIGHT, FEW_STEERING]


def written(text):
    """Reads tires such as 9/1011, with r for a retread, u for uneven wear, and - for none."""
    tires = []
    for word in text.split():
        parts = re.fullmatch(r"([\d.]+)/(\d+)(r?)(u?)", word)
        tires.append(parts and tire(float(parts[1]), int(parts[2]), bool(parts[3])))
        if parts and parts[4]:
            tires[-1]["grooves_mm"][0] += 2.5
    return tires


# Eight buses that a review drew, with the rack that was drawn for them, and that rack as it was then
# nudged to be slower still.
HALF_BARE_BUSES = [ten_wheels(written(line)) for line in """
    6.5/1003 10.5/1003 12.5/995r 6/995r 11.5/998r - - 12.5/994r 6/997r -
    - 7.5/998 7.5/997r - 11.5/1003r - 11/1002r 10.5/996r 10.5/1004r -
    - - 11/995r - 6/995r 11/1003r 13/995r 11/1000r 8.5/1002r -
    - 11.5/994 6/1001r - - - - 6/1005r 12/996r 7/1000r
    - 6.5/1001 9/996r 8.5/1000r - - 11/999r - 8/996r 8/1001r
    - 11/1006 13/1001r 6.5/999r - 9.5/1000r 9/999r - - -
    6/996 - 8.5/998r 8/999r 12/998r 5.5/1002r 7.5/995r - - -
    - 11.5/994 12.5/1005r 11/994r 5.5/996r 9.5/994r - 7.5/1006r 10/1005r -
""".strip().splitlines()]
DRAWN_RACK = written("""
    9.5/1009r 13.5/989r 10.5/996r 13/987 14/1002 8/998 11/992r 13.5/989r 6/1013r 11/999r 13/993ru
    13.5/1009 14.5/987r 7.5/989r 6.5/989r 11/1015r 10/1011r 7.5/1006r 12/1015 14.5/999r 14.5/1015r
    9.5/1014 10.5/998r 11.5/1003r 8/1006r 10.5/988r 10.5/1007r 9/1011u 16/1009 14.5/1011r
""")
NUDGED_RACK = written("""
    10/1008r 13.5/989r 10.5/996r 13/987 13.5/999 8.5/995 11/992r 14.5/991r 6/1013r 10.5/1002r 12/995ru
    14/1007 14.5/987r 7.5/989r 6.5/989r 11/1015r 10/1011r 7.5/1006r 12/1012 13.5/997r 15/1015r 10/1014
    10.5/998r 12/1005r 8/1006r 10.5/988r 10.5/1007r 8.5/1008u 15.5/1009 13.5/1010r
""")
