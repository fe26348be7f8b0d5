# Prints how long each kind of night takes. It isn't a test, so it's run by hand:
#
#     PROGRAM=tmp/tirefit python3 test/time_nights.py NIGHTS_OF_EACH_KIND
import sys
import time

import nights
import reports


def seconds_for(night, options):
    depot = reports.depot_file(*night)
    start = time.monotonic()
    reports.run(depot, *options)
    return time.monotonic() - start


for kind in nights.KINDS:
    drawn = kind.nights(int(sys.argv[1]))
    for options in [[], ["--fit"]]:
        times = sorted(seconds_for(night, options) for night in drawn)
        print(f"{kind.name}:", *options, f"median {times[len(times) // 2]:.2f} s, slowest {times[-1]:.2f} s")
