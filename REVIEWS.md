# Reviews

## 2027-01-07, of 851a42a
Two bugs, both in how long a depot takes. No wrong verdict, wrong plan or panic was seen.

### Bug 1: with `--fit`, an ordinary night can take over nine minutes
**Input.** 40 buses of 10 wheels, eight of them off the road, 30 spares, and examples/limits.json. The nights were drawn at random by night.py, below.

    python3 night.py short 270 | tmp/tirefit --limits examples/limits.json --fit --depot -

**Right answer.** The report in under 10 s. The depot's ticket defines an ordinary night as "40 buses of 6 to 10 wheels, 8 of them off the road, and up to 30 spares", and the ticket for `--fit` says that one "should still take under 10 seconds".

**What it did.** It printed the verdicts, and then no plan for any bus until this long had passed:

| Night | With `--fit` | Without |
|-|-|-|
| `short 404` | Still running when stopped at 540 s, with 1.3 GB | 0.2 s |
| `short 442` | 317 s | 0.8 s |
| `short 270` | 310 s | 0.3 s |
| `short 24` | 75 s | 0.6 s |
| `worn 76`, where each of the eight lacks just one tire | 19 s | 0.01 s |

Seven of the first 450 or so `short` nights took over 10 s. The other three are 103, 168 and 386. `short 270` and `worn 76` were timed alone, and the rest with up to four runs on four cores.

```python
import json, random, sys
# The rack's tires, and the eight buses' own: tread and its spread, diameter's spread, share of retreads.
# Then how many of a bus's wheels are empty, and how many have a tire that's unevenly worn.
rack, own, empty, uneven = {
    "short": ((11, 5, 12, 0.5), (9, 4, 6, 1), 4, 0),
    "worn": ((13, 4, 12, 0.7), (9, 2, 9, 0.5), 1, 3),
}[sys.argv[1]]
r = random.Random(int(sys.argv[2]))

def tire(serial, tread, spread, across, retreads):
    return {"serial": serial, "grooves_mm": [tread + r.randint(-2 * spread, 2 * spread) / 2] * 4,
            "diameter_mm": 1000 + r.randint(-across, across), "is_retread": r.random() < retreads,
            "repairs": [], "single_rating_kg": 3550, "dual_rating_kg": 3250}

def bus(n):
    *kind, retreads = own if n < 8 else (9, 0, 0, 0)
    tires = [tire(f"T{n}-{w}", *kind, retreads * (w > 1)) for w in range(10)]
    for k, w in enumerate(r.sample(range(10), empty + uneven) if n < 8 else []):
        if k < empty: tires[w] = None
        else: tires[w]["grooves_mm"][0] += 2.5
    axles = [("steer", "single", 6600, tires[:2]), ("drive", "dual", 12000, tires[2:6]),
             ("trailing", "dual", 12000, tires[6:])]
    return {"name": f"N{n}", "axles": [
        {"role": role, "wheels": wheels, "load_kg": load, "diameter_mm": {"min": 970, "max": 1030}, "tires": on}
        for role, wheels, load, on in axles]}

print(json.dumps({"spares": [tire(f"S{n}", *rack) for n in range(30)], "buses": [bus(n) for n in range(40)]}))
```

### Bug 2: without `--fit`, an ordinary night can take 14 to 80 s
**Input.** Any night from night.py, with these tires on N0 to N7, from 1L to 3RO, and one of the two racks. `9/1011` is four grooves of 9 mm and a diameter of 1,011 mm. `r` is a retread, `u` has its first groove 2.5 mm deeper, and `-` is an empty position.

```text
N0      6.5/1003 10.5/1003 12.5/995r 6/995r 11.5/998r - - 12.5/994r 6/997r -
N1      - 7.5/998 7.5/997r - 11.5/1003r - 11/1002r 10.5/996r 10.5/1004r -
N2      - - 11/995r - 6/995r 11/1003r 13/995r 11/1000r 8.5/1002r -
N3      - 11.5/994 6/1001r - - - - 6/1005r 12/996r 7/1000r
N4      - 6.5/1001 9/996r 8.5/1000r - - 11/999r - 8/996r 8/1001r
N5      - 11/1006 13/1001r 6.5/999r - 9.5/1000r 9/999r - - -
N6      6/996 - 8.5/998r 8/999r 12/998r 5.5/1002r 7.5/995r - - -
N7      - 11.5/994 12.5/1005r 11/994r 5.5/996r 9.5/994r - 7.5/1006r 10/1005r -
drawn   9.5/1009r 13.5/989r 10.5/996r 13/987 14/1002 8/998 11/992r 13.5/989r 6/1013r 11/999r 13/993ru
        13.5/1009 14.5/987r 7.5/989r 6.5/989r 11/1015r 10/1011r 7.5/1006r 12/1015 14.5/999r 14.5/1015r
        9.5/1014 10.5/998r 11.5/1003r 8/1006r 10.5/988r 10.5/1007r 9/1011u 16/1009 14.5/1011r
nudged  10/1008r 13.5/989r 10.5/996r 13/987 13.5/999 8.5/995 11/992r 14.5/991r 6/1013r 10.5/1002r 12/995ru
        14/1007 14.5/987r 7.5/989r 6.5/989r 11/1015r 10/1011r 7.5/1006r 12/1012 13.5/997r 15/1015r 10/1014
        10.5/998r 12/1005r 8/1006r 10.5/988r 10.5/1007r 8.5/1008u 15.5/1009 13.5/1010r
```

**Right answer.** The report in under 10 s, as above.

**What it did.** Timed alone, it took 14 s with the `drawn` rack, and 80 s with the `nudged` one, which is that rack adjusted a little at a time to be slow. Both end with 39 of 40. This is much rarer than bug 1: `drawn` was the slowest of 4,000 varied nights, and none of 694 `short` nights took over 7 s without `--fit`.

### For the owner to decide
Each was tried, and isn't counted as a bug.
- **Should `--depot` or `--limits` be refused if it's given twice?** Only the last is read. `--depot a.json --depot b.json` exits with 0 and no warning, though a bus in a.json is off the road. Two buses' files are refused.
- **Should a bus with one axle, or a tire with one groove, be refused?** A bus whose rear axle was left out of the file is FIT. So is one with `"grooves_mm": [9]` on a front tire.
- **Slips within the bounds still pass a bus that shouldn't run,** as README.md warns and an earlier ticket accepted. Front grooves of 21 mm for 2.1 give FIT. So does a load of 660 kg for 6,600, on a tire rated for 2,000. A range from 97 mm for 970 gets 760 mm spares mounted, and "Afterward: FIT". A steering limit of 0.32 mm for 3.2 lets 1 mm tires run on WATCH.
- **With `--fit`, the most needed bus may end on watch so that a later one can run** (the first open question in NOTES.md). In the ticket's case 6 with two spares, both end on WATCH.
- **Is `--fit` quick enough for a large depot?** 100 buses that compete for 150 identical spares took 15 s, as README.md says.

### What was tried
- 6,000 drawn depots of up to 7 buses and 10 spares, and a bus from each by itself, with and without `--fit`. Half had drawn limits, and many had ties. A separate brute force followed the printed steps, and agreed on every verdict, plan length, choice of who runs and who ends fit, "No plan" line, total and exit code.
- About 70 odd inputs: values at and past the bounds, huge numbers, exponents, repeated and escaped fields and serial numbers, nulls, a byte order mark, UTF-16, and a file given twice over. Also a file cut short at every byte, odd options, and a full or closed output.
- The library from another program, with both aims, and with bad changes of my own.
- Times for 20,000 single buses of up to 10 wheels and 200 spares with `--fit` (all under 0.1 s), about 9,000 ordinary nights, and three buses that compete for 20,000 spares (23 s).

## 2027-01-07, of abd3e13
A second look, where the review above didn't go. The code is the same, so its two bugs are still open. There's one more, in a depot's time and memory. No wrong verdict, wrong plan or panic was seen.

### Bug 3: two buses that want one tire take minutes and gigabytes, if the rack is large
**Input.** RED and BLUE have 10 wheels each, with 1L empty and nothing else wrong. The rack has one tire that may steer, NEW, and some assorted retreads, which may not. two.py, below, writes the depot.

    python3 two.py 100 | tmp/tirefit --limits examples/limits.json --depot -

**Right answer.** RED mounts NEW, BLUE is told that its spares go to other buses, and it's 1 of 2. That should take seconds at most, since only one tire can fill either position. The rack is larger than an ordinary night's, so the tickets' 10 s doesn't apply. But a real depot could have it, and being one steering tire short is an everyday thing. README.md warns that competing for unlike spares is slow, but gives 0.3 to 16 s for three buses and 100 spares, and no memory above 600 MB.

**What it did.** It printed the verdicts, and then no plan until this long had passed. The answers that came were right.

| Retreads | Time | Memory |
|-|-|-|
| 150 | Still running at 168 s, when it was stopped for its memory | 12 GB |
| 100 | 71 s | 2.8 GB |
| 70 | 12 s | 0.6 GB |
| 50 | 0.7 s | 0.07 GB |

With the 150 retreads, it takes 0.01 s or less if BLUE is left out, or if there's a second tire like NEW. This was the first rack drawn, and wasn't picked to be slow. It also happens unplanned: one of 100 lifelike nights (see below) with 100 spares took 111 s and 4.3 GB. The first row was timed beside two other runs on four cores, and the rest alone.

```python
import json, random, sys
r = random.Random(1)

def tire(serial, is_retread, tread=9, diameter=1000):
    return {"serial": serial, "grooves_mm": [tread] * 4, "diameter_mm": diameter, "is_retread": is_retread,
            "repairs": [], "single_rating_kg": 3550, "dual_rating_kg": 3250}

def bus(name):
    tires = [None] + [tire(f"{name}{w}", w > 1) for w in range(1, 10)]
    axles = [("steer", "single", 6600, tires[:2]), ("drive", "dual", 12000, tires[2:6]),
             ("trailing", "dual", 12000, tires[6:])]
    return {"name": name, "axles": [
        {"role": role, "wheels": wheels, "load_kg": load, "diameter_mm": {"min": 970, "max": 1030}, "tires": on}
        for role, wheels, load, on in axles]}

retreads = [tire(f"S{n}", True, r.randint(12, 30) / 2, r.randint(988, 1012)) for n in range(int(sys.argv[1]))]
print(json.dumps({"buses": [bus("RED"), bus("BLUE")], "spares": [tire("NEW", False)] + retreads}))
```

### For the owner to decide
Each was tried. NOTES.md allows them all, so they aren't counted as bugs. RED, BLUE and the tires are as in the cases of the ticket for `--fit`.
- **Should a bus that will stay on watch anyway get the spare that matches?** RED has 2LO empty, and R1's grooves are 12, 9, 9 and 9 mm. The spares are the retreads S1, which matches R4 exactly, and S2, with grooves of 6 mm and a diameter of 1,006 mm. The plan mounts S2, with or without `--fit`. That adds two faults, and leaves the pair right at both of its maximums. If the spares are listed the other way around, it mounts the one that matches.
- **Should a bus on watch get a spare that another bus could give up at no cost?** RED has 2LO empty, and BLUE is on watch, since B1's grooves are 4.5 mm. The rack has a retread and then a tire that isn't one. RED takes the second, the retread is left over, and BLUE keeps its worn steering tire, with or without `--fit`. If the rack is listed the other way around, each changes one wheel and is FIT.
- **Should a tire that's most worn in the center be put down to alignment alone?** Grooves of 8.9, 6, 6 and 12 mm get "worn on one shoulder, so check the alignment", with no word of inflation, though the center is 2.9 mm shallower than that shoulder. With 9 for 8.9, it's "worn in the center, so check for overinflation".

### What was tried
- 3,000 depots built from a known answer, by scrambling the tires of 2 to 8 passing or fit buses and moving some to the rack, with none to spare. They had up to 10 wheels, dual and second steering axles, and up to about 30 spares. Every bus got a plan, and with `--fit` those built from fit buses all ended fit.
- The same depots with too few spares. Shuffling the rack, mirroring the buses and reordering their rear axles never changed who runs, or who ends fit with `--fit`. Each bus's plan had the length and verdict that it gets by itself with the spares that the others left.
- Times for lifelike nights of 40 buses, all different, eight with one or two worn-out tires, with and without `--fit`. With 30 spares, 1,000 nights took at most 2.4 s, half of them under other fleets' limits. 300 more had uneven wear on every bus, and the slowest, with `--fit`, took 10 s (compare bug 1). 100 nights with 60 spares took at most 9 s, and 40 of 160 buses and 40 spares at most 6 s. 8,000 single buses under tight or loose limits took under 0.1 s each.
- Files through links, named pipes and a writer that stalls for 70 s, odd file names, closed input, the report piped back in, a bus given as a depot and the reverse, punctuation in serial numbers, numbers in quotes, huge limits, and 14 patterns of wear.
- From another program: saving a depot, the limits and a planned bus as JSON and reading them back, and the steps for my own rotations of two to four tires.
