#!/usr/bin/env python3
"""Runs $PROGRAM with centerlines, on a day of sparse and noisy fixes in a grid of two-way streets.

The trucks turn at random, but keep out of every fifth street's westbound lanes. So each lane that
one drove has to be cleared, and no other may be touched. Set TRUCKS=100 SIDE=113 for 50,000 lanes.
INTERVAL is the seconds between fixes, and PIECES is how many pieces each lane's line is drawn with.
"""
import math
import os
import random

from harness import CITY, DAY, plowmap, write_fixes, write_trucks

TRUCKS = int(os.environ.get("TRUCKS", 8))
SIDE = int(os.environ.get("SIDE", 40))
INTERVAL = int(os.environ.get("INTERVAL", 10))
PIECES = int(os.environ.get("PIECES", 4))
BLOCK, SPEED, NOISE = 100, 8, 2
EAST, NORTH, WEST, SOUTH = HEADINGS = [(1, 0), (0, 1), (-1, 0), (0, -1)]

# A lane is the corner that it leaves, and its heading.
LANES = {
    (x, y, (dx, dy)): f"{x}/{y}/{'ENWS'[HEADINGS.index((dx, dy))]}"
    for x in range(SIDE) for y in range(SIDE) for dx, dy in HEADINGS
    if 0 <= x + dx < SIDE and 0 <= y + dy < SIDE
}


def on(lane, along, right=0):
    """A point that's this share of the way along a lane, which stops 8 m short of each corner."""
    x, y, (dx, dy) = lane
    ahead, aside = 8 + along * (BLOCK - 16), 2.5 + right  # Even in a turn, no blade reaches over the median.
    return x * BLOCK + dx * ahead + dy * aside, y * BLOCK + dy * ahead - dx * aside


def turns(lane):
    x, y, (dx, dy) = lane
    onward = [(x + dx, y + dy, heading) for heading in HEADINGS if heading != (-dx, -dy)]
    return [each for each in onward if each in LANES]


def write_city():
    lanes, lines = {}, []
    for lane, name in LANES.items():
        lanes[name] = [on(lane, 0, 1.75), on(lane, 1, 1.75), on(lane, 1, -1.75), on(lane, 0, -1.75)]
        lines.append([on(lane, k / PIECES) for k in range(PIECES + 1)])
        lines += [[on(lane, 1), on(onward, 0)] for onward in turns(lane)]
    CITY.write_lanes(lanes)
    CITY.write_centerlines(lines)


def is_open(lane):
    return lane[2] != WEST or lane[1] % 5 != 2 or lane[1] == SIDE - 1


def write_day(truck):
    """Writes the truck's fixes, and returns the lanes that it drove, in order."""
    driven = [random.choice([lane for lane in LANES if is_open(lane)])]
    corners, meters, fixes = [on(driven[0], 0), on(driven[0], 1)], 0, []
    for second in range(0, DAY, INTERVAL):
        while meters > (length := math.dist(corners[0], corners[1])):
            meters -= length
            corners.pop(0)
            if len(corners) == 1:
                driven.append(random.choice([lane for lane in turns(driven[-1]) if is_open(lane)]))
                corners += [on(driven[-1], 0), on(driven[-1], 1)]
        x, y = [a + (b - a) * meters / length + random.gauss(0, NOISE) for a, b in zip(corners[0], corners[1])]
        fixes.append((second, x, y, "down"))
        meters += SPEED * INTERVAL
    write_fixes(f"T{truck}.csv", CITY.rows(truck, fixes))
    return driven


random.seed(1)
write_city()
write_trucks(TRUCKS, 3.7)
days = [write_day(truck) for truck in range(TRUCKS)]

run = plowmap("--centerlines", "lines.geojson", *(f"T{truck}.csv" for truck in range(TRUCKS)))

# A day begins and ends partway along a lane, so the answer for those isn't known.
shares = {lane: share for share, lane, *_ in run.listed}
cleared = {lane for driven in days for lane in driven[1:-1]}
unknown = {lane for driven in days for lane in (driven[0], driven[-1])} - cleared
wrong = [
    (name, shares.get(name)) for lane, name in LANES.items()
    if lane not in unknown and shares.get(name) != (None if lane in cleared else "0.0000")
]
assert not wrong, f"{len(wrong)} of {len(LANES)} lanes are wrong: {wrong[:20]}\n{run.stderr[:500]}"

assert [row[1:4] for row in run.counts] == [[str(DAY // INTERVAL), "0", "0"]] * TRUCKS, run.stderr
