#!/usr/bin/env python3
"""Runs $PROGRAM with centerlines, on a day of sparse and noisy fixes in a grid of two-way streets.

The trucks turn at random, but keep out of every fifth street's westbound lanes. So each lane that
one drove has to be cleared, and no other may be touched. Set TRUCKS=100 SIDE=113 for 50,000 lanes.
INTERVAL is the seconds between fixes, and PIECES is how many pieces each lane's line is drawn with.
"""
import json
import math
import os
import random
import subprocess

TRUCKS = int(os.environ.get("TRUCKS", 8))
SIDE = int(os.environ.get("SIDE", 40))
INTERVAL = int(os.environ.get("INTERVAL", 10))
PIECES = int(os.environ.get("PIECES", 4))
BLOCK, SPEED, DAY, NOISE = 100, 8, 86_400, 2
ANGLE = 0.3  # The grid is turned, so that no lane runs due east.
EAST, NORTH, WEST, SOUTH = HEADINGS = [(1, 0), (0, 1), (-1, 0), (0, -1)]


def place(x, y):
    east = x * math.cos(ANGLE) - y * math.sin(ANGLE)
    north = x * math.sin(ANGLE) + y * math.cos(ANGLE)
    return [round(-73.6 + east / 78_200, 7), round(45.5 + north / 111_140, 7)]


# A lane is the corner that it leaves, and its heading.
LANES = {
    (x, y, (dx, dy)): f"{x}/{y}/{'ENWS'[HEADINGS.index((dx, dy))]}"
    for x in range(SIDE) for y in range(SIDE) for dx, dy in HEADINGS
    if 0 <= x + dx < SIDE and 0 <= y + dy < SIDE
}


def on(lane, along, right=0):
    """A point that's this share of the way along a lane, which stops 8 m short of each corner."""
    x, y, (dx, dy) = lane
    ahead, aside = 8 + along * (BLOCK - 16), 2.5 + right  # Even in a turn, no blade reaches over the median.
    return x * BLOCK + dx * ahead + dy * aside, y * BLOCK + dy * ahead - dx * aside


def turns(lane):
    x, y, (dx, dy) = lane
    onward = [(x + dx, y + dy, heading) for heading in HEADINGS if heading != (-dx, -dy)]
    return [each for each in onward if each in LANES]


def write_features(name, features):
    with open(name, "w") as file:
        file.write(json.dumps({"type": "FeatureCollection", "features": features}))


def write_city():
    lanes, lines = [], []
    for lane, name in LANES.items():
        ring = [on(lane, 0, 1.75), on(lane, 1, 1.75), on(lane, 1, -1.75), on(lane, 0, -1.75)]
        lanes.append({"id": name, "geometry": {"type": "Polygon", "coordinates": [[place(*p) for p in ring]]}})
        lines.append([on(lane, k / PIECES) for k in range(PIECES + 1)])
        lines += [[on(lane, 1), on(onward, 0)] for onward in turns(lane)]
    write_features("lanes.geojson", lanes)
    write_features("lines.geojson", [
        {"geometry": {"type": "LineString", "coordinates": [place(*p) for p in line]}} for line in lines
    ])


def is_open(lane):
    return lane[2] != WEST or lane[1] % 5 != 2 or lane[1] == SIDE - 1


def write_fixes(truck):
    """Returns the lanes that the truck drove, in order."""
    driven = [random.choice([lane for lane in LANES if is_open(lane)])]
    corners, meters = [on(driven[0], 0), on(driven[0], 1)], 0
    with open(f"T{truck}.csv", "w") as file:
        file.write("truck,time,lat,lon,blade\n")
        for second in range(0, DAY, INTERVAL):
            while meters > (length := math.dist(corners[0], corners[1])):
                meters -= length
                corners.pop(0)
                if len(corners) == 1:
                    driven.append(random.choice([lane for lane in turns(driven[-1]) if is_open(lane)]))
                    corners += [on(driven[-1], 0), on(driven[-1], 1)]
            exact = [a + (b - a) * meters / length for a, b in zip(corners[0], corners[1])]
            lon, lat = place(*(each + random.gauss(0, NOISE) for each in exact))
            clock = f"{second // 3600:02}:{second // 60 % 60:02}:{second % 60:02}"
            file.write(f"T{truck},2027-01-07T{clock}Z,{lat},{lon},down\n")
            meters += SPEED * INTERVAL
    return driven


random.seed(1)
write_city()
with open("trucks.csv", "w") as file:
    file.write("truck,blade_width\n" + "".join(f"T{truck},3.7\n" for truck in range(TRUCKS)))
days = [write_fixes(truck) for truck in range(TRUCKS)]

run = subprocess.run(
    [os.environ["PROGRAM"], "--lanes", "lanes.geojson", "--centerlines", "lines.geojson",
     "--trucks", "trucks.csv", "--out", "map.ppm"] + [f"T{truck}.csv" for truck in range(TRUCKS)],
    capture_output=True, text=True,
)
assert run.returncode == 0, run.stderr

# A day begins and ends partway along a lane, so the answer for those isn't known.
shares = {row[1]: row[0] for row in map(str.split, run.stdout.splitlines()[1:])}
cleared = {lane for driven in days for lane in driven[1:-1]}
unknown = {lane for driven in days for lane in (driven[0], driven[-1])} - cleared
wrong = [
    (name, shares.get(name)) for lane, name in LANES.items()
    if lane not in unknown and shares.get(name) != (None if lane in cleared else "0.0000")
]
assert not wrong, f"{len(wrong)} of {len(LANES)} lanes are wrong: {wrong[:20]}\n{run.stderr[:500]}"

counts = [line.split()[1:] for line in run.stderr.splitlines()[1:-1]]
assert len(counts) == TRUCKS and all(row[:3] == [str(DAY // INTERVAL), "0", "0"] for row in counts), run.stderr
