#!/usr/bin/env python3
"""Runs $PROGRAM on towns that are turned several ways, and expects the same list in about the same time.

Times are of the processor, and are compared with the first way's, so that a slow machine passes too.
Set SCALE=1 for the towns' full size.
"""
import math
import os
import random

from harness import Site, plowmap, write_fixes, write_trucks

SCALE = float(os.environ.get("SCALE", 0.2))
SLOWDOWN = 10  # Boxes fit a slanting track badly, so the long lanes take about four times as long at 30°.


def yard():
    """Trucks stand in a yard for eight hours, in a grid of 50,176 lanes."""
    blocks = range(0, round(112 * SCALE ** 0.5) * 100, 100)
    lanes = [
        [(x, y), (x + w, y), (x + w, y + h), (x, y + h)]
        for x in blocks for y in blocks for w, h in [(100, 3.5), (100, -3.5), (3.5, 100), (-3.5, 100)]
    ]
    trucks = [
        [(second, random.gauss(1225 + k % 10 * 5, 1.5), random.gauss(1205 + k // 10 * 10, 1.5), "up")
         for second in range(8 * 3600)]
        for k in range(round(100 * SCALE))
    ]
    return lanes, trucks


def long_lanes():
    """200 lanes of 2 km, with a corner every 2 m, are each plowed six times."""
    streets = range(round(200 * SCALE))
    lanes = [
        [(x, 50 * k - 1.75) for x in range(0, 2001, 2)] + [(x, 50 * k + 1.75) for x in range(2000, -1, -2)]
        for k in streets
    ]
    trucks = [
        [((k % 10 * 6 + lap) * 500 + i, random.gauss(8 * i, 1), random.gauss(50 * k, 1), "down")
         for k in streets[first:first + 10] for lap in range(6) for i in range(251)]
        for first in streets[::10]
    ]
    return lanes, trucks


def write_town(lanes, trucks, degrees):
    """Puts the town by the equator, where the lanes' middle latitude hardly changes the scale."""
    site = Site(origin=(-93, 0), meters_per_degree=(111_319.49, 110_574.28), radians=math.radians(degrees), decimals=9)
    site.write_lanes(dict(enumerate(lanes)))
    write_trucks(len(trucks), 3.5)
    write_fixes("fixes.csv", (row for truck, fixes in enumerate(trucks) for row in site.rows(truck, fixes)))


def survey():
    """Returns each listed lane's share and distance, the trucks' counts, and the seconds that it took."""
    run = plowmap("fixes.csv")
    listed = {lane: (float(share), float(meters)) for share, lane, _, meters, _ in run.listed}
    return listed, run.counts, run.seconds


def check(name, town, angles):
    runs = []
    for degrees in angles:
        write_town(*town, degrees)
        runs.append(survey())
        (expected, expected_counts, usual), (listed, counts, seconds) = runs[0], runs[-1]
        report = f"{name}, turned by {degrees}°: {seconds:.1f} s, against {usual:.1f} s"
        print(report)
        assert seconds < SLOWDOWN * usual + 1, report
        assert counts == expected_counts, counts

        # The last digit may be rounded the other way.
        for lane in listed.keys() | expected.keys():
            (share, meters), (usual_share, usual_meters) = listed.get(lane, (1, 0)), expected.get(lane, (1, 0))
            assert abs(share - usual_share) < 0.00011 and abs(meters - usual_meters) < 0.11, (name, degrees, lane)


random.seed(1)
check("the yard", yard(), [0, 30])
check("the long lanes", long_lanes(), [90.1, 0.1, 0, 30])
