#!/usr/bin/env python3
"""Runs $PROGRAM on a whole day of noisy fixes, one a second, over a city whose answer is known.

Each truck drives up and down its own streets. It lifts its blade for every fifth street, so those
lanes, and no others, have to be listed. The first truck's file is given twice, and that truck spent
the day before indoors, logging 0, 0. A second run counts only two streets' worth of the day.
Set TRUCKS to try a larger city.
"""
import os
import random

from harness import CITY, DAY, plowmap, row, timestamp, write_fixes, write_trucks

TRUCKS = int(os.environ.get("TRUCKS", 8))
STREETS_PER_TRUCK, BLOCKS, BLOCK, SPEED = 10, 50, 100, 8
SPIKE_EVERY = 997
FILES = [f"T{truck}.csv" for truck in range(TRUCKS)]


def is_skipped(street):
    return street % 5 == 2


def outline(street, block):
    west, east, middle = block * BLOCK, (block + 1) * BLOCK, street * 50
    return [(west, middle - 1.75), (east, middle - 1.75), (east, middle + 1.75), (west, middle + 1.75)]


def route(truck):
    """Yields a position and a blade flag for each second."""
    streets = list(range(truck * STREETS_PER_TRUCK, (truck + 1) * STREETS_PER_TRUCK))
    stops = list(range(-40, BLOCKS * BLOCK + 41, SPEED))
    while True:
        for street in streets:
            for along in stops:
                yield along, street * 50, "up" if is_skipped(street) else "down"
            if street != streets[-1]:
                for across in range(0, 50, SPEED):
                    yield stops[-1], street * 50 + across * (streets[1] - streets[0]), "up"
            stops.reverse()
        streets.reverse()


def fixes(truck):
    for second, (along, across, blade) in zip(range(DAY), route(truck)):
        if second % SPIKE_EVERY == 0:
            across += 100  # Two streets over, which may be a skipped one.
        yield second, along + random.gauss(0, 1), across + random.gauss(0, 1), blade


def survey(*options):
    return plowmap(
        "--threshold", "0.95", "--width", "3000", "--height", "2000", *options, "indoors.csv", "T0.csv", *FILES
    )


random.seed(1)
CITY.write_lanes({
    f"{street}/{block}": outline(street, block)
    for street in range(TRUCKS * STREETS_PER_TRUCK) for block in range(BLOCKS)
})
write_trucks(TRUCKS, 3.7)
for truck, name in enumerate(FILES):
    write_fixes(name, CITY.rows(truck, fixes(truck)))
write_fixes("indoors.csv", (row(0, second, (0, 0), "up") for second in range(-DAY, 0)))

run = survey()

assert run.listed == [
    ["0.0000", f"{street}/{block}", f"T{street // STREETS_PER_TRUCK}", "0.0", "m"]
    for street in range(TRUCKS * STREETS_PER_TRUCK) if is_skipped(street)
    for block in range(BLOCKS)
], run.stdout[-1000:]

spikes = len(range(0, DAY, SPIKE_EVERY))
assert run.counts[0] == ["T0", str(2 * DAY), str(DAY + spikes), "0"], run.stderr
assert run.counts[1:] == [[f"T{truck}", str(DAY), str(spikes), "0"] for truck in range(1, TRUCKS)], run.stderr

header = b"P6\n3000 2000\n255\n"
assert run.map.startswith(header) and len(run.map) == len(header) + 3 * 3000 * 2000

# Each truck's first pass of its fourth and fifth streets.
seconds = [second for second, (_, across, _) in zip(range(5000), route(0)) if 150 <= across <= 200]
first, last = timestamp(seconds[0]), timestamp(seconds[-1])
run = survey("--from", first, "--until", last)

# One noisy pass leaves some of a lane, so those streets may be listed too, but not with nothing cleared.
assert [lane for share, lane, *_ in run.listed if share == "0.0000"] == [
    f"{street}/{block}"
    for street in range(TRUCKS * STREETS_PER_TRUCK) if street % STREETS_PER_TRUCK not in (3, 4)
    for block in range(BLOCKS)
], run.stdout[-1000:]

spikes = sum(second % SPIKE_EVERY == 0 for second in seconds)
assert run.counts == [[f"T{truck}", str(len(seconds)), str(spikes), "0"] for truck in range(TRUCKS)], run.stderr

# No spike is at the window's edge, so cutting the files by hand gives the very same answer.
for name in ["indoors.csv", *FILES]:
    with open(name) as file:
        _, *rows = file.readlines()
    write_fixes(name, [each for each in rows if first <= each.split(",")[1] <= last])
cut = survey()
assert (cut.stdout, cut.stderr, cut.map) == (run.stdout, run.stderr, run.map), "the window isn't the same as cut files"
