#!/usr/bin/env python3
"""Runs $PROGRAM on a whole day of noisy fixes, one a second, over a city whose answer is known.

Each truck drives up and down its own streets. It lifts its blade for every fifth street, so those
lanes, and no others, have to be listed. The first truck's file is given twice, and that truck spent
the day before indoors, logging 0, 0. A second run counts only two streets' worth of the day.
Set TRUCKS to try a larger city.
"""
import math
import json
import os
import random
import subprocess

TRUCKS = int(os.environ.get("TRUCKS", 8))
STREETS_PER_TRUCK, BLOCKS, BLOCK, SPEED, DAY = 10, 50, 100, 8, 86_400
SPIKE_EVERY = 997
ANGLE = 0.3  # The grid is turned, so that no lane runs due east.


def place(along, across):
    east = along * math.cos(ANGLE) - across * math.sin(ANGLE)
    north = along * math.sin(ANGLE) + across * math.cos(ANGLE)
    return [round(-73.6 + east / 78_200, 7), round(45.5 + north / 111_140, 7)]


def is_skipped(street):
    return street % 5 == 2


def write_lanes():
    features = []
    for street in range(TRUCKS * STREETS_PER_TRUCK):
        for block in range(BLOCKS):
            west, east, middle = block * BLOCK, (block + 1) * BLOCK, street * 50
            ring = [(west, middle - 1.75), (east, middle - 1.75), (east, middle + 1.75), (west, middle + 1.75)]
            features.append({
                "properties": {"name": f"{street}/{block}"},
                "geometry": {"type": "Polygon", "coordinates": [[place(*corner) for corner in ring]]},
            })
    with open("lanes.geojson", "w") as file:
        json.dump({"type": "FeatureCollection", "features": features}, file)


def route(truck):
    """Yields a position and a blade flag for each second."""
    streets = list(range(truck * STREETS_PER_TRUCK, (truck + 1) * STREETS_PER_TRUCK))
    stops = list(range(-40, BLOCKS * BLOCK + 41, SPEED))
    while True:
        for street in streets:
            for along in stops:
                yield along, street * 50, "up" if is_skipped(street) else "down"
            if street != streets[-1]:
                for across in range(0, 50, SPEED):
                    yield stops[-1], street * 50 + across * (streets[1] - streets[0]), "up"
            stops.reverse()
        streets.reverse()


def clock(second):
    return f"{second // 3600:02}:{second // 60 % 60:02}:{second % 60:02}"


def write_indoors():
    with open("indoors.csv", "w") as file:
        file.write("truck,time,lat,lon,blade\n")
        file.writelines(f"T0,2027-01-06T{clock(second)}Z,0,0,up\n" for second in range(DAY))


def write_fixes(truck):
    with open(f"T{truck}.csv", "w") as file:
        file.write("truck,time,lat,lon,blade\n")
        for second, (along, across, blade) in zip(range(DAY), route(truck)):
            if second % SPIKE_EVERY == 0:
                across += 100  # Two streets over, which may be a skipped one.
            lon, lat = place(along + random.gauss(0, 1), across + random.gauss(0, 1))
            file.write(f"T{truck},2027-01-07T{clock(second)}Z,{lat},{lon},{blade}\n")


def plowmap(*options):
    run = subprocess.run(
        [os.environ["PROGRAM"], "--lanes", "lanes.geojson", "--trucks", "trucks.csv", "--threshold", "0.95",
         "--out", "map.ppm", "--width", "3000", "--height", "2000", *options, "indoors.csv", "T0.csv"]
        + [f"T{truck}.csv" for truck in range(TRUCKS)],
        capture_output=True, text=True,
    )
    assert run.returncode == 0, run.stderr
    return run


def read_map():
    with open("map.ppm", "rb") as file:
        return file.read()


random.seed(1)
write_lanes()
with open("trucks.csv", "w") as file:
    file.write("truck,blade_width\n" + "".join(f"T{truck},3.7\n" for truck in range(TRUCKS)))
for truck in range(TRUCKS):
    write_fixes(truck)
write_indoors()

run = plowmap()

listed = [line.split() for line in run.stdout.splitlines()[1:]]
assert listed == [
    ["0.0000", f"{street}/{block}", f"T{street // STREETS_PER_TRUCK}", "0.0", "m"]
    for street in range(TRUCKS * STREETS_PER_TRUCK) if is_skipped(street)
    for block in range(BLOCKS)
], run.stdout[-1000:]

counts = [line.split() for line in run.stderr.splitlines()[1:-1]]
spikes = len(range(0, DAY, SPIKE_EVERY))
assert counts[0] == ["T0", str(2 * DAY), str(DAY + spikes), "0"], run.stderr
assert counts[1:] == [[f"T{truck}", str(DAY), str(spikes), "0"] for truck in range(1, TRUCKS)], run.stderr

header = b"P6\n3000 2000\n255\n"
picture = read_map()
assert picture.startswith(header) and len(picture) == len(header) + 3 * 3000 * 2000

# Each truck's first pass of its fourth and fifth streets.
seconds = [second for second, (_, across, _) in zip(range(5000), route(0)) if 150 <= across <= 200]
first, last = f"2027-01-07T{clock(seconds[0])}Z", f"2027-01-07T{clock(seconds[-1])}Z"
run = plowmap("--from", first, "--until", last)

# One noisy pass leaves some of a lane, so those streets may be listed too, but not with nothing cleared.
assert [row[1] for row in map(str.split, run.stdout.splitlines()[1:]) if row[0] == "0.0000"] == [
    f"{street}/{block}"
    for street in range(TRUCKS * STREETS_PER_TRUCK) if street % STREETS_PER_TRUCK not in (3, 4)
    for block in range(BLOCKS)
], run.stdout[-1000:]

counts = [line.split()[1:] for line in run.stderr.splitlines()[1:-1]]
spikes = sum(second % SPIKE_EVERY == 0 for second in seconds)
assert counts == [[str(len(seconds)), str(spikes), "0"]] * TRUCKS, run.stderr

# No spike is at the window's edge, so cutting the files by hand gives the very same answer.
windowed = (run.stdout, run.stderr, read_map())
for name in ["indoors.csv"] + [f"T{truck}.csv" for truck in range(TRUCKS)]:
    with open(name) as file:
        headings, *rows = file.readlines()
    with open(name, "w") as file:
        file.writelines([headings] + [row for row in rows if first <= row.split(",")[1] <= last])
run = plowmap()
assert (run.stdout, run.stderr, read_map()) == windowed, "the window isn't the same as cut files"
