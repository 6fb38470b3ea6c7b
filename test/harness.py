"""What the scripts share: placing a town on the globe, writing its files, and running $PROGRAM on them."""
import collections
import datetime
import functools
import json
import math
import os
import resource
import subprocess

DAY = 86_400


class Site:
    """Where a town is on the globe, how many meters a degree is there, and how far the town is turned."""

    def __init__(self, origin, meters_per_degree, radians, decimals):
        self.origin, self.meters_per_degree, self.decimals = origin, meters_per_degree, decimals
        self.cos, self.sin = math.cos(radians), math.sin(radians)

    def place(self, x, y):
        """Takes meters along the town's own two axes, and returns a longitude and a latitude."""
        east, north = x * self.cos - y * self.sin, x * self.sin + y * self.cos
        return [
            round(self.origin[0] + east / self.meters_per_degree[0], self.decimals),
            round(self.origin[1] + north / self.meters_per_degree[1], self.decimals),
        ]

    def write_lanes(self, lanes):
        """Takes each lane's corners, by its name."""
        write_features("lanes.geojson", [
            {"id": name, "geometry": {"type": "Polygon", "coordinates": [[self.place(*each) for each in ring]]}}
            for name, ring in lanes.items()
        ])

    def write_centerlines(self, lines):
        write_features("lines.geojson", [
            {"geometry": {"type": "LineString", "coordinates": [self.place(*each) for each in line]}}
            for line in lines
        ])

    def rows(self, truck, fixes):
        """Takes a truck's number, and the second, x, y and blade of each of its fixes."""
        return (row(truck, second, self.place(x, y), blade) for second, x, y, blade in fixes)


# It's turned, so that no lane of a grid runs due east.
CITY = Site(origin=(-73.6, 45.5), meters_per_degree=(78_200, 111_140), radians=0.3, decimals=7)


@functools.lru_cache(maxsize=None)
def timestamp(second):
    """Takes the seconds since the storm's day began, which are negative for the day before."""
    return (datetime.datetime(2027, 1, 7) + datetime.timedelta(seconds=second)).isoformat() + "Z"


def row(truck, second, place, blade):
    longitude, latitude = place
    return f"T{truck},{timestamp(second)},{latitude},{longitude},{blade}\n"


def write_fixes(name, rows):
    with open(name, "w") as file:
        file.write("truck,time,lat,lon,blade\n")
        file.writelines(rows)


def write_trucks(count, blade_width):
    with open("trucks.csv", "w") as file:
        file.write("truck,blade_width\n" + "".join(f"T{truck},{blade_width}\n" for truck in range(count)))


def write_features(name, features):
    with open(name, "w") as file:
        file.write(json.dumps({"type": "FeatureCollection", "features": features}))


# `listed` and `counts` have the words of each lane's and each truck's row. `seconds` are the processor's.
Output = collections.namedtuple("Output", "stdout stderr map listed counts seconds")


def plowmap(*arguments):
    """Runs the program on the lanes and the trucks that were written, and expects it to succeed."""
    before = resource.getrusage(resource.RUSAGE_CHILDREN).ru_utime
    run = subprocess.run(
        [os.environ["PROGRAM"], "--lanes", "lanes.geojson", "--trucks", "trucks.csv", "--out", "map.ppm", *arguments],
        capture_output=True, text=True,
    )
    assert run.returncode == 0, run.stderr
    with open("map.ppm", "rb") as file:
        return Output(
            run.stdout, run.stderr, file.read(),
            listed=[line.split() for line in run.stdout.splitlines()[1:]],
            counts=[line.split() for line in run.stderr.splitlines()[1:-1]],
            seconds=resource.getrusage(resource.RUSAGE_CHILDREN).ru_utime - before,
        )
