# plowmap

Shows which lanes the snow plows cleared. It drops impossible jumps from each truck's GPS fixes,
smooths the track, and sweeps the blade along it wherever the blade was down. Then it saves a map
and lists the lanes under a threshold, worst first, each with the truck that came nearest.

Build it with `stet build`, and try it on the small town in example/:

    tmp/main --lanes example/lanes.geojson --trucks example/trucks.csv \
      --threshold 0.5 --out tmp/map.ppm --width 1200 --height 900 example/fixes.csv

The list goes to standard output:

    share   lane                nearest truck  distance
    0.0315  2nd Ave southbound  Plow 2            0.0 m
    0.0497  2nd Ave northbound  Plow 2            0.0 m
    0.3202  3rd Ave northbound  Plow 2            0.0 m
    0.4467  Mill St westbound   Plow 2            0.0 m

The counts go to standard error:

    truck   fixes  dropped  gaps
    Plow 1    114        2     0
    Plow 2     70        1     0
    lanes under 0.5000: 4 of 13

The map is a binary PPM with north up. Lanes run from red (nothing cleared) through yellow to blue
(all of it), and a white mark on the key shows the threshold.

## Input
| Argument | What it is |
|-|-|
| `FIXES...` | CSV files with the columns `truck`, `time` (RFC 3339), `lat`, `lon` and `blade` (`down` or `up`, `1` or `0`, `true` or `false`). Rows may be in any order, and in any of the files. |
| `--trucks` | CSV with the columns `truck` and `blade_width`, in meters. |
| `--lanes` | A GeoJSON FeatureCollection with a Polygon or a MultiPolygon for each lane, named by its `name` property or else its `id`. |
| `--out` | Where to save the map. |
| `--width`, `--height` | The map's size in pixels, each up to 20,000. It's 1200 by 900 by default. |
| `--threshold` | From 0 to 1, with up to four decimals. The default, 1, lists each lane that isn't fully cleared. |
| `--max-speed` | In km/h, and 100 by default. |
| `--max-gap` | The longest silence between two fixes that's still swept, `2m` by default. Longer ones are counted as gaps. |
| `--gps-error` | How many meters off a fix usually is, 1.5 by default. More smooths harder, and 0 not at all. |

It exits with 0 whether or not lanes are listed, 1 for a mistake in a file, 2 for a wrong option or
a file that can't be read, and 3 if the map or the list couldn't be written. NOTES.md has the finer
rules.

## What's proved, and what's only tested
Proved, for every input:
- Among the fixes that are smoothed together, each passes the speed test from the one before, and
  all have the same blade flag. The speed's formula, that no more fixes are dropped than need be,
  and their count are only tested.
- A run of fixes that's marked as plowed has no raised-blade fix in it, not even a dropped one, and
  a stretch that's marked as raised sweeps no ground. That the stretch between two runs is marked as
  raised, and where the swept ground lies, are only tested.
- Given the lanes' shares, the list has each lane under the threshold once, no other lane, and the
  lowest share first. Printing it is only tested.
- The map that's passed on to be saved is a PPM file of the width and height that were asked for.

Checked on every run: each share is between zero and one.

Only tested: reading the files, flattening latitudes and longitudes, smoothing, the shares
(against a count of points), the nearest truck (against points along each track), and the map's
colors. test/storm.py runs a whole day of noisy fixes over a city whose answer is known. With 100
trucks (8.6 million fixes) and 50,000 lanes, the program takes about 10 s and 0.9 GB on four cores.
