# plowmap

Shows which lanes the snow plows cleared. It drops impossible jumps from each truck's GPS fixes,
smooths the track, and sweeps the blade along it wherever the blade was down. Then it saves a map
and lists the lanes under a threshold, worst first, each with the truck that came nearest.

Build it with `stet build`, and try it on the small town in example/:

    tmp/main --lanes example/lanes.geojson --trucks example/trucks.csv \
      --threshold 0.5 --out tmp/map.ppm --width 1200 --height 900 example/fixes.csv

The list goes to standard output:

    share   lane                nearest truck  distance
    0.0314  2nd Ave southbound  Plow 2            0.0 m
    0.0497  2nd Ave northbound  Plow 2            0.0 m
    0.3204  3rd Ave northbound  Plow 2            0.0 m
    0.4456  Mill St westbound   Plow 2            0.0 m

The counts go to standard error:

    truck   fixes  dropped  gaps
    Plow 1    114        2     0
    Plow 2     70        1     0
    lanes under 0.5000: 4 of 13

The map is a binary PPM with north up. Lanes run from red (nothing cleared) through yellow to blue
(all of it), and a white mark on the key shows the threshold.

## Input
| Argument | What it is |
|-|-|
| `FIXES...` | CSV files with the columns `truck`, `time` (RFC 3339), `lat`, `lon` and `blade` (`down` or `up`, `1` or `0`, `true` or `false`). Rows may be in any order, and in any of the files. |
| `--trucks` | CSV with the columns `truck` and `blade_width`, in meters. |
| `--lanes` | A GeoJSON FeatureCollection with a Polygon or a MultiPolygon for each lane, named by its `name` property or else its `id`. |
| `--out` | Where to save the map. |
| `--width`, `--height` | The map's size in pixels, each up to 20,000. It's 1200 by 900 by default. |
| `--threshold` | From 0 to 1, with up to four decimals. The default, 1, lists each lane that isn't fully cleared. |
| `--max-speed` | In km/h, and 100 by default. |
| `--max-gap` | The longest silence between two fixes that's still swept, `2m` by default. Longer ones are counted as gaps. |
| `--gps-error` | How many meters off a fix usually is, 1.5 by default. More smooths harder, and 0 not at all. |

Rows of one truck with the same instant, latitude and longitude are one fix, however they're spelled
and whichever files they're in. It's counted once, and its blade is up if any of its rows says so.

A fix whose latitude and longitude are both exactly 0 has no position, and is always dropped and
counted. As with any dropped fix, its raised blade still breaks a pass. A truck with only such fixes
has no track, and is never the nearest.

It exits with 0 whether or not lanes are listed, 1 for a mistake in a file, 2 for a wrong option or
a file that can't be read, and 3 if the map or the list couldn't be written. If the list's reader
goes away, as `head` does, it's 141. NOTES.md has the finer rules.

## Limits
- **The lanes may span at most 2 degrees of latitude,** about 220 km, since the ground is taken to
  be flat. If a file's northernmost and southernmost corners are further apart, it's refused with
  exit code 1. No list is printed, and any old map is left as it was. The message names the lanes
  with those two corners, taking the first in the file on a tie.
- **Wrong fixes win if they outnumber the good ones that they clash with,** since the fewest fixes
  are dropped. Twenty seconds of fixes that are 150 m off are kept, and plow the wrong street.
- **A truck that's parked with its blade down sweeps the patch that its fixes wander over.** An
  hour's wait can clear 6% to 14% of a 100 m lane, and up to 10% of the next.
- **A file whose times have lost their clock is accepted, but it's slow.** Nearly all of its fixes
  are dropped and counted, which takes about 40 s for one truck's 86,400 at one time, and four times
  as long for twice as many. Times that are cut to the minute aren't slow.

## What's proved, and what's only tested
The proofs start from each truck's rows, the lanes and the settings. Reading those from the files
and the options, and flattening latitudes and longitudes into meters, are only tested. The proofs
cover runs that finish, so that none crashes is only tested too.

Proved, for every input:
- **Repeated rows.** A truck's rows are merged into one for each time and place among them, which is
  raised just if one of its rows is. Its track and its counts are made from those. That different
  spellings are read alike, and that the rows' order makes no difference, are only tested.
- **Fixes at 0, 0.** Those, and no others, are marked as having no position. None of them is kept or
  smoothed, and once a truck's fixes are sorted, the choice among the rest is made without them.
  That they don't disturb the sorting of the rest is only tested.
- **A raised blade.** Each plowed stretch is between points that were smoothed from one run of
  fixes. No raised fix, even a dropped one, is timed during that run or at either end of it. The
  stretch that joins two runs is raised. A raised stretch sweeps no ground, and if no blade was ever
  down, every share is 0. Where the smoother puts the points, and where the swept ground lies, are
  only tested.
- **Runs.** Every kept fix is in one run, and no run has a silence of over `--max-gap`. A run only
  ends at such a silence, which is counted, or where the blade was up.
- **Jumps.** Each fix that's kept is within the maximum speed of the one kept before it, by a
  formula that's stated apart from the code's. No other fix is smoothed, and the count of dropped
  fixes is the number left out. Of its fixes that have a position, a truck keeps at least one, and
  keeps them all if none is a jump. No other choice keeps more, as long as a fix that can be reached
  by way of another can also be reached directly, which only rounding at the very limit could undo.
  That the shortest drive wins among equal choices is only tested.
- **The list.** Given the lanes' shares, it has a row for each lane under the threshold and for no
  other, lowest share first, and equal shares in the lanes' order. Each row has that lane's own
  name and share, and the truck that was found for it. A run that succeeds prints that list once.
  The summary has each truck's own counts, and the number of lanes in the list. The headings,
  lining up the columns, and that the truck which was found is the nearest, are only tested.
- **The map.** A run that succeeds passes on one map to be saved, which is a PPM file of the width
  and height that were asked for. Saving it, and what it shows, are only tested.

Checked on every run: each share is between zero and one.

Of the jobs that are only tested, these are compared with a plain model: the shares (a count of
points), a lane's area (a count of squares), which outlines are refused (a count of turns round each
point), the limit of 2 degrees (sums in whole numbers), the fixes to drop (every possible choice)
and the nearest truck with its ties (a walk along each track). test/storm.py runs a whole day of
noisy fixes over a city whose answer is known. With 100 trucks (8.6 million fixes) and 50,000 lanes,
the program takes 10 to 20 s and 0.9 GB on four cores.
