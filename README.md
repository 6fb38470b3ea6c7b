# plowmap

Shows which lanes the snow plows cleared. It drops impossible jumps from each truck's GPS fixes,
smooths the track, and sweeps the blade along it wherever the blade was down. Then it saves a map
and lists the lanes under a threshold, worst first, each with the truck that came nearest.

Build it with `stet build`, and try it on the small town in example/:

    tmp/main --lanes example/lanes.geojson --trucks example/trucks.csv \
      --threshold 0.5 --out tmp/map.ppm --width 1200 --height 900 example/fixes.csv

The list goes to standard output:

    share   lane                nearest truck  distance
    0.0314  2nd Ave southbound  Plow 2            0.0 m
    0.0497  2nd Ave northbound  Plow 2            0.0 m
    0.3204  3rd Ave northbound  Plow 2            0.0 m
    0.4456  Mill St westbound   Plow 2            0.0 m

The counts go to standard error:

    truck   fixes  dropped  gaps
    Plow 1    114        2     0
    Plow 2     70        1     0
    lanes under 0.5000: 4 of 13

The map is a binary PPM with north up. Lanes run from red (nothing cleared) through yellow to blue
(all of it), and a white mark on the key shows the threshold.

## Counting only the passes between two times
A pass from before the snow stopped doesn't leave a lane clear. Give `--from`, `--until` or both, and
only the *window* between them counts, including both instants:

    tmp/main --lanes example/lanes.geojson --trucks example/trucks.csv --threshold 0.5 \
      --from 2027-01-07T04:01:30Z --until 2027-01-06T22:30:00-06:00 \
      --out tmp/map.ppm example/fixes.csv

Plow 1 did Lake St before that, so it's now listed:

    share   lane                nearest truck  distance
    0.0265  2nd Ave southbound  Plow 2            0.0 m
    0.0418  Lake St eastbound   Plow 2            0.0 m
    0.0448  2nd Ave northbound  Plow 2            0.0 m
    0.0459  Lake St westbound   Plow 2            0.0 m
    0.3200  3rd Ave northbound  Plow 2            0.0 m
    0.4456  Mill St westbound   Plow 2            0.0 m

    truck   fixes  dropped  gaps
    Plow 1     69        2     0
    Plow 2     70        1     0
    lanes under 0.5000: 6 of 13

Fixes outside the window aren't smoothed, matched or swept. A stretch with either fix outside is left
out whole, and isn't cut at the edge. The shares, the map, the nearest truck and the counts come from
what's left, so a truck with no fix in the window has a row of zeros, and is never the nearest.

All of the rows are still read. So a bad one stops the run whatever its time, and a jump at the
window's edge is dropped even if only fixes outside show it up.

## Following the centerlines
Fixes that are seconds apart and meters off cut corners, and drift into the opposite lane. Given a
line down the middle of each lane, the track follows those instead:

    tmp/main --lanes example/lanes.geojson --centerlines example/centerlines.geojson \
      --trucks example/trucks.csv --threshold 0.85 --out tmp/map.ppm example/fixes.csv

Park Crescent reads 0.8090 without them. With them it's 0.8713, about all that a 3 m blade can clear
of a 3.5 m lane, so it isn't listed. The counts gain three columns:

    share   lane                nearest truck  distance
    0.0285  2nd Ave southbound  Plow 2            0.0 m
    0.0477  2nd Ave northbound  Plow 2            0.0 m
    0.3338  3rd Ave northbound  Plow 2            0.0 m
    0.4478  Mill St westbound   Plow 2            0.0 m
    0.5708  Hill St eastbound   Plow 1            0.0 m

    truck   fixes  dropped  gaps  hops  unmatched  doubtful
    Plow 1    114        2     0    54          7         0
    Plow 2     70        1     0    32          1         0
    lanes under 0.8500: 5 of 13

Each line runs in its direction of travel. Lines join wherever they share a position, and nowhere
else, so a bridge doesn't join a road that it only crosses. A *piece* runs from one position of a
line to the next, and counts once if it's drawn twice in one direction.

Fixes are dropped as usual, and then each run of them, blade up or down, is matched by itself:
1. Its *waypoints* are its first fix, each fix at least twice `--snap` from the waypoint before, and
   its last fix. A *hop* goes from one waypoint to the next.
2. A waypoint's *spots* are the nearest point of each piece within `--snap`. It takes one, if it has
   any.
3. A hop's *way* is the shortest path forward along the lines between its spots. It has none if
   that's over three times the straight distance, or too long to drive at `--max-speed` in the time.
4. The spots are those with the least total. A hop adds its way's length, or else three times its
   straight distance, and a waypoint adds twice its distance from its spot.
5. The track follows each way. A hop with none is *unmatched*, and keeps its smoothed track. The
   step between that and a spot isn't swept.
6. A part of a way is *in doubt* if another path between the same spots avoids it, and is at most a
   fifth longer. That part is left out of the track, and the hop is *doubtful*.

## Input
| Argument | What it is |
|-|-|
| `FIXES...` | CSV files with the columns `truck`, `time` (RFC 3339), `lat`, `lon` and `blade` (`down` or `up`, `1` or `0`, `true` or `false`). Rows may be in any order, and in any of the files. |
| `--trucks` | CSV with the columns `truck` and `blade_width`, in meters. |
| `--lanes` | A GeoJSON FeatureCollection with a Polygon or a MultiPolygon for each lane, named by its `name` property or else its `id`. |
| `--centerlines` | Optional. A GeoJSON FeatureCollection of LineStrings. It's refused if it has no lines. So is another kind of geometry or a line with no length, by its feature's number. |
| `--snap` | How many meters a fix may be from its centerline, from 1 to 50, and 10 by default. It's a wrong option without `--centerlines`. |
| `--from`, `--until` | Optional. The window's first and last instants, written as in the fixes, with `Z` or any offset. They may be equal. A time that can't be read is a wrong option, and so is a `--from` that's later than `--until`. |
| `--out` | Where to save the map. |
| `--width`, `--height` | The map's size in pixels, each up to 20,000. It's 1200 by 900 by default. |
| `--threshold` | From 0 to 1, with up to four decimals. The default, 1, lists each lane that isn't fully cleared. |
| `--max-speed` | In km/h, and 100 by default. |
| `--max-gap` | The longest silence between two fixes that's still swept, `2m` by default. Longer ones are counted as gaps. |
| `--gps-error` | How many meters off a fix usually is, 1.5 by default. More smooths harder, and 0 not at all. |

Rows of one truck with the same instant, latitude and longitude are one fix, however they're spelled
and whichever files they're in. It's counted once, and its blade is up if any of its rows says so.

A fix whose latitude and longitude are both exactly 0 has no position, and is always dropped and
counted. As with any dropped fix, its raised blade still breaks a pass. A truck with only such fixes
has no track, and is never the nearest.

It exits with 0 whether or not lanes are listed, 1 for a mistake in a file, 2 for a wrong option or
a file that can't be read, and 3 if the map or the list couldn't be written. If the list's reader
goes away, as `head` does, it's 141. NOTES.md has the finer rules.

## Limits
- **The lanes may span at most 2 degrees of latitude,** about 220 km, since the ground is taken to
  be flat. If a file's northernmost and southernmost corners are further apart, it's refused with
  exit code 1. No list is printed, and any old map is left as it was. The message names the lanes
  with those two corners, taking the first in the file on a tie.
- **Wrong fixes win if they outnumber the good ones that they clash with,** since the fewest fixes
  are dropped. Twenty seconds of fixes that are 150 m off are kept, and plow the wrong street.
- **A truck that's parked with its blade down sweeps the patch that its fixes wander over.** An
  hour's wait can clear 6% to 14% of a 100 m lane, and up to 10% of the next.
- **A file whose times have lost their clock is accepted, but it's slow.** Nearly all of its fixes
  are dropped and counted, which takes about 40 s for one truck's 86,400 at one time, and four times
  as long for twice as many. Times that are cut to the minute aren't slow.
- **Heights are ignored, so centerlines that share a latitude and longitude join.** A bridge joins
  the road below if both have a position at the very same place, whatever their heights.
- **With fixes far apart, the shortest way may not be the one that was driven.**
- **Lanes that are side by side in one direction can be confused,** since their centerlines are
  about as close as a fix is off.
- **A truck that drives against the traffic, or where there's no line, can be credited to a line
  nearby.**

## What's proved, and what's only tested
The proofs start from each truck's rows, the lanes, the centerlines and the settings. Reading those
from the files and the options, and flattening latitudes and longitudes into meters, are only
tested. The proofs cover runs that finish, so that none crashes is only tested too.

Proved, for every input:
- **Repeated rows.** A truck's rows are merged into one for each time and place among them, which is
  raised just if one of its rows is. Its track and its counts are made from those. That different
  spellings are read alike, and that the rows' order makes no difference, are only tested.
- **Fixes at 0, 0.** Those, and no others, are marked as having no position. None of them is kept,
  smoothed or matched, and once a truck's fixes are sorted, the choice among the rest is made
  without them. That they don't disturb the sorting of the rest is only tested.
- **A raised blade.** Each plowed stretch is between points that were smoothed or matched from one
  run of fixes. No raised fix, even a dropped one, is timed during that run or at either end of it.
  The stretch that joins two runs is raised. A raised stretch sweeps no ground, and if no blade was
  ever down, every share is 0. Where the smoother puts the points, and where the swept ground lies,
  are only tested.
- **The window.** No fix outside it is in a run, and only runs are smoothed or matched. So each
  stretch, plowed or not, is between points that were made from fixes in the window. A truck's counts
  of fixes, dropped fixes and gaps are of the window alone. With no window, no fix is left out for
  its time. That the rest of the answer is then unchanged is only tested.
- **Runs.** Every kept fix in the window is in one run, and no run has a silence of over `--max-gap`.
  Two runs are only apart at such a silence, which is counted, or where the blade was up.
- **Jumps.** Each fix that's kept is within the maximum speed of the one kept before it, by a
  formula that's stated apart from the code's. No other fix is smoothed or matched, and the count of
  dropped fixes is the number in the window that weren't kept. Of all its fixes that have a position,
  in the window or not, a truck keeps at least one, and keeps them all if none is a jump. No other
  choice keeps more, as long as a fix that can be reached by way of another can also be reached
  directly, which only rounding at the very limit could undo. That the shortest drive wins among
  equal choices is only tested.
- **Ways.** From one spot to the other, a way takes only pieces that were drawn, in their own
  direction, and each from where the last one ended. It's no longer than can be driven at the
  maximum speed in its hop's time. That the spots are on their pieces, which ones are taken, and
  that the shortest way is found whenever there is one, are only tested.
- **Doubt.** With centerlines, each plowed stretch is a part of a way that wasn't found to be in
  doubt, or is between smoothed points of unmatched hops in a row. Finding the parts that are in
  doubt, that all the rest are followed, and counting the hops, are only tested. Without
  centerlines, a run's stretches are just those of its smoothed track.
- **The list.** Given the lanes' shares, it has a row for each lane under the threshold and for no
  other, lowest share first, and equal shares in the lanes' order. Each row has that lane's own
  name and share, and the truck that was found for it. A run that succeeds prints that list once.
  The summary has each truck's own counts, and the number of lanes in the list. The headings,
  lining up the columns, and that the truck which was found is the nearest, are only tested.
- **The map.** A run that succeeds passes on one map to be saved, which is a PPM file of the width
  and height that were asked for. Saving it, and what it shows, are only tested.

Checked on every run: each share is between zero and one.

Of the jobs that are only tested, these are compared with a plain model: the shares (a count of
points), a lane's area (a count of squares), which outlines are refused (a count of turns round each
point), the limit of 2 degrees (sums in whole numbers), the fixes to drop (every possible choice),
the nearest truck with its ties (a walk along each track), the ways and what's in doubt (every
path), the spots (every possible choice), and the window (a log that's cut by hand).

test/storm.py runs a whole day of noisy fixes over a city whose answer is known. With 100 trucks
(8.6 million fixes) and 50,000 lanes, the program takes 10 to 20 s and 0.9 GB on four cores.
test/grid_city.py does the same with centerlines. At that size it takes about 10 s with a fix each
second, and 7 s with one every ten. With a position every 2 m along the lines, that 7 s becomes 30 s
and 2.6 GB, or a minute with `--snap 50`.
