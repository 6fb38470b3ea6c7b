# plowmap

Shows which lanes the snow plows cleared. It drops impossible jumps from each truck's GPS fixes,
smooths the track, and sweeps the blade along it wherever the blade was down. Then it saves a map
and lists the lanes under a threshold, worst first, each with the truck that came nearest.

Build it with `stet build`, and try it on the small town in example/:

    tmp/main --lanes example/lanes.geojson --trucks example/trucks.csv \
      --threshold 0.5 --out tmp/map.ppm --width 1200 --height 900 example/fixes.csv

The list goes to standard output:

    share   lane                nearest truck  distance
    0.0314  2nd Ave southbound  Plow 2            0.0 m
    0.0497  2nd Ave northbound  Plow 2            0.0 m
    0.3204  3rd Ave northbound  Plow 2            0.0 m
    0.4456  Mill St westbound   Plow 2            0.0 m

The counts go to standard error:

    truck   fixes  dropped  gaps
    Plow 1    114        2     0
    Plow 2     70        1     0
    lanes under 0.5000: 4 of 13

The map is a binary PPM with north up. Lanes run from red (nothing cleared) through yellow to blue
(all of it), and a white mark on the key shows the threshold.

## Counting only the passes between two times
A pass from before the snow stopped doesn't leave a lane clear. Give `--from`, `--until` or both, and
only the *window* between them counts, including both instants:

    tmp/main --lanes example/lanes.geojson --trucks example/trucks.csv --threshold 0.5 \
      --from 2027-01-07T04:01:30Z --until 2027-01-06T22:30:00-06:00 \
      --out tmp/map.ppm example/fixes.csv

Plow 1 did Lake St before that, so it's now listed:

    share   lane                nearest truck  distance
    0.0265  2nd Ave southbound  Plow 2            0.0 m
    0.0418  Lake St eastbound   Plow 2            0.0 m
    0.0448  2nd Ave northbound  Plow 2            0.0 m
    0.0459  Lake St westbound   Plow 2            0.0 m
    0.3200  3rd Ave northbound  Plow 2            0.0 m
    0.4456  Mill St westbound   Plow 2            0.0 m

    truck   fixes  dropped  gaps
    Plow 1     69        2     0
    Plow 2     70        1     0
    lanes under 0.5000: 6 of 13

Fixes outside the window aren't smoothed, matched or swept. A stretch with either fix outside is left
out whole, and isn't cut at the edge. The shares, the map, the nearest truck and the counts come from
what's left, so a truck with no fix in the window has a row of zeros, and is never the nearest.

All of the rows are still read. So a bad one stops the run whatever its time, and a jump at the
window's edge is dropped even if only fixes outside show it up.

## Following the centerlines
Fixes that are seconds apart and meters off cut corners, and drift into the opposite lane. Given a
line down the middle of each lane, the track follows those instead:

    tmp/main --lanes example/lanes.geojson --centerlines example/centerlines.geojson \
      --trucks example/trucks.csv --threshold 0.85 --out tmp/map.ppm example/fixes.csv

Park Crescent reads 0.8090 without them. With them it's 0.8713, about all that a 3 m blade can clear
of a 3.5 m lane, so it isn't listed. The counts gain three columns:

    share   lane                nearest truck  distance
    0.0285  2nd Ave southbound  Plow 2            0.0 m
    0.0477  2nd Ave northbound  Plow 2            0.0 m
    0.3338  3rd Ave northbound  Plow 2            0.0 m
    0.4478  Mill St westbound   Plow 2            0.0 m
    0.5708  Hill St eastbound   Plow 1            0.0 m

    truck   fixes  dropped  gaps  hops  unmatched  doubtful
    Plow 1    114        2     0    54          7         0
    Plow 2     70        1     0    32          1         0
    lanes under 0.8500: 5 of 13

Each line runs in its direction of travel. Lines join wherever they share a position, and nowhere
else, so a bridge doesn't join a road that it only crosses. A *piece* runs from one position of a
line to the next, and counts once if it's drawn twice in one direction.

Fixes are dropped as usual, and then each run of them, blade up or down, is matched by itself:
1. Its *waypoints* are its first fix, each fix at least twice `--snap` from the waypoint before, and
   its last fix. A *hop* goes from one waypoint to the next.
2. A waypoint's *spots* are the nearest point of each piece within `--snap`. It takes one, if it has
   any.
3. A hop's *way* is the shortest path forward along the lines between its spots. It has none if
   that's over three times the straight distance, or too long to drive at `--max-speed` in the time.
4. The spots are those with the least total. A hop adds its way's length, or else three times its
   straight distance, and a waypoint adds twice its distance from its spot.
5. The track follows each way. A hop with none is *unmatched*, and keeps its smoothed track. The
   step between that and a spot isn't swept.
6. A part of a way is *in doubt* if another path between the same spots avoids it, and is at most a
   fifth longer. That part is left out of the track, and the hop is *doubtful*.

## Input
| Argument | What it is |
|-|-|
| `FIXES...` | CSV files with the columns `truck`, `time` (RFC 3339), `lat`, `lon` and `blade` (`down` or `up`, `1` or `0`, `true` or `false`). Rows may be in any order, and in any of the files. |
| `--trucks` | CSV with the columns `truck` and `blade_width`, in meters. |
| `--lanes` | A GeoJSON FeatureCollection with a Polygon or a MultiPolygon for each lane, named by its `name` property or else its `id`. |
| `--centerlines` | Optional. A GeoJSON FeatureCollection of LineStrings. It's refused if it has no lines. So is another kind of geometry or a line with no length, by its feature's number. |
| `--snap` | How many meters a fix may be from its centerline, from 1 to 50, and 10 by default. It's a wrong option without `--centerlines`. |
| `--from`, `--until` | Optional. The window's first and last instants, written as in the fixes, with `Z` or any offset. They may be equal. A time that can't be read is a wrong option, and so is a `--from` that's later than `--until`. |
| `-o`, `--out` | Where to save the map. |
| `--width`, `--height` | The map's size in pixels, each up to 20,000. It's 1200 by 900 by default. |
| `--threshold` | From 0 to 1, with up to four decimals. The default, 1, lists each lane that isn't fully cleared. |
| `--max-speed` | In km/h, and 100 by default. |
| `--max-gap` | The longest silence between two fixes that's still swept, `2m` by default. Longer ones are counted as gaps. |
| `--gps-error` | How many meters off a fix usually is, 1.5 by default. More smooths harder, and 0 not at all. |

An option that's given twice is a wrong option, even with the same value, and `-o` is `--out`. Any
number of files of fixes may be given, even the same one twice.

Rows of one truck with the same instant, latitude and longitude are one fix, however they're spelled
and whichever files they're in. It's counted once, and its blade is up if any of its rows says so.

A fix whose latitude and longitude are both exactly 0 has no position, and is always dropped and
counted. As with any dropped fix, its raised blade still breaks a pass. A truck with only such fixes
has no track, and is never the nearest.

It exits with 0 whether or not lanes are listed, 1 for a mistake in a file, 2 for a wrong option or
a file that can't be read, and 3 if the map or the list couldn't be written. If the list's reader
goes away, as `head` does, it's 141. NOTES.md has the finer rules.

## Limits
- **The lanes may span at most 2 degrees of latitude,** about 220 km, since the ground is taken to
  be flat. If a file's northernmost and southernmost corners are further apart, it's refused with
  exit code 1. No list is printed, and any old map is left as it was. The message names the lanes
  with those two corners, taking the first in the file on a tie.
- **Wrong fixes win if they outnumber the good ones that they clash with,** since the fewest fixes
  are dropped. Twenty seconds of fixes that are 150 m off are kept, and plow the wrong street.
- **Wrong fixes outside the window can outnumber good ones inside it,** since jumps are looked for
  in the whole log. The good ones are then dropped. Cutting the wrong ones from the files helps.
- **When fixes are far apart in time, one that's far off may be no jump.** At 10 s apart, a fix
  that's 210 m to the side is within 100 km/h, so it's kept and bends the track.
- **Two stray quotes in a CSV file can swallow the rows between them,** even in a column that's
  ignored. They're read as one long cell, and there's no warning.
- **A truck that's parked with its blade down sweeps the patch that its fixes wander over.** An
  hour's wait can clear 6% to 14% of a 100 m lane, and up to 10% of the next.
- **A file whose times have lost their clock is accepted, but it's slow.** Nearly all of its fixes
  are dropped and counted, which takes about 40 s for one truck's 86,400 at one time, and four times
  as long for twice as many. Times that are cut to the minute aren't slow.
- **Heights are ignored, so centerlines that share a latitude and longitude join.** A bridge joins
  the road below if both have a position at the very same place, whatever their heights.
- **A centerline that's drawn twice with different positions can put its lane in doubt.** Each copy
  is another path that avoids the other, so a plowed lane can read 0.0000.
- **With centerlines, a side trip within twice `--snap` can be missed,** such as a short dead end or
  a turning circle, and the counts don't show it. A smaller `--snap` helps.
- **With fixes far apart, the shortest way may not be the one that was driven.**
- **Lanes that are side by side in one direction can be confused,** since their centerlines are
  about as close as a fix is off.
- **A truck that drives against the traffic, or where there's no line, can be credited to a line
  nearby.**

## What's proved, and what's only tested
Here a *run* is a series of one truck's fixes that are smoothed or matched together, and a *stretch*
is one straight step of its track.

These are only tested, so the proofs below all depend on them:
- Reading the files and the options, and turning latitudes and longitudes into meters. That includes
  refusing a repeated option, and that the lanes' order or a stray lane spoils no answer.
- Where the smoother puts the track, which ground a blade sweeps, and how much of a lane that is. So
  the proofs limit what can count as plowed, but don't show that all of a pass does count.
- That the program finishes, and doesn't crash.

Proved, for every input:
- **Repeated rows.** A truck's rows with the same time and place become one fix, whose blade is up
  just if one of them says so. That different spellings are read alike, and that the rows' order
  makes no difference, are only tested.
- **Fixes at 0, 0.** Those, and no others, are taken to have no position. They're always dropped,
  and are set aside before jumps are looked for. That they can't change the order of the other
  fixes is only tested.
- **A raised blade.** Each plowed stretch is made from one run. No fix has the blade up during that
  run or at either end of it, not even a dropped one. A raised stretch sweeps no ground, and nor does
  the step between two runs. If no blade was ever down, every share is 0.
- **The window.** Every stretch, plowed or not, is made from fixes in the window. Only the fixes,
  dropped fixes and gaps in the window are counted, but fixes outside it still help to decide which
  are dropped. With no window, no fix is left out for its time. That the rest of the answer is then
  unchanged is only tested.
- **Runs.** Every kept fix in the window is in one run. A silence of over `--max-gap` always ends a
  run, and is counted. Otherwise, two runs are only apart where the blade was up.
- **Jumps.** Each kept fix is within the maximum speed of the one kept before it. The rest are never
  smoothed or matched, and those in the window are counted as dropped. Over the whole log, no fix
  with a position is dropped if none is a jump. Otherwise the fewest are, unless rounding at the
  very limit of speed gets in the way. That the shortest drive wins a tie is only tested.
- **Ways.** A way is no longer than can be driven at the maximum speed in its hop's time. Between
  its first piece and its last, it takes only pieces that were drawn, in their own direction, and
  each from where the last one ended. That its two spots are on real pieces, and face the right way,
  is only tested. So are the choice of spots, and finding the shortest way.
- **Doubt.** With centerlines, no part of a way that was found to be in doubt is plowed. All that's
  plowed is the ways' other parts, and the smoothed track of unmatched hops. Finding the parts that
  are in doubt, and counting the hops, are only tested.
- **The list.** It has a row for each lane whose share is under the threshold, and for no other. The
  lowest share is first, and equal shares are in the lanes' order. Each row has that lane's own name
  and share, and the truck that was found for it. If the command succeeds, it prints that list once,
  with each truck's own counts and the number of lanes listed. That the truck is really the nearest
  is only tested, as are the headings and the layout.
- **The map.** If the command succeeds, it has made one map, which is a PPM file of the width and
  height that were asked for. Saving it, and what it shows, are only tested.

Checked each time the command is used: every share is between zero and one.

Of the jobs that are only tested, these are compared with a plain model: the shares (a count of
points), a lane's area (a count of squares), which outlines are refused (a count of turns round each
point), the limit of 2 degrees (sums in whole numbers), the fixes to drop (every possible choice),
the nearest truck with its ties (a walk along each track), the ways and what's in doubt (every
path), the spots (every possible choice), the window (a log with no jumps, cut by hand), and a stray
lane's distance (sums in whole numbers).

test/storm.py runs a whole day of noisy fixes over a city whose answer is known. With 100 trucks
(8.6 million fixes) and 50,000 lanes, the program takes 10 to 20 s and 0.9 GB on four cores.
test/grid_city.py does the same with centerlines. At that size it takes about 10 s with a fix each
second, and 7 s with one every ten. With a position every 2 m along the lines, that 7 s becomes 30 s
and 2.6 GB, or a minute with `--snap 50`.

test/turned_towns.py turns two towns several ways, and expects the same shares and distances each
time. At full size, 100 trucks that stand for eight hours among 50,000 lanes take about 2 s. So do
200 lanes of 2 km with a corner every 2 m, each plowed six times, or 5 s if they run at a slant.
