# plowmap

plowmap tells a city's public works office, the morning after a storm, which lanes the snow plows
cleared. You give it the trucks' GPS fixes, the widths of their blades and the lanes' outlines. It
saves a map, and lists the lanes that need another pass, worst first.

## Try it
Build the program, and run it on the small town in example/:

    stet build
    tmp/main --lanes example/lanes.geojson --trucks example/trucks.csv \
      --threshold 0.5 --out tmp/map.ppm --width 1200 --height 900 example/fixes.csv

A lane's *share* is the part of its area that a blade passed over, from 0 to 1. The lanes whose
share is under the threshold are listed on standard output, each with the truck that came nearest to
it:

    share   lane                nearest truck  distance
    0.0314  2nd Ave southbound  Plow 2            0.0 m
    0.0497  2nd Ave northbound  Plow 2            0.0 m
    0.3204  3rd Ave northbound  Plow 2            0.0 m
    0.4456  Mill St westbound   Plow 2            0.0 m

Standard error has the counts. They say how many fixes each truck had, how many of those were
dropped, and how many gaps there were, in which the truck was silent for too long:

    truck   fixes  dropped  gaps
    Plow 1    114        2     0
    Plow 2     70        1     0
    lanes under 0.5000: 4 of 13

The map, tmp/map.ppm, is a binary PPM picture with north up. Lanes run from red (nothing cleared)
through yellow to blue (all of it), and a white mark on the key shows the threshold.

## The three input files
**The fixes** are in one or more CSV files, which you name after the options. A *fix* is one report
from a truck's GPS receiver:

    truck,time,lat,lon,blade
    Plow 1,2027-01-07T04:00:00Z,46.789986,-92.100262,down
    Plow 1,2027-01-07T04:00:02Z,46.789985,-92.100107,down

The time is in RFC 3339 form, with `Z` or any offset. The blade is `down` or `up`, `1` or `0`, or
`true` or `false`. Rows may be in any order, and in any of the files.

**The trucks** (`--trucks`) are in a CSV file that gives the width of each one's blade, in meters:

    truck,blade_width
    Plow 1,4.3
    Plow 2,3.0

**The lanes** (`--lanes`) are in a GeoJSON FeatureCollection, with a Polygon or a MultiPolygon for
each. A lane is named by its `name` property, or else by its `id`.

## How a share is worked out
1. Rows of one truck with the same instant, latitude and longitude become one fix, however they're
   spelled and whichever files they're in. It's counted once, and its blade is up if any of its rows
   says so.
2. A fix whose latitude and longitude are both exactly 0 has no position, so it's dropped and
   counted. A truck with only such fixes has no track, and is never the nearest.
3. A *jump* is a move between two fixes that's faster than `--max-speed`. The fewest fixes are
   dropped that leave no jump, and they're counted too. If there's a choice, the shortest drive
   wins.
4. The rest are divided into *runs*. A run ends where the blade goes up or down, even in a fix that
   was dropped, and at a *gap*, which is a silence of over `--max-gap`.
5. Each run is smoothed into a track of straight *stretches*. If its blade was down, the blade's
   width is swept along them, and the ground under it is cleared.

## Options
| Option | What it does |
|-|-|
| `-o`, `--out` | This says where to save the map. It's required, as are `--lanes` and `--trucks`. |
| `--width`, `--height` | These set the map's size in pixels, each up to 20,000. It's 1200 by 900 by default. |
| `--threshold` | Lanes under this share are listed. It's from 0 to 1, with up to four decimals. The default, 1, lists each lane that isn't fully cleared. |
| `--max-speed` | A faster move than this is a jump. It's in km/h, and is 100 by default. |
| `--max-gap` | This is the longest silence between two fixes that's still swept, and is `2m` by default. |
| `--gps-error` | This is how many meters off a fix usually is, and is 1.5 by default. More smooths harder, and 0 doesn't smooth at all. |
| `--from`, `--until` | Only the passes between these times count (see below). They're written as in the fixes. They may be equal, but `--from` can't be the later. |
| `--centerlines` | The tracks follow the lines in this file (see below). |
| `--snap` | This is how many meters a fix may be from its centerline. It's from 1 to 50, and is 10 by default. It needs `--centerlines`. |

No option may be given twice, even with the same value, and `-o` counts as `--out`. Any number of
files of fixes may be given, even the same one twice.

| Exit code | What it means |
|-|-|
| 0 | The command succeeded, whether or not it listed any lanes. |
| 1 | A file has a mistake in it. |
| 2 | An option is wrong, or a file can't be read. |
| 3 | The map or the list couldn't be written. |
| 141 | The list's reader went away, as `head` does. |

NOTES.md has the finer rules.

## Counting only the passes between two times
A pass from before the snow stopped doesn't leave a lane clear. Give `--from`, `--until` or both,
and only the *window* between them counts, including both instants:

    tmp/main --lanes example/lanes.geojson --trucks example/trucks.csv --threshold 0.5 \
      --from 2027-01-07T04:01:30Z --until 2027-01-06T22:30:00-06:00 \
      --out tmp/map.ppm example/fixes.csv

Plow 1 did Lake St before that, so it's now listed:

    share   lane                nearest truck  distance
    0.0265  2nd Ave southbound  Plow 2            0.0 m
    0.0418  Lake St eastbound   Plow 2            0.0 m
    0.0448  2nd Ave northbound  Plow 2            0.0 m
    0.0459  Lake St westbound   Plow 2            0.0 m
    0.3200  3rd Ave northbound  Plow 2            0.0 m
    0.4456  Mill St westbound   Plow 2            0.0 m

The counts show that Plow 1's earlier fixes were left out:

    truck   fixes  dropped  gaps
    Plow 1     69        2     0
    Plow 2     70        1     0
    lanes under 0.5000: 6 of 13

Fixes outside the window aren't smoothed, matched or swept. A stretch with either fix outside is
left out whole, and isn't cut at the edge. The shares, the map, the nearest truck and the counts
come from what's left, so a truck with no fix in the window has a row of zeros, and is never the
nearest.

All of the rows are still read. So a bad one stops the run whatever its time, and a jump at the
window's edge is dropped even if only fixes outside show it up.

## Following the centerlines
Fixes that are seconds apart and meters off cut corners, and drift into the opposite lane. If you
have a line down the middle of each lane, give them as `--centerlines`, and the track follows those:

    tmp/main --lanes example/lanes.geojson --centerlines example/centerlines.geojson \
      --trucks example/trucks.csv --threshold 0.85 --out tmp/map.ppm example/fixes.csv

Park Crescent reads 0.8090 without them. With them it's 0.8713, about all that a 3 m blade can clear
of a 3.5 m lane, so it isn't listed. The counts gain three columns:

    share   lane                nearest truck  distance
    0.0285  2nd Ave southbound  Plow 2            0.0 m
    0.0477  2nd Ave northbound  Plow 2            0.0 m
    0.3338  3rd Ave northbound  Plow 2            0.0 m
    0.4478  Mill St westbound   Plow 2            0.0 m
    0.5708  Hill St eastbound   Plow 1            0.0 m

    truck   fixes  dropped  gaps  hops  unmatched  doubtful
    Plow 1    114        2     0    54          7         0
    Plow 2     70        1     0    32          1         0
    lanes under 0.8500: 5 of 13

The file is a GeoJSON FeatureCollection of LineStrings. It's refused if it has no lines. So is
another kind of geometry, or a line with no length, and the message gives that feature's number.

Each line runs in its direction of travel. Lines join wherever they share a position, and nowhere
else, so a bridge doesn't join a road that it only crosses. A *piece* runs from one position of a
line to the next, and counts once if it's drawn twice in one direction.

### How a track is matched to the lines
Fixes are dropped as usual, and then each run, with the blade up or down, is matched by itself:
1. Its *waypoints* are its first fix, each fix at least twice `--snap` from the waypoint before, and
   its last fix. A *hop* goes from one waypoint to the next.
2. A waypoint's *spots* are the nearest point of each piece within `--snap`. It takes one, if it has
   any.
3. A hop's *way* is the shortest path forward along the lines between its spots. It has none if
   that's over three times the straight distance, or too long to drive at `--max-speed` in the time.
4. The spots are those with the least total. A hop adds its way's length, or else three times its
   straight distance, and a waypoint adds twice its distance from its spot.
5. The track follows each way. A hop with none is *unmatched*, and keeps its smoothed track. The
   step between that and a spot isn't swept.
6. A part of a way is *in doubt* if another path between the same spots avoids it, and is at most a
   fifth longer. That part is left out of the track, and the hop is *doubtful*.

## Limits
- **The lanes may span at most 2 degrees of latitude,** about 220 km, since the ground is taken to
  be flat. If a file's northernmost and southernmost corners are further apart, it's refused with
  exit code 1. No list is printed, and any old map is left as it was. The message names the lanes
  with those two corners, taking the first in the file on a tie.
- **Wrong fixes win if they outnumber the good ones that they clash with,** since the fewest fixes
  are dropped. Twenty seconds of fixes that are 150 m off are kept, and plow the wrong street.
- **Wrong fixes outside the window can outnumber good ones inside it,** since jumps are looked for
  in the whole log. The good ones are then dropped. Cutting the wrong ones from the files helps.
- **When fixes are far apart in time, one that's far off may be no jump.** At 10 s apart, a fix
  that's 210 m to the side is within 100 km/h, so it's kept and bends the track.
- **Two stray quotes in a CSV file can swallow the rows between them,** even in a column that's
  ignored. They're read as one long cell, and there's no warning.
- **A truck that's parked with its blade down sweeps the patch that its fixes wander over.** An
  hour's wait can clear 6% to 14% of a 100 m lane, and up to 10% of the next.
- **A file whose times have lost their clock is accepted, but it's slow.** Nearly all of its fixes
  are dropped and counted, which takes about 40 s for one truck's 86,400 at one time, and four times
  as long for twice as many. Times that are cut to the minute aren't slow.
- **Heights are ignored, so centerlines that share a latitude and longitude join.** A bridge joins
  the road below if both have a position at the very same place, whatever their heights.
- **A centerline that's drawn twice with different positions can put its lane in doubt.** Each copy
  is another path that avoids the other, so a plowed lane can read 0.0000.
- **With centerlines, a side trip within twice `--snap` can be missed,** such as a short dead end or
  a turning circle, and the counts don't show it. A smaller `--snap` helps.
- **With fixes far apart, the shortest way may not be the one that was driven.**
- **Lanes that are side by side in one direction can be confused,** since their centerlines are
  about as close as a fix is off.
- **A truck that drives against the traffic, or where there's no line, can be credited to a line
  nearby.**

## What's proved, and what's only tested
What's proved holds for every input. What's only tested held for the inputs that were tried.

The proofs limit what can count as plowed, but they don't show that all of a pass does count. They
also all depend on these jobs, which are only tested:
- The files and the options are read rightly, and a repeated option is refused.
- Latitudes and longitudes become the right meters, whatever the lanes' order, and even if one
  strays.
- The smoother puts the track in the right place, a blade sweeps the right ground, and that ground
  is measured rightly.
- The program finishes, and doesn't crash.

That every share is between zero and one is checked each time the command is used.

### A raised blade clears nothing
It's proved that:
- Each plowed stretch comes from one run. No fix has the blade up during that run or at either end
  of it, not even a dropped one.
- A raised stretch sweeps no ground, and nor does the step between two runs.
- If no blade was ever down, every share is 0.

### Bad fixes don't shape the track
It's proved that:
- Each kept fix is within the maximum speed of the one kept before it.
- The other fixes are never smoothed or matched, and those in the window are counted as dropped.
- If the whole log has no jump, no fix with a position is dropped. Otherwise the fewest are, unless
  rounding at the very limit of speed gets in the way.
- Fixes at 0, 0, and no others, are taken to have no position. They're always dropped, and are set
  aside before jumps are looked for.
- A truck's rows with the same time and place become one fix. Its blade is up just if a row says so.

It's only tested that the shortest drive wins a tie, that different spellings are read alike, that
the rows' order makes no difference, and that a fix at 0, 0 can't change the order of the others.

### Only the window counts, and a gap isn't swept
It's proved that:
- Every stretch, plowed or not, is made from fixes in the window.
- Only the fixes, dropped fixes and gaps in the window are counted. Fixes outside it still help to
  decide which are dropped.
- With no window, no fix is left out for its time.
- Every kept fix in the window is in one run.
- A gap always ends a run, and is counted. Otherwise, two runs are only apart where the blade was
  up.

It's only tested that the rest of the answer is unchanged when there's no window.

### A way keeps to the centerlines
It's proved that:
- A way is no longer than can be driven at the maximum speed in its hop's time.
- Between its first piece and its last, a way takes only pieces that were drawn. It takes each in
  its own direction, and from where the last one ended.
- No part of a way that was found to be in doubt is plowed. All that's plowed is the ways' other
  parts, and the smoothed track of unmatched hops.

It's only tested that a way's two spots are on real pieces and face the right way. So are choosing
the spots, finding the shortest way, finding the parts that are in doubt, and counting the hops.

### The list and the map are what was asked for
It's proved that:
- The list has a row for each lane whose share is under the threshold, and for no other.
- The lowest share is first, and equal shares are in the lanes' order.
- Each row has that lane's own name and share, and the truck that was found for it.
- If the command succeeds, it prints that list once, with each truck's own counts and the number of
  lanes listed.
- If the command succeeds, it has made one map, which is a PPM file of the width and height that
  were asked for.

It's only tested that the truck is really the nearest. So are the list's headings and layout, what
the map shows, and saving it.

### How the rest is tested
To check all of this, run `stet prove --thorough`, and then `stet test --thorough --scripts`. Each
module's tests are beside it in src/. Those of the whole command are in src/command/, with a file
for each rule. These jobs are compared with a slow, plain model:

| The job | What the model does |
|-|-|
| A lane's share | It counts points. |
| A lane's area | It counts squares. |
| Refusing an outline | It counts the turns round each point. |
| The limit of 2 degrees, and a stray lane's distance | It does the sums in whole numbers. |
| The fixes to drop, and the spots to take | It tries every possible choice. |
| The nearest truck, with its ties | It walks along each track. |
| The ways, and what's in doubt | It tries every path. |
| The window | It cuts a log with no jumps by hand. |

## Speed
The scripts in test/ run the built program on large towns. Each says how to run it at full size,
which is where these times come from, on four cores.

- test/storm.py has a whole day of noisy fixes over a city whose answer is known. With 100 trucks
  (8.6 million fixes) and 50,000 lanes, the program takes 10 to 20 s and 0.9 GB.
- test/grid_city.py does the same with centerlines. At that size it takes about 10 s with a fix each
  second, and 7 s with one every ten. With a position every 2 m along the lines, that 7 s becomes
  30 s and 2.6 GB, or a minute with `--snap 50`.
- test/turned_towns.py turns two towns several ways, and expects the same shares and distances each
  time. In one, 100 trucks stand for eight hours among 50,000 lanes, which takes about 2 s. In the
  other, 200 lanes of 2 km have a corner every 2 m, and each is plowed six times. That takes about
  2 s too, or 5 s if they run at a slant.
