# Notes

## Open questions
None.

## Rules that must always hold
1. A stretch driven with the blade raised never makes a lane look more cleared.
2. A fix that implies a speed above the maximum is dropped and counted, and never bends the track.
3. A lane's share is the part of its area that a blade passed over, so it's between zero and one,
   and plowing the same strip twice doesn't raise it.
4. The list holds exactly the lanes under the threshold, worst first.
5. The truck named beside a lane is the one that came nearest to it.
6. The map has the width and height that I asked for, whatever the tracks.
7. Repeating rows never changes the list, the counts or the map.
8. A fix at 0, 0 is never part of a track, and never causes another fix to be dropped.
9. A way never runs against a line, jumps between lines that don't join, or needs more than the
   maximum speed. No part of it that's in doubt is ever swept.
10. No stretch that begins or ends outside the window is ever swept.
11. No option that I give is silently replaced by another.
12. The lanes' order never changes a share, a nearest truck, a distance or a count.

## Other rules
These are the ones that neither SPEC.md nor README.md gives.

### Reading the files
- One bad row or lane stops the run before anything is written. That includes a truck with no blade
  width or with two, a width over 100 m, an outline whose edges cross or that has no area, a file
  with no lanes, and a CSV file without its headings, even an empty one.
- Edges that cross by very little are taken to touch. How little depends on which way the lane runs.
- In a fix or a centerline, -0 is a spelling of 0, and longitude -180 of 180. Every time is read to
  the microsecond, in an option too.
- A lane with no name, or the same one as another, gets its position in the file, as in `Oak St #6`.
  So does one whose own name is then taken. Names are the same if they differ only in case, in
  spaces at either end, or in how an accent is encoded.
- A polygon's ring that's wholly outside its first ring is more of the lane, and not a hole.
- The corners of every ring count toward the lanes' 2 degrees, holes too. A span that's over by less
  than 2e-14 of a degree is taken for rounding, and accepted.

### The flat ground
- The ground has the scale of the lanes' middle latitude. That suits a city: 20 km north or south of
  the middle at 45°, lengths from east to west are 0.3% off.
- It's cut open in the widest gap between the longitudes of the lanes' corners, away from the
  centerlines and the truck's own fixes. An edge or a step that spans the cut goes the other way
  round, but a lane's distance is always the shorter way round the world.
- A stray lane that's only far to the east or west is accepted, wherever it is in the file, as is
  one at 0, 0 beside a city within 2 degrees of the equator. The shares and the counts are still
  right, but the map shrinks to two dots. A centerline that strays as far matches no fix in the
  town.

### Tracks
- Two fixes of one truck at the same time are a jump, unless they're at the same place. The rows'
  order never settles a tie over which fixes to drop.
- A stretch is plowed only if the blade is down in every fix from the time of its start to the time
  of its end, dropped or not. So if two fixes at one time disagree, neither side of them is plowed.
- A gap isn't part of the track. Dropped fixes, those at 0, 0 among them, don't shorten one.
- Each run with the blade down is smoothed by itself, and isn't carried on past its first or last
  fix. A smoothed point stays on the ground that's surrounded by its own fix and three on each side.
- The blade is centered on the track and square to it. A smoothed move of under half a meter is
  merged into the next. A way keeps its line's bends, however close together they are.
- A run that the window cuts is smoothed and matched as if it began and ended with its fixes inside,
  so its waypoints, and its track near the edge, can differ from the whole day's. A lone fix there
  sweeps nothing, but its truck can be the nearest. A gap is counted only if the kept fixes on both
  sides of it are in the window.

### Centerlines
- A position that's given twice in a row counts once. Features are numbered from 1, and their order
  never settles a tie.
- If two choices of spots have the same total, either may be taken.
- A spot at the end of a piece is on every line that shares that position. A way may turn from any
  line onto any other where they join, even straight back.
- The other path that puts a part in doubt needn't be a way, so it counts even if it's too long to
  drive in the time. It avoids a piece by taking other pieces, even ones that lie on top of it.
- A way's two spots are never in doubt, so they stay in the track. The step between a way and an
  unmatched hop is in the track as a raised stretch. A spot between two unmatched hops isn't in it.
- A run of one fix has no hops. Its track is its nearest spot, or the fix if it has none.

### The list and the map
- A share is rounded down to four decimals, and that's the number compared with the threshold. It
  doesn't depend on the map's size. Where lanes overlap, the ground counts for each. Where the
  parts of one lane overlap, it counts once.
- Distance is from the lane's edge to the middle of the track, with the blade up or down. Of trucks
  that entered the lane, the one that drove farthest in it is named, and any other tie goes to the
  first name. If no truck has a track, the list shows `-`.
- If no lane is under the threshold, nothing goes to standard output, not even the headings.
- The lanes' order settles only the order of equal shares, in the list and in painting the map, the
  numbers that are added to names, and which lane a message names.
- The map is framed by the lanes alone. A lane is always about a pixel wide or more, and where two
  share a pixel the worse is on top. A map under 240 by 200 has no key.
- The map never replaces one of the inputs, and a failed save leaves the old map whole.
