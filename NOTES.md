# Notes

## Open questions
None.

## Rules that must always hold
1. A stretch driven with the blade raised never makes a lane look more cleared.
2. A fix that implies a speed above the maximum is dropped and counted, and never bends the track.
3. A lane's share is the part of its area that a blade passed over, so it's between zero and one,
   and plowing the same strip twice doesn't raise it.
4. The list holds exactly the lanes under the threshold, worst first.
5. The truck named beside a lane is the one that came nearest to it.
6. The map has the width and height that I asked for, whatever the tracks.
7. Repeating rows never changes the list, the counts or the map.
8. A fix at 0, 0 is never part of a track, and never causes another fix to be dropped.
9. A way never runs against a line, jumps between lines that don't join, or needs more than the
   maximum speed. No part of it that's in doubt is ever swept.
10. Without `--centerlines`, nothing is matched, and the counts have no columns for it.
11. No stretch that begins or ends outside the window is ever swept.
12. Without `--from` and `--until`, no fix is left out for its time.
13. No option that I give is silently replaced by another.
14. The lanes' order never changes a share, a nearest truck, a distance or a count.

## Other rules
- Times are read to the microsecond, those of `--from` and `--until` too. In a fix, -0 is a spelling
  of 0, and longitude -180 of 180.
- A stretch is plowed only if the blade is down at both of its fixes, and at any dropped between them.
- Fixes of one truck at one time that disagree about the blade count as raised, so the stretch on
  each side isn't plowed.
- A silence longer than `--max-gap` isn't swept, and is counted as a gap. Dropped fixes, those at
  0, 0 among them, don't shorten it.
- A truck that's parked with its blade down sweeps the patch that its fixes wander over.
- Each run with the blade down is smoothed by itself, and isn't carried on past its first or last fix.
  A smoothed point stays on the ground that's surrounded by its own fix and three on each side.
- The fewest fixes are dropped that leave no jump, so a run of wrong fixes wins if it outnumbers the
  good ones that it clashes with.
- Among equally few fixes to drop, the choice that leaves the shortest drive wins. The rows' order
  never settles a tie.
- Two fixes of one truck at the same time are a jump, unless they're at the same place. A file
  whose times have lost their clock is accepted, though it's slow.
- The blade is centered on the track and square to it. A smoothed move of under half a meter is
  merged into the next. A way keeps its line's bends, however close together they are.
- A share is rounded down to four decimals, and that's the number compared with the threshold. It
  doesn't depend on the map's size. Where lanes overlap, the ground counts for each. Where the
  parts of one lane overlap, it counts once.
- The lanes' order settles only the order of equal shares, in the list and in painting the map, the
  numbers that are added to names, and which lane a message names.
- A truck with its blade up can be the nearest.
- Distance is from the lane's edge to the middle of the track, and a gap isn't part of the track. Of
  trucks that entered the lane, the one that drove farthest in it is named, and any other tie goes
  to the first name. If no truck has a track, the list shows `-`.
- If no lane is under the threshold, nothing goes to standard output, not even the headings.
- A lane with no name, or the same one as another, gets its position in the file, as in `Oak St #6`.
  So does one whose own name is then taken. Names are the same if they differ only in case, in
  spaces at either end, or in how an accent is encoded.
- A polygon's ring that's wholly outside its first ring is more of the lane, and not a hole.
- One bad row or lane stops the run before anything is written. That includes a truck with no blade
  width or with two, a width over 100 m, an outline whose edges cross or that has no area, and a
  file with no lanes. Edges that cross by very little are taken to touch. How little depends on which
  way the lane runs.
- The corners of every ring count toward the lanes' 2 degrees, holes too. A span that's over by less
  than 2e-14 of a degree is taken for rounding, and accepted.
- A stray lane that's only far to the east or west is accepted, wherever it is in the file, as is one
  at 0, 0 beside a city within 2 degrees of the equator. The shares and the counts are still right,
  but the map shrinks to two dots. A centerline that strays as far matches no fix in the town.
- A lane's distance is the shorter way round the world, on the flat ground.
- The flat ground is cut open in the widest gap between the longitudes of the lanes' corners, away
  from the centerlines and the truck's own fixes. An edge or a step that spans the cut goes the other
  way round.
- A CSV file needs its headings even if it has no rows, so an empty file stops the run too.
- The map is framed by the lanes alone. A lane is always about a pixel wide or more, and where two
  share a pixel the worse is on top. A map under 240 by 200 has no key.
- The map never replaces one of the inputs, and a failed save leaves the old map whole.
- The ground is taken to be flat, at the scale of the lanes' middle latitude. That suits a city: 20 km
  north or south of the middle at 45°, lengths from east to west are 0.3% off.
- In the centerlines, -0 and longitude -180 are spellings too, and a position that's given twice in
  a row counts once. Features are numbered from 1, and their order never settles a tie.
- If two choices of spots have the same total, either may be taken.
- A spot at the end of a piece is on every line that shares that position. A way may turn from any
  line onto any other where they join, even straight back.
- The other path that puts a part in doubt needn't be a way, so it counts even if it's too long to
  drive in the time. It avoids a piece by taking other pieces, even ones that lie on top of it.
- A way's two spots are never in doubt, so they stay in the track.
- The step between a way and an unmatched hop counts for the nearest truck, as a raised stretch
  does. A spot between two unmatched hops isn't part of the track.
- A run of one fix has no hops. Its track is its nearest spot, or the fix if it has none.
- Fixes outside the window help to decide which are jumps. Jumps are looked for among all of a truck's
  fixes, and the window is applied to those that are kept. So a window drops just the fixes that the
  whole day drops, which can differ from cutting the files by hand.
- A run that the window cuts is smoothed and matched as if it began and ended with its fixes inside,
  so its waypoints, and its track near the edge, can differ from the whole day's.
- A gap is counted only if the kept fixes on both sides of it are in the window.
- A lone fix in the window sweeps nothing, but it's a track, so its truck can be the nearest.
