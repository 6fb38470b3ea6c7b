# Notes

## Open questions
- **Is a long silence plowed?** The spec doesn't say what happened between two blade-down fixes
  that are far apart in time. Calling a snowy lane clear is the worse mistake, so a silence of more
  than `--max-gap` (two minutes unless it's set) isn't swept, and is counted.
- **Which fix is the impossible one?** A speed takes two fixes. Blaming the later one would let one
  bad first fix throw away the day, so the fewest fixes are dropped that leave no jump.
- **Does a truck with its blade up count as having come near?** It does here, since the office
  will want to ask the driver who went by without plowing.

## Rules that must always hold
1. A stretch driven with the blade raised never makes a lane look more cleared.
2. A fix that implies a speed above the maximum is dropped and counted, and never bends the track.
3. A lane's share is the part of its area that a blade passed over, so it's between zero and one,
   and plowing the same strip twice doesn't raise it.
4. The list holds exactly the lanes under the threshold, worst first.
5. The truck named beside a lane is the one that came nearest to it.
6. The map has the width and height that I asked for, whatever the tracks.
