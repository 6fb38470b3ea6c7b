// The ground that a blade passes over.
import ./convex { Convex }
import ./plane { EastNorth }
import ./track { Stretch }

// The blade is centered on the track and square to it. It clears a rectangle along the stretch, and
// a wedge on the outside of the bend at its start, where it swings round from the stretch before.
pub fn swaths(stretch: Stretch, blade_width: F64) -> List<Convex> {
  claim if stretch.blade == :up { result.size == 0 }

  var swept = List<Convex>()
  if stretch.blade == :up { return swept }

  (from, to) = (stretch.path.from, stretch.path.to)
  tip = left_tip(to - from, blade_width) else return swept
  if Convex.of([from - tip, to - tip, to + tip, from + tip]) is some(strip) { swept.push(strip) }

  if stretch.came_from is some(before) and left_tip(from - before, blade_width) is some(earlier) {
    outward = if earlier.cross(tip) > 0 { -1.0 } else { 1.0 }
    if Convex.of([from, from + earlier * outward, from + tip * outward]) is some(wedge) {
      swept.push(wedge)
    }
  }

  swept
}

// Where the blade's left end is, from its middle, or none if the truck isn't heading anywhere.
fn left_tip(heading: EastNorth, blade_width: F64) -> EastNorth? {
  (try heading.direction()).turned_left() * (blade_width / 2)
}
