// Convex polygons. Lanes and the ground that a blade sweeps are both made of them, so that the area
// they share can be found exactly, by cutting one along the edges of the other.
import ./plane { Bounds, EastNorth, Segment }

// Rounding leaves slivers along shared edges. One with fewer square meters than this is discarded.
const sliver_area = 1e-9

// Corners closer than this are one corner, since an edge between them could point any way at all.
const shortest_edge = 1e-7

// A polygon whose sides are within about this many meters of its bounds is as good as its bounds.
const upright_within = 0.01

// The corners run counterclockwise.
pub type Convex {
  pub readonly corners: List<EastNorth>,
  pub readonly bounds: Bounds,
  pub readonly area: F64,
}

// Takes the corners of a convex shape, in either direction. Returns none if it has no area.
pub fn Convex.of(points: [EastNorth]) -> Convex? {
  var corners = List<EastNorth>()
  corners.reserve(points.size)
  for each in points {
    if corners.last() is some(last) and (is_same(each, last) or is_same(each, corners[0])) {
      continue
    }

    corners.push(each)
  }

  signed_area = plane.signed_area(corners)
  area = signed_area.abs()
  if area < sliver_area { return none }
  if signed_area < 0 { corners.reverse() }
  bounds = Bounds.around(corners)
  Convex { corners, bounds, area }
}

fn is_same(a: EastNorth, b: EastNorth) -> Bool {
  (a - b).dot(a - b) < shortest_edge * shortest_edge
}

pub fn Convex.moved(self, offset: EastNorth) -> Convex {
  corners = @corners.map(corner => corner + offset)
  Convex { corners, bounds: @bounds.moved(offset), area: @area }
}

pub fn Convex.edge(self, index: Int) -> Segment {
  next = if index + 1 == @corners.size { 0 } else { index + 1 }
  Segment { from: @corners[index], to: @corners[next] }
}

// Whether the two share more than an edge or a corner.
pub fn Convex.overlaps(self, other: Convex) -> Bool {
  @bounds.touches(other.bounds) and not @shuts_out(other) and not other.shuts_out(self)
}

// Whether one of this polygon's edges has all of the other on its outer side.
fn Convex.shuts_out(self, other: Convex) -> Bool {
  for index in 0..@corners.size {
    edge = @edge(index)
    if other.corners.all(corner => edge.side_of(corner) <= 0) { return true }
  }

  false
}

// What's left and right of a line. Each is none if nothing is on that side.
data Halves { left: Convex?, right: Convex? }

fn Convex.split(take self, line: Segment) -> Halves {
  if @corners.all(corner => line.side_of(corner) >= 0) { return Halves { left: self, right: none } }

  var left = List<EastNorth>(), right = List<EastNorth>()
  for index in 0..@corners.size {
    edge = @edge(index)
    (here, next) = (line.side_of(edge.from), line.side_of(edge.to))
    if here >= 0 { left.push(edge.from) }
    if here <= 0 { right.push(edge.from) }
    if (here > 0 and next < 0) or (here < 0 and next > 0) {
      crossing = edge.from + edge.offset() * (here / (here - next))
      left.push(crossing)
      right.push(crossing)
    }
  }

  Halves { left: Convex.of(left), right: Convex.of(right) }
}

// The parts of a polygon that are inside and outside another. No two of them overlap.
pub data Cut { inside: Convex?, outside: List<Convex> }

pub fn Convex.cut_by(take self, cutter: Convex) -> Cut {
  var rest = self, outside = List<Convex>()
  for index in 0..cutter.corners.size {
    Halves { left, right } = rest.split(cutter.edge(index))
    if take right is some(part) { outside.push(part) }
    rest = left else return Cut { inside: none, outside }
  }

  Cut { inside: rest, outside }
}

// Returns the parts of this polygon that are outside all of the others.
pub fn Convex.without(self, others: [Convex]) -> List<Convex> {
  var parts: List<Convex> = [self]
  for other in others {
    if not @overlaps(other) { continue }
    parts =
      parts.flat_map(part => if part.overlaps(other) { part.cut_by(other).outside } else { [part] })
  }

  parts
}

// Part of a segment, in meters from its start.
pub data Span { enters: F64, leaves: F64 }

// Returns the part of the segment that's inside or on an edge, or none if it doesn't even touch.
pub fn Convex.span_of(self, segment: Segment) -> Span? {
  length = segment.offset().length()
  var enters = 0.0, leaves = length
  for index in 0..@corners.size {
    edge = @edge(index)
    (start, end) = (edge.side_of(segment.from), edge.side_of(segment.to))

    // Along an edge, rounding would pick the side. So it's inside for as far as the corners reach.
    if length > 0 and max(start.abs(), end.abs()) < shortest_edge * edge.offset().length() {
      var ahead = @corners.map(corner => (corner - segment.from).dot(segment.offset()) / length)
      ahead.sort_by(meters => meters)
      (enters, leaves) = (max(enters, ahead[0]), min(leaves, ahead[ahead.size - 1]))
      continue
    }

    if start < 0 and end < 0 { return none }
    if start < 0 { enters = max(enters, length * start / (start - end)) }
    if end < 0 { leaves = min(leaves, length * start / (start - end)) }
  }

  if enters > leaves { none } else { Span { enters, leaves } }
}

// Returns 0 if the segment touches the polygon or is inside it.
pub fn Convex.distance_to(self, segment: Segment) -> F64 {
  if @span_of(segment) is not none { return 0 }

  var least = F64.infinity()
  for index in 0..@corners.size {
    edge = @edge(index)
    least = min(least, min(edge.distance_to(segment.from), edge.distance_to(segment.to)))
    least = min(least, segment.distance_to(edge.from))
  }

  least
}

// Nothing in the box is nearer than this. The answer is rough for a box that's beyond `reach`.
pub fn Convex.least_distance_to(self, box: Bounds, reach: F64) -> F64 {
  between_boxes = @bounds.distance_to(box)
  if between_boxes > reach { return between_boxes }

  // A closer look is slow. It adds little for an upright polygon, or a box that's large and near.
  (own, other) = (@bounds.size(), box.size())
  is_upright = own.east * own.north - @area < upright_within * (own.east + own.north)
  is_large = other.east + other.north > own.east + own.north + between_boxes
  if is_upright or is_large { between_boxes } else { max(between_boxes, @clearance(box)) }
}

// A slanting polygon is far from the corners of its own bounds. So this is the gap that's seen by
// looking along the rim, where that's nearest to the box's middle. It's negative if there's none.
fn Convex.clearance(self, box: Bounds) -> F64 {
  (middle, half) = ((box.low + box.high) / 2, box.size() / 2)
  var outward = middle - @corners[0]
  for index in 0..@corners.size {
    offset = middle - @edge(index).nearest_to(middle)
    if offset.dot(offset) < outward.dot(outward) { outward = offset }
  }

  heading = outward.direction() else return 0
  var to_middle = F64.infinity()
  for corner in @corners { to_middle = min(to_middle, (middle - corner).dot(heading)) }
  to_middle - half.east * heading.east.abs() - half.north * heading.north.abs()
}
