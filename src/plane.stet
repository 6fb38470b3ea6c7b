// Points, rings, boxes and segments on the flat ground of one city. All lengths are in meters.

// A position, an offset or a velocity.
pub data EastNorth { east: F64, north: F64 }
pub EastNorth is vector

pub const zero = EastNorth { east: 0, north: 0 }

pub fn point(east: F64, north: F64) -> EastNorth { EastNorth { east, north } }

pub fn EastNorth.dot(self, other: EastNorth) -> F64 { @east * other.east + @north * other.north }

// Positive if `other` points to the left of this vector, and negative if to the right.
pub fn EastNorth.cross(self, other: EastNorth) -> F64 { @east * other.north - @north * other.east }

pub fn EastNorth.length(self) -> F64 { @dot(self).sqrt() }

pub fn EastNorth.distance_to(self, other: EastNorth) -> F64 { (other - self).length() }

pub fn EastNorth.turned_left(self) -> EastNorth { point(-@north, @east) }

// Returns the vector of length 1 that points the same way, or none if this one has no length.
pub fn EastNorth.direction(self) -> EastNorth? {
  length = @length()
  if length > 0 { self / length } else { none }
}

// The corners of a closed line, in either direction. The first may be repeated at the end.
pub type Ring = List<EastNorth>

// The area within a ring, which is negative if its corners run clockwise.
pub fn signed_area(corners: [EastNorth]) -> F64 {
  var doubled = 0.0
  for i in 2..corners.size {
    doubled += (corners[i - 1] - corners[0]).cross(corners[i] - corners[0])
  }

  doubled / 2
}

// A rectangle whose sides run east and north.
pub data Bounds { low: EastNorth, high: EastNorth }

pub fn Bounds.around(points: [EastNorth]) -> Bounds {
  require points.size > 0

  var bounds = Bounds { low: points[0], high: points[0] }
  for each in points { bounds = bounds.union(Bounds { low: each, high: each }) }
  bounds
}

pub fn Bounds.around_all(boxes: [Bounds]) -> Bounds {
  require boxes.size > 0

  var bounds = boxes[0]
  for box in boxes { bounds = bounds.union(box) }
  bounds
}

pub fn Bounds.union(self, other: Bounds) -> Bounds {
  Bounds {
    low: point(min(@low.east, other.low.east), min(@low.north, other.low.north)),
    high: point(max(@high.east, other.high.east), max(@high.north, other.high.north)),
  }
}

pub fn Bounds.size(self) -> EastNorth { @high - @low }

pub fn Bounds.moved(self, offset: EastNorth) -> Bounds {
  Bounds { low: @low + offset, high: @high + offset }
}

// The shortest distance between the two rectangles, which is 0 if they touch.
pub fn Bounds.distance_to(self, other: Bounds) -> F64 {
  east = max(max(@low.east - other.high.east, other.low.east - @high.east), 0.0)
  north = max(max(@low.north - other.high.north, other.low.north - @high.north), 0.0)
  point(east, north).length()
}

pub fn Bounds.touches(self, other: Bounds) -> Bool {
  @low.east <= other.high.east
    and other.low.east <= @high.east
    and @low.north <= other.high.north
    and other.low.north <= @high.north
}

// A straight line between two points, which may be the same.
pub data Segment { from: EastNorth, to: EastNorth }

pub fn Segment.offset(self) -> EastNorth { @to - @from }

pub fn Segment.bounds(self) -> Bounds { Bounds.around([@from, @to]) }

// Positive if the point is to the left of the line, and in proportion to its distance from it.
pub fn Segment.side_of(self, position: EastNorth) -> F64 { @offset().cross(position - @from) }

pub fn Segment.nearest_to(self, position: EastNorth) -> EastNorth {
  offset = @offset()
  along = (position - @from).dot(offset)
  if along <= 0 { return @from }
  if along >= offset.dot(offset) { return @to }
  @from + offset * (along / offset.dot(offset))
}

pub fn Segment.distance_to(self, position: EastNorth) -> F64 {
  (position - @nearest_to(position)).length()
}
