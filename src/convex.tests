import ./plane { point }
import ./samples { rectangle }

// Few values, so that corners and edges often coincide.
type Step = Int where 0 <= it <= 5
type Triangle = [(Step, Step); 3]

fn triangle(corners: Triangle) -> Convex? {
  Convex.of(corners.map(((east, north)) => point(F64(east), F64(north))))
}

fn Cut.inside_area(self) -> F64 { @inside?.area else 0.0 }

test "a shape with no area is no polygon" {
  expect Convex.of([]) is none
  expect Convex.of([point(0, 0), point(1, 1), point(3, 3)]) is none
}

test "a cut separates the shared ground from the rest" {
  cut = rectangle(0, 0, 10, 4).cut_by(rectangle(2, 1, 5, 9))
  expect cut.inside_area() == 9
  expect cut.outside.sum(part => part.area) == 31
}

test "neighbors that share an edge don't overlap" {
  expect not rectangle(0, 0, 2, 2).overlaps(rectangle(2, 0, 4, 2))
  expect rectangle(0, 0, 2, 2).overlaps(rectangle(1, 1, 4, 4))
}

test "a cut loses no area, and is the same from either side" (first: Triangle, second: Triangle) {
  a = triangle(first) else return
  b = triangle(second) else return
  cut = a.cut_by(b)
  expect (cut.inside_area() + cut.outside.sum(part => part.area)).is_near(a.area, 1e-8)
  expect cut.inside_area().is_near(b.cut_by(a).inside_area(), 1e-8)
  expect a.overlaps(b) == (cut.inside is not none)
  for part in cut.outside { expect part.cut_by(b).inside is none }
}

test "a corner that rounding has doubled doesn't hide an overlap" {
  blurred = Convex.of([point(0, 0), point(4, 0), point(4 - 1e-13, -1e-13), point(4, 4)])
    else panic("the triangle has an area")
  expect blurred.overlaps(rectangle(2, 1, 3, 2))
}

test "a segment is measured inside a polygon, or else to it" {
  square = rectangle(0, 0, 4, 4)
  across = Segment { from: point(-2, 1), to: point(6, 1) }
  expect square.span_of(across) == Span { enters: 2, leaves: 6 } and square.distance_to(across) == 0
  expect square.span_of(Segment { from: point(1, 1), to: point(1, 1) })
    == Span { enters: 0, leaves: 0 }

  past_corner = Segment { from: point(1, 12.5), to: point(13, 3.5) }
  expect square.span_of(past_corner) is none and square.distance_to(past_corner) == 5
  expect square.distance_to(Segment { from: point(2, 9), to: point(2, 6) }) == 2
}

test "a segment that runs along a sliver is only in it from one tip to the other" {
  sliver = Convex.of([point(2, 0), point(6, 0), point(4, 1e-8)]) else panic("it has an area")
  expect sliver.span_of(Segment { from: point(0, 0), to: point(8, 0) })
    == Span { enters: 2, leaves: 6 }
  expect sliver.distance_to(Segment { from: point(7, 0), to: point(8, 0) }) == 1
}
