import ./plane { Bounds, Segment, point, zero }

const eastward = Stretch { path: Segment { from: zero, to: point(10, 0) }, blade: :down }

fn boxes(stretch: Stretch) -> List<Bounds> { swaths(stretch, 4).map(swath => swath.bounds) }

test "a straight stretch clears a rectangle with square ends" {
  expect boxes(eastward) == [Bounds { low: point(0, -2), high: point(10, 2) }]
  expect boxes(Stretch { ..eastward, came_from: point(-5, 0) }) == boxes(eastward)
}

test "a bend's wedge is on its outside" {
  expect boxes(Stretch { ..eastward, came_from: point(0, 9) })[1]
    == Bounds { low: point(-2, -2), high: zero }
  expect boxes(Stretch { ..eastward, came_from: point(0, -9) })[1]
    == Bounds { low: point(-2, 0), high: point(0, 2) }
}

test "backing up clears nothing beyond the turning point" {
  expect boxes(Stretch { ..eastward, came_from: point(9, 0) }) == boxes(eastward)
}

test "a raised or a standing blade clears nothing" {
  expect boxes(Stretch { ..eastward, blade: :up, came_from: point(0, 9) }).is_empty()
  expect boxes(Stretch { ..eastward, path: Segment { from: zero, to: zero } }).is_empty()
}
