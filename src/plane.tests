test "a vector's direction has length one, unless there's none" {
  expect point(3, -4).direction() == point(0.6, -0.8)
  expect zero.direction() is none
  expect point(1, 0).turned_left() == point(0, 1)
}

test "a ring's area is negative if it runs clockwise, and it needn't be closed" {
  corners: Ring = [point(1, 1), point(5, 1), point(5, 4)]
  expect signed_area(corners) == 6 and signed_area(corners + [corners[0]]) == 6
  expect signed_area(corners.reversed()) == -6 and signed_area([]) == 0
}

test "boxes are as far apart as their nearest points" {
  box = Bounds.around([point(2, 0), point(0, 2), point(1, 1)])
  expect box == Bounds { low: zero, high: point(2, 2) }
  expect box.distance_to(Bounds.around([point(5, 6), point(9, 9)])) == 5
  expect box.distance_to(Bounds.around([point(-3, 1)])) == 3
  expect box.distance_to(Bounds.around([point(1, -5), point(1, 5)])) == 0
}

test "a point is measured to a segment's side or to its nearer end" {
  segment = Segment { from: zero, to: point(10, 0) }
  expect segment.distance_to(point(4, -2)) == 2
  expect segment.distance_to(point(-3, 4)) == 5
  expect segment.distance_to(point(13, 4)) == 5
  expect Segment { from: zero, to: zero }.distance_to(point(3, 4)) == 5
}
