import random
import ./plane { point }
import ./samples { centerlines_of }

fn exits_from(lines: Centerlines, east: F64, north: F64) -> List<EastNorth> {
  joint = lines.joints.find(point(east, north)) else panic("a line has that position")
  lines.exits[joint].map(next => lines.joints[next])
}

test "lines join at any position that they share, and not where they only cross" {
  lines = centerlines_of([
    [(-10, 0), (0, 0), (10, 0)],
    [(-0.0, -10), (-0.0, 0), (-0.0, 10)],
    [(5, -10), (5, 0), (5, 10)],
  ])

  expect exits_from(lines, 0, 0) == [point(0, 10), point(10, 0)]
  expect exits_from(lines, 5, 0) == [point(5, 10)]
  expect exits_from(lines, 10, 0).is_empty()
}

test "a piece that's drawn twice counts once, unless it runs the other way" {
  lines = centerlines_of([[(0, 0), (0, 0), (9, 0)], [(0, 0), (9, 0), (0, 0)]])
  expect exits_from(lines, 0, 0) == [point(9, 0)] and exits_from(lines, 9, 0) == [point(0, 0)]
  expect lines.spots_near(point(4, 1), 5).size == 2
}

test "a spot is inside its piece or at a joint, and may be just as far as the snap" {
  lines = centerlines_of([[(0, 0), (10, 0), (20, 0), (30, 0)]])
  expect lines.spots_near(point(14, 3), 5) == [
    Spot { position: point(10, 0), behind: 1, ahead: 1 },
    Spot { position: point(14, 0), behind: 1, ahead: 2 },
  ]

  expect lines.spots_near(point(16, 3), 5)[1]
    == Spot { position: point(20, 0), behind: 2, ahead: 2 }
  expect lines.spots_near(point(15, 3), 2.99).is_empty()
}

test "the index misses no piece, whatever the file's order" (count: u8, seed: u64) {
  var rng = random.new(seed), drawn = List<List<EastNorth>>()
  for _ in 0..count {
    drawn.push(List.filled_by(2, _ => point(rng.float(), rng.float()) * 400))
  }

  position = point(rng.float(), rng.float()) * 400
  expected = drawn
    .map(line => Segment { from: line[0], to: line[1] }.nearest_to(position))
    .filter(nearest => nearest.distance_to(position) <= 50)
  found = Centerlines.of(drawn).spots_near(position, 50).map(spot => spot.position)
  expect found.size == expected.size and expected.all(each => found.has(each))

  rng.shuffle(edit drawn)
  expect Centerlines.of(drawn).spots_near(position, 50).map(spot => spot.position) == found
}
