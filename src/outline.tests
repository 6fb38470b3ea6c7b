import math { tau }

fn ring(corners: [(F64, F64)]) -> Ring { corners.map(((east, north)) => point(east, north)) }

fn area(rings: [Ring]) -> F64 { pieces(rings).sum(piece => piece.area) }

test "a rectangle is one piece, whether or not its ring is closed" {
  expect pieces([ring([(0, 0), (9, 0), (9, 3), (0, 3)])]).map(piece => piece.area) == [27.0]
  expect pieces([ring([(0, 0), (0, 3), (9, 3), (9, 0), (0, 0)])]).map(piece => piece.area) == [27.0]
}

test "a bend and a traffic island are left out" {
  expect area([ring([(0, 0), (9, 0), (9, 9), (6, 9), (6, 3), (3, 3), (3, 9), (0, 9)])]) == 63
  expect area([ring([(0, 0), (9, 0), (9, 9), (0, 9)]), ring([(3, 3), (6, 3), (6, 6), (3, 6)])])
    == 72
}

test "an outline with no area has no pieces" {
  expect pieces([]).is_empty()
  expect pieces([ring([(0, 0), (1, 1), (2, 2)])]).is_empty()
}

test "corners in the wrong order are refused" {
  expect pieces([ring([(0, 0), (90, 0), (0, 3), (90, 3)])]) fails CrossesItself {}
  expect pieces([ring([(0, 0), (90, 3), (90, 0), (0, 3)])]) fails CrossesItself {}
}

test "corners in the wrong order are refused, even if one is level with the crossing" {
  (west_side, east_side) = (ring([(0, 0), (0, 50), (0, 100)]), ring([(4, 0), (4, 50), (4, 100)]))
  expect pieces([west_side + east_side]) fails CrossesItself {}
  expect area([west_side + east_side.reversed()]) == 400
}

test "an edge that runs due east can't be crossed either, but can be touched" {
  expect pieces([ring([(0, 0), (9, 0), (9, 5), (5, 5), (5, -5), (0, -5)])]) fails CrossesItself {}

  square = ring([(0, 0), (9, 0), (9, 9), (0, 9)])
  expect pieces([square, ring([(3, 6), (6, 6), (6, 12), (3, 12)])]) fails CrossesItself {}
  expect area([square, ring([(3, 6), (6, 6), (4, 9)])]) == 76.5
}

type Radii = List<u8> where it.size <= 24

test "a star's pieces add up to its area, and don't overlap" (radii: Radii) {
  if radii.size < 3 { return }
  var star = Ring()
  for index, radius in radii {
    angle = tau * F64(index) / F64(radii.size)
    star.push(point(angle.cos(), angle.sin()) * (F64(radius) + 1))
  }

  var expected = 0.0
  for index, corner in star { expected += corner.cross(star[(index + 1) % star.size]) / 2 }
  expect area([star]).is_near(expected, 1e-4)

  parts = pieces([star])
  for index, part in parts {
    for other in parts[..index] { expect (part.cut_by(other).inside?.area else 0.0) < 1e-4 }
  }
}
