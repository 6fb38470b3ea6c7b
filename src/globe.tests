fn offset(from: Place, to: Place) -> EastNorth { Projection.around([[from]]).flatten(to) }

test "a degree has its published length" {
  at_45 = offset(Place { latitude: 45, longitude: -73 }, Place { latitude: 46, longitude: -74 })
  expect at_45.east.is_near(-78_847, 1) and at_45.north.is_near(111_132, 1)

  at_0 = offset(Place { latitude: 0, longitude: 0 }, Place { latitude: -1, longitude: 1 })
  expect at_0.east.is_near(111_319, 1) and at_0.north.is_near(-110_574, 1)
}

test "the scale is that of the middle latitude" {
  places = [44.0, 46.0, 44.5].map(latitude => Place { latitude, longitude: 0 })
  expect Projection.around([places])
    .flatten(Place { latitude: 45, longitude: 1 }).east
    .is_near(78_847, 1)
}

test "the 180th meridian isn't an edge" {
  across =
    offset(Place { latitude: 45, longitude: 179.5 }, Place { latitude: 45, longitude: -179.5 })
  expect across.east.is_near(78_847, 1)
}

test "any place is a finite way from any other" (from: Place, to: Place) {
  expect offset(from, to).length() < 3e7
}

test "moving the cut moves none of the places that it was clear of" (
  first: Place,
  lanes: List<Place>,
  lines: List<Place>,
  fixes: List<Place>,
) {
  of_lanes = Projection.around([lanes + [first]])
  of_lines = of_lanes.clear_of(lines)
  of_fixes = of_lines.clear_of(fixes)
  expect (lanes + [first]).all(place => of_lines.flatten(place) == of_lanes.flatten(place))
  expect (lanes + lines).all(place => of_fixes.flatten(place) == of_lines.flatten(place))
}
