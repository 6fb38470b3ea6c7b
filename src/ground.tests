import ./globe { Longitude }

fn offset(from: Place, to: Place) -> EastNorth { Ground.around([[from]]).flatten(to) }

test "a degree has its published length" {
  at_45 = offset(Place { latitude: 45, longitude: -73 }, Place { latitude: 46, longitude: -74 })
  expect at_45.east.is_near(-78_847, 1) and at_45.north.is_near(111_132, 1)

  at_0 = offset(Place { latitude: 0, longitude: 0 }, Place { latitude: -1, longitude: 1 })
  expect at_0.east.is_near(111_319, 1) and at_0.north.is_near(-110_574, 1)
}

test "the scale is that of the middle latitude" {
  places = [44.0, 46.0, 44.5].map(latitude => Place { latitude, longitude: 0 })
  expect Ground.around([places])
    .flatten(Place { latitude: 45, longitude: 1 }).east
    .is_near(78_847, 1)
}

test "the 180th meridian isn't an edge" {
  across =
    offset(Place { latitude: 45, longitude: 179.5 }, Place { latitude: 45, longitude: -179.5 })
  expect across.east.is_near(78_847, 1)
}

test "any place is a finite way from any other" (from: Place, to: Place) {
  expect offset(from, to).length() < 3e7
}

test "moving the cut moves none of the places that it was clear of" (
  first: Place,
  lanes: List<Place>,
  lines: List<Place>,
  fixes: List<Place>,
) {
  of_lanes = Ground.around([lanes + [first]])
  of_lines = of_lanes.clear_of(lines)
  of_fixes = of_lines.clear_of(fixes)
  expect (lanes + [first]).all(place => of_lines.flatten(place) == of_lanes.flatten(place))
  expect (lanes + lines).all(place => of_fixes.flatten(place) == of_lines.flatten(place))
}

fn on_equator(longitudes: [Longitude]) -> List<Place> {
  longitudes.map(longitude => Place { latitude: 0, longitude })
}

test "a later ring, a centerline or a track isn't torn, even where the cut was" {
  (town, far_side) = (on_equator([10]), on_equator([-170.001, -169.999]))
  (with_ring, lanes) = Ground.lay_lanes([[[town, far_side]]])
  var with_line = Ground.around([town])
  lines = with_line.lay_centerlines([far_side])
  for laid in [lanes[0][0][1], lines[0], Ground.around([town]).lay_fixes(far_side)] {
    expect laid[0].distance_to(laid[1]).is_near(222.6, 0.1)
  }

  // A truck that drives there later is in the same place as they are.
  expect with_ring.lay_fixes(far_side[1..]) == lanes[0][0][1][1..]
  expect with_line.lay_fixes(far_side[1..]) == lines[0][1..]
}
