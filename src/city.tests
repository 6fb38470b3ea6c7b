import ./plane { point }
import ./samples { area_of }

// Few values, so that parts often overlap, touch or are the same.
type Meter = Int where 0 <= it <= 5

data Plot { west: Meter, south: Meter, east: Meter, north: Meter }
  where west < east and south < north

type Plots = List<Plot> where 1 <= it.size <= 5

fn Plot.ring(self) -> Ring {
  [(@west, @south), (@east, @south), (@east, @north), (@west, @north)].map(
    ((east, north)) => point(F64(east), F64(north))
  )
}

test "ground that a lane's parts share is in the lane once" (plots: Plots) {
  var squares = Set<(Int, Int)>()
  for plot in plots {
    for east in plot.west..plot.east {
      for north in plot.south..plot.north { squares.add((east, north)) }
    }
  }

  lane = Lane.of("lane", plots.map(plot => [plot.ring()]))
  expect area_of(lane).is_near(F64(squares.size), 1e-9)
}
