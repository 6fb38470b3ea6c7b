import random
import ./plane { Segment, point, zero }

fn random_walk(size: Int, seed: u64) -> List<Stretch> {
  var rng = random.new(seed), from = zero, stretches = List<Stretch>()
  for _ in 0..size {
    to = from + point(rng.float() - 0.5, rng.float() - 0.5) * 40
    stretches.push(Stretch { path: Segment { from, to }, blade: :down })
    from = to
  }

  stretches
}

test "a search visits just the stretches in reach" (size: u8, seed: u64, east: i8, reach: u8) {
  stretches = random_walk(size, seed)
  area = Bounds.around([point(F64(east), 0), point(0, 10)])
  var found = List<Stretch>()
  Route.of(stretches).each_near(area, F64(reach), (index, stretch) => {
    expect stretches[index] == stretch
    found.push(stretch)
  })

  expected = stretches.filter(each => each.path.bounds().distance_to(area) <= F64(reach))
  expect found.size == expected.size and expected.all(each => found.has(each))
}

test "a search that closes in finds the nearest, and looks at few" {
  stretches = random_walk(5000, 1)
  area = Bounds.around([point(3000, 3000)])
  var nearest = F64.infinity(), visits = 0
  Route.of(stretches).search(area, nearest, (_, stretch) => {
    visits += 1
    nearest = min(nearest, stretch.path.bounds().distance_to(area))
    nearest
  })

  expect stretches.all(each => each.path.bounds().distance_to(area) >= nearest)
  expect visits < 50
}
