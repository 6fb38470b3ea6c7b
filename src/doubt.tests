import random
import ./plain_town { Town, anywhere, is_in_doubt, plain }
import ./plane { point }
import ./samples { centerlines_of }

// Where each part that's in doubt begins and ends, on a way that runs east from 0 to 100.
fn doubts(others: [List<(F64, F64)>]) -> List<(F64, F64)> {
  lines = centerlines_of([[(-10, 0), (20, 0), (40, 0), (60, 0), (80, 0), (110, 0)]] + others)
  (from, to) = (lines.spots_near(point(0, 0), 1)[0], lines.spots_near(point(100, 0), 1)[0])
  way = ways.shortest(lines, from, to, 100) else panic("the first line leads there")
  parts_of(way, lines)
    .filter(part => part.is_in_doubt)
    .map(part => (part.path.from.east, part.path.to.east))
}

fn bypass(from: F64, to: F64, north: F64) -> List<(F64, F64)> {
  [(from, 0), (from, north), (to, north), (to, 0)]
}

test "a bypass puts the pieces that it avoids in doubt, if it adds at most a fifth" {
  expect doubts([bypass(20, 60, 10)]) == [(20.0, 40.0), (40.0, 60.0)]
  expect doubts([bypass(20, 60, 10.001)]).is_empty()
}

test "each bypass has the whole fifth to itself" {
  expect doubts([bypass(20, 40, 9), bypass(60, 80, -9)]) == [(20.0, 40.0), (60.0, 80.0)]
}

test "a line that runs the other way, or is the same line again, is no bypass" {
  expect doubts([bypass(60, 20, 1), [(40, 0), (20, 0), (40, 0)]]).is_empty()
}

test "two bypasses may share their ground" {
  onto_both: List<(F64, F64)> = [(20, 0), (50, 5), (80, 0)]
  expect doubts([onto_both, [(40, 0), (50, 5), (60, 0)]]).size == 3
}

test "a part is in doubt just if some path that's short enough avoids it" (seed: u64) {
  var rng = random.new(seed)
  town = Town.drawn_by(edit rng)
  lines = town.centerlines()
  goals = lines.spots_near(anywhere(edit rng), 25)
  for from in lines.spots_near(anywhere(edit rng), 25) {
    for to in goals {
      way = ways.shortest(lines, from, to, 1e6) else continue
      paths = town.paths(plain(from, lines), plain(to, lines))
      expect parts_of(way, lines).filter(part => part.path.from != part.path.to)
        == paths[0].map(path => Part { path, is_in_doubt: is_in_doubt(path, paths) })
    }
  }
}
