import random
import ./plain_town { Town, anywhere, length_of, plain }
import ./plane { point }
import ./samples { centerlines_of }

// The joints on the way between two points that are on the lines.
fn corners(
  lines: Centerlines,
  from: (F64, F64),
  to: (F64, F64),
  longest: F64,
) -> List<(F64, F64)>? {
  start = lines.spots_near(point(from.0, from.1), 0.1)[0]
  way = try shortest(lines, start, lines.spots_near(point(to.0, to.1), 0.1)[0], longest)
  way.joints.map(joint => (lines.joints[joint].east, lines.joints[joint].north))
}

test "a spot that's behind on the same piece is reached by going round the block" {
  block = centerlines_of([[(0, 0), (50, 0), (50, 50), (0, 50), (0, 0)]])
  expect corners(block, (10, 0), (30, 0), 20) == []
  expect corners(block, (10, 0), (10, 0), 0) == []
  expect corners(block, (30, 0), (10, 0), 180)
    == [(50.0, 0.0), (50.0, 50.0), (0.0, 50.0), (0.0, 0.0)]
  expect corners(block, (30, 0), (10, 0), 179.99) is none
}

test "a way doesn't drop from a bridge to the road below" {
  lines = centerlines_of([[(-50, 0), (50, 0)], [(0, -50), (0, 0), (0, 50)]])
  expect corners(lines, (-20, 0), (0, 20), 1e6) is none
}

test "a dearer start wins if the cheaper one is out of range" {
  lines = centerlines_of([[(0, 0), (20, 0), (40, 0), (60, 0), (60, 30), (40, 30)]])
  spots = [point(5, 0), point(15, 0), point(50, 30)].map(each => lines.spots_near(each, 1)[0])
  (range, winner) = each((95.0, 0), (94.0, 1))
  starts = [Start { spot: spots[0], cost: 0, range }, Start { spot: spots[1], cost: 50, range }]
  expect search(lines, starts, [spots[2]]).arrivals[0]?.start == winner
}

test "a way is the shortest of all paths, if that's in range" (seed: u64, longest: u8) {
  var rng = random.new(seed)
  town = Town.drawn_by(edit rng)
  lines = town.centerlines()
  goals = lines.spots_near(anywhere(edit rng), 20)
  for from in lines.spots_near(anywhere(edit rng), 20) {
    for to in goals {
      paths = town.paths(plain(from, lines), plain(to, lines))
      found = shortest(lines, from, to, F64(longest))
      expect found.map(way => way.moves(lines).filter(move => move.from != move.to))
        == paths.first_where(moves => length_of(moves) <= F64(longest))
    }
  }
}

test "one search from many starts finds what one from each would" (seed: u64) {
  var rng = random.new(seed)
  lines = Town.drawn_by(edit rng).centerlines()
  starts = lines.spots_near(anywhere(edit rng), 30).map(spot => {
    Start { spot, cost: rng.float() * 100, range: rng.float() * 150 }
  })

  goals = lines.spots_near(anywhere(edit rng), 30)
  if goals.is_empty() { return }
  for k, arrival in search(lines, starts, goals).arrivals {
    costs = starts.filter_map(start => {
      start.cost + length_of((try shortest(lines, start.spot, goals[k], start.range)).moves(lines))
    })

    expect arrival?.cost == costs.min_by(cost => cost)
  }
}
