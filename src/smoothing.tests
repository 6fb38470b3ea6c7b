import random
import ./plane { point }
import ./samples { fix_at }

const usual_gps_error = 1.5

test "a steady, straight drive is left as it is" {
  fixes = [0, 1, 2, 2, 7, 8, 40].map(second => fix_at(second, F64(second) * 6, F64(second) * 8))
  for index, position in smooth(fixes, 2) {
    // The filter starts from a faint guess that the truck is at rest, which is worth a few microns.
    expect (position - fixes[index].position).length() < 1e-5
  }
}

test "noise across the road is cut by over a third" {
  var rng = random.new(1), fixes = List<Fix>()
  for second in 0..1000 {
    fixes.push(fix_at(second, F64(second) * 8, rng.float() * 6 - 3))
  }

  before = fixes.sum(fix => fix.position.north.abs())
  expect smooth(fixes, usual_gps_error).sum(position => position.north.abs()) < before * 0.65
  expect smooth(fixes, 0) == fixes.map(fix => fix.position)
}

test "a turn of 15 m radius at 18 km/h is cut by less than half a meter" {
  fixes = List.filled_by(30, second => {
    angle = F64(second) / 3
    fix_at(second, 15 * angle.cos(), 15 * angle.sin())
  })

  for position in smooth(fixes, usual_gps_error)[3..27] { expect 14.5 < position.length() < 15.5 }
}

test "a track doesn't swing wide of a corner, even onto ground that it drives round later" {
  corner = List.filled_by(21, at => fix_at(at, F64(min(at - 10, 0) * 6), F64(max(at - 10, 0) * 6)))
  fixes = corner + [fix_at(50, 200, 60), fix_at(80, 200, -200)]
  for position in smooth(fixes, usual_gps_error)[..15] {
    expect position.east <= 1e-6 and position.north >= -1e-6
  }
}

test "fixes half a minute apart keep their corner" {
  fixes = [fix_at(0, 0, 0), fix_at(30, 200, 0), fix_at(60, 200, 200)]
  expect (smooth(fixes, 2)[1] - point(200, 0)).length() < 0.1
}

// The smoother's answer is the curve that best trades bending against distance from the fixes. With
// three fixes a second apart, that's a formula: the middle one moves by 2r / (6r + 2q/3) of the
// bend.
test "three fixes match the smoothing spline" {
  positions = smooth([fix_at(0, 0, 0), fix_at(1, 1000, 1), fix_at(2, 2000, 0)], 2)
  expect positions[1].north.is_near(1 - 2 * 8 / (24 + 4.0 / 3), 1e-4)
}

test "a truck that starts from rest isn't moved back behind its first fix" {
  waiting = [0, 0, 0, 4].map(second => fix_at(second, 0, 0))
  expect smooth(waiting + [fix_at(5, 0.6, 0.8)], 2)[0] == zero
}

test "a truck that stops isn't carried past its last fix, if its fixes drift sideways" {
  driving = List.filled_by(4, second => fix_at(second, F64(second) * 10 - 30, 0))
  waiting = List.filled_by(4, at => fix_at(at + 4, 0, F64(at + 1) / 10))
  for position in smooth(driving + waiting, usual_gps_error) { expect position.east <= 1e-6 }
}

test "however a truck stops and starts, it stays between the ends of its drive" (
  steps: List<(u8, u8)>,
) {
  var fixes: List<Fix> = [fix_at(0, 0, 0)], second = 0, meters = 0.0
  for (seconds, speed) in steps {
    second += seconds
    meters += F64(seconds) * F64(speed % 30)
    fixes.push(fix_at(second, meters * 0.6, meters * 0.8))
  }

  for position in smooth(fixes, 2) {
    expect -1e-3 <= position.dot(point(0.6, 0.8)) <= meters + 1e-3
    expect position.cross(point(0.6, 0.8)).abs() < 1e-3
  }
}

type Moves = List<(u8, i8, i8)> where it.size <= 30

// Whatever the line, if all the fixes are on one side of it, the truck has no claim to the other.
test "in no direction does the track go further than its fixes did" (moves: Moves, bearing: u8) {
  var fixes: List<Fix> = [fix_at(0, 0, 0)]
  for at, (seconds, east, north) in moves {
    fixes.push(Fix {
      ..fixes[at],
      time: fixes[at].time + 1s * (Int(seconds) % 3 + 1),
      position: fixes[at].position + point(F64(east), F64(north)) / 10,
    })
  }

  outward = point(F64(bearing).cos(), F64(bearing).sin())
  for position in smooth(fixes, each(1.5, 10.0)) {
    expect fixes.any(fix => (position - fix.position).dot(outward) <= 1e-6)
  }
}

// From no time at all to nearly a year, since --max-gap has no limit.
const pauses = [0s, 1us, 1ms, 1s, 2m, 24h, 8000h]

type Hops = List<(u8, i8, i8)> where it.size <= 30

test "at any pace and any --gps-error, the track stays near the fixes" (hops: Hops) {
  var fixes: List<Fix> = [fix_at(0, 20_000, -20_000)]
  for at, (pause, east, north) in hops {
    elapsed = pauses[Int(pause) % pauses.size]
    offset = point(F64(east), F64(north)) * (min(elapsed.float_seconds(), 10.0) / 6)
    fixes.push(Fix {
      ..fixes[at],
      time: fixes[at].time + elapsed,
      position: fixes[at].position + offset,
    })
  }

  gps_error = each(0.001, 1.5, 100.0)
  for index, position in smooth(fixes, gps_error) {
    expect (position - fixes[index].position).length() <= 10 * gps_error + 30
  }
}
