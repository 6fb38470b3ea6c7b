import random
import ./plane { point }
import ./samples { fix_at }

const smoothed = Settings { max_speed: 30, max_gap: 60s, gps_error: 1.5 }
const exact = Settings { ..smoothed, gps_error: 0 }

fn eastings(fixes: [Fix]) -> List<(F64, F64, Blade)> {
  Track.of(fixes, exact).stretches.map(each => (each.path.from.east, each.path.to.east, each.blade))
}

fn plowed(fixes: [Fix]) -> List<Stretch> {
  Track.of(fixes, smoothed).stretches.filter(stretch => stretch.blade == :down)
}

test "only the stretch between two lowered fixes is plowed, whatever their order" {
  fixes = [fix_at(0, 0, 0, :up), fix_at(1, 10, 0, :up), fix_at(2, 20, 0), fix_at(3, 30, 0)]
  expect eastings(fixes) == [(0.0, 10.0, :up), (10.0, 20.0, :up), (20.0, 30.0, :down)]
  expect eastings(fixes.reversed()) == eastings(fixes)
}

test "if the blade is both up and down at one time, neither side is plowed, in any order" {
  (first, second) = each((Blade.up, Blade.down), (Blade.down, Blade.up))
  fixes = [fix_at(0, 0, 0), fix_at(1, 10, 0, first), fix_at(1, 10, 0, second), fix_at(2, 20, 0)]
  expect eastings(fixes + [fix_at(3, 30, 0)]).filter(((from, to, _)) => from != to)
    == [(0.0, 10.0, :up), (10.0, 20.0, :up), (20.0, 30.0, :down)]
}

test "of two places at one time that are as likely, the rows' order doesn't pick one" {
  fixes = [fix_at(0, 0, 0), fix_at(1, 10, 0), fix_at(1, -10, 0)]
  expect eastings(fixes.reversed()) == eastings(fixes)
}

test "nothing is known of where a silent truck went" {
  fixes = [fix_at(0, 0, 0), fix_at(1, 10, 0), fix_at(100, 500, 0)]
  expect eastings(fixes) == [(0.0, 10.0, :down), (500.0, 500.0, :down)]
  expect Track.of(fixes, exact).counts == Counts { fixes: 3, dropped: 0, gaps: 1 }
}

test "creeping is merged into the next move" {
  fixes = [fix_at(0, 0, 0), fix_at(1, 0.1, 0.1), fix_at(2, 9, 0), fix_at(3, 9.2, 0)]
  expect eastings(fixes) == [(0.0, 9.2, :down)]
}

test "a move is creeping if it's under half a meter" {
  expect eastings([fix_at(0, 0, 0), fix_at(1, 0.49, 0), fix_at(2, 9, 0)]).size == 1
  expect eastings([fix_at(0, 0, 0), fix_at(1, 0.5, 0), fix_at(2, 9, 0)]).size == 2
}

test "a truck with no fixes has no stretches" {
  expect Track.of([], smoothed)
    == Track { stretches: [], counts: Counts { fixes: 0, dropped: 0, gaps: 0 } }
}

// A fix each second, 8 m further east, and up to about 6 m to one side.
fn wobbly(steps: [(i8, Blade)]) -> List<Fix> {
  List.filled_by(steps.size, at => fix_at(at, F64(at) * 8, F64(steps[at].0) / 20, steps[at].1))
}

test "a jump is counted, and the track is as if it had never come" (
  steps: List<(i8, Blade)>,
  at: u8,
) {
  if steps.size < 2 { return }
  fixes = wobbly(steps)
  jump = Fix { ..fixes[Int(at) % fixes.size], position: point(0, 1e6) }
  with_jump = Track.of([jump] + fixes, smoothed)
  expect with_jump.counts.dropped == 1
  expect with_jump.stretches == Track.of(fixes, smoothed).stretches
}

test "where a truck went with its blade up doesn't change what it plowed" (
  steps: List<(i8, Blade)>,
) {
  straightened = steps.map(((side, blade)) => (if blade == :up { i8(0) } else { side }, blade))
  expect plowed(wobbly(steps)) == plowed(wobbly(straightened))
}

// Few times and places, so that the fixes often share one, and choices among them are often tied.
type Second = Int where 0 <= it <= 7
type Stray = Int where -1 <= it <= 1

test "the order of the rows doesn't change the track" (
  log: List<(Second, Stray, Stray, Blade)>,
  seed: u64,
) {
  spread = each(0, 2)
  fixes = log.map(((second, east, north, blade)) => {
    fix_at(second, F64(second * 8 + east * spread), F64(second % 3 + north * spread), blade)
  })

  var shuffled = copy fixes, rng = random.new(seed)
  rng.shuffle(edit shuffled)
  expect Track.of(shuffled, smoothed) == Track.of(fixes, smoothed)
}
