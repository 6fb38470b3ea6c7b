import random
import ./plain_town { Town, anywhere }
import ./plane { point }
import ./samples { centerlines_of, fix_at }

const smoothed = Settings { max_speed: 30, max_gap: 60s, gps_error: 1.5 }
const exact = Settings { ..smoothed, gps_error: 0 }

fn eastings(fixes: [Fix]) -> List<(F64, F64, Blade)> {
  Track.of(fixes, exact).stretches.map(each => (each.path.from.east, each.path.to.east, each.blade))
}

fn plowed(fixes: [Fix], settings: Settings) -> List<Stretch> {
  Track.of(fixes, settings).stretches.filter(stretch => stretch.blade == :down)
}

test "only the stretch between two lowered fixes is plowed, whatever their order" {
  fixes = [fix_at(0, 0, 0, :up), fix_at(1, 10, 0, :up), fix_at(2, 20, 0), fix_at(3, 30, 0)]
  expect eastings(fixes) == [(0.0, 10.0, :up), (10.0, 20.0, :up), (20.0, 30.0, :down)]
  expect eastings(fixes.reversed()) == eastings(fixes)
}

test "if the blade is both up and down at one time, neither side is plowed, in any order" {
  (first, second) = each((Blade.up, Blade.down), (Blade.down, Blade.up))
  fixes = [fix_at(0, 0, 0), fix_at(1, 10, 0, first), fix_at(1, 10, 0, second), fix_at(2, 20, 0)]
  expect eastings(fixes + [fix_at(3, 30, 0)]).filter(((from, to, _)) => from != to)
    == [(0.0, 10.0, :up), (10.0, 20.0, :up), (20.0, 30.0, :down)]
}

test "of two places at one time that are as likely, the rows' order doesn't pick one" {
  fixes = [fix_at(0, 0, 0), fix_at(1, 10, 0), fix_at(1, -10, 0)]
  expect eastings(fixes.reversed()) == eastings(fixes)
}

test "nothing is known of where a silent truck went" {
  fixes = [fix_at(0, 0, 0), fix_at(1, 10, 0), fix_at(100, 500, 0)]
  expect eastings(fixes) == [(0.0, 10.0, :down), (500.0, 500.0, :down)]
  expect Track.of(fixes, exact).counts == Counts { fixes: 3, dropped: 0, gaps: 1 }
}

test "creeping is merged into the next move" {
  fixes = [fix_at(0, 0, 0), fix_at(1, 0.1, 0.1), fix_at(2, 9, 0), fix_at(3, 9.2, 0)]
  expect eastings(fixes) == [(0.0, 9.2, :down)]
}

test "a move is creeping if it's under half a meter" {
  expect eastings([fix_at(0, 0, 0), fix_at(1, 0.49, 0), fix_at(2, 9, 0)]).size == 1
  expect eastings([fix_at(0, 0, 0), fix_at(1, 0.5, 0), fix_at(2, 9, 0)]).size == 2
}

test "a truck with no fixes has no stretches" {
  expect Track.of([], smoothed)
    == Track { stretches: [], counts: Counts { fixes: 0, dropped: 0, gaps: 0 } }
}

// A fix each second, 8 m further east, and up to about 6 m to one side.
fn wobbly(steps: [(i8, Blade)]) -> List<Fix> {
  List.filled_by(steps.size, at => fix_at(at, F64(at) * 8, F64(steps[at].0) / 20, steps[at].1))
}

fn following(lines: [List<(F64, F64)>], settings: Settings = exact) -> Settings {
  Settings { ..settings, streets: Streets { lines: centerlines_of(lines), snap: 5 } }
}

// A wobbly drive is sometimes out of this street's reach.
fn on_a_street() -> Settings { following([[(-9, 0), (50, 0), (9000, 0)]], smoothed) }

test "a jump is counted, and the track is as if it had never come" (
  steps: List<(i8, Blade)>,
  at: u8,
) {
  if steps.size < 2 { return }
  settings = each(smoothed, on_a_street())
  fixes = wobbly(steps)
  jump = Fix { ..fixes[Int(at) % fixes.size], position: point(0, 1e6) }
  with_jump = Track.of([jump] + fixes, settings)
  expect with_jump.counts.dropped == 1
  expect with_jump.stretches == Track.of(fixes, settings).stretches
}

test "where a truck went with its blade up doesn't change what it plowed" (
  steps: List<(i8, Blade)>,
) {
  straightened = steps.map(((side, blade)) => (if blade == :up { i8(0) } else { side }, blade))
  settings = each(smoothed, on_a_street())
  expect plowed(wobbly(steps), settings) == plowed(wobbly(straightened), settings)
}

// Few times and places, so that the fixes often share one, and choices among them are often tied.
type Second = Int where 0 <= it <= 7
type Stray = Int where -1 <= it <= 1

test "the order of the rows doesn't change the track" (
  log: List<(Second, Stray, Stray, Blade)>,
  seed: u64,
) {
  spread = each(0, 2)
  fixes = log.map(((second, east, north, blade)) => {
    fix_at(second, F64(second * 8 + east * spread), F64(second % 3 + north * spread), blade)
  })

  var shuffled = copy fixes, rng = random.new(seed)
  rng.shuffle(edit shuffled)
  expect Track.of(shuffled, smoothed) == Track.of(fixes, smoothed)
}

fn stretch(
  from: (F64, F64),
  to: (F64, F64),
  blade: Blade,
  came_from: (F64, F64)? = none,
) -> Stretch {
  Stretch {
    path: Segment { from: point(from.0, from.1), to: point(to.0, to.1) },
    blade,
    came_from: came_from.map(((east, north)) => point(east, north)),
  }
}

fn moving(track: Track) -> List<Stretch> {
  track.stretches.filter(each => each.path.from != each.path.to)
}

test "a way is followed round each bend, however short, and on from one hop to the next" {
  blade = each(Blade.all)
  fixes = [fix_at(0, 0, 3, blade), fix_at(5, 30, 3, blade), fix_at(15, 52, 40, blade)]
  track = Track.of(fixes, following([[(-9, 0), (49.9, 0), (50, 0.25), (50, 64.25)]]))
  expect track.counts.hops == HopCounts { all: 2 }
  expect moving(track).map(each => each.path.to.east.round_to(6)) == [30.0, 49.9, 50.0, 50.0]
  expect moving(track).all(each => each.blade == blade)
  for k in 1..4 {
    expect moving(track)[k].came_from == moving(track)[k - 1].path.from
  }
}

test "the steps to and from an unmatched hop are raised" {
  fixes = List.filled_by(5, at => fix_at(at * 5, F64(at) * 32, if at == 2 { 9 } else { 3 }))
  track = Track.of(fixes, following([[(0, 0), (128, 0)]]))
  expect track.counts.hops == HopCounts { all: 4, unmatched: 2 }
  expect moving(track) == [
    stretch((0, 0), (32, 0), :down),
    stretch((32, 0), (32, 3), :up),
    stretch((32, 3), (64, 9), :down),
    stretch((64, 9), (96, 3), :down, (32, 3)),
    stretch((96, 3), (96, 0), :up),
    stretch((96, 0), (128, 0), :down),
  ]
}

test "a run with no matched hop keeps its whole smoothed track" (steps: List<(i8, Blade)>) {
  fixes = wobbly(steps)
  expect moving(Track.of(fixes, following([[(0, 99), (9000, 99)]], smoothed)))
    == moving(Track.of(fixes, smoothed))
}

const diamond: List<List<(F64, F64)>> = [
  [(-32, 0), (0, 0), (40, 30), (80, 0), (112, 0)],
  [(0, 0), (40, -31), (80, 0)],
]

test "a part that's in doubt is left out, and the blade doesn't swing round from it" {
  track = Track.of([fix_at(0, -16, 1), fix_at(20, 96, 1)], following(diamond))
  expect track.counts.hops == HopCounts { all: 1, doubtful: 1 }
  expect moving(track) == [stretch((-16, 0), (0, 0), :down), stretch((80, 0), (96, 0), :down)]
}

test "a way that's all in doubt leaves its two spots, which the runs on each side lead to" {
  fixes = [fix_at(0, -16, 1, :up), fix_at(5, -2, 0), fix_at(25, 82, 0), fix_at(30, 96, 9, :up)]
  track = Track.of(fixes, following([diamond[0][1..4].map(each => each), diamond[1]]))
  expect moving(track) == [stretch((-16, 1), (0, 0), :up), stretch((80, 0), (96, 9), :up)]
}

test "a run of one fix is at its nearest spot" {
  track = Track.of([fix_at(0, 16, 3)], following([[(0, 0), (32, 0)], [(32, 4), (0, 4)]]))
  expect track.stretches == [stretch((16, 4), (16, 4), :up)]
  expect track.counts.hops == HopCounts {}
}

test "all that's plowed is a straight line between two fixes, or runs forward on a piece" (
  seed: u64,
) {
  var rng = random.new(seed)
  town = Town.drawn_by(edit rng)
  fixes = List.filled_by(8, at => Fix { ..fix_at(at * 10, 0, 0), position: anywhere(edit rng) })
  settings = Settings { ..exact, streets: Streets { lines: town.centerlines(), snap: 12 } }
  for each in plowed(fixes, settings) {
    Segment { from, to } = each.path
    expect [from, to].all(end => fixes.any(fix => fix.position == end))
      or town.pieces.any(piece => {
        max(piece.distance_to(from), piece.distance_to(to)) < 1e-9
          and piece.offset().dot(to - from) > 0
      })
  }
}

fn between(from: Int?, until: Int?, settings: Settings = exact) -> Settings {
  window = Window {
    from: from.map(second => Moment.from_seconds(second)),
    until: until.map(second => Moment.from_seconds(second)),
  }

  Settings { ..settings, window }
}

test "a stretch that crosses the window's edge is left out whole, and one that touches it isn't" {
  fixes = List.filled_by(4, at => fix_at(at * 10, F64(at) * 80, 0))
  (from, until) = (each(1, 10), each(20, 29))
  track = Track.of(fixes, between(from, until))
  expect track.stretches == [stretch((80, 0), (160, 0), :down)]
  expect track.counts == Counts { fixes: 2, dropped: 0, gaps: 0 }
  expect Track.of(fixes, between(11, 19)) == Track.of([], exact)
}

test "a gap is counted only if both of its ends are in the window" {
  fixes = [fix_at(0, 0, 0), fix_at(100, 10, 0), fix_at(200, 20, 0), fix_at(300, 30, 0)]
  expect Track.of(fixes, between(1, 299)).counts == Counts { fixes: 2, dropped: 0, gaps: 1 }
}

test "a jump at the window's edge is dropped, though only fixes outside show it up" {
  // The spike is 100 m off. That's too far from the fixes before it, but not from those after.
  spike = fix_at(2, 20, 100)
  fixes = [fix_at(0, 0, 0), fix_at(1, 10, 0), spike, fix_at(10, 100, 0), fix_at(11, 110, 0)]
  track = Track.of(fixes, between(2, none))
  expect track.stretches == [stretch((100, 0), (110, 0), :down)]
  expect track.counts == Counts { fixes: 3, dropped: 1, gaps: 0 }
  expect Track.of(fixes, between(3, none)).counts == Counts { fixes: 2, dropped: 0, gaps: 0 }
}

type Edge = Int where -1 <= it <= 12

fn is_in(second: Int, from: Edge?, until: Edge?) -> Bool {
  (from else -1) <= second <= (until else 999_999)
}

test "with no jumps, a window does just what cutting the log by hand does" (
  steps: List<(i8, Blade)>,
  from: Edge?,
  until: Edge?,
) {
  settings = each(smoothed, on_a_street(), Settings { ..smoothed, max_gap: 500ms })
  fixes = wobbly(steps)
  cut = fixes.filter(fix => is_in(fix.time.seconds(), from, until))
  expect Track.of(fixes, between(from, until, settings)) == Track.of(cut, settings)
}

test "a window drops just the fixes in it that the whole day drops" (
  sides: [Stray; 12],
  from: Edge?,
  until: Edge?,
) {
  // A fix that strays is a jump from those beside it, but not from those two seconds away.
  fixes = List.filled_by(12, at => fix_at(at, F64(at * 8), F64(sides[at] * 50)))
  day = Track.of(fixes, exact).stretches
  inside = fixes.filter(fix => is_in(fix.time.seconds(), from, until))
  kept = inside.filter(fix => day.any(each => [each.path.from, each.path.to].has(fix.position)))

  track = Track.of(fixes, between(from, until, smoothed))
  expect track.stretches == Track.of(kept, smoothed).stretches
  expect track.counts == Counts { fixes: inside.size, dropped: inside.size - kept.size, gaps: 0 }
}
