import random
import ./plain_town { PlainSpot, Town, anywhere, length_of, plain }
import ./plane { point }
import ./samples { centerlines_of, fix_at }

fn matched(lines: [List<(F64, F64)>], fixes: [Fix], max_speed: F64 = 30) -> List<Hop> {
  hops(fixes, Streets { lines: centerlines_of(lines), snap: 10 }, max_speed)
}

fn ends_of_hops(eastings: [F64]) -> List<(Size, Size)> {
  fixes = List.filled_by(eastings.size, at => fix_at(at, eastings[at], 0))
  matched([], fixes).map(hop => (hop.first, hop.last))
}

test "a waypoint is twice the snap from the one before, or is the last fix" {
  expect ends_of_hops([0, 19.99, 20, 1, 39, 41, 42]) == [(0, 2), (2, 5), (5, 6)]
  expect ends_of_hops([0, 20, 40]) == [(0, 1), (1, 2)]
  expect ends_of_hops([0, 0, 0]) == [(0, 2)]
  expect ends_of_hops([0]).is_empty()
}

test "a way may be three times the straight distance, and no more" {
  (depth, has_way) = each((40.0, true), (40.01, false))
  hairpin: List<(F64, F64)> = [(0, 0), (0, depth), (40, depth), (40, 0)]
  hop = matched([hairpin], [fix_at(0, 0, 0), fix_at(60, 40, 0)])[0]
  expect (hop.way is not none) == has_way
}

test "a way may need the maximum speed, and no more" {
  (max_speed, has_way) = each((20.0, true), (19.99, false))
  corner: List<(F64, F64)> = [(0, 0), (100, 0), (100, 100)]
  hop = matched([corner], [fix_at(0, 0, 0), fix_at(10, 100, 100)], max_speed)[0]
  expect (hop.way is not none) == has_way
}

test "a truck is put in the lane that runs its way, though the other is nearer" {
  fixes = [fix_at(0, 0, 4), fix_at(5, 40, 5), fix_at(10, 80, 4)]
  found = matched([[(-50, 0), (150, 0)], [(150, 4), (-50, 4)]], fixes)
  expect found.map(hop => hop.way?.to.position) == [point(40, 0), point(80, 0)]
}

test "a waypoint with no spot leaves just its own two hops unmatched" {
  fixes = List.filled_by(5, at => fix_at(at * 5, F64(at) * 40, if at == 2 { 10.01 } else { 10 }))
  expect matched([[(-50, 0), (250, 0)]], fixes).map(hop => hop.way is none)
    == [false, true, true, false]
}

// The length of the hop's way, as README.md defines it.
fn plain_way(town: Town, from: Fix, to: Fix, ends: [PlainSpot?], max_speed: F64) -> F64? {
  length = length_of(try town.paths(try ends[0], try ends[1]).first())
  seconds = F64(to.time.seconds() - from.time.seconds())
  is_too_long = length > 3 * (to.position - from.position).length() or length / seconds > max_speed
  if is_too_long { none } else { length }
}

fn plain_total(town: Town, waypoints: [Fix], spots: [PlainSpot?], max_speed: F64) -> F64 {
  var total = 0.0
  for k, waypoint in waypoints {
    if spots[k] is some(spot) { total += 2 * (spot.position - waypoint.position).length() }
    if k > 0 {
      unmatched = 3 * (waypoint.position - waypoints[k - 1].position).length()
      way = plain_way(town, waypoints[k - 1], waypoint, spots[k - 1..=k], max_speed)
      total += way else unmatched
    }
  }

  total
}

// Each way to give every waypoint one of its spots.
fn all_choices(town: Town, waypoints: [Fix], snap: F64) -> List<List<PlainSpot?>> {
  var choices: List<List<PlainSpot?>> = [[]]
  for waypoint in waypoints {
    var spots: List<PlainSpot?> = town.spots_near(waypoint.position, snap).map(spot => some(spot))
    if spots.is_empty() { spots.push(none) }
    choices = choices.flat_map(choice => spots.map(spot => choice + [spot]))
  }

  choices
}

test "no other choice of spots has a lower total, and each hop has its own spots' way" (seed: u64) {
  var rng = random.new(seed)
  town = Town.drawn_by(edit rng)
  (snap, max_speed) = (3 + rng.float() * 9, 3 + rng.float() * 15)
  streets = Streets { lines: town.centerlines(), snap }
  fixes = List.filled_by(2 + rng.below(3), at => {
    Fix { ..fix_at(at * 10, 0, 0), position: anywhere(edit rng) }
  })

  waypoints = waypoint_indexes(fixes, snap).map(index => fixes[index])
  spots = best_spots(waypoints, streets, max_speed)
  taken = spots.map(spot => spot.map(each => plain(each, streets.lines)))
  choices = all_choices(town, waypoints, snap)
  expect choices.any(
    choice => choice.map(spot => spot?.position) == taken.map(spot => spot?.position)
  )

  total = plain_total(town, waypoints, taken, max_speed)
  expect choices.all(choice => total <= plain_total(town, waypoints, choice, max_speed) + 1e-9)

  for k, hop in hops(fixes, streets, max_speed) {
    expect hop.way.map(way => length_of(way.moves(streets.lines)))
      == plain_way(town, fixes[hop.first], fixes[hop.last], taken[k..=k + 1], max_speed)
    if hop.way is some(way) { expect way.from == spots[k] and way.to == spots[k + 1] }
  }
}
