// Divides a truck's day into legs, in each of which the blade stays up or stays down.
import ./fix { Blade, Fix }

// The kept fixes from `start` up to `end`. It follows a gap if the receiver was silent before it.
pub data Leg { start: Size, end: Size, blade: Blade, follows_gap: Bool }

// `kept` has the indexes of the fixes that weren't dropped. A dropped fix's position is wrong, but
// its blade flag isn't, so that still ends a leg.
pub fn split(fixes: [Fix], kept: [Size], max_gap: Duration) -> List<Leg> {
  require every index in kept { index < fixes.size }
  require every k in 1..kept.size { kept[k - 1] < kept[k] }

  claim are_in_order(result, kept.size)
  claim every leg in result { is_unbroken(leg, fixes, kept, max_gap) }
  claim every leg in result { starts_for_a_reason(leg, fixes, kept, max_gap) }

  var legs = List<Leg>()
  for k, index in kept {
    blade = fixes[index].blade
    follows_gap = k > 0 and fixes[index].time - fixes[kept[k - 1]].time > max_gap
    if k > 0 and not follows_gap and stays(blade, fixes, kept[k - 1], index) {
      legs[legs.size - 1].end = k + 1
    } else {
      legs.push(Leg { start: k, end: k + 1, blade, follows_gap })
    }
  }

  legs
}

fn stays(blade: Blade, fixes: [Fix], first: Size, last: Size) -> Bool {
  require last < fixes.size

  claim result == every index in first..=last { fixes[index].blade == blade }

  for index in first..last + 1 {
    if fixes[index].blade != blade { return false }
  }

  true
}

// The legs follow one another, and take in the first `count` kept fixes.
pub spec fn are_in_order(legs: [Leg], count: Int) -> Bool {
  if legs.size == 0 { return count == 0 }
  legs[0].start == 0
    and legs[legs.size - 1].end == count
    and every k in 1..legs.size { legs[k - 1].end == legs[k].start }
}

// Every fix from the leg's first to its last, dropped or not, has its blade, and none comes late.
pub spec fn is_unbroken(leg: Leg, fixes: [Fix], kept: [Size], max_gap: Duration) -> Bool {
  leg.start < leg.end <= kept.size
    and (every k in leg.start..leg.end { kept[k] < fixes.size })
    and (every index in kept[leg.start]..=kept[leg.end - 1] { fixes[index].blade == leg.blade })
    and every k in leg.start + 1..leg.end {
      fixes[kept[k]].time - fixes[kept[k - 1]].time <= max_gap
    }
}

// A leg is the day's first, or follows a silence, or follows a fix whose blade isn't the same.
pub spec fn starts_for_a_reason(leg: Leg, fixes: [Fix], kept: [Size], max_gap: Duration) -> Bool {
  if leg.start == 0 { return not leg.follows_gap }
  if leg.start >= kept.size { return false }

  (before, first) = (kept[leg.start - 1], kept[leg.start])
  before < first < fixes.size
    and leg.follows_gap == (fixes[first].time - fixes[before].time > max_gap)
    and (leg.follows_gap or any index in before..first { fixes[index].blade != fixes[first].blade })
}
