// One report from a truck's GPS receiver.
import ./plane { EastNorth }

pub type Blade = up | down

// A receiver that's lost still reports the time and the blade, but its position means nothing.
pub data Fix { time: Moment, position: EastNorth, blade: Blade, is_lost: Bool = false }

pub fn Fix.seconds_until(self, later: Fix) -> F64 { (later.time - @time).float_seconds() }

// Sorts one truck's fixes. Rows come in any order, so of two fixes at one time, nobody knows which
// was first. If either has the blade up, both count as raised, or the wrong side could be swept.
pub fn in_order(unsorted: [Fix]) -> List<Fix> {
  claim is_permutation(result.map(time_and_place), unsorted.map(time_and_place))
  claim every later in 0..result.size {
    every earlier in 0..later { result[earlier].time <= result[later].time }
  }

  claim every fix in result { (fix.blade == :up) == is_raised_at(fix.time, unsorted) }

  // The place is in the key so that the rows' order can't settle a tie between two fixes.
  var fixes = unsorted.sorted_by(
    fix => (fix.time, fix.blade == :down, fix.position.east.bits(), fix.position.north.bits())
  )

  // The first fix at each time has the right blade already, and the loop hands it on.
  spec sorted = fixes
  for index in 1..fixes.size {
    // Without this, the search for a proof is close to its limit.
    invariant fixes.size == sorted.size and every k, fix in fixes {
      fix.time == sorted[k].time
        and if k < index {
          (fix.blade == :up) == is_raised_at(sorted[k].time, unsorted)
        } else {
          fix.blade == sorted[k].blade
        }
    }

    if fixes[index].time == fixes[index - 1].time { fixes[index].blade = fixes[index - 1].blade }
  }

  fixes
}

pub spec fn time_and_place(fix: Fix) -> (Moment, EastNorth, Bool) {
  (fix.time, fix.position, fix.is_lost)
}

pub spec fn is_raised_at(time: Moment, fixes: [Fix]) -> Bool {
  any fix in fixes { fix.time == time and fix.blade == :up }
}
