// Takes the GPS noise out of a run of fixes, with a Kalman filter that runs forward and then back
// (a Rauch-Tung-Striebel smoother). Unlike a moving average, it follows a turn closely, and leaves
// fixes almost alone if they're far apart in time.
import ./fix { Fix }
import ./plane { EastNorth, Segment, zero }

// How much a truck's velocity varies in one second, in (m/s)². Plows brake and turn at about 1.5
// m/s².
const velocity_drift = 2.0

// Nothing is known of the velocity at the first fix, so its variance is large.
const unknown_velocity = 1e6

// Under this many m/s, a velocity may be nothing but rounding, and point any way at all.
const resting_speed = 1e-6

// A position stays among this many fixes on each side of its own. Fewer would leave more noise in.
const neighbors = 3

// What's believed about a truck. East and north are equally uncertain, so they share the variances.
data Estimate {
  position: EastNorth,
  velocity: EastNorth,
  position_variance: F64,
  covariance: F64,
  velocity_variance: F64,
}

// Returns a position for each fix. `gps_error` is a fix's standard deviation in meters, and 0
// leaves the fixes as they are.
pub fn smooth(fixes: [Fix], gps_error: F64) -> List<EastNorth> {
  claim result.size == fixes.size

  if fixes.size < 3 or gps_error == 0 { return fixes.map(fix => fix.position) }

  var estimates = filter_forward(fixes, gps_error * gps_error)
  for index in reverse 1..fixes.size {
    seconds = fixes[index - 1].seconds_until(fixes[index])
    estimates[index - 1] = estimates[index - 1].with_hindsight(estimates[index], seconds)
  }

  List.filled_by(fixes.size, index => {
    nearby = fixes[max(index - neighbors, 0)..min(index + neighbors + 1, fixes.size)]
    kept_among(without_overshoot(estimates[index], fixes, index), nearby)
  })
}

fn filter_forward(fixes: [Fix], fix_variance: F64) -> List<Estimate> {
  var estimates: List<Estimate> = [
    Estimate {
      position: fixes[0].position,
      velocity: zero,
      position_variance: fix_variance,
      covariance: 0,
      velocity_variance: unknown_velocity,
    },
  ]

  for index in 1..fixes.size {
    predicted = estimates[index - 1].after(fixes[index - 1].seconds_until(fixes[index]))
    estimates.push(predicted.corrected(fixes[index].position, fix_variance))
  }

  estimates
}

// Predicts where the truck will be if it carries on as it is.
fn Estimate.after(self, seconds: F64) -> Estimate {
  drift = velocity_drift * seconds
  Estimate {
    position: @position + @velocity * seconds,
    velocity: @velocity,
    position_variance: @position_variance
      + seconds * (2 * @covariance + seconds * (@velocity_variance + drift / 3)),
    covariance: @covariance + seconds * (@velocity_variance + drift / 2),
    velocity_variance: @velocity_variance + drift,
  }
}

fn Estimate.corrected(self, measured: EastNorth, fix_variance: F64) -> Estimate {
  total = @position_variance + fix_variance
  surprise = measured - @position
  Estimate {
    position: @position + surprise * (@position_variance / total),
    velocity: @velocity + surprise * (@covariance / total),
    position_variance: @position_variance * fix_variance / total,
    covariance: @covariance * fix_variance / total,
    velocity_variance: @velocity_variance - @covariance * @covariance / total,
  }
}

// Improves this estimate by the final one for the next fix. The variances aren't needed again.
fn Estimate.with_hindsight(self, next: Estimate, seconds: F64) -> Estimate {
  predicted = @after(seconds)
  (moved, sped) = (next.position - predicted.position, next.velocity - predicted.velocity)

  // The prediction's error, divided by its covariance matrix, and carried back to this fix's time.
  determinant =
    predicted.position_variance * predicted.velocity_variance - predicted.covariance.powi(2)
  position_pull = (moved * predicted.velocity_variance - sped * predicted.covariance) / determinant
  velocity_pull = (sped * predicted.position_variance - moved * predicted.covariance) / determinant
    + position_pull * seconds

  Estimate {
    ..self,
    position: @position + position_pull * @position_variance + velocity_pull * @covariance,
    velocity: @velocity + position_pull * @covariance + velocity_pull * @velocity_variance,
  }
}

// A smoother runs on past a sudden stop, which would plow ground where the blade was already up. So
// in the direction of travel, a position stays among the fixes next to it, and an end stays put.
fn without_overshoot(estimate: Estimate, fixes: [Fix], index: Int) -> EastNorth {
  // A truck at rest has no direction of travel, so any move from its fix could be the wrong way.
  speed = estimate.velocity.length()
  if speed < resting_speed { return fixes[index].position }

  heading = estimate.velocity / speed
  nearby = if 0 < index < fixes.size - 1 {
    fixes[index - 1..index + 2]
  } else {
    fixes[index..index + 1]
  }

  var least = F64.infinity(), most = -F64.infinity()
  for fix in nearby {
    ahead = (fix.position - estimate.position).dot(heading)
    (least, most) = (min(least, ahead), max(most, ahead))
  }

  estimate.position + heading * (max(least, 0.0) + min(most, 0.0))
}

// A smoother also swings wide of a corner, or of a stop where the fixes drift sideways. So this
// returns the nearest point that the fixes surround, which may be the position itself.
fn kept_among(position: EastNorth, fixes: [Fix]) -> EastNorth {
  var nearest = fixes[0].position
  for index, fix in fixes {
    for earlier in fixes[..index] {
      candidate = Segment { from: earlier.position, to: fix.position }.nearest_to(position)
      if (position - candidate).length() < (position - nearest).length() { nearest = candidate }
    }
  }

  // If the position is outside, that's the nearest point of the rim, and every fix is behind it.
  outward = position - nearest
  if fixes.all(fix => (fix.position - position).dot(outward) < 0) { nearest } else { position }
}
