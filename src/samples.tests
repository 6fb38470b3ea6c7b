// Helpers that several modules' tests share.
import ./fix { Blade, Fix }
import ./plane { point }

pub fn fix_at(second: Int, east: F64, north: F64, blade: Blade = :down) -> Fix {
  Fix { time: Moment.epoch() + 1s * second, position: point(east, north), blade }
}
