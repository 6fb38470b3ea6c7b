// One report from a truck's GPS receiver.
import ./plane { EastNorth }

pub type Blade = up | down

pub data Fix { time: Moment, position: EastNorth, blade: Blade }

pub fn Fix.seconds_until(self, later: Fix) -> F64 { (later.time - @time).float_seconds() }
