// Helpers that several modules' tests share.
import ./centerlines { Centerlines }
import ./city { Lane, Truck }
import ./convex { Convex }
import ./fix { Blade, Fix }
import ./plane { point }
import ./route { Route }
import ./track { Settings, Track }

pub fn fix_at(second: Int, east: F64, north: F64, blade: Blade = :down) -> Fix {
  Fix { time: Moment.epoch() + 1s * second, position: point(east, north), blade }
}

pub fn rectangle(west: F64, south: F64, east: F64, north: F64) -> Convex {
  Convex.of([point(west, south), point(west, north), point(east, north), point(east, south)])
    else panic("the rectangle has an area")
}

pub fn lane_of(corners: [(F64, F64)]) -> Lane {
  Lane.of("lane", [[corners.map(((east, north)) => point(east, north))]])
}

pub fn area_of(lane: Lane) -> F64 {
  lane.patches.sum(patch => patch.pieces.sum(piece => piece.area))
}

// 100 m long and 4 m wide.
pub fn street() -> Lane { lane_of([(0, 0), (100, 0), (100, 4), (0, 4)]) }

// A truck that reports every ten seconds, and whose track isn't smoothed.
pub fn truck_of(name: Str, blade_width: F64, stops: [(F64, F64, Blade)]) -> Truck {
  fixes = List.filled_by(stops.size, at => fix_at(at * 10, stops[at].0, stops[at].1, stops[at].2))
  track = Track.of(fixes, Settings { max_speed: 100, max_gap: 60s, gps_error: 0 })
  Truck { name, blade_width, route: Route.of(track.stretches) }
}

pub fn centerlines_of(lines: [List<(F64, F64)>]) -> Centerlines {
  Centerlines.of(lines.map(line => line.map(((east, north)) => point(east, north))))
}
