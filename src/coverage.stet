// Works out how much of a lane the blades passed over. It cuts polygons and doesn't count pixels,
// so the answer doesn't depend on the size of the map.
import ./city { Lane, Truck }
import ./convex { Convex }
import ./patch { Patch }
import ./sweep

pub type Fraction = Decimal(4)
pub type Share = Fraction where 0 <= it <= 1

// Square meters.
data Tally { cleared: F64 = 0, missed: F64 = 0 }

pub fn share(lane: Lane, trucks: [Truck]) -> Share {
  claim if never_lowered(trucks) { result == 0 }

  var tally = Tally {}
  for patch in lane.patches {
    invariant if never_lowered(trucks) { tally.cleared == 0 }

    for at, swaths in swaths_over(patch, trucks) { tally.add(patch.pieces[at], swaths) }
  }

  tally.share()
}

// Returns, for each of the patch's pieces, the swaths that overlap it.
fn swaths_over(patch: Patch, trucks: [Truck]) -> List<List<Convex>> {
  claim every swaths in result {
    every swath in swaths {
      any truck in trucks { is_swept_by(swath, truck) }
    }
  }

  var found = List.filled(patch.pieces.size, List<Convex>())
  for truck in trucks {
    truck.route.each_near(patch, truck.blade_width / 2, (at, index) => {
      for swath in take sweep.swaths(truck.route.stretches[index], truck.blade_width) {
        if swath.overlaps(patch.pieces[at]) { found[at].push(swath) }
      }
    })
  }

  found
}

spec fn never_lowered(trucks: [Truck]) -> Bool {
  every truck in trucks {
    every stretch in truck.route.stretches { stretch.blade == :up }
  }
}

// The swath is under this truck's blade, at its own width, along a stretch where it was down.
spec fn is_swept_by(swath: Convex, truck: Truck) -> Bool {
  any stretch in truck.route.stretches {
    stretch.blade == :down
      and any each in sweep.swaths(stretch, truck.blade_width) { identical(each, swath) }
  }
}

// Cuts a swath out of the piece, and goes on with each part that's left and the swaths that overlap
// it. Ground that's been cut out is gone, so it can't be counted twice.
fn Tally.add(edit self, piece: Convex, swaths: [Convex]) {
  claim if swaths.size == 0 { identical(@cleared, old @cleared) }

  var waiting: List<(Convex, List<Size>)> = [(piece, List.filled_by(swaths.size, index => index))]
  while waiting.pop() is some((part, overlapping)) {
    if overlapping.is_empty() {
      @missed += part.area
      continue
    }

    // Swaths are in the order they were driven, so the middle one tends to halve the rest.
    chosen = overlapping[overlapping.size / 2]
    cut = part.cut_by(swaths[chosen])
    if cut.inside is some(inside) { @cleared += inside.area }
    for rest in take cut.outside {
      others = overlapping.filter(index => index != chosen and swaths[index].overlaps(rest))
      waiting.push((rest, others))
    }
  }
}

// Rounds down, so that a lane with a patch left never shows as 1. The millionth that's added first
// only makes up for rounding in the areas.
fn Tally.share(self) -> Share {
  claim if @cleared == 0 { result == 0 }

  fraction = @cleared / (@cleared + @missed)
  prove if @cleared == 0 { fraction == 0 or fraction.is_nan() }
  units = ((fraction + 1e-6) * 10_000).floor().to_int(0, 10_000) else panic("a lane has an area")
  Fraction.units(units)
}
