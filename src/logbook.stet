// Turns a truck's rows into its fixes. Loggers resend rows and exports overlap, so several rows may
// be one fix.
import ./fix { Blade, Fix }
import ./globe { Place, Projection }

// What a receiver logs when it has no position, as it does indoors.
const nowhere = Place { latitude: 0, longitude: 0 }

// One row of a file.
pub data Entry { time: Moment, place: Place, blade: Blade }

// What the files say of one truck. The entries are in the order that they were read.
pub data Logbook { blade_width: F64, entries: List<Entry> = [] }

pub fn Logbook.fixes(self, projection: Projection) -> List<Fix> {
  // Each row that's left is one fix, which is lost just if both of its numbers are zero.
  spec rows = without_repeats(@entries)
  claim result.size == rows.size and every k, row in rows {
    result[k].time == row.time
      and result[k].blade == row.blade
      and identical(result[k].position, @ground(projection).flatten(row.place))
      and result[k].is_lost == (row.place.latitude == 0 and row.place.longitude == 0)
  }

  ground = @ground(projection)
  without_repeats(@entries).map(entry => Fix {
    time: entry.time,
    position: ground.flatten(entry.place),
    blade: entry.blade,
    is_lost: entry.place == nowhere,
  })
}

// A truck may be on the far side of the world from the lanes, and its track mustn't be cut there.
fn Logbook.ground(self, projection: Projection) -> Projection {
  projection.clear_of(@entries.map(entry => entry.place).filter(place => place != nowhere))
}

fn without_repeats(entries: [Entry]) -> List<Entry> {
  // Each time and place that's in the rows is there once, and no other is.
  claim every entry in entries {
    any fix in result { is_same_fix(fix, entry) }
  }

  claim every fix in result { entries.has(fix) }
  claim every later in 0..result.size {
    every earlier in 0..later { not is_same_fix(result[earlier], result[later]) }
  }

  // Its blade is up if any of its rows says so.
  claim every fix in result {
    (fix.blade == :up) == any entry in entries { is_same_fix(fix, entry) and entry.blade == :up }
  }

  // The first of a fix's rows is kept, so the raised ones go first.
  var fixes = entries.sorted_by(
    entry => (entry.time, entry.place.latitude, entry.place.longitude, entry.blade == :down)
  )
  fixes.dedup_by(entry => (entry.time, entry.place))
  fixes
}

spec fn is_same_fix(a: Entry, b: Entry) -> Bool { a.time == b.time and a.place == b.place }
