// Turns a truck's rows into its fixes. Loggers resend rows and exports overlap, so several rows may
// be one fix.
import ./fix { Blade, Fix }
import ./globe { Place, nowhere }
import ./ground { Ground }

// One row of a file.
pub data Entry { time: Moment, place: Place, blade: Blade }

// What the files say of one truck. The entries are in the order that they were read.
pub data Logbook { blade_width: F64, entries: List<Entry> = [] }

pub fn Logbook.fixes(self, ground: Ground) -> List<Fix> {
  // Each row that's left is one fix, which is lost just if both of its numbers are zero.
  spec rows = without_repeats(@entries)
  claim result.size == rows.size and every k, row in rows {
    result[k].time == row.time
      and result[k].blade == row.blade
      and identical(result[k].position, ground.lay_fixes(rows.map(each => each.place))[k])
      and result[k].is_lost == (row.place.latitude == 0 and row.place.longitude == 0)
  }

  entries = without_repeats(@entries)
  positions = ground.lay_fixes(entries.map(entry => entry.place))
  List.filled_by(entries.size, k => Fix {
    time: entries[k].time,
    position: positions[k],
    blade: entries[k].blade,
    is_lost: entries[k].place == nowhere,
  })
}

fn without_repeats(entries: [Entry]) -> List<Entry> {
  // Each time and place that's in the rows is there once, and no other is.
  claim every entry in entries {
    any fix in result { is_same_fix(fix, entry) }
  }

  claim every fix in result { entries.has(fix) }
  claim every later in 0..result.size {
    every earlier in 0..later { not is_same_fix(result[earlier], result[later]) }
  }

  // Its blade is up if any of its rows says so.
  claim every fix in result {
    (fix.blade == :up) == any entry in entries { is_same_fix(fix, entry) and entry.blade == :up }
  }

  // The first of a fix's rows is kept, so the raised ones go first.
  var fixes = entries.sorted_by(
    entry => (entry.time, entry.place.latitude, entry.place.longitude, entry.blade == :down)
  )
  fixes.dedup_by(entry => (entry.time, entry.place))
  fixes
}

spec fn is_same_fix(a: Entry, b: Entry) -> Bool { a.time == b.time and a.place == b.place }
