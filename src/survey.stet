// Puts the steps together: from the trucks' logbooks to each lane's share, and the text about them.
import parallel
import unicode
import ./city { Lane, Truck }
import ./coverage { Share }
import ./fleet { Fleet }
import ./ground { Ground }
import ./nearest
import ./report
import ./route { Route }
import ./track { Counts, Settings, Track }

// There's a count for each truck, and a share for each lane.
pub type Survey {
  pub readonly lanes: List<Lane>,
  pub readonly shares: List<Share>,
  trucks: List<Truck>,
  counts: List<Counts>,
  has_centerlines: Bool,
  circumference: F64,
}
  claim @shares.size == @lanes.size and @counts.size == @trucks.size

pub fn Survey.of(
  take lanes: List<Lane>,
  fleet: Fleet,
  ground: Ground,
  settings: Settings,
) -> Survey {
  claim identical(result.lanes, old lanes)
  claim result.has_centerlines == (settings.streets is not none)
  claim every index, lane in result.lanes {
    result.shares[index] == coverage.share(lane, result.trucks)
  }

  // Each truck is there once, with its own blade, and the track and the counts of its own fixes.
  claim result.trucks.map(truck => truck.name) == fleet.logbooks.keys()
  claim every index, truck in result.trucks {
    fleet.logbooks.get(truck.name) is some(logbook)
      and identical(truck.blade_width, logbook.blade_width)
      and identical(truck.route.stretches, Track.of(logbook.fixes(ground), settings).stretches)
      and result.counts[index] == Track.of(logbook.fixes(ground), settings).counts
  }

  driven = parallel.map(fleet.logbooks.keys(), name => {
    logbook = fleet.logbooks.get(name) else panic("the name is one of the keys")
    Track { stretches, counts } = Track.of(logbook.fixes(ground), settings)
    (Truck { name, blade_width: logbook.blade_width, route: Route.of(stretches) }, counts)
  })

  counts = driven.map(each => each.1)
  var trucks = List<Truck>()
  for (truck, _) in take driven { trucks.push(truck) }

  shares = parallel.map(lanes, lane => coverage.share(lane, trucks))
  has_centerlines = settings.streets is not none
  Survey { lanes, shares, trucks, counts, has_centerlines, circumference: ground.circumference() }
}

pub fn Survey.listing(self, threshold: Share) -> Text {
  // Under the headings, each shortfall has a row with its own lane's share, name and nearest truck.
  spec short = report.shortfalls(@shares, threshold)
  claim if short.size == 0 {
    result == ""
  } else {
    any unicode.format_table(rows, _) returned text {
      result == text and rows.size == short.size + 1 and every k, entry in short {
        report.is_lane_row(
          rows[k + 1],
          @shares[entry.lane],
          @lanes[entry.lane],
          nearest.nearest_truck(@lanes[entry.lane], @trucks, @circumference),
        )
      }
    }
  }

  listed = report.shortfalls(@shares, threshold)
  approaches = parallel.map(
    listed,
    entry => nearest.nearest_truck(@lanes[entry.lane], @trucks, @circumference),
  )
  report.table_of_lanes(listed, approaches, @lanes)
}

// What was left out of each truck's track, and then how many lanes fell short.
pub fn Survey.summary(self, threshold: Share) -> Text {
  // Each truck has a row with its own counts, and the last line counts the lanes that are listed.
  claim any unicode.format_table(rows, _) returned text {
    result
        == text
          + "lanes under {threshold}: {report.shortfalls(@shares, threshold).size} of {@lanes.size}"
      and rows.size == @trucks.size + 1
      and every k, each in @counts {
        report.is_truck_row(rows[k + 1], @trucks[k].name, each, @has_centerlines)
      }
  }

  listed = @shares.count(share => share < threshold)
  report.table_of_trucks(@trucks, @counts, @has_centerlines)
    + report.last_line(threshold, listed, @lanes.size)
}
