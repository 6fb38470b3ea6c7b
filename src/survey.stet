// Puts the steps together: from the trucks' logbooks to each lane's share, and the text about them.
import parallel
import unicode
import ./city { Lane, Truck }
import ./coverage { Share }
import ./fleet { Fleet }
import ./nearest
import ./report
import ./route { Route }
import ./track { Counts, Settings, Track }

// There's a count for each truck, and a share for each lane.
pub type Survey {
  pub readonly lanes: List<Lane>,
  pub readonly shares: List<Share>,
  trucks: List<Truck>,
  counts: List<Counts>,
}

pub fn Survey.of(take lanes: List<Lane>, fleet: Fleet, settings: Settings) -> Survey {
  driven = parallel.map(fleet.logbooks.keys(), name => {
    logbook = fleet.logbooks.get(name) else panic("the name is one of the keys")
    Track { stretches, counts } = Track.of(logbook.fixes, settings)
    (Truck { name, blade_width: logbook.blade_width, route: Route.of(stretches) }, counts)
  })

  counts = driven.map(each => each.1)
  var trucks = List<Truck>()
  for (truck, _) in take driven { trucks.push(truck) }

  shares = parallel.map(lanes, lane => coverage.share(lane, trucks))
  Survey { lanes, shares, trucks, counts }
}

pub fn Survey.listing(self, threshold: Share) -> Text {
  listed = report.shortfalls(@shares, threshold)
  approaches = parallel.map(listed, entry => nearest.nearest_truck(@lanes[entry.lane], @trucks))
  report.table_of(listed, approaches, @lanes)
}

// What was left out of each truck's track, and then how many lanes fell short.
pub fn Survey.summary(self, threshold: Share) -> Text {
  var rows: List<List<Text>> = [["truck", "fixes", "dropped", "gaps"]]
  for index, each in @counts {
    rows.push([@trucks[index].name, "{each.fixes}", "{each.dropped}", "{each.gaps}"])
  }

  short = @shares.count(share => share < threshold)
  unicode.format_table(rows, [:left, :right, :right, :right])
    + "lanes under {threshold}: {short} of {@lanes.size}"
}
