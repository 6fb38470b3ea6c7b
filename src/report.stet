// Lays out all that's printed: the list of the lanes that need another pass, and the counts.
import unicode
import ./city { Lane, Truck }
import ./coverage { Share }
import ./nearest { Approach }
import ./track { Counts }

// `lane` is an index into the lanes.
pub data Shortfall { lane: Size, share: Share }

// Takes each lane's share.
pub fn shortfalls(shares: [Share], threshold: Share) -> List<Shortfall> {
  // Each entry is a lane under the threshold, with its own share.
  claim every entry in result {
    entry.lane < shares.size and entry.share == shares[entry.lane] and entry.share < threshold
  }

  // No such lane is missing, or listed twice.
  claim every lane, share in shares {
    if share < threshold { result.count(entry => entry.lane == lane) == 1 }
  }

  claim result.size == shares.count(share => share < threshold)

  // The worst is first, and lanes with the same share stay in their order.
  claim every k in 1..result.size { result[k - 1].share <= result[k].share }
  claim every k in 1..result.size {
    if result[k - 1].share == result[k].share { result[k - 1].lane < result[k].lane }
  }

  var listed = List<Shortfall>()
  for lane, share in shares {
    invariant every later in 0..listed.size {
      every earlier in 0..later { listed[earlier].lane < listed[later].lane }
    }

    if share < threshold { listed.push(Shortfall { lane, share }) }
  }

  listed.sort_by(entry => entry.share.units)
  listed
}

// Formats a line for each shortfall, with the approach at the same index, under a line of headings.
// There's no text at all if no lane fell short.
pub fn table_of_lanes(listed: [Shortfall], approaches: [Approach?], lanes: [Lane]) -> Text {
  require approaches.size == listed.size

  claim if listed.size == 0 {
    result == ""
  } else {
    any unicode.format_table(rows, _) returned text {
      result == text and rows.size == listed.size + 1 and every k, entry in listed {
        entry.lane < lanes.size
          and is_lane_row(rows[k + 1], entry.share, lanes[entry.lane], approaches[k])
      }
    }
  }

  if listed.is_empty() { return "" }

  var rows: List<List<Text>> = [["share", "lane", "nearest truck", "distance"]]
  for index, entry in listed {
    invariant rows.size == index + 1 and every k, done in listed[..index] {
      done.lane < lanes.size
        and is_lane_row(rows[k + 1], done.share, lanes[done.lane], approaches[k])
    }

    var row: List<Text> = ["{entry.share}", lanes[entry.lane].name]
    if approaches[index] is some(approach) {
      row.append([approach.truck, "{approach.distance.to_fixed(1)} m"])
    } else {
      row.append(["-", "-"])
    }

    rows.push(row)
  }

  unicode.format_table(rows, [:left, :left, :left, :right])
}

// Formats a line for each truck, with the counts at the same index, under a line of headings.
pub fn table_of_trucks(trucks: [Truck], counts: [Counts], has_centerlines: Bool) -> Text {
  require counts.size == trucks.size

  claim any unicode.format_table(rows, _) returned text {
    result == text and rows.size == trucks.size + 1 and every k, each in counts {
      is_truck_row(rows[k + 1], trucks[k].name, each, has_centerlines)
    }
  }

  var headings: List<Text> = ["truck", "fixes", "dropped", "gaps"]
  if has_centerlines { headings.append(["hops", "unmatched", "doubtful"]) }

  var rows: List<List<Text>> = [headings]
  for index, each in counts {
    invariant rows.size == index + 1 and every k, done in counts[..index] {
      is_truck_row(rows[k + 1], trucks[k].name, done, has_centerlines)
    }

    var row: List<Text> = [trucks[index].name, "{each.fixes}", "{each.dropped}", "{each.gaps}"]
    if has_centerlines {
      row.append(["{each.hops.all}", "{each.hops.unmatched}", "{each.hops.doubtful}"])
    }

    rows.push(row)
  }

  unicode.format_table(rows, [:left, :right, :right, :right, :right, :right, :right])
}

pub fn last_line(threshold: Share, listed: Size, lanes: Size) -> Text {
  "lanes under {threshold}: {listed} of {lanes}"
}

// The cells are the share, the lane's name, and the truck with its distance.
pub spec fn is_lane_row(row: [Text], share: Share, lane: Lane, approach: Approach?) -> Bool {
  opaque
  row.size == 4
    and row[0] == "{share}"
    and row[1] == lane.name
    and if approach is some(found) {
      row[2] == found.truck and row[3] == "{found.distance.to_fixed(1)} m"
    } else {
      row[2] == "-" and row[3] == "-"
    }
}

// The cells are the truck's name and its counts, with those of its hops if there are centerlines.
pub spec fn is_truck_row(row: [Text], truck: Text, counts: Counts, has_centerlines: Bool) -> Bool {
  row.size == (if has_centerlines { 7 } else { 4 })
    and row[0] == truck
    and row[1] == "{counts.fixes}"
    and row[2] == "{counts.dropped}"
    and row[3] == "{counts.gaps}"
    and if has_centerlines {
      row[4] == "{counts.hops.all}"
        and row[5] == "{counts.hops.unmatched}"
        and row[6] == "{counts.hops.doubtful}"
    }
}
