// The list of the lanes that need another pass.
import unicode
import ./city { Lane }
import ./coverage { Share }
import ./nearest { Approach }

// `lane` is an index into the lanes.
pub data Shortfall { lane: Size, share: Share }

// Takes each lane's share. Lanes with the same share stay in their order.
pub fn shortfalls(shares: [Share], threshold: Share) -> List<Shortfall> {
  // Each entry is a lane under the threshold, with its own share.
  claim every entry in result {
    entry.lane < shares.size and entry.share == shares[entry.lane] and entry.share < threshold
  }

  // No such lane is missing, or listed twice.
  claim every lane, share in shares {
    if share < threshold { result.count(entry => entry.lane == lane) == 1 }
  }

  claim every k in 1..result.size { result[k - 1].share <= result[k].share }

  var listed = List<Shortfall>()
  for lane, share in shares {
    if share < threshold { listed.push(Shortfall { lane, share }) }
  }

  listed.sort_by(entry => entry.share.units)
  listed
}

// Formats a line for each shortfall, with the approach at the same index, under a line of headings.
// There's no text at all if no lane fell short.
pub fn table_of(listed: [Shortfall], approaches: [Approach?], lanes: [Lane]) -> Text {
  require approaches.size == listed.size

  if listed.is_empty() { return "" }

  var rows: List<List<Text>> = [["share", "lane", "nearest truck", "distance"]]
  for index, entry in listed {
    var row: List<Text> = ["{entry.share}", lanes[entry.lane].name]
    if approaches[index] is some(approach) {
      row.append([approach.truck, "{approach.distance.to_fixed(1)} m"])
    } else {
      row.append(["-", "-"])
    }

    rows.push(row)
  }

  unicode.format_table(rows, [:left, :left, :left, :right])
}
