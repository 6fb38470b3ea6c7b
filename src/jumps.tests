import ./samples { fix_at }

// Takes a position for each second along a road on which nothing goes over 30 m/s.
fn kept(easts: [F64]) -> List<Size> {
  plausible(List.filled_by(easts.size, second => fix_at(second, easts[second], 0)), 30)
}

test "a spike is dropped, and the fixes around it are kept" {
  expect kept([0, 10, 900, 30, 40]) == [0, 1, 3, 4]
  expect kept([0, 10, 900, 910, 40, 50]) == [0, 1, 4, 5]
  expect kept([0, 10, 20, 900]) == [0, 1, 2]
}

test "a bad first fix doesn't cost the rest of the day" {
  expect kept([5_000_000, 10, 20, 30]) == [1, 2, 3]
}

test "a spike that's only impossible on the way back is the fix to go" {
  expect kept([100, 110, 85, 130, 140]) == [0, 1, 3, 4]
}

test "a last fix that's only impossible from the one before it is the fix to go" {
  expect kept([0, 10, 20, 55]) == [0, 1, 2]
}

test "the maximum speed itself is allowed" {
  expect kept([0, 30, 60]) == [0, 1, 2]
  expect kept([0, 30, 60.01]).size == 2
  expect kept([]).is_empty()
}

test "a truck can't be in two places at one time, but can report one twice" {
  fixes = [fix_at(0, 0, 0), fix_at(1, 5, 9), fix_at(1, 5, 0), fix_at(1, 5, 0), fix_at(2, 9, 0)]
  expect plausible(fixes, 30) == [0, 2, 3, 4]
}

type Small = Int where 0 <= it <= 6
data Report { second: Small, east: Small, north: Small }
type Reports = List<Report> where it.size <= 9

// In whole numbers, at 1.3 m/s. No two of these reports are exactly that speed apart.
fn is_possible(reports: [Report]) -> Bool {
  for k in 1..reports.size {
    (a, b) = (reports[k - 1], reports[k])
    squared = (b.east - a.east).pow(2) + (b.north - a.north).pow(2)
    if 100 * squared > 169 * (b.second - a.second).pow(2) { return false }
  }

  true
}

fn meters_driven(reports: [Report]) -> F64 {
  var meters = 0.0
  for k in 1..reports.size {
    (a, b) = (reports[k - 1], reports[k])
    meters += F64(b.east - a.east).hypot(F64(b.north - a.north))
  }

  meters
}

test "no other choice of fixes keeps more, or as many by a shorter drive" (unsorted: Reports) {
  reports = unsorted.sorted_by(report => report.second)
  var most = 0, shortest = 0.0
  for subset in 0..1 << reports.size {
    var chosen = List<Report>()
    for index, report in reports {
      if ((subset >> index) & 1) == 1 { chosen.push(report) }
    }

    if not is_possible(chosen) { continue }
    if chosen.size > most or (chosen.size == most and meters_driven(chosen) < shortest) {
      (most, shortest) = (chosen.size, meters_driven(chosen))
    }
  }

  fixes = reports.map(report => fix_at(report.second, F64(report.east), F64(report.north)))
  chosen = plausible(fixes, 1.3).map(index => reports[index])
  expect is_possible(chosen)
  expect chosen.size == most
  expect meters_driven(chosen).is_near(shortest, 1e-9)
}
