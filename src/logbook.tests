fn entry_at(second: Int, latitude: F64, longitude: F64, blade: Blade = :down) -> Entry {
  Entry { time: Moment.epoch() + 1s * second, place: Place.of(latitude, longitude), blade }
}

test "rows are one fix only if both their time and their place are the same" {
  apart = [entry_at(0, 45, 9), entry_at(0, 45, 9.000000001), entry_at(0, 46, 9), entry_at(1, 46, 9)]
  expect without_repeats(apart.reversed() + apart) == apart
}

test "a fix is raised if any of its rows is, wherever that row comes" {
  var entries: List<Entry> = [entry_at(0, 45, 9), entry_at(0, 46, 9), entry_at(0, 45, 9)]
  entries.insert(each(0..4), entry_at(0, 45, 9, :up))
  expect without_repeats(entries) == [entry_at(0, 45, 9, :up), entry_at(0, 46, 9)]
}
