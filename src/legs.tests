import ./samples { fix_at }

fn ranges(reports: [(Int, Blade)], kept: [Size]) -> List<(Size, Size, Blade, Bool)> {
  fixes = reports.map(((second, blade)) => fix_at(second, 0, 0, blade))
  split(fixes, kept, 60s).map(leg => (leg.start, leg.end, leg.blade, leg.follows_gap))
}

test "a leg ends where the blade moves" {
  expect ranges([(0, :up), (1, :down), (2, :down), (3, :up)], [0, 1, 2, 3])
    == [(0, 1, :up, false), (1, 3, :down, false), (3, 4, :up, false)]
  expect ranges([], []).is_empty()
}

test "a dropped fix ends a leg only if its blade had moved" {
  expect ranges([(0, :down), (1, :down), (2, :down)], [0, 2]) == [(0, 2, :down, false)]
  expect ranges([(0, :down), (1, :up), (2, :down)], [0, 2])
    == [(0, 1, :down, false), (1, 2, :down, false)]
}

test "a leg ends at a silence of more than the limit" {
  expect ranges([(0, :down), (60, :down), (121, :down)], [0, 1, 2])
    == [(0, 2, :down, false), (2, 3, :down, true)]
}
