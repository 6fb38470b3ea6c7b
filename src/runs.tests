import ./samples { fix_at }

fn seconds(fixes: [Fix]) -> List<(List<Int>, Blade, Bool)> {
  of(fixes, 30, 60s, Window {})
    .map(run => (run.fixes.map(fix => fix.time.seconds()), run.blade, run.follows_gap))
}

test "a run ends where the blade moves" {
  expect seconds([fix_at(0, 0, 0, :up), fix_at(1, 0, 0), fix_at(2, 0, 0), fix_at(3, 0, 0, :up)])
    == [([0], :up, false), ([1, 2], :down, false), ([3], :up, false)]
  expect seconds([]).is_empty()
}

test "a dropped fix ends a run only if its blade had moved" {
  expect seconds([fix_at(0, 0, 0), fix_at(1, 900, 0), fix_at(2, 0, 0)]) == [([0, 2], :down, false)]
  expect seconds([fix_at(0, 0, 0), fix_at(1, 900, 0, :up), fix_at(2, 0, 0)])
    == [([0], :down, false), ([2], :down, false)]
}

test "a run ends at a silence of more than the limit" {
  expect seconds([fix_at(0, 0, 0), fix_at(60, 0, 0), fix_at(121, 0, 0)])
    == [([0, 60], :down, false), ([121], :down, true)]
}

test "a day is divided at each move of the blade and each silence, and a jump is in no run" {
  fixes = [
    fix_at(100, 50, 0),
    fix_at(0, 0, 0, :up),
    fix_at(1, 10, 0),
    fix_at(2, 900, 0),
    fix_at(3, 30, 0),
    fix_at(4, 900, 0, :up),
    fix_at(5, 50, 0),
  ]

  expect seconds(fixes)
    == [([0], :up, false), ([1, 3], :down, false), ([5], :down, false), ([100], :down, true)]
}
