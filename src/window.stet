// The times whose passes count.

// Both instants are included. An end that isn't given is open.
pub data Window { from: Moment? = none, until: Moment? = none }

pub fn Window.has(self, time: Moment) -> Bool {
  claim result
    == not ((@from is some(first) and time < first) or (@until is some(last) and time > last))

  (@from else time) <= time <= (@until else time)
}
