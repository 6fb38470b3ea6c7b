const header = "truck,time,lat,lon,blade\n"

fn fleet_of(fixes: Str, trucks: Str = "truck,blade_width\nA,3.5\nB,3\n") -> Fleet {
  var fleet = Fleet.parse(trucks)
  fleet.add_fixes(fixes)
  fleet
}

fn entry_with(blade: Blade) -> Entry {
  Entry { time: Moment.epoch() + 5s, place: Place { latitude: 45, longitude: -73 }, blade }
}

test "each fix goes to its truck, whatever the columns' order" {
  fleet = fleet_of(
    "blade,lon,lat,heading,time,truck\r\nDown, -73, 45,90,1970-01-01T01:00:05+01:00, B\r\n"
  )
  expect fleet.logbooks.get("A") == Logbook { blade_width: 3.5 }
  expect fleet.logbooks.get("B") == Logbook { blade_width: 3, entries: [entry_with(:down)] }
}

test "every row is kept, even one that repeats a time, since its blade may be up" {
  row = "A,1970-01-01T00:00:05Z,45,-73"
  expect fleet_of("{header}{row},down\n{row},up\n{row},up\n").logbooks.get("A")?.entries
    == [entry_with(:down), entry_with(:up), entry_with(:up)]
}

test "the blade's flag has three spellings" {
  expect ["down", "1", "true"].all(flag => blade_of(flag) == :down)
  expect ["up", "0", "false"].all(flag => blade_of(flag) == :up)
  expect fleet_of("{header}A,2027-01-07T04:00:00Z,45,-73,2\n") fails BadRow {
    line: 2,
    problem: :bad_flag,
  }
}

test "a truck needs exactly one blade width" {
  expect fleet_of("{header}C,2027-01-07T04:00:00Z,45,-73,up\n") fails BadRow {
    line: 2,
    problem: :unknown_truck,
  }

  expect Fleet.parse("truck,blade_width\nA,3\nA,4\n") fails BadRow {
    line: 3,
    problem: :listed_twice,
  }

  expect Fleet.parse(
    "truck,blade_width\nA,{each("0", "-3", "100.1", "350", "NaN", "inf", "wide")}\n"
  ) fails csv.RecordError { column: "blade_width", line: 2, .. }
}

test "a fix that isn't a time and a place is refused" {
  expect fleet_of("{header}A,04:00,45,-73,up\n") fails csv.RecordError { column: "time", .. }
  expect fleet_of(
    "{header}A,2027-01-07T04:00:00Z,{each("91", "NaN")},-73,up\n"
  ) fails csv.RecordError { column: "lat", .. }
  expect fleet_of("{header}A,2027-01-07T04:00:00Z,45,181,up\n") fails csv.RecordError {
    column: "lon",
    ..,
  }
}

test "a time that's read by itself has to be the whole of its text" {
  time = "1970-01-01T01:00:05+01:00"
  expect time_of(time) == Moment.epoch() + 5s
  expect time_of(each("", "\"{time}\"", "{time},", "{time}\n{time}", "{time}\"\n\"{time}")) is none
}

fn is_read(parse: fn() fails csv.ParseError | csv.RecordError | BadRow) -> Bool {
  parse() catch _ { return false }
  true
}

test "a file is read only if it names all of its columns, even with no rows" (is_named: [Bool; 7]) {
  columns = ["blade", "lon", "truck", "note", "blade_width", "time", "lat"]
  cells = ["up", "-73", "A", "x", "3", "2027-01-07T04:00:00Z", "45"]
  chosen = List.filled_by(7, at => at).filter(at => is_named[at])
  (names, comma) = (chosen.map(at => columns[at]), each(",", " ,\t"))
  text = names.join(comma) + each("", "\n", "\n{chosen.map(at => cells[at]).join(comma)}\n")

  expect is_read(() => { _ = Fleet.parse(text) })
    == ["truck", "blade_width"].all(name => names.has(name))
  expect is_read(() => { _ = fleet_of(text) })
    == ["truck", "time", "lat", "lon", "blade"].all(name => names.has(name))
}
