// Reads the trucks and their fixes from CSV. Columns are found by name, and others are ignored.
import csv
import ./fix { Blade }
import ./globe { Latitude, Longitude, Place }
import ./logbook { Entry, Logbook }

type Name = Text where not it.is_empty(), "can't be blank"
type BladeWidth = F64 where 0 < it <= 100, "must be in meters, over 0 and at most 100"

data TruckRow { truck: Name, blade_width: BladeWidth }
TruckRow is csv.Csv

data FixRow { truck: Name, time: Moment, lat: Latitude, lon: Longitude, blade: Text }
FixRow is csv.Csv

data TimeRow { time: Moment }
TimeRow is csv.Csv

const trimmed = csv.RecordOptions { trim_cells: true }

pub type Fleet { pub readonly logbooks: Map<Text, Logbook> }

pub data BadRow { line: Size, problem: RowProblem }

pub table RowProblem | message: Str {
  listed_twice       | "this truck is already listed"
  unknown_truck      | "this truck isn't in the trucks file"
  bad_flag           | "the blade must be down or up, 1 or 0, or true or false"
}

pub fn Fleet.parse(text: Str) -> Fleet {
  var logbooks = Map<Text, Logbook>(), rows = rows_of<TruckRow>(text)
  while rows.next() {
    row = rows.decode<TruckRow>(trimmed)
    if logbooks.has(row.truck) { fail BadRow { line: rows.line, problem: :listed_twice } }
    logbooks[row.truck] = Logbook { blade_width: row.blade_width }
  }

  Fleet { logbooks }
}

pub fn Fleet.add_fixes(edit self, text: Str) {
  var rows = rows_of<FixRow>(text)
  while rows.next() {
    row = rows.decode<FixRow>(trimmed)
    blade = blade_of(row.blade.lower_ascii())
      else fail BadRow { line: rows.line, problem: :bad_flag }
    edit logbook = @logbooks.get(row.truck)
      else fail BadRow { line: rows.line, problem: :unknown_truck }
    logbook.entries.push(Entry { time: row.time, place: Place.of(row.lat, row.lon), blade })
  }
}

// Reads a time as it would be read in a fix, by making it the only cell of a file.
pub fn time_of(text: Str) -> Moment? {
  quoted = `"` + text.replace(`"`, `""`) + `"`
  rows = csv.decode<TimeRow>("time\n{quoted}", ',', trimmed) catch _ { return none }
  rows.first()?.time
}

// Decoding a row finds a missing column too, but the wrong file may have only one line, or none.
fn rows_of<Row: csv.Csv>(text: Str) -> csv.Reader {
  rows = csv.named_reader(text, ',')
  for column in csv.column_names<Row>() {
    if not rows.names.any(name => name.trim() == column) {
      fail csv.RecordError { column, line: rows.line, message: "there's no column with this name" }
    }
  }

  rows
}

table blade_of(flag: Str) -> Blade? {
  "down" or "1" or "true" => :down
  "up" or "0" or "false"  => :up
  else                    => none
}
