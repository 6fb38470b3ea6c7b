// The command line, the files and the exit codes. No other module uses a port.
import cli
import csv
import io
import json
import system
import ./canvas { Side }
import ./centerlines { Centerlines }
import ./coverage { Share }
import ./fleet { BadRow, Fleet }
import ./ground { Ground }
import ./lane_file { BadLane, LaneFile, TooFarApart }
import ./line_file { BadLine }
import ./matching { Streets }
import ./picture
import ./survey { Survey }
import ./track { Settings }
import ./window { Window }

// Maps what the snow plows cleared, and lists the lanes that they didn't, worst first.
data Options {
  fixes: Files,               // CSV with the columns truck, time, lat, lon and blade
  lanes: cli.File,            // GeoJSON with a polygon for each lane
  trucks: cli.File,           // CSV with the columns truck and blade_width, in meters
  out: cli.File,              // where to save the map, as a PPM picture
  width: Side = 1200,         // the map's width in pixels
  height: Side = 900,         // the map's height in pixels
  threshold: Share = 1,       // list the lanes whose cleared share is under this
  max_speed: Speed = 100,     // drop fixes that imply more than this many km/h
  max_gap: Gap = 2m,          // don't sweep between fixes that are further apart in time
  gps_error: GpsError = 1.5,  // how far off a fix usually is, or 0 for no smoothing
  centerlines: cli.File?,     // GeoJSON with lines down the lanes' middles, for tracks to follow
  snap: Snap?,                // how far a fix may be from its centerline (1 to 50) (10 by default)
  from: Time?,                // leave out fixes before this time, such as 2027-01-07T04:00:00Z
  until: Time?,               // leave out fixes after this time, such as 2027-01-07T06:30:00-06:00
}
  where snap is none or centerlines is not none, "--snap needs --centerlines",
    is_in_order(from, until), "--from is later than --until"

Options is cli.Cli {
  fixes as "FIXES"
  out as "-o --out"
  threshold as "--threshold SHARE"
  max_speed as "--max-speed KMH"
  gps_error as "--gps-error METERS"
  snap as "--snap METERS"
  from as "--from TIME"
  until as "--until TIME"
}

type Files = List<cli.File> where it.size > 0
type Speed = F64 where 0 < it <= F64.max_value(), "must be over 0"
type Gap = Duration where it > 0s, "must be over 0"
type GpsError = F64 where it == 0 or 0.001 <= it <= 100, "must be 0, or from 0.001 to 100"
type Snap = F64 where 1 <= it <= 50, "must be from 1 to 50"

// A plain Moment option would refuse some times that a CSV file may have, such as
// 2027-01-07T04:00Z.
data Time { moment: Moment }

Time is Shown {
  fn text(self) -> Text { "{@moment}" }
}

Time is FromText {
  misfit = "must be a date and time with Z or an offset, such as 2027-01-07T04:00:00Z"
  fn read(text: Str) -> Time? { Time { moment: try fleet.time_of(text) } }
}

fn is_in_order(from: Time?, until: Time?) -> Bool {
  not (from is some(first) and until is some(last) and first.moment > last.moment)
}

const default_snap = 10.0

fn Options.settings(self, take drawn: Centerlines?) -> Settings {
  streets: Streets? = if take drawn is some(lines) {
    Streets { lines, snap: @snap else default_snap }
  } else {
    none
  }

  window = Window { from: @from?.moment, until: @until?.moment }
  Settings {
    max_speed: @max_speed / 3.6,
    max_gap: @max_gap,
    gps_error: @gps_error,
    streets,
    window,
  }
}

// The ways that a run can fail. Each one holds the message for the user.
type Failure = bad_input(Text) | read_failed(Text) | out_is_input | write_failed(Text)

fn read_text(file: cli.File) -> Text {
  bytes = io.reader(file.path()).read_all() catch e { fail Failure.read_failed(e.unquoted()) }
  bytes.into_text() else fail Failure.bad_input("{file.text()}: it isn't UTF-8 text")
}

fn read_lanes(file: cli.File) -> LaneFile {
  text = read_text(file)
  lane_file.parse(text) catch e {
    problem = match e {
      json.Error(error) => "{error}"
      BadLane(lane) => "lane {lane.name}: {lane.problem.message}"
      TooFarApart(ends) => "the lanes span more than {lane_file.max_span} degrees of latitude, "
        + "from lane {ends.northern} in the north to lane {ends.southern} in the south"
    }

    fail Failure.bad_input("{file.text()}: {problem}")
  }
}

fn read_centerlines(file: cli.File, edit ground: Ground) -> Centerlines {
  text = read_text(file)
  line_file.parse(text, edit ground) catch e {
    problem = match e {
      json.Error(error) => "{error}"
      BadLine(line) => "feature {line.number}: {line.problem.message}"
    }

    fail Failure.bad_input("{file.text()}: {problem}")
  }
}

fn read_csv<T: Owned>(
  file: cli.File,
  parse: fn(Str) -> T fails csv.ParseError | csv.RecordError | BadRow,
) -> T {
  text = read_text(file)
  parse(text) catch e {
    problem = match e {
      csv.ParseError(error) => "{error}"
      csv.RecordError(error) => "{error}"
      BadRow(row) => "{row.problem.message}, on line {row.line}"
    }

    fail Failure.bad_input("{file.text()}: {problem}")
  }
}

fn read_survey(options: Options) -> Survey {
  var city = read_lanes(options.lanes)
  drawn = options.centerlines.map(file => read_centerlines(file, edit city.ground))
  var trucks = read_csv(options.trucks, text => Fleet.parse(text))
  for file in options.fixes { read_csv(file, text => trucks.add_fixes(text)) }
  Survey.of(take city.lanes, trucks, city.ground, options.settings(drawn))
}

fn refuse_to_overwrite(out: cli.File, input: cli.File) {
  is_input = io.is_same_file(out.path(), input.path()) catch e {
    fail Failure.read_failed(e.unquoted())
  }

  if is_input { fail Failure.out_is_input }
}

fn save_map(out: Path, file: [u8]) {
  io.save_or_print(out, add => add(file)) catch e {
    fail Failure.write_failed("the map wasn't saved: {e.unquoted()}")
  }
}

fn print_list(text: Str) {
  claim if succeeds { io.printed() == text.bytes }

  io.with_stdout(add => add(text)) catch e {
    fail Failure.write_failed("the list is incomplete: {e.unquoted()}")
  }
}

fn run(options: Options) {
  claim before save_map(_, file) { canvas.is_ppm(file, options.width, options.height) }

  // The list and the summary are of the survey that was read, at the threshold that was asked for.
  claim before print_list(text) {
    last read_survey returned found and text == found.listing(options.threshold)
  }

  claim before io.print_error(text) {
    last read_survey returned found and text == found.summary(options.threshold)
  }

  // A run that succeeds has put out each of the three once, and nothing else writes.
  claim if succeeds {
    save_map returned _
      and print_list returned _
      and save_map.calls.size == 1
      and print_list.calls.size == 1
      and io.print_error.calls.size == 1
  }

  claim never uses Stdout except [save_map, print_list]
  claim never uses files except [files.read, save_map]

  refuse_to_overwrite(options.out, options.lanes)
  refuse_to_overwrite(options.out, options.trucks)
  if options.centerlines is some(file) { refuse_to_overwrite(options.out, file) }
  for file in options.fixes { refuse_to_overwrite(options.out, file) }

  found = read_survey(options)
  save_map(
    options.out.path(),
    picture.ppm(found.lanes, found.shares, options.threshold, options.width, options.height),
  )
  print_list(found.listing(options.threshold))
  io.print_error(found.summary(options.threshold))
}

// Prints the message on standard error, with any control characters escaped, and returns the code.
fn report_error(exit_code: u8, message: Str) -> u8 {
  io.report(exit_code, "plowmap: {system.unquoted_line(message)}")
}

fn main() -> u8 {
  options = cli.read<Options>("plowmap", reject_repeats: true) catch e { return cli.report(e) }
  run(options) catch failure {
    return match failure {
      :bad_input(message) => report_error(1, message)
      :read_failed(message) => report_error(2, message)
      :out_is_input => report_error(2, "--out is one of the inputs")
      :write_failed(message) => report_error(3, message)
    }
  }

  0
}
