// The command line. Only this module touches files.
import cli
import csv
import io
import system
import tzdata
import unicode
import zone { Zone }
import ./chart
import ./history { History }
import ./own_output
import ./period { Range }
import ./readings { Reading }
import ./report
import ./seasons { Hemisphere }
import ./sectors
import ./speeds { CalmLimit, Unit }
import ./survey { Settings }
import ./timestamps
import ./vane

// Draws seasonal wind roses from CSV files of wind readings, or from standard input.
data Options {
  files: List<cli.File>,
  out: cli.File?,  // where to save the result, in place of printing it
  table: Bool,  // give tables of seconds in place of the SVG
  from: Text?,  // where the period starts, such as 2025-01-01 (default: the earliest reading)
  to: Text?,  // the period runs up to this, and leaves it out (default: the latest reading)
  history: cli.File?,  // the station's changes of vane, and times to skip
  unit: Unit = :mps,  // the unit that the speeds are in
  calm: CalmLimit?,  // slower winds are calms (default: about 0.5 m/s)
  hold: Wait = 1h,  // the longest that one reading can last
  sectors: sectors.Count = 16,  // how many petals a rose has
  vane: vane.Points?,  // how many positions the vane has (default: found from the readings)
  jam: Wait?,  // how much wind a vane must sit through to be jammed (default: 6h to 48h, by vane)
  zone: Text = "UTC",  // the station's time zone, such as Europe/London
  hemisphere: Hemisphere = :north,  // for the names of the seasons
  time_column: Text = "time",
  speed_column: Text = "speed",
  direction_column: Text = "direction",
  missing: List<Text>,            // what the station writes for no value, such as -9999
  missing_speed: List<Text>,      // the same, for speeds alone
  missing_direction: List<Text>,  // the same, for directions alone
}

Options is cli.Cli {
  files as "FILE",
  out as "-o --out FILE",
  from as "--from TIME",
  to as "--to TIME",
  history as "--history FILE",
  unit as "--unit",
  calm as "--calm SPEED",
  zone as "--zone NAME",
  hemisphere as "--hemisphere"
}

type Wait = Duration where it >= 1s, "must be at least 1s"

// Each holds the message for the user.
type Failure = bad_option(Text) | bad_input(Text) | lost_output(Text)

fn Options.station_zone(self) -> Zone {
  tzdata.load(@zone) else fail Failure.bad_option("no time zone is called \"{@zone}\"")
}

fn Options.range(self, station_zone: Zone) -> Range {
  var range = Range {}
  if @from is some(text) {
    range = Range { from: read_time("--from", text, station_zone) }
  }

  if @to is some(text) {
    to = read_time("--to", text, station_zone)
    if to <= range.from { fail Failure.bad_option("--to has to be after --from") }
    range.to = to
  }

  range
}

fn read_time(option: Str, text: Str, station_zone: Zone) -> Int {
  timestamps.parse_given(unicode.trim(text), station_zone)
    else fail Failure.bad_option("{option}: \"{text}\" isn't {timestamps.given_form}")
}

fn Options.settings(self, station_zone: Zone) -> Settings {
  Settings {
    unit: @unit,
    calm_below: @calm else @unit.calm_below,
    longest_hold: @hold.seconds(),
    sectors: @sectors,
    vane_points: @vane,
    jam_limit: @jam?.seconds(),
    hemisphere: @hemisphere,
    zone: station_zone,
    history: if @history is some(file) { read_history(file, station_zone) } else { none },
  }
}

fn Options.format(self, station_zone: Zone) -> readings.Format {
  readings.Format {
    time_column: @time_column,
    speed_column: @speed_column,
    direction_column: @direction_column,
    missing_speeds: @missing + @missing_speed,
    missing_directions: @missing + @missing_direction,
    zone: station_zone,
  }
}

fn read_history(file: cli.File, station_zone: Zone) -> History {
  bytes = io.read(file.path()) catch e { fail Failure.bad_input("{e}") }
  history.parse(bytes.utf8_lossy(), station_zone) catch e {
    fail Failure.bad_input("{file.text()}: {e.message()}")
  }
}

fn read_one(file: cli.File?, format: readings.Format) -> List<Reading> {
  name = file?.text() else "standard input"
  bytes = io.reader_or_stdin(file?.path()).read_all() catch e { fail Failure.bad_input("{e}") }

  // Older loggers write the degree sign in Latin-1, usually in a column that isn't read.
  readings.parse(bytes.utf8_lossy(), format) catch e {
    fail Failure.bad_input(match e {
      csv.ParseError(problem) => "{name}: {problem}"
      readings.Error(problem) => "{name}: {problem.message()}"
    })
  }
}

fn read_all(files: [cli.File], format: readings.Format) -> List<Reading> {
  if files.is_empty() { return read_one(none, format) }
  files.flat_map(file => read_one(file, format))
}

// A link such as /dev/stdout may lead to a file, which a save writes to and doesn't replace.
fn is_stream(path: Path) -> Bool {
  io.stat_no_follow(path)?.kind == :link and Disk.save_target(path) is :same
}

// This goes by what a file holds, since there's no telling which file fed a pipe.
fn check_out(file: cli.File, history_file: cli.File?, format: readings.Format) {
  held = if io.stat(file.path())?.kind == :file { io.read(file.path()) } else { [] }

  // The last refusal doesn't cover these two. It lets a stream through, as in
  // `-o /dev/stdout >> readings.csv`, and an empty history too.
  if readings.has_header(held.utf8_lossy(), format) {
    fail Failure.bad_option("--out would overwrite the readings in {file.text()}")
  }

  if history_file is some(given) and io.is_same_file(file.path(), given.path()) {
    fail Failure.bad_option("--out would overwrite the history in {given.text()}")
  }

  if not held.is_empty() and not own_output.is_result(held) and not is_stream(file.path()) {
    fail Failure.bad_option(
      "--out would overwrite {file.text()}, which isn't just a chart or tables from windrose"
    )
  }
}

fn save(options: Options, output: Str, format: readings.Format) {
  if options.out is some(file) { check_out(file, options.history, format) }
  io.save_or_print(options.out?.path(), add => add(output))
}

fn run(options: Options) {
  station_zone = options.station_zone()
  range = options.range(station_zone)
  settings = options.settings(station_zone)
  format = options.format(station_zone)
  logged = read_all(options.files, format)
  found = survey.make(logged, settings, range) catch e {
    fail Failure.bad_input(e.message(station_zone))
  }

  output = if options.table { report.text(found) } else { chart.draw(found) }
  save(options, output, format) catch io.Error(e) { fail Failure.lost_output("{e}") }
}

fn main() -> u8 {
  // Nothing is written but the result, and that only to a file that has passed the check.
  claim never uses files except [files.read, io.save_or_print]
  claim before io.save_or_print(out, _) {
    if out is some(path) {
      any check_out(file, _, _) returned _ { file.path() == path }
    }
  }

  options = cli.read<Options>("windrose") catch e { return cli.report(e) }
  run(options) catch failure {
    return match failure {
      :bad_input(message) => complain(1, message)
      :bad_option(message) => complain(2, message)
      :lost_output(message) => complain(3, message)
    }
  }

  0
}

fn complain(exit_code: u8, message: Str) -> u8 {
  io.report(exit_code, "windrose: {system.unquoted_line(message)}")
}
