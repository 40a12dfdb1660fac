// Reads a station's CSV export.
import csv
import decimal
import time
import zone { Zone }
import ./clock_changes { Repeat }
import ./compass { Bearing }
import ./speeds { Speed }
import ./timestamps { Instant }

// A value is none if the station didn't record it.
pub data Reading { at: Instant, speed: Speed?, bearing: Bearing? }

// How a station writes its files.
pub data Format {
  time_column: Text = "time",
  speed_column: Text = "speed",
  direction_column: Text = "direction",
  missing_speeds: List<Text> = [],
  missing_directions: List<Text> = [],
  zone: Zone,
}

pub type Error =
  | no_column(name: Text)
  | two_columns(name: Text)
  | bad_cell(line: Int, cell: Text, quantity: Quantity)
  | dates_and_hours
  | no_time_of_day

pub table Quantity | expected: Str {
  time             | "a time, such as 2026-03-04 05:06:07"
  speed            | "a speed from 0 to 500"
  direction        | "a direction, from 0 to 360 or such as NNE"
}

pub fn Error.message(self) -> Text {
  match self {
    :no_column(name) => "no column is called \"{name}\""
    :two_columns(name) => "more than one column is called \"{name}\""
    :bad_cell(line, cell, quantity) => "line {line}: \"{cell}\" isn't {quantity.expected}"
    :dates_and_hours =>
      "its times look like YYYYMMDDHH. Write them in a form such as 2026-03-04 05:00"
    :no_time_of_day => "rows with the same date differ, so its times need a time of day"
  }
}

const separators: [csv.Separator; 4] = [',', ';', '\t', '|']

const usual_missing_marks: [Str; 8] = ["", "-", "--", "---", "na", "n/a", "nan", "null"]

// Returns the readings in the file's order.
pub fn parse(text: Str, format: Format) -> List<Reading> {
  separator = choose_separator(text, format)

  // A `named_reader` would refuse a file for repeating the name of a column that isn't read.
  var rows = csv.reader(text, separator)
  names = read_header(edit rows)
  time_column = find_column(names, format.time_column)
  speed_column = find_column(names, format.speed_column)
  direction_column = find_column(names, format.direction_column)
  speed_marks = Marks(format.missing_speeds, separator)
  direction_marks = Marks(format.missing_directions, separator)

  var readings = List<Reading>(), repeats = List<Repeat>(), time_form = TimeForm.no_rows
  while rows.next() {
    if rows.row.size != names.size {
      fail csv.ParseError { line: rows.line, kind: :wrong_cell_count }
    }

    time_cell = rows.row[time_column].trim()
    (first, second) = timestamps.parse_logged(time_cell, format.zone)
      else fail Error.bad_cell(rows.line, time_cell, :time)
    if first != second { repeats.push(Repeat { row: readings.size, first, second }) }
    time_form.add(time_cell)

    var reading = Reading { at: first, speed: none, bearing: none }
    if recorded(rows.row[speed_column], speed_marks) is some(cell) {
      reading.speed = speeds.parse(with_decimal_point(cell, separator))
        else fail Error.bad_cell(rows.line, cell, :speed)
    }

    if recorded(rows.row[direction_column], direction_marks) is some(cell) {
      reading.bearing = compass.parse(with_decimal_point(cell, separator))
        else fail Error.bad_cell(rows.line, cell, :direction)
    }

    readings.push(reading)
  }

  time_form.check(readings)
  clock_changes.resolve(edit readings, repeats)
  readings
}

// The form that all of a file's times have had so far. Two of these can have the file refused.
type TimeForm = no_rows | dates_and_hours | dates_alone(List<time.Date>) | other

fn TimeForm.add(edit self, cell: Str) {
  if self is :no_rows {
    self = if timestamps.is_date_and_hour(cell) { :dates_and_hours } else { :dates_alone([]) }
  }

  match edit self {
    :dates_and_hours => if not timestamps.is_date_and_hour(cell) { self = :other }
    :dates_alone(dates) => if timestamps.date_alone(cell) is some(date) {
      dates.push(date)
    } else {
      self = :other
    }
    :no_rows | :other => {}
  }
}

// Refuses a file whose rows can each be read, but would be misread as a whole.
fn TimeForm.check(self, readings: [Reading]) {
  match self {
    :dates_and_hours => fail Error.dates_and_hours
    :dates_alone(dates) => if differ_in_a_day(readings, dates) { fail Error.no_time_of_day }
    :no_rows | :other => {}
  }
}

// Rows with just a date are all at its midnight, where only the last would count.
fn differ_in_a_day(readings: [Reading], dates: [time.Date]) -> Bool {
  var seen = Map<time.Date, Reading>()
  for row, reading in readings {
    if seen.put(dates[row], reading) is some(other) and other != reading { return true }
  }

  false
}

// The guess goes by counts of cells, which decimal commas and commas in names can mislead.
fn choose_separator(text: Str, format: Format) -> csv.Separator {
  [only] = separators.filter(separator => has_columns(text, separator, format))
    else return csv.guess_separator(text)
  only
}

// Whether `text` begins as a file of readings does.
pub fn has_header(text: Str, format: Format) -> Bool {
  has_columns(text, choose_separator(text, format), format)
}

fn has_columns(text: Str, separator: csv.Separator, format: Format) -> Bool {
  var rows = csv.reader(text, separator)
  names = read_header(edit rows) catch _ { return false }
  [format.time_column, format.speed_column, format.direction_column].all(
    wanted => names.any(name => is_called(name, wanted))
  )
}

fn read_header(edit rows: csv.Reader) -> List<Text> {
  if rows.next() { rows.row } else { [] }
}

fn is_called(name: Str, wanted: Str) -> Bool { name.trim().equals_no_case_ascii(wanted) }

fn find_column(names: [Text], wanted: Str) -> Size {
  if names.count(name => is_called(name, wanted)) > 1 { fail Error.two_columns(wanted) }
  names.find_where(name => is_called(name, wanted)) else fail Error.no_column(wanted)
}

// A column's marks for "no value" in one file. Those that are numbers are kept exactly, since a
// speed or a bearing is rounded, and a bearing of 360° is 0°.
type Marks { texts: List<Text>, numbers: List<decimal.Unbounded>, separator: csv.Separator }

fn Marks.new(texts: [Text], separator: csv.Separator) -> Marks {
  Marks { texts, numbers: texts.filter_map(text => exact_number(text, separator)), separator }
}

fn Marks.has(self, text: Str) -> Bool {
  if @texts.any(mark => mark.equals_no_case_ascii(text)) { return true }
  not @numbers.is_empty()
    and exact_number(text, @separator) is some(number)
    and @numbers.has(number)
}

fn exact_number(text: Str, separator: csv.Separator) -> decimal.Unbounded? {
  decimal.Unbounded.read(with_decimal_point(text, separator))
}

// The cell's text, unless it says that nothing was recorded.
fn recorded(cell: Str, marks: Marks) -> Str? {
  text = cell.trim()
  is_missing = usual_missing_marks.any(mark => mark.equals_no_case_ascii(text)) or marks.has(text)
  if is_missing { none } else { text }
}

// A file that commas don't separate may write 3.5 as 3,5.
fn with_decimal_point(cell: Str, separator: csv.Separator) -> Text {
  if separator == ',' { cell } else { cell.replace(",", ".") }
}
