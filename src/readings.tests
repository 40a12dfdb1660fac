import ./compass { degree }
import ./helpers { zone_named }

fn usual_format() -> Format { Format { zone: Zone.new_utc() } }

fn parse_rows(rows: Str) -> List<Reading> { parse("time,speed,direction\n{rows}", usual_format()) }

test "each way to write a time" {
  time =
    each("2001-09-09T01:46:40Z", "2001-09-09 01:46:40.9", "2001-09-09T03:46:40+02:00", "1000000000")
  expect parse_rows("{time},3.5,SW")
    == [Reading { at: 1_000_000_000, speed: 3.5, bearing: 225 * degree }]
}

test "24:00 is the midnight that ends the day" {
  expect parse_rows("1970-01-01 24:00,3,N")[0].at == 86_400
}

test "a value that wasn't recorded is none" {
  mark = each("", " ", "---", "N/A", "NaN")
  expect parse_rows("1970-01-01,{mark},{mark}") == [Reading { at: 0, speed: none, bearing: none }]
}

test "a station's own columns, separator and marks" {
  format = Format { ..usual_format(), speed_column: "wind", missing_directions: ["-9999"] }
  text =
    "Direction;Rain; Wind ;Time\r\n22,5;0;1,25;1970-01-01 00:01\r\n-9999;0;2;1970-01-01 00:02\r\n"
  expect parse(text, format) == [
    Reading { at: 60, speed: 1.25, bearing: 225_000 },
    Reading { at: 120, speed: 2, bearing: none },
  ]
}

test "a mark that's no number matches its text, in any case" {
  format = Format { ..usual_format(), missing_speeds: ["err", "9,9"], missing_directions: ["n"] }
  header = "time,speed,direction\n1970-01-01"
  expect parse("{header},{each("ERR", `"9,9"`)}, N", format)
    == [Reading { at: 0, speed: none, bearing: none }]
  expect parse("{header},9.9,0", format) == [Reading { at: 0, speed: 9.9, bearing: 0 }]
  expect parse("{header},1,err", format) fails :bad_cell(2, "err", :direction)
}

test "a bad cell is refused, with its line" {
  expect parse_rows("2026-01-01,1,N\n2026-02-30,1,N") fails :bad_cell(3, "2026-02-30", :time)
  expect parse_rows("202601010000,1,N") fails :bad_cell(2, _, :time)
  expect parse_rows("2026-01-01,-9999,N") fails :bad_cell(2, "-9999", :speed)
  expect parse_rows("2026-01-01,1,361") fails :bad_cell(2, "361", :direction)
  expect parse("time,speed\n", usual_format()) fails :no_column("direction")
}

test "the hour that repeats when the clocks go back keeps its order" {
  format = Format { zone: zone_named("Europe/London") }
  var times: List<Text> = ["00:00", "00:30", "01:00", "01:30", "01:00", "01:30", "02:00", "02:30"]
  step = each(1800, -1800)
  if step < 0 { times.reverse() }
  rows = times.map(time => "2026-10-25 {time},1,N").join("\n")
  found = parse("time,speed,direction\n{rows}", format)
  for i in 1..times.size { expect found[i].at - found[i - 1].at == step }
}

// The minutes after midnight UTC of these rows, on the day that London's clocks go back at 01:00.
fn london_minutes(times: [Text]) -> List<Int> {
  format = Format { zone: zone_named("Europe/London") }
  rows = times.map(time => "2026-10-25 {time},1,N").join("\n")
  parse("time,speed,direction\n{rows}", format).map(reading => (reading.at - 1_792_886_400) / 60)
}

test "a row that's repeated before the clocks go back doesn't lose the hour" {
  expect london_minutes(["00:30", "01:00", "01:00", "01:30", "01:00", "01:30", "02:00"])
    == [-30, 0, 0, 30, 60, 90, 120]
}

test "a file can begin in the hour that repeats" {
  expect london_minutes(["01:15", "01:45", "02:00"]) == [75, 105, 120]
  expect london_minutes(["01:30", "01:00", "01:30", "01:00", "00:30"]) == [90, 60, 30, 0, -30]
}

// A zone, when its clocks go back in 2026, and by how many minutes.
const changes: [(Str, Int, Int); 3] = [
  ("Europe/London", 1_792_890_000, 60),
  ("America/Santiago", 1_775_358_000, 60),
  ("Australia/Lord_Howe", 1_775_314_800, 30),
]

// A row that's from another export, and nine days away.
table Outlier | seconds: Int {
  earlier     | -777_600
  later       | 777_600
}

test "local times are read as the instants that they were written from" (
  steps: List<u8>,
  starts_before: Bool,
  is_newest_first: Bool,
  outliers: (Outlier?, Outlier?),
) {
  (name, change, minutes) = changes[each(0..3)]
  station_zone = zone_named(name)

  // One end of the file is just outside the time that repeats, and the other may be anywhere.
  onward = if starts_before { 60 } else { -60 }
  var instants: List<Int> = [change - onward * (minutes + 1)]
  for step in steps {
    instants.push(instants[instants.size - 1] + onward * (Int(step) % minutes))
  }

  if starts_before == is_newest_first { instants.reverse() }

  if outliers.0 is some(outlier) { instants.insert(0, change + outlier.seconds) }
  if outliers.1 is some(outlier) { instants.push(change + outlier.seconds) }

  rows = instants.map(at => station_zone.format("%Y-%m-%d %H:%M,1,N", Moment.from_seconds(at)))
  found = parse("time,speed,direction\n{rows.join("\n")}", Format { zone: station_zone })
  expect found.map(reading => reading.at) == instants
}

test "hourly readings fill both of the hours, even if they're a little late" {
  expect london_minutes(["00:00", "01:00", "01:00", "02:00"]) == [-60, 0, 60, 120]
  expect london_minutes(["02:00", "01:00", "01:00", "00:00"]) == [120, 60, 0, -60]
  expect london_minutes(["00:00", "01:01", "01:02", "02:03"]) == [-60, 1, 62, 123]
}

test "other columns are ignored, even if they share a name" {
  expect parse("time,temp,speed,temp,direction\n1970-01-01,21,3,8,N", usual_format())
    == [Reading { at: 0, speed: 3, bearing: 0 }]
}

test "it isn't left to chance which of two columns is read" {
  expect parse("time,Speed,speed,direction\n1970-01-01,0,3,N", usual_format()) fails :two_columns(
    "speed"
  )
}

// Names and cells that are easy to take for the ones that are read.
table Extra | heading: Str | cell: Str {
  temp      | "temp"       | "21"
  upper     | " Temp"      | "N"
  unnamed   | ""           | ""
  gust      | "speed max"  | "9999"
  quoted    | `"a, ""b"""` | `"1,2"`
  rival     | "SPEED "     | "7"
}

test "another column changes nothing, unless it has the name of one that's read" (
  extras: List<(u8, Extra)>,
) {
  var columns: List<(Str, Str)> = [("time", "1970-01-01"), ("speed", "3"), ("direction", "N")]
  for (at, extra) in extras {
    columns.insert(Int(at) % (columns.size + 1), (extra.heading, extra.cell))
  }

  text = "{columns.map(column => column.0).join(",")}\n{columns.map(column => column.1).join(",")}"
  if extras.any(((_, extra)) => extra is :rival) {
    expect parse(text, usual_format()) fails :two_columns("speed")
  } else {
    expect parse(text, usual_format()) == [Reading { at: 0, speed: 3, bearing: 0 }]
  }
}

test "a row with too few or too many cells is refused" {
  expect parse_rows(each("1970-01-01,3", "1970-01-01,3,5,N")) fails csv.ParseError {
    line: 2,
    kind: :wrong_cell_count,
  }
}

// Ten digits that are a date and an hour, or only just aren't.
data Digits { year: Year, month: Month, day: Day, hour: Hour }

type Year = Int where it is 1899 | 1900 | 2000 | 2026 | 2028 | 2099 | 2100
type Month = Int where 0 <= it <= 13
type Day = Int where 0 <= it <= 32
type Hour = Int where 0 <= it <= 25

fn Digits.number(self) -> Int { @year * 1_000_000 + @month * 10_000 + @day * 100 + @hour }

fn Digits.is_real(self) -> Bool {
  february = if @year is 2000 | 2028 { 29 } else { 28 }
  days = [0, 31, february, 31, 30, 31, 30, 31, 31, 30, 31, 30, 31, 0][@month]
  1900 <= @year <= 2099 and 1 <= @day <= days and @hour <= 24
}

fn expect_seconds_or_refusal(times: [Digits]) {
  rows = times.map(digits => " {digits.number()} ,3,N\n").join("")
  if not times.is_empty() and times.all(digits => digits.is_real()) {
    expect parse_rows(rows) fails :dates_and_hours
  } else {
    expect parse_rows(rows).map(reading => reading.at) == times.map(digits => digits.number())
  }
}

test "ten digits are Unix seconds, unless all of a file's are dates and hours" (
  times: List<Digits>,
) {
  expect_seconds_or_refusal(times)
  expect_seconds_or_refusal(times.filter(digits => digits.is_real()))
}

test "each end of a month, a day and the two centuries" {
  year = each(1899, 1900, 2000, 2026, 2028, 2099, 2100)
  for month in 0..=13 {
    for day in [0, 1, 28, 29, 30, 31, 32] {
      for hour in [0, 24, 25] {
        expect_seconds_or_refusal([Digits { year, month, day, hour }])
      }
    }
  }
}

test "a time in any other form shows that a file's aren't dates and hours" {
  other = each("2026-01-10", "202601100", "0202601100")
  expect parse_rows("2026011022,3,N\n{other},3,N\n2026011023,3,N").size == 3
}

// Cells that are read alike share a number.
table Cells | text: Str | number: Int {
  east      | "3,90"    | 0
  respelled | "3.009,E" | 0
  faster    | "3.01,90" | 1
  north     | "3,0"     | 2
  full_turn | "3,360"   | 2
  blank     | "3,"      | 3
  marked    | "3,N/A"   | 3
  no_speed  | ",90"     | 4
  calm      | "0,90"    | 5
  swung     | "0,0"     | 6
}

// Havana's clocks go back over midnight on the first of these dates.
table Stamp | text: Str          | day: Int? {
  extended  | "2026-11-01"       | 1
  basic     | "20261101"         | 1
  ordinal   | " 2026-305"        | 1
  week      | "2026-W44-7"       | 1
  next      | "2026-11-02"       | 2
  later     | "2026-11-05"       | 5
  midnight  | "2026-11-02 00:00" | none
  seconds   | "1793577600"       | none
}

type Rows = List<(Stamp, Cells)> where it.size <= 5

test "a file of dates alone is refused just if one of a day's rows would be lost" (rows: Rows) {
  format = Format { zone: zone_named(each("UTC", "America/Havana")) }
  for kept in [copy rows, rows.filter(((stamp, _)) => stamp.day is not none)] {
    lines = kept.map(((stamp, cells)) => "{stamp.text},{cells.text}\n")
    text = "time,speed,direction\n{lines.join("")}"
    differ = kept.any(a => kept.any(b => a.0.day == b.0.day and a.1.number != b.1.number))
    if differ and kept.all(((stamp, _)) => stamp.day is not none) {
      expect parse(text, format) fails :no_time_of_day
    } else {
      expect parse(text, format).size == kept.size
    }
  }
}

table Punctuation | text: Str {
  comma           | ","
  semicolon       | ";"
  tab             | "\t"
  bar             | "|"
}

// Words with these marks between them, in quotes if one is the file's separator.
fn cell_of(word: Str, marks: [Punctuation], separator: Punctuation) -> Text {
  text = "{word}{marks.map(mark => "{mark.text}x").join("")}"
  if marks.has(separator) { "\"{text}\"" } else { text }
}

test "a file is read by its own separator, whichever others its names and cells have" (
  separator: Punctuation,
  in_names: List<Punctuation>,
  in_heading: List<Punctuation>,
  in_notes: List<Punctuation>,
  has_decimal_comma: Bool,
) {
  names = ["time", "speed", "direction"].map(name => cell_of(name, in_names, separator))
  format = Format {
    ..usual_format(),
    time_column: names[0].trim_chars(`"`),
    speed_column: names[1].trim_chars(`"`),
    direction_column: names[2].trim_chars(`"`),
  }

  speed = if has_decimal_comma and separator is not :comma { "1,5" } else { "1.5" }
  header = [names[0], names[1], names[2], cell_of("notes", in_heading, separator)]
  row: List<Text> = ["1970-01-01 00:00", speed, "N", cell_of("rain", in_notes, separator)]
  text = "{header.join(separator.text)}\n" + "{row.join(separator.text)}\n".repeat(2)
  expect has_header(text, format)
  expect parse(text, format) == List.filled(2, Reading { at: 0, speed: 1.5, bearing: 0 })
}

test "the rows choose the separator if the header fits two, or none" {
  header = "time,speed,direction,x;time;speed;direction\n"
  for row in ["1970-01-01,3,N,", ";1970-01-01;3;N"] {
    expect parse("{header}{row}", usual_format()) == [Reading { at: 0, speed: 3, bearing: 0 }]
  }

  expect parse("time;speed;wind\n1970-01-01;3;N", usual_format()) fails :no_column("direction")
}
