import server/scenarios { run_command, write_file }
import ./command { petal_totals, refused, with_tool }
import ./compass { degree }
import ./helpers { zone_named }
import ./readings { Format, Reading, parse_rows }

test "each way to write a time" {
  time =
    each("2001-09-09T01:46:40Z", "2001-09-09 01:46:40.9", "2001-09-09T03:46:40+02:00", "1000000000")
  expect parse_rows("{time},3.5,SW")
    == [Reading { at: 1_000_000_000, speed: 3.5, bearing: 225 * degree }]
}

test "24:00 is the midnight that ends the day" {
  expect parse_rows("1970-01-01 24:00,3,N")[0].at == 86_400
}

// Ten digits that are a date and an hour, or only just aren't.
data Digits { year: Year, month: Month, day: Day, hour: Hour }

type Year = Int where it is 1899 | 1900 | 2000 | 2026 | 2028 | 2099 | 2100
type Month = Int where 0 <= it <= 13
type Day = Int where 0 <= it <= 32
type Hour = Int where 0 <= it <= 25

fn Digits.number(self) -> Int { @year * 1_000_000 + @month * 10_000 + @day * 100 + @hour }

fn Digits.is_real(self) -> Bool {
  february = if @year is 2000 | 2028 { 29 } else { 28 }
  days = [0, 31, february, 31, 30, 31, 30, 31, 31, 30, 31, 30, 31, 0][@month]
  1900 <= @year <= 2099 and 1 <= @day <= days and @hour <= 24
}

fn expect_seconds_or_refusal(times: [Digits]) {
  rows = times.map(digits => " {digits.number()} ,3,N\n").join("")
  if not times.is_empty() and times.all(digits => digits.is_real()) {
    expect parse_rows(rows) fails :dates_and_hours
  } else {
    expect parse_rows(rows).map(reading => reading.at) == times.map(digits => digits.number())
  }
}

test "ten digits are Unix seconds, unless all of a file's are dates and hours" (
  times: List<Digits>,
) {
  expect_seconds_or_refusal(times)
  expect_seconds_or_refusal(times.filter(digits => digits.is_real()))
}

test "each end of a month, a day and the two centuries" {
  year = each(1899, 1900, 2000, 2026, 2028, 2099, 2100)
  for month in 0..=13 {
    for day in [0, 1, 28, 29, 30, 31, 32] {
      for hour in [0, 24, 25] {
        expect_seconds_or_refusal([Digits { year, month, day, hour }])
      }
    }
  }
}

test "a time in any other form shows that a file's aren't dates and hours" {
  other = each("2026-01-10", "202601100", "0202601100")
  expect parse_rows("2026011022,3,N\n{other},3,N\n2026011023,3,N").size == 3
}

test "dates and hours aren't read as Unix seconds" with scenarios {
  message = "its times look like YYYYMMDDHH. Write them in a form such as 2026-03-04 05:00"
  input = "time,speed,direction\n2026011022,3,90\n2026011023,3,90\n2026011100,3,90\n"
  with_tool(() => {
    write_file("hours.csv", input)
    expect run_command("--table {each("hours.csv", "in.csv hours.csv")}")
      == refused(1, "hours.csv: {message}")
    expect run_command("", input: input) == refused(1, "standard input: {message}")
  })
}

test "one time that's no date and hour shows that a file has Unix seconds" with scenarios {
  input = "time,speed,direction\n2026011006,3,90\n2026014606,3,90\n"
  with_tool(() => {
    tables = run_command("--table --sectors 4", input: input).stdout
    expect tables.starts_with("Period: 2034-03-15 04:50 to 2034-03-15 05:50\n")
    expect petal_totals(tables) == [0, 3600, 0, 0]
  })
}

// Cells that are read alike share a number.
table Cells | text: Str | number: Int {
  east      | "3,90"    | 0
  respelled | "3.009,E" | 0
  faster    | "3.01,90" | 1
  north     | "3,0"     | 2
  full_turn | "3,360"   | 2
  blank     | "3,"      | 3
  marked    | "3,N/A"   | 3
  no_speed  | ",90"     | 4
  calm      | "0,90"    | 5
  swung     | "0,0"     | 6
}

// Havana's clocks go back over midnight on the first of these dates.
table Stamp | text: Str          | day: Int? {
  extended  | "2026-11-01"       | 1
  basic     | "20261101"         | 1
  ordinal   | " 2026-305"        | 1
  week      | "2026-W44-7"       | 1
  next      | "2026-11-02"       | 2
  later     | "2026-11-05"       | 5
  midnight  | "2026-11-02 00:00" | none
  seconds   | "1793577600"       | none
}

type Rows = List<(Stamp, Cells)> where it.size <= 5

test "a file of dates alone is refused just if one of a day's rows would be lost" (rows: Rows) {
  format = Format { zone: zone_named(each("UTC", "America/Havana")) }
  for kept in [copy rows, rows.filter(((stamp, _)) => stamp.day is not none)] {
    lines = kept.map(((stamp, cells)) => "{stamp.text},{cells.text}\n")
    text = "time,speed,direction\n{lines.join("")}"
    differ = kept.any(a => kept.any(b => a.0.day == b.0.day and a.1.number != b.1.number))
    if differ and kept.all(((stamp, _)) => stamp.day is not none) {
      expect readings.parse(text, format) fails :no_time_of_day
    } else {
      expect readings.parse(text, format).size == kept.size
    }
  }
}

test "a column of dates doesn't lose all but one row of each day" with scenarios {
  message = "rows with the same date differ, so its times need a time of day"
  input = """
    date,time,speed,direction
    2026-01-10,22:00,3,90
    2026-01-10,23:00,3,270
    2026-01-11,00:00,3,90
    """
  with_tool(() => {
    write_file("split.csv", input)
    expect run_command("--table --time-column date split.csv") == refused(1, "split.csv: {message}")
    expect run_command("--time-column date", input: input)
      == refused(1, "standard input: {message}")
  })
}

test "daily readings may be repeated, and another file may differ" with scenarios {
  with_tool(() => {
    write_file("a.csv", "time,speed,direction\n2026-01-10,3,90\n2026-01-10,3.0,E\n2026-01-11,3,270")
    write_file("b.csv", "time,speed,direction\n2026-01-11,3,180\n2026-01-12,3,0\n")
    tables = run_command("--table --sectors 4 --hold 24h a.csv b.csv").stdout
    expect petal_totals(tables) == [0, 86_400, 86_400, 0]
  })
}
