import server/scenarios { run_command, write_file }
import ./command { petal_totals, refused, with_tool }

pub fn usual_format() -> Format { Format { zone: Zone.new_utc() } }

pub fn parse_rows(rows: Str) -> List<Reading> {
  parse("time,speed,direction\n{rows}", usual_format())
}

test "a station's own columns, separator and marks" {
  format = Format { ..usual_format(), speed_column: "wind", missing_directions: ["-9999"] }
  text =
    "Direction;Rain; Wind ;Time\r\n22,5;0;1,25;1970-01-01 00:01\r\n-9999;0;2;1970-01-01 00:02\r\n"
  expect parse(text, format) == [
    Reading { at: 60, speed: 1.25, bearing: 225_000 },
    Reading { at: 120, speed: 2, bearing: none },
  ]
}

test "a bad cell is refused, with its line" {
  expect parse_rows("2026-01-01,1,N\n2026-02-30,1,N") fails :bad_cell(3, "2026-02-30", :time)
  expect parse_rows("202601010000,1,N") fails :bad_cell(2, _, :time)
  expect parse_rows("2026-01-01,-9999,N") fails :bad_cell(2, "-9999", :speed)
  expect parse_rows("2026-01-01,1,361") fails :bad_cell(2, "361", :direction)
  expect parse("time,speed\n", usual_format()) fails :no_column("direction")
}

test "other columns are ignored, even if they share a name" {
  expect parse("time,temp,speed,temp,direction\n1970-01-01,21,3,8,N", usual_format())
    == [Reading { at: 0, speed: 3, bearing: 0 }]
}

test "it isn't left to chance which of two columns is read" {
  expect parse("time,Speed,speed,direction\n1970-01-01,0,3,N", usual_format()) fails :two_columns(
    "speed"
  )
}

// Names and cells that are easy to take for the ones that are read.
table Extra | heading: Str | cell: Str {
  temp      | "temp"       | "21"
  upper     | " Temp"      | "N"
  unnamed   | ""           | ""
  gust      | "speed max"  | "9999"
  quoted    | `"a, ""b"""` | `"1,2"`
  rival     | "SPEED "     | "7"
}

test "another column changes nothing, unless it has the name of one that's read" (
  extras: List<(u8, Extra)>,
) {
  var columns: List<(Str, Str)> = [("time", "1970-01-01"), ("speed", "3"), ("direction", "N")]
  for (at, extra) in extras {
    columns.insert(Int(at) % (columns.size + 1), (extra.heading, extra.cell))
  }

  text = "{columns.map(column => column.0).join(",")}\n{columns.map(column => column.1).join(",")}"
  if extras.any(((_, extra)) => extra is :rival) {
    expect parse(text, usual_format()) fails :two_columns("speed")
  } else {
    expect parse(text, usual_format()) == [Reading { at: 0, speed: 3, bearing: 0 }]
  }
}

test "a row with too few or too many cells is refused" {
  expect parse_rows(each("1970-01-01,3", "1970-01-01,3,5,N")) fails csv.ParseError {
    line: 2,
    kind: :wrong_cell_count,
  }
}

table Punctuation | text: Str {
  comma           | ","
  semicolon       | ";"
  tab             | "\t"
  bar             | "|"
}

// Words with these marks between them, in quotes if one is the file's separator.
fn cell_of(word: Str, marks: [Punctuation], separator: Punctuation) -> Text {
  text = "{word}{marks.map(mark => "{mark.text}x").join("")}"
  if marks.has(separator) { "\"{text}\"" } else { text }
}

test "a file is read by its own separator, whichever others its names and cells have" (
  separator: Punctuation,
  in_names: List<Punctuation>,
  in_heading: List<Punctuation>,
  in_notes: List<Punctuation>,
  has_decimal_comma: Bool,
) {
  names = ["time", "speed", "direction"].map(name => cell_of(name, in_names, separator))
  format = Format {
    ..usual_format(),
    time_column: names[0].trim_chars(`"`),
    speed_column: names[1].trim_chars(`"`),
    direction_column: names[2].trim_chars(`"`),
  }

  speed = if has_decimal_comma and separator is not :comma { "1,5" } else { "1.5" }
  header = [names[0], names[1], names[2], cell_of("notes", in_heading, separator)]
  row: List<Text> = ["1970-01-01 00:00", speed, "N", cell_of("rain", in_notes, separator)]
  text = "{header.join(separator.text)}\n" + "{row.join(separator.text)}\n".repeat(2)
  expect has_header(text, format)
  expect parse(text, format) == List.filled(2, Reading { at: 0, speed: 1.5, bearing: 0 })
}

test "the rows choose the separator if the header fits two, or none" {
  header = "time,speed,direction,x;time;speed;direction\n"
  for row in ["1970-01-01,3,N,", ";1970-01-01;3;N"] {
    expect parse("{header}{row}", usual_format()) == [Reading { at: 0, speed: 3, bearing: 0 }]
  }

  expect parse("time;speed;wind\n1970-01-01;3;N", usual_format()) fails :no_column("direction")
}

test "commas in a header don't hide the columns that semicolons separate" with scenarios {
  (header, note, options) = each(
    ("time;speed;direction;Notes (rain, snow, ice, fog, hail)", ";", ""),
    (
      "Time, UTC;Speed, m/s;Direction, deg",
      "",
      "--time-column 'Time, UTC' --speed-column 'Speed, m/s' --direction-column 'Direction, deg'",
    ),
  )
  input = "{header}\n2026-01-10 06:00;1,2;315{note}\n2026-01-10 06:40;2,2;45{note}\n"
  plain = "time,speed,direction\n2026-01-10 06:00,1.2,315\n2026-01-10 06:40,2.2,45\n"
  with_tool(() => {
    found = run_command("--table --sectors 4 {options}", input: input)
    expect found == run_command("--table --sectors 4", input: plain)
    expect petal_totals(found.stdout) == [1200, 0, 0, 1200]

    write_file("export.csv", input)
    expect run_command("export.csv -o export.csv {options}")
      == refused(2, "--out would overwrite the readings in export.csv")
  })
}

test "a speed just over 500 is refused, with its own file's name" with scenarios {
  with_tool(() => {
    write_file("a.csv", "time,speed,direction\n2026-01-10 00:00,3,90\n2026-01-10 00:10,500,90\n")
    write_file("b.csv", "time,speed,direction\n2026-01-10 00:20,3,90\n2026-01-10 00:30,500.01,90\n")
    expect run_command("--table a.csv b.csv")
      == refused(1, `b.csv: line 3: "500.01" isn't a speed from 0 to 500`)
  })
}
