// The marks that a station writes for "no value".
import server/scenarios { run_command }
import ./command { petal_totals, with_tool }
import ./helpers { Several }
import ./readings { Format, Reading, parse_rows, usual_format }

test "a value that wasn't recorded is none" {
  mark = each("", " ", "---", "N/A", "NaN")
  expect parse_rows("1970-01-01,{mark},{mark}") == [Reading { at: 0, speed: none, bearing: none }]
}

test "a mark that's no number matches its text, in any case" {
  format = Format { ..usual_format(), missing_speeds: ["err", "9,9"], missing_directions: ["n"] }
  header = "time,speed,direction\n1970-01-01"
  expect readings.parse("{header},{each("ERR", `"9,9"`)}, N", format)
    == [Reading { at: 0, speed: none, bearing: none }]
  expect readings.parse("{header},9.9,0", format) == [Reading { at: 0, speed: 9.9, bearing: 0 }]
  expect readings.parse("{header},1,err", format) fails :bad_cell(2, "err", :direction)
}

const marked = """
  time,speed,direction
  2026-01-10 00:00,3,255
  2026-01-10 00:10,255.0,90
  2026-01-10 00:20,3,0.0
  2026-01-10 00:30,0,0
  2026-01-10 00:40,3,360
  2026-01-10 00:50,3,N
  2026-01-10 01:00,3,90
  """

test "each column can have its own marks" with scenarios {
  options = "--table --sectors 4 --vane 360 --missing-speed 255 --missing-direction 0"
  with_tool(() => {
    tables = run_command(options, input: marked).stdout
    expect tables.contains("Excluded for incomplete readings: 1200 s\n")
    expect tables.contains("Whole period: 3600 s = 1800 s of petals + 600 s calm + 1200 s excluded")
    expect petal_totals(tables) == [1200, 0, 0, 600]
  })
}

test "marks add up, whichever options give them" with scenarios {
  options = each(
    "--missing 0 --missing-speed 255 --missing-direction 255 --missing-direction n",
    "--missing 255 --missing-speed 0 --missing-speed -1 --missing-direction 0 --missing N",
  )
  with_tool(() => {
    tables = run_command("--table {options}", input: marked).stdout
    expect tables.contains("Whole period: 3600 s = 600 s of petals + 0 s calm + 3000 s excluded")
  })
}

test "a mark that's a number matches it in both columns, however it's written" with scenarios {
  input = """
    time;speed;direction
    2026-01-10 00:00;3,0;90
    2026-01-10 00:10;255,0;90
    2026-01-10 00:20;3,0;255
    2026-01-10 00:30;3,0;-9999.00
    2026-01-10 00:40;3,0;90
    """
  with_tool(() => {
    tables = run_command("--table --sectors 4 --missing 255 --missing -9999", input: input).stdout
    expect tables.contains("Excluded for incomplete readings: 1800 s\n")
    expect petal_totals(tables) == [0, 600, 0, 0]
  })
}

// Numbers that would do for a speed or a direction, and that rounding or a turn could confuse.
table Value | whole: Str | fraction: Str {
  zero      | "0"        | ""
  full_turn | "360"      | ""
  byte      | "255"      | ""
  tenth     | "25"       | "5"
  close     | "255"      | "00001"
  closer    | "255"      | "00000000000000000001"
}

type Spelling = shortest | padded | signed | bare_point | exponent
data Written { value: Value, spelling: Spelling, has_comma: Bool }

fn Written.text(self, allows_comma: Bool) -> Text {
  (whole, fraction) = (@value.whole, @value.fraction)
  text = match @spelling {
    :shortest => if fraction == "" { "{whole}" } else { "{whole}.{fraction}" }
    :padded => "0{whole}.{fraction}00"
    :signed => "+{whole}.{fraction}0"
    :bare_point => "{whole}.{fraction}"
    :exponent => ".{whole}{fraction}E{whole.size}"
  }

  if allows_comma and @has_comma { text.replace(".", ",") } else { text }
}

table Scope | option: Str {
  both      | "--missing"
  speed     | "--missing-speed"
  direction | "--missing-direction"
}

test "a mark is the same as a blank in each cell that has its value, in its own columns" (
  marks: Several<(Scope, Written)>,
  rows: Several<(Written, Written)>,
  allows_comma: Bool,
) with scenarios {
  header: List<Text> = ["time", "speed", "direction"]
  separator = if allows_comma { ";" } else { "," }
  var input = header.join(separator), blanked = header.join(separator)
  for i, (speed, direction) in rows + rows {
    time = "\n{1_700_000_000 + i * 600}"
    input.add(time)
    blanked.add(time)
    for (column, cell) in [(Scope.speed, speed), (Scope.direction, direction)] {
      is_marked = marks.any(((scope, mark)) => {
        (scope == column or scope is :both) and mark.value == cell.value
      })

      input.add("{separator}{cell.text(allows_comma)}")
      blanked.add(if is_marked { "{separator}" } else { "{separator}{cell.text(allows_comma)}" })
    }
  }

  options = marks.map(((scope, mark)) => "{scope.option} {mark.text(allows_comma)}").join(" ")
  with_tool(() => {
    expected = run_command("--table --sectors 4", input: blanked)
    expect expected.exit_code == 0
    expect run_command("--table --sectors 4 {options}", input: input) == expected
  })
}
