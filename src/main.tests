// These tests run the real main on a simulated machine.
import server/scenarios { CommandResult, read_file, run_command, write_file }
import ./command { petal_totals, refused, with_tool }
import ./helpers { Several }
import ./samples { morning }

test "a morning, worked out by hand" with scenarios {
  expected = """
    Period: 2026-01-10 06:00 to 2026-01-10 09:00
    Vane: 8 positions
    Calm: below 0.5 m/s
    Excluded for no readings: 1800 s
    Excluded for incomplete readings: 3600 s
    Excluded for a jammed vane: 0 s

    Whole period: 10800 s = 4800 s of petals + 600 s calm + 5400 s excluded
    Mean direction: N (0°)
      From  0.5–1  1–1.5  1.5–2    2+  Total
      0.0°      0   1200      0  1200   2400
     90.0°      0      0      0  1200   1200
    180.0°      0      0      0     0      0
    270.0°      0   1200      0     0   1200

    Winter (Dec–Feb): 10800 s = 4800 s of petals + 600 s calm + 5400 s excluded
    Mean direction: N (0°)
      From  0.5–1  1–1.5  1.5–2    2+  Total
      0.0°      0   1200      0  1200   2400
     90.0°      0      0      0  1200   1200
    180.0°      0      0      0     0      0
    270.0°      0   1200      0     0   1200

    Spring (Mar–May): 0 s = 0 s of petals + 0 s calm + 0 s excluded

    Summer (Jun–Aug): 0 s = 0 s of petals + 0 s calm + 0 s excluded

    Autumn (Sep–Nov): 0 s = 0 s of petals + 0 s calm + 0 s excluded

    """
  with_tool(() => {
    expect run_command("in.csv --table --sectors 4") == CommandResult { stdout: expected }
  })
}

test "standard input, overlapping files and a saved file all give the same result" with scenarios {
  with_tool(() => {
    expected = run_command("in.csv")
    expect run_command("", input: morning) == expected

    write_file("late.csv", "time,speed,direction\n2026-01-10 07:20,0.1,180\n")
    expect run_command("late.csv in.csv in.csv") == expected

    expect run_command("in.csv -o out") == CommandResult {}
    expect read_file("out") == expected.stdout
  })
}

test "the options change what's counted" with scenarios {
  (options, expected) = each(
    ("--calm 1.5", "2400 s of petals + 3000 s calm"),
    ("--unit kmh", "Calm: below 2 km/h"),
    ("--hold 10m", "Excluded for no readings: 8340 s"),
    ("--hemisphere south", "Summer (Dec–Feb): 10800 s"),
    ("--vane 16", "Vane: 16 positions"),
    ("--missing 315", "Excluded for incomplete readings: 6000 s"),
    ("--zone Asia/Tokyo", "Period: 2026-01-10 06:00"),
  )
  with_tool(() => {
    expect run_command("in.csv --table {options}").stdout.contains(expected)
  })
}

test "each failure has its message and exit code" with scenarios {
  with_tool(() => {
    expect run_command("x.csv") == refused(1, `"x.csv": no such file or folder`)
    expect run_command("in.csv --time-column when")
      == refused(1, `in.csv: no column is called "when"`)
    expect run_command("", input: "time,speed,direction\n2026-01-01,x,N")
      == refused(1, `standard input: line 2: "x" isn't a speed from 0 to 500`)
    expect run_command("", input: "time,speed,direction\n2026-01-01,1,N")
      == refused(1, "a rose needs readings from at least two different times")
    expect run_command("in.csv --zone Oz") == refused(2, `no time zone is called "Oz"`)
    for option in ["--calm 0", "--hold 0s", "--sectors 3", "--vane 361"] {
      expect run_command("in.csv {option}").exit_code == 2
    }

    expect run_command("in.csv -o nowhere/out").exit_code == 3
  })
}

test "damaged input gives a result or a refusal" (position: u16, new_byte: u8?) with scenarios {
  var input = copy morning.bytes
  index = Int(position) % input.size
  if new_byte is some(byte) { input[index] = byte } else { input.truncate(index) }
  with_tool(() => { expect run_command("", input: input).exit_code is 0 | 1 })
}

const marked = """
  time,speed,direction
  2026-01-10 00:00,3,255
  2026-01-10 00:10,255.0,90
  2026-01-10 00:20,3,0.0
  2026-01-10 00:30,0,0
  2026-01-10 00:40,3,360
  2026-01-10 00:50,3,N
  2026-01-10 01:00,3,90
  """

test "each column can have its own marks" with scenarios {
  options = "--table --sectors 4 --vane 360 --missing-speed 255 --missing-direction 0"
  with_tool(() => {
    tables = run_command(options, input: marked).stdout
    expect tables.contains("Excluded for incomplete readings: 1200 s\n")
    expect tables.contains("Whole period: 3600 s = 1800 s of petals + 600 s calm + 1200 s excluded")
    expect petal_totals(tables) == [1200, 0, 0, 600]
  })
}

test "marks add up, whichever options give them" with scenarios {
  options = each(
    "--missing 0 --missing-speed 255 --missing-direction 255 --missing-direction n",
    "--missing 255 --missing-speed 0 --missing-speed -1 --missing-direction 0 --missing N",
  )
  with_tool(() => {
    tables = run_command("--table {options}", input: marked).stdout
    expect tables.contains("Whole period: 3600 s = 600 s of petals + 0 s calm + 3000 s excluded")
  })
}

test "a mark that's a number matches it in both columns, however it's written" with scenarios {
  input = """
    time;speed;direction
    2026-01-10 00:00;3,0;90
    2026-01-10 00:10;255,0;90
    2026-01-10 00:20;3,0;255
    2026-01-10 00:30;3,0;-9999.00
    2026-01-10 00:40;3,0;90
    """
  with_tool(() => {
    tables = run_command("--table --sectors 4 --missing 255 --missing -9999", input: input).stdout
    expect tables.contains("Excluded for incomplete readings: 1800 s\n")
    expect petal_totals(tables) == [0, 600, 0, 0]
  })
}

// Numbers that would do for a speed or a direction, and that rounding or a turn could confuse.
table Value | whole: Str | fraction: Str {
  zero      | "0"        | ""
  full_turn | "360"      | ""
  byte      | "255"      | ""
  tenth     | "25"       | "5"
  close     | "255"      | "00001"
  closer    | "255"      | "00000000000000000001"
}

type Spelling = shortest | padded | signed | bare_point | exponent
data Written { value: Value, spelling: Spelling, has_comma: Bool }

fn Written.text(self, allows_comma: Bool) -> Text {
  (whole, fraction) = (@value.whole, @value.fraction)
  text = match @spelling {
    :shortest => if fraction == "" { "{whole}" } else { "{whole}.{fraction}" }
    :padded => "0{whole}.{fraction}00"
    :signed => "+{whole}.{fraction}0"
    :bare_point => "{whole}.{fraction}"
    :exponent => ".{whole}{fraction}E{whole.size}"
  }

  if allows_comma and @has_comma { text.replace(".", ",") } else { text }
}

table Scope | option: Str {
  both      | "--missing"
  speed     | "--missing-speed"
  direction | "--missing-direction"
}

test "a mark is the same as a blank in each cell that has its value, in its own columns" (
  marks: Several<(Scope, Written)>,
  rows: Several<(Written, Written)>,
  allows_comma: Bool,
) with scenarios {
  header: List<Text> = ["time", "speed", "direction"]
  separator = if allows_comma { ";" } else { "," }
  var input = header.join(separator), blanked = header.join(separator)
  for i, (speed, direction) in rows + rows {
    time = "\n{1_700_000_000 + i * 600}"
    input.add(time)
    blanked.add(time)
    for (column, cell) in [(Scope.speed, speed), (Scope.direction, direction)] {
      is_marked = marks.any(((scope, mark)) => {
        (scope == column or scope is :both) and mark.value == cell.value
      })

      input.add("{separator}{cell.text(allows_comma)}")
      blanked.add(if is_marked { "{separator}" } else { "{separator}{cell.text(allows_comma)}" })
    }
  }

  options = marks.map(((scope, mark)) => "{scope.option} {mark.text(allows_comma)}").join(" ")
  with_tool(() => {
    expected = run_command("--table --sectors 4", input: blanked)
    expect expected.exit_code == 0
    expect run_command("--table --sectors 4 {options}", input: input) == expected
  })
}

test "commas in a header don't hide the columns that semicolons separate" with scenarios {
  (header, note, options) = each(
    ("time;speed;direction;Notes (rain, snow, ice, fog, hail)", ";", ""),
    (
      "Time, UTC;Speed, m/s;Direction, deg",
      "",
      "--time-column 'Time, UTC' --speed-column 'Speed, m/s' --direction-column 'Direction, deg'",
    ),
  )
  input = "{header}\n2026-01-10 06:00;1,2;315{note}\n2026-01-10 06:40;2,2;45{note}\n"
  plain = "time,speed,direction\n2026-01-10 06:00,1.2,315\n2026-01-10 06:40,2.2,45\n"
  with_tool(() => {
    found = run_command("--table --sectors 4 {options}", input: input)
    expect found == run_command("--table --sectors 4", input: plain)
    expect petal_totals(found.stdout) == [1200, 0, 0, 1200]

    write_file("export.csv", input)
    expect run_command("export.csv -o export.csv {options}")
      == refused(2, "--out would overwrite the readings in export.csv")
  })
}

test "a southern station's own columns, separator and unit" with scenarios {
  input = """
    From\tRain\tWind\tWhen
    NW\t0\t2\t2026-01-10 00:00
    ne\t0\t12\t2026-01-10 00:30
    NE\t0\t12\t2026-01-10 00:40
    NE\t0\t12\t2026-01-10 00:50
    S\t0\t1,999\t2026-01-10 01:00
    N\t0\t5\t2026-01-10 01:10

    """
  expected = """
    Period: 2026-01-10 00:00 to 2026-01-10 01:10
    Vane: 8 positions
    Calm: below 2 km/h
    Excluded for no readings: 0 s
    Excluded for incomplete readings: 0 s
    Excluded for a jammed vane: 0 s

    Whole period: 4200 s = 3600 s of petals + 600 s calm + 0 s excluded
    Mean direction: N (0°)
      From  2–4  4–6  6–8  8–10  10–12  12+  Total
      0.0°  900    0    0     0      0  900   1800
     90.0°    0    0    0     0      0  900    900
    180.0°    0    0    0     0      0    0      0
    270.0°  900    0    0     0      0    0    900

    Summer (Dec–Feb): 4200 s = 3600 s of petals + 600 s calm + 0 s excluded
    Mean direction: N (0°)
      From  2–4  4–6  6–8  8–10  10–12  12+  Total
      0.0°  900    0    0     0      0  900   1800
     90.0°    0    0    0     0      0  900    900
    180.0°    0    0    0     0      0    0      0
    270.0°  900    0    0     0      0    0    900

    Autumn (Mar–May): 0 s = 0 s of petals + 0 s calm + 0 s excluded

    Winter (Jun–Aug): 0 s = 0 s of petals + 0 s calm + 0 s excluded

    Spring (Sep–Nov): 0 s = 0 s of petals + 0 s calm + 0 s excluded

    """
  options = "--table --sectors 4 --unit kmh --hemisphere south"
  columns = "--time-column when --speed-column wind --direction-column from"
  with_tool(() => {
    expect run_command("{options} {columns}", input: input) == CommandResult { stdout: expected }
  })
}

test "a speed just over 500 is refused, with its own file's name" with scenarios {
  with_tool(() => {
    write_file("a.csv", "time,speed,direction\n2026-01-10 00:00,3,90\n2026-01-10 00:10,500,90\n")
    write_file("b.csv", "time,speed,direction\n2026-01-10 00:20,3,90\n2026-01-10 00:30,500.01,90\n")
    expect run_command("--table a.csv b.csv")
      == refused(1, `b.csv: line 3: "500.01" isn't a speed from 0 to 500`)
  })
}
