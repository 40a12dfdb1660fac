// These tests run the real main on a simulated machine.
import server/scenarios { CommandResult, read_file, run_command, write_file }
import ./command { refused, with_tool }
import ./samples { morning }

test "a morning, worked out by hand" with scenarios {
  expected = """
    Period: 2026-01-10 06:00 to 2026-01-10 09:00
    Vane: 8 positions
    Calm: below 0.5 m/s
    Excluded for no readings: 1800 s
    Excluded for incomplete readings: 3600 s
    Excluded for a jammed vane: 0 s

    Whole period: 10800 s = 4800 s of petals + 600 s calm + 5400 s excluded
    Mean direction: N (0°)
      From  0.5–1  1–1.5  1.5–2    2+  Total
      0.0°      0   1200      0  1200   2400
     90.0°      0      0      0  1200   1200
    180.0°      0      0      0     0      0
    270.0°      0   1200      0     0   1200

    Winter (Dec–Feb): 10800 s = 4800 s of petals + 600 s calm + 5400 s excluded
    Mean direction: N (0°)
      From  0.5–1  1–1.5  1.5–2    2+  Total
      0.0°      0   1200      0  1200   2400
     90.0°      0      0      0  1200   1200
    180.0°      0      0      0     0      0
    270.0°      0   1200      0     0   1200

    Spring (Mar–May): 0 s = 0 s of petals + 0 s calm + 0 s excluded

    Summer (Jun–Aug): 0 s = 0 s of petals + 0 s calm + 0 s excluded

    Autumn (Sep–Nov): 0 s = 0 s of petals + 0 s calm + 0 s excluded

    """
  with_tool(() => {
    expect run_command("in.csv --table --sectors 4") == CommandResult { stdout: expected }
  })
}

test "standard input, overlapping files and a saved file all give the same result" with scenarios {
  with_tool(() => {
    expected = run_command("in.csv")
    expect run_command("", input: morning) == expected

    write_file("late.csv", "time,speed,direction\n2026-01-10 07:20,0.1,180\n")
    expect run_command("late.csv in.csv in.csv") == expected

    expect run_command("in.csv -o out") == CommandResult {}
    expect read_file("out") == expected.stdout
  })
}

test "the options change what's counted" with scenarios {
  (options, expected) = each(
    ("--calm 1.5", "2400 s of petals + 3000 s calm"),
    ("--unit kmh", "Calm: below 2 km/h"),
    ("--hold 10m", "Excluded for no readings: 8340 s"),
    ("--hemisphere south", "Summer (Dec–Feb): 10800 s"),
    ("--vane 16", "Vane: 16 positions"),
    ("--missing 315", "Excluded for incomplete readings: 6000 s"),
    ("--zone Asia/Tokyo", "Period: 2026-01-10 06:00"),
  )
  with_tool(() => {
    expect run_command("in.csv --table {options}").stdout.contains(expected)
  })
}

test "each failure has its message and exit code" with scenarios {
  with_tool(() => {
    expect run_command("x.csv") == refused(1, `"x.csv": no such file or folder`)
    expect run_command("in.csv --time-column when")
      == refused(1, `in.csv: no column is called "when"`)
    expect run_command("", input: "time,speed,direction\n2026-01-01,x,N")
      == refused(1, `standard input: line 2: "x" isn't a speed from 0 to 500`)
    expect run_command("", input: "time,speed,direction\n2026-01-01,1,N")
      == refused(1, "a rose needs readings from at least two different times")
    expect run_command("in.csv --zone Oz") == refused(2, `no time zone is called "Oz"`)
    for option in ["--calm 0", "--hold 0s", "--sectors 3", "--vane 361"] {
      expect run_command("in.csv {option}").exit_code == 2
    }

    expect run_command("in.csv -o nowhere/out").exit_code == 3
  })
}

test "damaged input gives a result or a refusal" (position: u16, new_byte: u8?) with scenarios {
  var input = copy morning.bytes
  index = Int(position) % input.size
  if new_byte is some(byte) { input[index] = byte } else { input.truncate(index) }
  with_tool(() => { expect run_command("", input: input).exit_code is 0 | 1 })
}

test "a southern station's own columns, separator and unit" with scenarios {
  input = """
    From\tRain\tWind\tWhen
    NW\t0\t2\t2026-01-10 00:00
    ne\t0\t12\t2026-01-10 00:30
    NE\t0\t12\t2026-01-10 00:40
    NE\t0\t12\t2026-01-10 00:50
    S\t0\t1,999\t2026-01-10 01:00
    N\t0\t5\t2026-01-10 01:10

    """
  expected = """
    Period: 2026-01-10 00:00 to 2026-01-10 01:10
    Vane: 8 positions
    Calm: below 2 km/h
    Excluded for no readings: 0 s
    Excluded for incomplete readings: 0 s
    Excluded for a jammed vane: 0 s

    Whole period: 4200 s = 3600 s of petals + 600 s calm + 0 s excluded
    Mean direction: N (0°)
      From  2–4  4–6  6–8  8–10  10–12  12+  Total
      0.0°  900    0    0     0      0  900   1800
     90.0°    0    0    0     0      0  900    900
    180.0°    0    0    0     0      0    0      0
    270.0°  900    0    0     0      0    0    900

    Summer (Dec–Feb): 4200 s = 3600 s of petals + 600 s calm + 0 s excluded
    Mean direction: N (0°)
      From  2–4  4–6  6–8  8–10  10–12  12+  Total
      0.0°  900    0    0     0      0  900   1800
     90.0°    0    0    0     0      0  900    900
    180.0°    0    0    0     0      0    0      0
    270.0°  900    0    0     0      0    0    900

    Autumn (Mar–May): 0 s = 0 s of petals + 0 s calm + 0 s excluded

    Winter (Jun–Aug): 0 s = 0 s of petals + 0 s calm + 0 s excluded

    Spring (Sep–Nov): 0 s = 0 s of petals + 0 s calm + 0 s excluded

    """
  options = "--table --sectors 4 --unit kmh --hemisphere south"
  columns = "--time-column when --speed-column wind --direction-column from"
  with_tool(() => {
    expect run_command("{options} {columns}", input: input) == CommandResult { stdout: expected }
  })
}
