import server/scenarios { run_command, write_file }
import ./command { one_season, opening_of, petal_totals, refused, values, with_tool }
import ./samples { day_with_jam, morning, winds_from }
import ./stations { Stretches, Upkeep, logged, through }
import ./timeline { Exclusion }

fn taken_at(times: [Instant]) -> List<Reading> {
  times.map(at => Reading { at, speed: none, bearing: none })
}

test "the period is the part of the range from the earliest reading to the latest" {
  logged = taken_at([10, 20, 30])
  expect choose(logged, Range {}) == (10, 30)
  expect choose(logged, Range { from: 9, to: 31 }) == (10, 30)
  expect choose(logged, Range { from: 29 }) == (29, 30)
  expect choose(logged, Range { to: 11 }) == (10, 11)
  expect choose(logged, Range { from: 12, to: 13 }) == (12, 13)
}

test "a range that only touches the readings leaves no time" {
  range = each(Range { from: 30 }, Range { to: 10 }, Range { from: 40, to: 50 })
  expect choose(taken_at([10, 20, 30]), range) fails :outside_range(10, 30)
}

test "a range isn't blamed for too few readings, unless it leaves them out" {
  expect choose([], Range { from: 10 }) fails :too_few_times
  expect choose(taken_at([10, 10]), each(Range {}, Range { from: 10 })) fails :too_few_times
  expect choose(taken_at([10]), each(Range { from: 11 }, Range { to: 10 })) fails :outside_range(
    10,
    10,
  )
}

test "two ranges that meet share out the whole, with the same vanes" (
  stretches: Stretches,
  upkeep: Upkeep,
  offset: u32,
) {
  (readings, past) = (logged(stretches), upkeep.history())
  all = through(readings, past)
  middle = all.start + 1 + Int(offset) % (all.end - all.start - 1)
  parts =
    [Range { to: middle }, Range { from: middle }].map(range => through(readings, past, range))
  expect parts.map(part => part.whole.total()) == [middle - all.start, all.end - middle]
  expect parts.all(part => part.bins.mountings == all.bins.mountings)
  expect parts.sum(part => part.whole.petal_time()) == all.whole.petal_time()
  for reason in Exclusion.all {
    expect parts.sum(part => part.excluded_for(reason)) == all.excluded_for(reason)
  }
}

const small_tables = "--table --sectors 4 --vane 8"

test "a range cuts the readings at both ends, and has its own speed classes" with scenarios {
  input = """
    time,speed,direction
    2026-01-10 00:00,20,0
    2026-01-10 00:30,2,90
    2026-01-10 01:00,0,
    2026-01-10 01:10,4,180
    2026-01-10 01:40,15,270
    2026-01-10 02:00,1,0
    """
  rose = """
    2700 s = 2100 s of petals + 600 s calm + 0 s excluded
    Mean direction: SE (143°)
      From  0.5–1  1–2  2–3  3–4    4+  Total
      0.0°      0    0    0    0     0      0
     90.0°      0    0  900    0     0    900
    180.0°      0    0    0    0  1200   1200
    270.0°      0    0    0    0     0      0
    """
  range = "--from '2026-01-10 00:45' --to '2026-01-10 01:30'"
  with_tool(() => {
    expect run_command("{small_tables} {range}", input: input)
      == one_season(opening_of("2026-01-10 00:45 to 2026-01-10 01:30", 0), "Winter", rose)
  })
}

test "a date alone starts a range at the station's midnight" with scenarios {
  input = """
    time,speed,direction
    2026-03-01T04:00Z,3,0
    2026-03-01T04:40Z,2,90
    2026-03-01T05:20Z,5,180
    2026-03-01T05:30Z,1,0
    """
  rose = """
    1800 s = 1800 s of petals + 0 s calm + 0 s excluded
    Mean direction: ESE (117°)
      From  0.5–1  1–2   2–3  3–4  4–5   5+  Total
      0.0°      0    0     0    0    0    0      0
     90.0°      0    0  1200    0    0    0   1200
    180.0°      0    0     0    0    0  600    600
    270.0°      0    0     0    0    0    0      0
    """
  with_tool(() => {
    expect run_command("{small_tables} --zone America/New_York --from 2026-03-01", input: input)
      == one_season(opening_of("2026-03-01 00:00 to 2026-03-01 00:30", 0), "Spring", rose)
  })
}

const night_with_outage = """
  time,speed,direction
  2026-01-10 00:00,3,270
  2026-01-10 03:00,5,0
  2026-01-10 03:30,1,90
  """

test "--hold runs from when a reading was taken, and a range ends with the readings"
    with scenarios {
  rose = """
    10200 s = 3000 s of petals + 0 s calm + 7200 s excluded
    Mean direction: NNW (326°)
      From  0.5–1  1–2  2–3   3–4  4–5    5+  Total
      0.0°      0    0    0     0    0  1800   1800
     90.0°      0    0    0     0    0     0      0
    180.0°      0    0    0     0    0     0      0
    270.0°      0    0    0  1200    0     0   1200
    """
  range = "--from 2026-01-10T01:40+01:00 --to 2027-01-01"
  with_tool(() => {
    expect run_command("{small_tables} {range}", input: night_with_outage)
      == one_season(opening_of("2026-01-10 00:40 to 2026-01-10 03:30", 7200), "Winter", rose)
  })
}

test "a period in an outage is charted, with all of its time excluded" with scenarios {
  range = "--from '2026-01-10 01:30' --to '2026-01-10 02:30'"
  rose = "3600 s = 0 s of petals + 0 s calm + 3600 s excluded"
  with_tool(() => {
    expect run_command("{small_tables} {range}", input: night_with_outage)
      == one_season(opening_of("2026-01-10 01:30 to 2026-01-10 02:30", 3600), "Winter", rose)
    expect run_command(range, input: night_with_outage).stdout.count("no usable readings") == 5
  })
}

test "eras and skips are cut to a range" with scenarios {
  entries = """
    vane,2026-01-10 00:30,,90
    vane,2026-01-10 01:30,16,
    skip,2026-01-10 00:50,2026-01-10 01:20,mast down
    skip,2026-01-10 01:40,2026-01-10 01:50,ladder
    """
  input = """
    time,speed,direction
    2026-01-10 00:00,2,0
    2026-01-10 00:30,4,0
    2026-01-10 01:00,3,90
    2026-01-10 01:30,9,180
    2026-01-10 02:00,1,0
    """
  opening = """
    Period: 2026-01-10 00:00 to 2026-01-10 01:10
    Vane: 8 positions: 2026-01-10 00:00 to 2026-01-10 00:30
    Vane: 8 positions, turned +90°: 2026-01-10 00:30 to 2026-01-10 01:10
    Calm: below 0.5 m/s
    Excluded for no readings: 0 s
    Excluded for incomplete readings: 0 s
    Excluded for a jammed vane: 0 s
    Excluded for skipped time: 1200 s
    Skipped: 2026-01-10 00:50 to 2026-01-10 01:10, mast down
    """
  rose = """
    4200 s = 3000 s of petals + 0 s calm + 1200 s excluded
    Mean direction: NNE (34°)
      From  0.5–1  1–2   2–3  3–4    4+  Total
      0.0°      0    0  1800    0     0   1800
     90.0°      0    0     0    0  1200   1200
    180.0°      0    0     0    0     0      0
    270.0°      0    0     0    0     0      0
    """
  with_tool(() => {
    write_file("h", entries)
    expect run_command("{small_tables} --history h --to '2026-01-10 01:10'", input: input)
      == one_season(opening, "Winter", rose)
  })
}

test "a jam that a range cuts short draws no petal, and is listed and marked as cut"
    with scenarios {
  range = "--from 2026-01-10T13:00 --to 2026-01-10T17:00"
  times = "2026-01-10 13:00 to 2026-01-10 14:00"
  with_tool(() => {
    tables = run_command("--table --sectors 4 {range}", input: day_with_jam()).stdout
    expect tables.contains("jammed vane: 3600 s\nJammed at SSW (203°): {times}\n")
    expect petal_totals(tables) == [10_800, 0, 0, 0]

    // The bar starts at 50 and is 1,100 long.
    picture = run_command(range, input: day_with_jam()).stdout
    expect picture.contains(">{times}, stuck at SSW (203°) for 60 min<")
    expect values(picture, "'jam'", " x='", "'") == ["50"]
    expect values(picture, "'jam'", " width='", "'") == ["275"]
  })
}

test "a jam's last hour is excluded, though the rest is before the range" with scenarios {
  input = winds_from([13] + List.filled(14, 203) + [91, 268, 5], step: 1800)
  opening = """
    Period: 2026-01-10 06:30 to 2026-01-10 08:30
    Vane: 360 positions
    Calm: below 0.5 m/s
    Excluded for no readings: 0 s
    Excluded for incomplete readings: 0 s
    Excluded for a jammed vane: 3600 s
    Jammed at SSW (203°): 2026-01-10 06:30 to 2026-01-10 07:30
    """
  rose = """
    7200 s = 3600 s of petals + 0 s calm + 3600 s excluded
    Mean direction: none, as the winds cancel out
      From  0.5–1  1–1.5  1.5–2  2–2.5  2.5–3    3+  Total
      0.0°      0      0      0      0      0     0      0
     90.0°      0      0      0      0      0  1800   1800
    180.0°      0      0      0      0      0     0      0
    270.0°      0      0      0      0      0  1800   1800
    """
  with_tool(() => {
    expect run_command("--table --sectors 4 --from '2026-01-10 06:30'", input: input)
      == one_season(opening, "Winter", rose)
  })
}

test "with a named vane and no jam, a range is drawn as a file cut by hand is" with scenarios {
  all = winds_from([0, 0, 0, 45, 90, 135, 180, 225, 270, 315, 0]).replace(",3,180", ",30,180")
  with_tool(() => {
    expect run_command("--vane 8 --to 2026-01-10T00:30", input: all)
      == run_command("--vane 8", input: winds_from([0, 0, 0, 45]))
  })
}

test "a range that covers all of the readings changes nothing" with scenarios {
  range = each("--from 2026-01-10", "--to 2026-01-11", "--from 0000-01-01 --to 9999-12-31T23:59")
  with_tool(() => {
    write_file("h", "vane,2026-01-10 03:00,,5\nskip,2026-01-10 18:00,2026-01-12,ice")
    for input in [day_with_jam(), winds_from([0]), winds_from<Int>([])] {
      for options in ["", "--table", "--history h", "--history h --table"] {
        expect run_command("{options} {range}", input: input) == run_command(options, input: input)
      }
    }
  })
}

test "a range's times are read as a history's are when the clocks change" with scenarios {
  input = "time,speed,direction\n2026-01-01,3,0\n2027-01-01,3,0\n"
  (options, seconds) = each(
    ("--zone Europe/London --from ' 2026-10-25 01:30 ' --to 2026-10-25T02:00", 5400),
    ("--zone Europe/London --from 2026-03-29T01:30 --to 2026-03-29T03:00", 1800),
    ("--zone America/Havana --from 2026-03-08 --to 2026-03-09", 82_800),
  )
  with_tool(() => {
    expect run_command("--table {options}", input: input).stdout.contains("period: {seconds} s =")
  })
}

test "a bad range is refused by its option's name, before any file is read" with scenarios {
  unreadable = "isn't a time, such as 2026-03-04 05:06"
  backward = "--to has to be after --from"
  (range, message) = each(
    ("--from 2026-02-30", "--from: \"2026-02-30\" {unreadable}"),
    ("--from 2026-01-10 --to 1768028400", "--to: \"1768028400\" {unreadable}"),
    ("--to ''", "--to: \"\" {unreadable}"),
    ("--from '2026-01-10 01:00' --to 2026-01-10T02:00+01:00", backward),
    ("--from 2026-01-10T07:00:00.1 --to 2026-01-10T07:00:00.9", backward),
    ("--from 2026-01-11 --to 2026-01-10", backward),
  )
  with_tool(() => {
    expect run_command("in.csv --table {range}") == refused(2, message)
    expect run_command("absent.csv --history absent.txt {range}") == refused(2, message)
  })
}

test "a range with no time in it is refused, with the readings' local times" with scenarios {
  range =
    each("--from '2026-01-10 03:30'", "--to 2026-01-10", "--from 2027-01-01 --zone Asia/Tokyo")
  times = "2026-01-10 00:00 to 2026-01-10 03:30"
  with_tool(() => {
    expect run_command("--table {range}", input: night_with_outage)
      == refused(1, "the range leaves no time to chart, as the readings run from {times}")
  })
}

test "a row outside the range has to be readable" with scenarios {
  with_tool(() => {
    expect run_command("--from 2026-01-10T08:00", input: morning.replace("1.2", "x"))
      == refused(1, `standard input: line 2: "x" isn't a speed from 0 to 500`)
  })
}
