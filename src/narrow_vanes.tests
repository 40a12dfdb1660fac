// A vane of 16 positions is taken for one of 8 if every second position is narrow.
import server/scenarios { run_command }
import ./command { expect_history, one_season, opening_of, petal_totals, with_tool }
import ./compass { Bearing, turn }
import ./readings { Reading }
import ./samples { winds_at }
import ./sectors
import ./stations { Dwell, Logger, Position, with_vane }

// One turn of a 16-position vane, with these minutes of wind at each position. After that it may
// sit at one of them for 30 hours, which is a jam for 16 positions but not for 8.
fn sixteen(minutes: [Int], mounted_at: Bearing, logger: Logger, stuck: Int?) -> List<Reading> {
  var readings = List<Reading>(), at = 0
  for position, length in minutes {
    if length == 0 { continue }
    readings.push(Reading {
      at,
      speed: 3,
      bearing: logger.write(mounted_at + position * turn / 16),
    })

    at += 60 * length
  }

  readings.push(Reading { at, speed: 0, bearing: 0 })
  if stuck is some(position) {
    bearing = logger.write(mounted_at + position * turn / 16)
    for hour in 0..=30 {
      readings.push(Reading { at: 500_000 + hour * 3600, speed: 3, bearing })
    }
  }

  readings
}

type Narrow = Int where 1 <= it <= 15

test "even wind draws a round rose, however narrow every second position is" (
  narrow: Narrow,
  starts_narrow: Bool,
  mounted_at: Bearing,
  logger: Logger,
  stuck: Position?,
  count: sectors.Count,
) {
  minutes = List.filled_by(16, i => if (i % 2 == 0) == starts_narrow { narrow } else { 30 })
  readings = sixteen(minutes, mounted_at, logger, stuck)
  expect with_vane(readings, none, count).all_eras == with_vane(readings, 8, count).all_eras

  fair = F64(8 * 60 * (narrow + 30)) / F64(count)
  found = with_vane(sixteen(minutes, mounted_at, logger, none), none, count)
  for petal in found.whole.petals() { expect (F64(petal.sum()) - fair).abs() <= 1.0 }
}

test "16 positions are taken for 8 just if over half were reported, and a set of eight is narrow" (
  usual: (Dwell, Dwell),
  exceptions: List<(Position, Dwell)>,
  unreported: List<Position>,
  logger: Logger,
  stuck: Position?,
) {
  var minutes = List.filled_by(16, i => if i % 2 == 0 { usual.0 } else { usual.1 / 4 })
  for (position, length) in exceptions.first_items(3) { minutes[position] = length }
  for position in unreported { minutes[position] = 0 }
  minutes[1] = max(minutes[1], 1)
  minutes[2] = max(minutes[2], 1)
  if each(false, true) { minutes = minutes[1..] + minutes[..1] }

  is_narrow =
    List.filled_by(16, i => 4 * minutes[i] <= minutes[(i + 15) % 16] + minutes[(i + 1) % 16])
  narrow_pairs = is_narrow.chunks(2)
  is_eight = minutes.count(length => length > 0) >= 9
    and (narrow_pairs.all(pair => pair[0]) or narrow_pairs.all(pair => pair[1]))

  readings = sixteen(minutes, 0, logger, stuck)
  found = with_vane(readings, none)
  expect found.all_eras[0].mounting.vane.points == if is_eight { 8 } else { 16 }
  expect found.listed.jams.size == if stuck is none or is_eight { 0 } else { 1 }
  expect with_vane(readings, 16).all_eras[0].mounting.vane.points == 16
}

test "eight positions that were reported are too few to show that some are narrow" {
  minutes = [40, 4, 40, 4, 40, 4, 40, 0, 0, 0, 40, 0, 0, 0, 0, 0]
  for (ninth, points) in [(0, 16), (40, 8)] {
    readings = sixteen(minutes[..14] + [ninth, 0], 0, :exact, each(none, 12))
    expect with_vane(readings, none).all_eras[0].mounting.vane.points == points
  }
}

// Each list is one turn of a 16-position vane from north, with the minutes at each position.
fn turns_of_sixteen(turns: [List<Int>]) -> Text {
  var winds = List<(Int, F64)>(), at = 0
  for lengths in turns {
    for position, minutes in lengths {
      if minutes > 0 { winds.push((at, F64(position) * 22.5)) }
      at += 60 * minutes
    }
  }

  winds_at(winds + [(at, 0.0)])
}

fn alternating(even: Int, odd: Int) -> List<Int> {
  List.filled_by(16, position => if position % 2 == 0 { even } else { odd })
}

test "a vane whose in-between positions are narrow draws even wind round" with scenarios {
  input = turns_of_sixteen([alternating(41, 4)])
  with_tool(() => {
    found = run_command("--table", input: input)
    expect petal_totals(found.stdout) == List.filled(16, 1350)
    expect found == run_command("--table --vane 8", input: input)
    expect petal_totals(run_command("--table --vane 16", input: input).stdout)
      == alternating(2460, 240)
  })
}

test "a narrow vane has the ripple of --vane 8 if its logger rounds both ways" with scenarios {
  directions = [0, 22, 45, 68, 90, 112, 135, 158, 180, 202, 225, 248, 270, 292, 315, 338, 0]
  input = winds_at(List.filled_by(17, i => (60 * (i / 2 * 48 + i % 2 * 45), directions[i])))
  rose = """
    23040 s = 23040 s of petals + 0 s calm + 0 s excluded
    Mean direction: none, as the winds cancel out
      From  0.5–1  1–1.5  1.5–2  2–2.5  2.5–3    3+  Total
      0.0°      0      0      0      0      0  2884   2884
     45.0°      0      0      0      0      0  2876   2876
     90.0°      0      0      0      0      0  2884   2884
    135.0°      0      0      0      0      0  2876   2876
    180.0°      0      0      0      0      0  2884   2884
    225.0°      0      0      0      0      0  2876   2876
    270.0°      0      0      0      0      0  2884   2884
    315.0°      0      0      0      0      0  2876   2876
    """
  with_tool(() => {
    expect run_command("--table --sectors 8 {each("", "--vane 8")}", input: input)
      == one_season(opening_of("2026-01-10 00:00 to 2026-01-10 06:24", 0), "Winter", rose)
  })
}

test "each era's positions are judged alone, and a count that's given stands" with scenarios {
  // One position has just a quarter of its neighbors' time, and in the next era a minute more.
  var just_narrow = alternating(4, 40), too_wide = alternating(40, 4)
  just_narrow[4] = 20
  just_narrow[8] = 0
  too_wide[5] = 21
  opening = """
    Period: 2026-01-10 00:00 to 2026-01-10 18:13
    Vane: 8 positions: 2026-01-10 00:00 to 2026-01-10 06:04
    Vane: 16 positions: 2026-01-10 06:04 to 2026-01-10 12:13
    Vane: 16 positions: 2026-01-10 12:13 to 2026-01-10 18:13
    Calm: below 0.5 m/s
    Excluded for no readings: 0 s
    Excluded for incomplete readings: 0 s
    Excluded for a jammed vane: 0 s
    Excluded for skipped time: 0 s

    Whole period: 65580 s = 65580 s of petals + 0 s calm + 0 s excluded
    Mean direction: none, as the winds cancel out
    """
  expect_history(
    "",
    "vane,2026-01-10 06:04,,\nvane,2026-01-10 12:13,16,\n",
    turns_of_sixteen([just_narrow, too_wide, alternating(41, 4)]),
    opening,
    [
      6180, 1800, 6180, 2040, 6660, 3060, 6180, 1740, 6060, 1740, 6180, 1800, 6180, 1800, 6180,
      1800,
    ],
  )
}
