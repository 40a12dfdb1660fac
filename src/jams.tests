import server/scenarios { run_command }
import ./command { petal_totals, with_tool }
import ./compass { turn }
import ./helpers { hour, hourly, usual_settings, wind_from }
import ./readings { Reading }
import ./samples { day_with_jam, winds_from }
import ./stations { Flicker, Logger }
import ./survey { Settings }

fn hours_of(count: Size, condition: Condition) -> List<Condition> { List.filled(count, condition) }

// The first hour, last hour and degrees of each jam, when the limit is a day.
fn jams_in(conditions: [Condition]) -> List<(Int, Int, Int)> {
  var spans = hourly(conditions)
  set_aside(edit spans, 24 * hour)
    .map(jam => (jam.start / hour, jam.end / hour, jam.bearing / degree))
}

test "a jam takes a whole limit's worth of wind" {
  expect jams_in([wind_from(0)] + hours_of(23, wind_from(90)) + [wind_from(0)]) == []
  expect jams_in([wind_from(0)] + hours_of(24, wind_from(90)) + [wind_from(0)]) == [(1, 25, 90)]
}

test "jams can start and end the period, and follow one another" {
  expect jams_in(hours_of(30, wind_from(90)) + hours_of(30, wind_from(93)))
    == [(0, 30, 90), (30, 60, 93)]
}

test "a vane that flickers across north is jammed, and one that drifts isn't" {
  expect jams_in(List.filled_by(30, i => wind_from(i % 3 - 1))) == [(0, 30, 359)]
  expect jams_in(List.filled_by(100, i => wind_from(i))) == []
}

test "a vane that rests through a long calm isn't jammed" {
  expect jams_in(hours_of(11, wind_from(90)) + hours_of(99, :calm) + hours_of(11, wind_from(90)))
    == []
}

test "a long outage ends a run" {
  evening = hours_of(20, wind_from(90))
  expect jams_in(evening + hours_of(24, :excluded(:gap)) + evening) == []
}

test "a few readings aren't enough" {
  var spans = hourly(hours_of(11, wind_from(90)))
  expect set_aside(edit spans, hour) == []
}

test "a jam takes the calms inside it, and leaves outages and everything around it" {
  stuck = hours_of(12, wind_from(90))
  around: List<Condition> = [:calm, wind_from(0), :calm]
  var spans = hourly(around + stuck + [:calm, :excluded(:gap)] + stuck + around)
  expect set_aside(edit spans, 24 * hour).size == 1

  jammed = Condition.excluded(:jammed)
  expect spans
    == hourly(around + hours_of(13, jammed) + [:excluded(:gap)] + hours_of(12, jammed) + around)
}

type Offset = Int where -4 <= it <= 4
type DegreeEitherWay = Int where -1 <= it <= 1

test "a vane that stays within a degree for a day is caught, whatever came before" (
  before: List<Offset>,
  wobbles: [DegreeEitherWay; 24],
) {
  center = each(0, 200)
  found = jams_in(
    before.map(offset => wind_from(center + offset))
      + wobbles.map(wobble => wind_from(center + wobble))
  )
  expect found.any(((_, end, _)) => end > before.size)
}

test "a wind that takes over a short stretch has strays of its own" {
  side = each(1, -1)
  (glitch, expected) = each((47, 0), (48, 1))

  // The first wind's stretch has the glitch for a stray, and is ended by the wind from 3°.
  steady = hours_of(12, wind_from(2 * side))
  found = jams_in(
    [wind_from(0)]
      + steady
      + [wind_from(glitch * side)]
      + steady[2..]
      + hours_of(2, wind_from(3 * side))
  )
  expect found.size == expected
}

test "a wind that takes over a short stretch needs 12 readings of its own before a stray" {
  (before, expected) = each((11, 0), (12, 1))
  found = jams_in(
    [wind_from(0)]
      + hours_of(before, wind_from(2))
      + [wind_from(90)]
      + hours_of(2, wind_from(2))
      + hours_of(20, wind_from(3))
  )
  expect found.size == expected
}

test "the coarser the vane, the more wind it may sit through" {
  (points, hours) = each((4, 48), (8, 48), (9, 24), (16, 24), (17, 12), (72, 12), (73, 6), (360, 6))
  settings = Settings { ..usual_settings(), vane_points: points }
  for (short_by, count) in [(0, 1), (1, 0)] {
    var readings = List.filled_by(hours * 6, i => Reading { at: i * 600, speed: 3, bearing: 0 })
    readings.push(Reading { at: hours * 3600 - short_by, speed: 3, bearing: 0 })
    expect survey.make(readings, settings).listed.jams.size == count
  }
}

test "whatever a jammed vane reports, the roses are as if it had reported nothing" (
  stuck_at: Bearing,
  flicker: Flicker,
  has_strays: Bool,
  logger: Logger,
) {
  // The vane goes round once, and after an outage of over two days it's stuck for 50 hours.
  points = each(8, 12, 16, 36, 256, 360)
  var jammed = List.filled_by(points + 1, i => {
    Reading { at: i * 600, speed: 3, bearing: logger.write(i * turn / points) }
  })

  var blank = copy jammed
  for i in 0..=300 {
    at = 500_000 + i * 600
    glitch = if has_strays and i % 50 == 20 { 100 * degree + i * degree / 2 } else { 0 }
    bearing = logger.write(stuck_at + flicker[i % flicker.size] + glitch)
    jammed.push(Reading { at, speed: 9, bearing })
    blank.push(Reading { at, speed: 9, bearing: none })
  }

  settings = usual_settings(36)
  found = survey.make(jammed, settings)
  expected = survey.make(blank, settings)
  expect found.listed.jams.size == 1
  expect found.bins == expected.bins and found.titled_roses() == expected.titled_roses()
}

test "a jam is reported, and draws no petal" with scenarios {
  with_tool(() => {
    found = run_command("--table --sectors 4", input: day_with_jam()).stdout
    expect found.contains("Jammed at SSW (203°): 2026-01-10 06:00 to 2026-01-10 14:00\n")
    expect found.contains("86400 s = 57600 s of petals + 0 s calm + 28800 s excluded")
    expect found.contains("180.0°      0      0\n")
    expect not run_command("--table --jam 9h", input: day_with_jam()).stdout.contains("Jammed at")
  })
}

// Checks the lines on jams, the whole period's account and its four petals.
fn expect_jams(input: Str, vane_points: Int, jams: [Text], account: Str, petals: [Int]) {
  with_tool(() => {
    tables = run_command("--table --sectors 4 --vane {vane_points} --jam 3h", input: input).stdout
    expect tables.lines().filter_map(line => line.strip_prefix("Jammed at ")).join("\n")
      == jams.join("\n")
    expect tables.contains("Whole period: {account}\n")
    expect petal_totals(tables) == petals
  })
}

test "a stray doesn't end a jam, and is excluded with it" with scenarios {
  stuck = List.filled(12, 200)
  expect_jams(
    winds_from([90] + stuck + [0] + stuck + [300, 200, 90, 90]),
    360,
    ["SSW (200°): 2026-01-10 00:10 to 2026-01-10 04:40"],
    "17400 s = 1200 s of petals + 0 s calm + 16200 s excluded",
    [0, 1200, 0, 0],
  )
}

test "a wind that's just 45° away is no stray" with scenarios {
  steady = List.filled(12, 180)
  expect_jams(
    winds_from(steady + [225] + steady + [90, 90]),
    8,
    [],
    "15600 s = 15600 s of petals + 0 s calm + 0 s excluded",
    [0, 600, 14_700, 300],
  )
}

test "a wind after only 11 readings is no stray, and nor are two together" with scenarios {
  steady = List.filled(12, 200)
  expect_jams(
    winds_from(steady[1..] + [0] + steady + [0, 0] + steady + [90, 90]),
    360,
    [],
    "23400 s = 23400 s of petals + 0 s calm + 0 s excluded",
    [1800, 600, 21_000, 0],
  )
}

test "ten days of a jam draw no petal, though the logger glitches every five hours" with scenarios {
  input = winds_from(List.filled_by(2881, i => if i % 60 == 30 { 0 } else { 200 }), step: 300)
  with_tool(() => {
    tables = run_command("--table", input: input).stdout
    expect tables.contains("Jammed at SSW (200°): 2026-01-10 00:00 to 2026-01-20 00:00\n")
    expect tables.contains("Whole period: 864000 s = 0 s of petals + 0 s calm + 864000 s excluded")
  })
}

test "a wind just before a flickering jam doesn't hide it" with scenarios {
  flicker = [
    200, 199, 200, 200, 199, 200, 200, 199, 200, 201, 200, 200, 200, 200, 200, 200, 200, 200,
  ]
  expect_jams(
    winds_from(List.filled(1, 198) + flicker + [90, 90]),
    360,
    ["SSW (200°): 2026-01-10 00:10 to 2026-01-10 03:10"],
    "12000 s = 1200 s of petals + 0 s calm + 10800 s excluded",
    [0, 600, 600, 0],
  )
}
