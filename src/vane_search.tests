import server/scenarios { run_command }
import ./command { petal_totals, with_tool }
import ./helpers { Few, hourly, usual_settings, wind_from }
import ./readings { Reading }
import ./samples { winds_from }
import ./stations { Dwell, Flicker, Logger, Minutes, Position, survey_of, with_vane }
import ./survey { Settings }
import ./timeline { Condition }

// Ten turns of a vane whose logger drops fractions of a degree.
fn turning(points: Int, offset: Int = 0) -> List<Condition> {
  List.filled_by(10 * points, i => wind_from(offset + i * 360 / points))
}

test "each usual vane is recognized, however it's mounted" {
  points = each(8, 16, 32, 36, 64, 72, 360)
  expect detect(hourly(turning(points, each(0, 5, 7)))).points == points
}

test "a glitch doesn't hide a coarse vane" {
  expect detect(hourly(turning(16) + [wind_from(200)])).points == 16
}

test "an unusual vane is recognized, even with a glitch" {
  points = each(12, 24, 128)
  expect detect(hourly(turning(points) + [wind_from(200)])).points == points
}

test "a vane that hasn't been all the way round isn't taken for a coarser one" {
  expect detect(hourly([0, 45, 90, 135, 180].map(wind_from))).points == 8
  expect detect(hourly([0, 90, 180].map(wind_from))).points == 8
  expect detect(hourly(List.filled_by(355, wind_from))).points == 360
}

test "the owner's count of positions wins over the reports" {
  expect place_positions(hourly(turning(16)), 8) == Vane { points: 8 }
}

test "a long jam doesn't make a fine vane look coarse" {
  expect detect(hourly([wind_from(13), wind_from(101)] + List.filled(999, wind_from(90)))).points
    == 360
}

// In a vane that's any finer, a glitch can pass for one more position however it's logged.
type Coarse = Points where it <= 300

test "a vane is found among glitches, however rare some of its positions are" (
  points: Coarse,
  mounted_at: Bearing,
  logger: Logger,
  rare: u16,
  glitches: Few<Bearing>,
) {
  // The rare positions are reported once each, and the glitches twice.
  reports = List.filled_by(points, i => logger.write(mounted_at + i * turn / points))
  common = reports[1 + Int(rare) % (points - 2)..]
  var bearings = copy reports
  for round in 0..1000 / common.size {
    bearings.extend(common)
    if round < 2 {
      bearings.extend(glitches.map(glitch => logger.write(glitch)))
    }
  }

  // If the common positions are within 2° of one another, they'd otherwise make a jam.
  settings = Settings { ..usual_settings(), jam_limit: 600 * bearings.size }
  found = survey_of(bearings, settings).bins.mountings[0].vane.points

  // From 179 positions up, whole degrees and a glitch can be just what a finer vane would report.
  can_pass = points >= 179 and logger is :nearest_degree | :whole_degrees
  expect points <= found <= points + if can_pass { glitches.size } else { 0 }
}

// How often a logger writes, in minutes.
type LoggingStep = Int where it is 1 | 10 | 30 | 60

// A stuck vane, whose flicker is around `near` steps of 22.5°, or else anywhere.
data Stuck {
  near: Position,
  anywhere: Bearing?,
  flicker: Flicker,
  pace: LoggingStep,
  extra_hours: Dwell,
}

test "a jam changes no vane, wherever it flickers and however steady the sound wind is" (
  stuck: Stuck,
  is_first: Bool,
  steady_for: Minutes,
  mounted_at: Bearing?,
  logger: Logger,
) {
  (points, hours) = each((4, 48), (8, 48), (12, 24), (16, 24), (36, 12), (72, 12), (100, 6))

  // The vane goes round once, and stays at each position for up to 12 hours, but less than its
  // limit.
  step = min(hours * 300 - 1, 3600) * steady_for / 60
  var sound = List.filled_by(12 * points, i => Reading {
    at: i * step,
    speed: 3,
    bearing: logger.write((mounted_at else 0) + i / 12 * turn / points),
  })

  sound.push(Reading { at: 12 * points * step, speed: none, bearing: none })

  // The jam is over two days from that.
  start = if is_first { -1_000_000 } else { 12 * points * step + 200_000 }
  pace = min(stuck.pace, hours * 5)  // It takes 12 readings.
  lowest = stuck.anywhere else (turn + stuck.near * turn / 16 - degree)
  jammed = List.filled_by((hours + stuck.extra_hours / 2) * 60 / pace + 1, i => Reading {
    at: start + i * pace * 60,
    speed: 9,
    bearing: logger.write(lowest + stuck.flicker[i % stuck.flicker.size]),
  })

  found = with_vane(sound + jammed, none)
  blank = jammed.map(reading => Reading { ..reading, bearing: none })
  expected = with_vane(sound + blank, none)
  expect found.all_eras[0].mounting.vane.points == points and found.listed.jams.size == 1
  expect found.bins == expected.bins and found.titled_roses() == expected.titled_roses()
}

test "flicker that may be a jam counts as one move, even if it's too short for this vane" (
  flicker: Flicker,
  hours: Dwell,
) {
  steady = List.filled_by(96, i => i / 12 * 45 * degree)
  wobbles = List.filled_by(11 + hours, i => 224 * degree + flicker[i % flicker.size])
  bearings = steady + [225 * degree] + wobbles + [0]
  readings =
    List.filled_by(bearings.size, i => Reading { at: i * 3600, speed: 3, bearing: bearings[i] })
  found = with_vane(readings, none)
  expect found.all_eras[0].mounting.vane == Vane { points: 8 }
  expect found.listed.jams == with_vane(readings, 8).listed.jams
}

test "a fine vane that creeps round isn't taken for a coarser one that flickers" {
  (repeats, limit) = each((1, none), (11, none), (30, 86_400))
  bearings: List<Bearing> = List.filled_by(360 * repeats, i => i / repeats * degree)
  found = survey_of(bearings, Settings { ..usual_settings(72), jam_limit: limit })
  expect found.whole.petals().all(petal => petal.sum() == 5 * repeats * 600)
  expect found.all_eras[0].mounting.vane.points == 360
}

test "a fine vane's jams aren't put down to a coarser vane that they don't fit" {
  flicker = each(0, 1)
  bearings: List<Bearing> =
    List.filled_by(222, i => degree * if i < 42 { 90 } else { 13 + i % 2 * flicker })
  found = survey_of(bearings, usual_settings())
  expect found.listed.jams.size == 2 and found.whole.petal_time() == 0
}

test "even wind is round if outages part its readings, though a longer limit would bridge them" {
  (points, hours_apart) = each((16, 30), (36, 24), (72, 24), (100, 12))
  readings = List.filled_by(50 * points + 1, i => Reading {
    at: i * hours_apart * 3600,
    speed: 3,
    bearing: i / 50 % points * turn / points,
  })

  found = with_vane(readings, none, 72)
  expect found.all_eras[0].mounting.vane.points == points
  expect found.whole.petals().all(petal => petal.sum() == points * 2500)
}

test "a jam that flickers doesn't take the sound wind with it" with scenarios {
  steady = List.filled_by(96, i => i / 12 * 45)
  input = winds_from(steady + List.filled_by(60, i => 226 - i % 2) + [0], step: 3600)
  with_tool(() => {
    tables = run_command("--table --sectors 8", input: input).stdout
    expect tables.lines()[1] == "Vane: 8 positions" and tables.count("Jammed at") == 1
    expect tables.contains("216000 s\nJammed at SW (226°): 2026-01-14 00:00 to 2026-01-16 12:00\n")
    expect petal_totals(tables) == List.filled(8, 43_200)
    expect tables == run_command("--table --sectors 8 --vane 8", input: input).stdout
  })
}

test "nor does its flicker drown out a finer vane's moves, and so hide it" with scenarios {
  sound = List.filled_by(16, i => F64(i) * 22.5)
  input = winds_from(sound + List.filled_by(1800, i => 225.0 + F64(i % 2) / 2.0) + [0.0], step: 60)
  with_tool(() => {
    tables = run_command("--table", input: input).stdout
    expect tables.lines()[1] == "Vane: 16 positions"
    expect petal_totals(tables) == List.filled(16, 60)
  })
}
