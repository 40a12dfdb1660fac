import ./compass { Bearing, degree, turn }
import ./helpers { Few, spring, usual_settings }
import ./history { Change }
import ./speeds { Speed }
import ./stations {
  Account, Dwell, Flicker, Logger, Minutes, NearSpring, Position, Stretches, Upkeep, account_of,
  instant, logged, slow_to_jam, survey_of, through, with_vane,
}

data Entry { minute: NearSpring, speed: Speed?, bearing: Bearing? }

// Asks of each minute in `from..to` what the latest reading said.
fn model(entries: [Entry], from: Int, to: Int) -> Account {
  var account = Account {}
  for minute in from..to {
    if not entries.any(entry => entry.minute > minute) { continue }
    when = entries.map(entry => entry.minute).filter(at => at <= minute).max() else continue
    latest = entries.last_where(entry => entry.minute == when) else panic("it was just found")
    if minute - when >= 60 {
      account.excluded += 60
    } else if latest.speed is some(speed) and speed < 0.5 {
      account.calm += 60
    } else if latest.speed is none or latest.bearing is none {
      account.excluded += 60
    } else {
      account.petals += 60
    }
  }

  account
}

test "agrees with a count made minute by minute" (entries: List<Entry>, count: sectors.Count) {
  readings = entries.map(entry => {
    Reading { at: instant(entry.minute), speed: entry.speed, bearing: entry.bearing }
  })

  found = make(readings, slow_to_jam(count)) catch :too_few_times {
    expect model(entries, 0, 1200) == Account {}
    return
  }

  expect account_of(found.whole) == model(entries, 0, 1200)
  expect found.seasonal.map(account_of)
    == [model(entries, 0, 600), model(entries, 600, 1200), Account {}, Account {}]
  expect Exclusion.all.sum(reason => found.excluded_for(reason)) == found.whole.excluded
  expect found.whole.petals().all(petal => petal.all(seconds => seconds >= 0))
}

// In a vane that's any finer, a glitch can pass for one more position however it's logged.
type Coarse = vane.Points where it <= 300

test "a vane is found among glitches, however rare some of its positions are" (
  points: Coarse,
  mounted_at: Bearing,
  logger: Logger,
  rare: u16,
  glitches: Few<Bearing>,
) {
  // The rare positions are reported once each, and the glitches twice.
  reports = List.filled_by(points, i => logger.write(mounted_at + i * turn / points))
  common = reports[1 + Int(rare) % (points - 2)..]
  var bearings = copy reports
  for round in 0..1000 / common.size {
    bearings.extend(common)
    if round < 2 {
      bearings.extend(glitches.map(glitch => logger.write(glitch)))
    }
  }

  // If the common positions are within 2° of one another, they'd otherwise make a jam.
  settings = Settings { ..usual_settings(), jam_limit: 600 * bearings.size }
  found = survey_of(bearings, settings).bins.mountings[0].vane.points

  // From 179 positions up, whole degrees and a glitch can be just what a finer vane would report.
  can_pass = points >= 179 and logger is :nearest_degree | :whole_degrees
  expect points <= found <= points + if can_pass { glitches.size } else { 0 }
}

test "whatever a jammed vane reports, the roses are as if it had reported nothing" (
  stuck_at: Bearing,
  flicker: Flicker,
  has_strays: Bool,
  logger: Logger,
) {
  // The vane goes round once, and after an outage of over two days it's stuck for 50 hours.
  points = each(8, 12, 16, 36, 256, 360)
  var jammed = List.filled_by(points + 1, i => {
    Reading { at: i * 600, speed: 3, bearing: logger.write(i * turn / points) }
  })

  var blank = copy jammed
  for i in 0..=300 {
    at = 500_000 + i * 600
    glitch = if has_strays and i % 50 == 20 { 100 * degree + i * degree / 2 } else { 0 }
    bearing = logger.write(stuck_at + flicker[i % flicker.size] + glitch)
    jammed.push(Reading { at, speed: 9, bearing })
    blank.push(Reading { at, speed: 9, bearing: none })
  }

  settings = usual_settings(36)
  found = make(jammed, settings)
  expected = make(blank, settings)
  expect found.listed.jams.size == 1
  expect found.bins == expected.bins and found.titled_roses() == expected.titled_roses()
}

// An angle from north. Winds much further apart than this nearly cancel, and have no mean.
type Slant = Int where 1 <= it <= 85 * degree
type Pairs = List<(Slant, Minutes)> where 1 <= it.size <= 10

test "winds either side of north average to north, however often each is logged" (pairs: Pairs) {
  var readings = List<Reading>(), at = 0
  for (slant, minutes) in pairs {
    // One slow reading from the west of north, many fast ones from the east, and then a calm.
    readings.push(Reading { at, speed: 1, bearing: turn - slant })
    for minute in minutes..2 * minutes {
      readings.push(Reading { at: at + 60 * minute, speed: 20, bearing: slant })
    }

    readings.push(Reading { at: at + 120 * minutes, speed: 0.4, bearing: 100 * degree })
    at += 180 * minutes
  }

  readings.push(Reading { at, speed: none, bearing: none })
  found = make(readings, slow_to_jam())
  mean = found.whole.mean_bearing else panic("the winds don't cancel")
  expect found.seasonal[0].mean_bearing == mean

  // The positions of a vane that's turned are only known to within its logger's rounding.
  expect if found.bins.mountings[0].vane.offset == 0 {
    mean == 0
  } else {
    compass.distance(mean, 0) < degree
  }
}

test "where the vane pointed in a calm changes nothing" (entries: List<(Entry, Bool, Bearing?)>) {
  var plain = List<Reading>(), swung = List<Reading>()
  for (entry, is_calm, other) in entries {
    speed: Speed? = if is_calm { 0.49 } else { entry.speed }
    reading = Reading { at: instant(entry.minute), speed, bearing: entry.bearing }
    plain.push(reading)
    swung.push(if is_calm { Reading { ..reading, bearing: other } } else { reading })
  }

  expected = make(plain, slow_to_jam()) catch :too_few_times { return }
  found = make(swung, slow_to_jam())
  expect found.bins == expected.bins and found.titled_roses() == expected.titled_roses()
}

test "the coarser the vane, the more wind it may sit through" {
  (points, hours) = each((4, 48), (8, 48), (9, 24), (16, 24), (17, 12), (72, 12), (73, 6), (360, 6))
  settings = Settings { ..usual_settings(), vane_points: points }
  for (short_by, count) in [(0, 1), (1, 0)] {
    var readings = List.filled_by(hours * 6, i => Reading { at: i * 600, speed: 3, bearing: 0 })
    readings.push(Reading { at: hours * 3600 - short_by, speed: 3, bearing: 0 })
    expect make(readings, settings).listed.jams.size == count
  }
}

test "what's reported during a skip changes nothing" (
  stretches: Stretches,
  upkeep: Upkeep,
  speed: Speed?,
  bearing: Bearing?,
) {
  (readings, past) = (logged(stretches), upkeep.history())
  altered = readings.map(reading => {
    is_skipped = past.skips.any(skip => skip.start <= reading.at < skip.end)
    if is_skipped { Reading { at: reading.at, speed, bearing } } else { reading }
  })

  (found, expected) = (through(altered, past), through(readings, past))
  expect found.spans == expected.spans and found.all_eras == expected.all_eras
  expect found.bins == expected.bins and found.titled_roses() == expected.titled_roses()
}

test "no turn changes the petal, calm or excluded time" (stretches: Stretches, upkeep: Upkeep) {
  past = upkeep.history()
  unturned = History { ..past, changes: past.changes.map(change => Change { ..change, turn: 0 }) }
  (found, expected) = (through(logged(stretches), past), through(logged(stretches), unturned))
  expect found.whole.total() == found.end - found.start
  expect account_of(found.whole) == account_of(expected.whole)
  expect found.seasonal.map(account_of) == expected.seasonal.map(account_of)
}

test "each era is as if its readings had been charted alone" (
  stretches: Stretches,
  upkeep: Upkeep,
) {
  (readings, past) = (logged(stretches), upkeep.history())
  found = through(readings, past)
  var petal_time = 0
  for number, era in found.all_eras {
    own = readings.map(reading => if era.start <= reading.at < era.end {
      reading
    } else {
      Reading { ..reading, speed: none }
    })

    alone = through(own, History { ..past, changes: [Change { ..past.opening(number), at: 0 }] })
    expect era.mounting == alone.all_eras[1].mounting
    expect found.listed.jams.filter(jam => era.start <= jam.start < era.end) == alone.listed.jams
    petal_time += alone.whole.petal_time()
  }

  expect found.whole.petal_time() == petal_time
}

test "a reading keeps its era in the next season" {
  readings = [-600, 600].map(offset => Reading { at: spring + offset, speed: 3, bearing: 0 })
  found = through(readings, History { changes: [Change { at: spring - 300, turn: 90 }] })
  expect found.seasonal[1].mean_bearing == 0
}

test "two ranges that meet share out the whole, with the same vanes" (
  stretches: Stretches,
  upkeep: Upkeep,
  offset: u32,
) {
  (readings, past) = (logged(stretches), upkeep.history())
  all = through(readings, past)
  middle = all.start + 1 + Int(offset) % (all.end - all.start - 1)
  parts =
    [Range { to: middle }, Range { from: middle }].map(range => through(readings, past, range))
  expect parts.map(part => part.whole.total()) == [middle - all.start, all.end - middle]
  expect parts.all(part => part.bins.mountings == all.bins.mountings)
  expect parts.sum(part => part.whole.petal_time()) == all.whole.petal_time()
  for reason in Exclusion.all {
    expect parts.sum(part => part.excluded_for(reason)) == all.excluded_for(reason)
  }
}

// One turn of a 16-position vane, with these minutes of wind at each position. After that it may
// sit at one of them for 30 hours, which is a jam for 16 positions but not for 8.
fn sixteen(minutes: [Int], mounted_at: Bearing, logger: Logger, stuck: Int?) -> List<Reading> {
  var readings = List<Reading>(), at = 0
  for position, length in minutes {
    if length == 0 { continue }
    readings.push(Reading {
      at,
      speed: 3,
      bearing: logger.write(mounted_at + position * turn / 16),
    })

    at += 60 * length
  }

  readings.push(Reading { at, speed: 0, bearing: 0 })
  if stuck is some(position) {
    bearing = logger.write(mounted_at + position * turn / 16)
    for hour in 0..=30 {
      readings.push(Reading { at: 500_000 + hour * 3600, speed: 3, bearing })
    }
  }

  readings
}

type Narrow = Int where 1 <= it <= 15

test "even wind draws a round rose, however narrow every second position is" (
  narrow: Narrow,
  starts_narrow: Bool,
  mounted_at: Bearing,
  logger: Logger,
  stuck: Position?,
  count: sectors.Count,
) {
  minutes = List.filled_by(16, i => if (i % 2 == 0) == starts_narrow { narrow } else { 30 })
  readings = sixteen(minutes, mounted_at, logger, stuck)
  expect with_vane(readings, none, count).all_eras == with_vane(readings, 8, count).all_eras

  fair = F64(8 * 60 * (narrow + 30)) / F64(count)
  found = with_vane(sixteen(minutes, mounted_at, logger, none), none, count)
  for petal in found.whole.petals() { expect (F64(petal.sum()) - fair).abs() <= 1.0 }
}

test "16 positions are taken for 8 just if over half were reported, and a set of eight is narrow" (
  usual: (Dwell, Dwell),
  exceptions: List<(Position, Dwell)>,
  unreported: List<Position>,
  logger: Logger,
  stuck: Position?,
) {
  var minutes = List.filled_by(16, i => if i % 2 == 0 { usual.0 } else { usual.1 / 4 })
  for (position, length) in exceptions.first_items(3) { minutes[position] = length }
  for position in unreported { minutes[position] = 0 }
  minutes[1] = max(minutes[1], 1)
  minutes[2] = max(minutes[2], 1)
  if each(false, true) { minutes = minutes[1..] + minutes[..1] }

  is_narrow =
    List.filled_by(16, i => 4 * minutes[i] <= minutes[(i + 15) % 16] + minutes[(i + 1) % 16])
  narrow_pairs = is_narrow.chunks(2)
  is_eight = minutes.count(length => length > 0) >= 9
    and (narrow_pairs.all(pair => pair[0]) or narrow_pairs.all(pair => pair[1]))

  readings = sixteen(minutes, 0, logger, stuck)
  found = with_vane(readings, none)
  expect found.all_eras[0].mounting.vane.points == if is_eight { 8 } else { 16 }
  expect found.listed.jams.size == if stuck is none or is_eight { 0 } else { 1 }
  expect with_vane(readings, 16).all_eras[0].mounting.vane.points == 16
}

test "eight positions that were reported are too few to show that some are narrow" {
  minutes = [40, 4, 40, 4, 40, 4, 40, 0, 0, 0, 40, 0, 0, 0, 0, 0]
  for (ninth, points) in [(0, 16), (40, 8)] {
    readings = sixteen(minutes[..14] + [ninth, 0], 0, :exact, each(none, 12))
    expect with_vane(readings, none).all_eras[0].mounting.vane.points == points
  }
}

// How often a logger writes, in minutes.
type LoggingStep = Int where it is 1 | 10 | 30 | 60

// A stuck vane, whose flicker is around `near` steps of 22.5°, or else anywhere.
data Stuck {
  near: Position,
  anywhere: Bearing?,
  flicker: Flicker,
  pace: LoggingStep,
  extra_hours: Dwell,
}

test "a jam changes no vane, wherever it flickers and however steady the sound wind is" (
  stuck: Stuck,
  is_first: Bool,
  steady_for: Minutes,
  mounted_at: Bearing?,
  logger: Logger,
) {
  (points, hours) = each((4, 48), (8, 48), (12, 24), (16, 24), (36, 12), (72, 12), (100, 6))

  // The vane goes round once, and stays at each position for up to 12 hours, but less than its
  // limit.
  step = min(hours * 300 - 1, 3600) * steady_for / 60
  var sound = List.filled_by(12 * points, i => Reading {
    at: i * step,
    speed: 3,
    bearing: logger.write((mounted_at else 0) + i / 12 * turn / points),
  })

  sound.push(Reading { at: 12 * points * step, speed: none, bearing: none })

  // The jam is over two days from that.
  start = if is_first { -1_000_000 } else { 12 * points * step + 200_000 }
  pace = min(stuck.pace, hours * 5)  // It takes 12 readings.
  lowest = stuck.anywhere else (turn + stuck.near * turn / 16 - degree)
  jammed = List.filled_by((hours + stuck.extra_hours / 2) * 60 / pace + 1, i => Reading {
    at: start + i * pace * 60,
    speed: 9,
    bearing: logger.write(lowest + stuck.flicker[i % stuck.flicker.size]),
  })

  found = with_vane(sound + jammed, none)
  blank = jammed.map(reading => Reading { ..reading, bearing: none })
  expected = with_vane(sound + blank, none)
  expect found.all_eras[0].mounting.vane.points == points and found.listed.jams.size == 1
  expect found.bins == expected.bins and found.titled_roses() == expected.titled_roses()
}

test "flicker that may be a jam counts as one move, even if it's too short for this vane" (
  flicker: Flicker,
  hours: Dwell,
) {
  steady = List.filled_by(96, i => i / 12 * 45 * degree)
  wobbles = List.filled_by(11 + hours, i => 224 * degree + flicker[i % flicker.size])
  bearings = steady + [225 * degree] + wobbles + [0]
  readings =
    List.filled_by(bearings.size, i => Reading { at: i * 3600, speed: 3, bearing: bearings[i] })
  found = with_vane(readings, none)
  expect found.all_eras[0].mounting.vane == vane.Vane { points: 8 }
  expect found.listed.jams == with_vane(readings, 8).listed.jams
}

test "a fine vane that creeps round isn't taken for a coarser one that flickers" {
  (repeats, limit) = each((1, none), (11, none), (30, 86_400))
  bearings: List<Bearing> = List.filled_by(360 * repeats, i => i / repeats * degree)
  found = survey_of(bearings, Settings { ..usual_settings(72), jam_limit: limit })
  expect found.whole.petals().all(petal => petal.sum() == 5 * repeats * 600)
  expect found.all_eras[0].mounting.vane.points == 360
}

test "a fine vane's jams aren't put down to a coarser vane that they don't fit" {
  flicker = each(0, 1)
  bearings: List<Bearing> =
    List.filled_by(222, i => degree * if i < 42 { 90 } else { 13 + i % 2 * flicker })
  found = survey_of(bearings, usual_settings())
  expect found.listed.jams.size == 2 and found.whole.petal_time() == 0
}

test "even wind is round if outages part its readings, though a longer limit would bridge them" {
  (points, hours_apart) = each((16, 30), (36, 24), (72, 24), (100, 12))
  readings = List.filled_by(50 * points + 1, i => Reading {
    at: i * hours_apart * 3600,
    speed: 3,
    bearing: i / 50 % points * turn / points,
  })

  found = with_vane(readings, none, 72)
  expect found.all_eras[0].mounting.vane.points == points
  expect found.whole.petals().all(petal => petal.sum() == points * 2500)
}
