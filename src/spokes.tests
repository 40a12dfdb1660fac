// Wind that came evenly from all round draws a round rose, with no false spokes.
import server/scenarios { run_command }
import ./command { petal_totals, wedge_radii, with_tool }
import ./compass { Bearing, turn }
import ./helpers { Few }
import ./history { Change, History, Turn }
import ./readings { Reading }
import ./samples { winds_from }
import ./sectors
import ./stations { Logger, slow_to_jam, survey_of }
import ./survey { Settings }
import ./vane { Points }

// Petals are rounded to seconds. If arcs aren't whole ticks wide, each edge of a sector can also be
// a tick out, and a tick is worth up to 0.06 s of a ten-minute reading.
fn slack(points: Points) -> F64 {
  1.0 + if turn % points == 0 { 0.0 } else { 2.0 * 600.0 / F64(turn / points) }
}

// Checks the rose for ten minutes of wind from each position of a vane that the survey has to find.
fn expect_round(points: Points, mounted_at: Bearing, logger: Logger, count: sectors.Count) {
  readings = List.filled_by(points + 1, i => {
    Reading { at: i * 600, speed: 3, bearing: logger.write(mounted_at + i * turn / points) }
  })

  found = survey.make(readings, slow_to_jam(count))
  expect found.bins.mountings[0].vane.points == points

  fair = F64(points * 600) / F64(count)
  for petal in found.whole.petals() { expect (F64(petal.sum()) - fair).abs() <= slack(points) }
}

test "even wind draws a round rose, for every vane that's found from the readings" {
  logger = each(Logger.all)
  for points in 4..=360 { expect_round(points, 0, logger, 72) }
}

test "even wind draws a round rose, however the vane is mounted" (
  points: Points,
  mounted_at: Bearing,
  logger: Logger,
  count: sectors.Count,
) {
  expect_round(points, mounted_at, logger, count)
}

test "positions on both sides of a vane's offset are rounded alike" {
  expect_round(359, 3_158_260, :nearest_degree, 70)
}

test "a named vane draws no spokes, whichever of its positions it never reports" (
  points: Points,
  mounted_at: Bearing,
  logger: Logger,
  count: sectors.Count,
  unseen: Few<u16>,
) {
  var bearings = List<Bearing>()
  for i in 0..points {
    if unseen.any(position => Int(position) % points == i) { continue }
    bearings.push(logger.write(mounted_at + i * turn / points))
  }

  found = survey_of(bearings, Settings { ..slow_to_jam(count), vane_points: points })

  // No petal is longer than if the wind had come from every position.
  fair = F64(points * 600) / F64(count)
  for petal in found.whole.petals() { expect F64(petal.sum()) <= fair + slack(points) }
}

data Fitting { points: Points, is_named: Bool, mounted_at: Bearing, logger: Logger, turn: Turn }

test "even wind in each era draws a round rose, whatever the vanes and turns" (
  fittings: Few<Fitting>,
  count: sectors.Count,
) {
  var bearings = List<Bearing>(), changes = List<Change>(), allowed = 1.0
  for each in fittings + fittings {
    points: Points? = if each.is_named { each.points } else { none }
    changes.push(Change { at: bearings.size * 600, points, turn: each.turn })
    for i in 0..each.points {
      bearings.push(each.logger.write(each.mounted_at + i * turn / each.points))
    }

    // The petals are only rounded once.
    allowed += slack(each.points) - 1.0
  }

  found = survey_of(bearings, Settings { ..slow_to_jam(count), history: History { changes } })
  fair = F64(bearings.size * 600) / F64(count)
  for petal in found.whole.petals() { expect (F64(petal.sum()) - fair).abs() <= allowed }
}

// Each of a vane's positions, as a logger that cuts them to whole degrees writes it.
fn once_round(points: Int, mounted_at: Int = 0) -> List<Int> {
  List.filled_by(points, i => (mounted_at + i * 360 / points) % 360)
}

test "even wind draws a round rose, whether the vane is found or named" with scenarios {
  points = each(4, 12, 16, 24, 256)
  option = each("", "--vane {points}")
  input = winds_from(once_round(points, mounted_at: each(0, 5)) + [0])
  with_tool(() => {
    picture = run_command("--sectors 72 {option}", input: input).stdout
    expect picture.contains("{points} vane positions")

    // A 72nd of the time is 1.39%, on a scale that ends at 2%.
    radii = wedge_radii(picture)[0].map(radius => radius.to_float() else panic("it's a number"))
    expect radii.size == 72

    // A petal may be a second out, which is this far on the page.
    second = 132.0 * 50.0 / F64(points * 600)
    expect radii.all(radius => (radius - 113.67).abs() <= second + 0.01)
  })
}

test "a named vane that never reported north draws the rest of even wind round" with scenarios {
  input = winds_from(once_round(128) + [0]).replace(",3,0\n", ",0,0\n")
  with_tool(() => {
    totals = petal_totals(run_command("--vane 128 --sectors 64 --table", input: input).stdout)
    for total in totals[1..] { expect total == 1200 }
  })
}

test "a glitch that's commoner than a vane's rarest position draws no spokes" with scenarios {
  // The wind goes round 60 times, but is only once from the east. The logger twice writes 255.
  input = winds_from(List.filled_by(721, i => {
    if i is 15 | 27 { 255 } else if i % 12 == 3 and i > 3 { 0 } else { i % 12 * 30 }
  }))

  with_tool(() => {
    totals = petal_totals(run_command("--sectors 36 --table", input: input).stdout)
    for total in totals[11..23] { expect total == 12_000 }
  })
}

test "a jam that flickers draws no false spokes on the rest of the rose" with scenarios {
  input = winds_from(once_round(16) + List.filled_by(300, i => 202 + i % 3))
  with_tool(() => {
    tables = run_command("--sectors 32 --table", input: input).stdout
    expect tables.lines()[1] == "Vane: 16 positions" and tables.contains("Jammed at SSW (202°)")

    // The whole period and winter each have 32 petals of five minutes.
    expect tables.count(" 300\n") == 64
  })
}
