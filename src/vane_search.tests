import ./helpers { hourly, wind_from }
import ./timeline { Condition }

// Ten turns of a vane whose logger drops fractions of a degree.
fn turning(points: Int, offset: Int = 0) -> List<Condition> {
  List.filled_by(10 * points, i => wind_from(offset + i * 360 / points))
}

test "each usual vane is recognized, however it's mounted" {
  points = each(8, 16, 32, 36, 64, 72, 360)
  expect detect(hourly(turning(points, each(0, 5, 7)))).points == points
}

test "a glitch doesn't hide a coarse vane" {
  expect detect(hourly(turning(16) + [wind_from(200)])).points == 16
}

test "an unusual vane is recognized, even with a glitch" {
  points = each(12, 24, 128)
  expect detect(hourly(turning(points) + [wind_from(200)])).points == points
}

test "a vane that hasn't been all the way round isn't taken for a coarser one" {
  expect detect(hourly([0, 45, 90, 135, 180].map(wind_from))).points == 8
  expect detect(hourly([0, 90, 180].map(wind_from))).points == 8
  expect detect(hourly(List.filled_by(355, wind_from))).points == 360
}

test "the owner's count of positions wins over the reports" {
  expect place_positions(hourly(turning(16)), 8) == Vane { points: 8 }
}

test "a long jam doesn't make a fine vane look coarse" {
  expect detect(hourly([wind_from(13), wind_from(101)] + List.filled(999, wind_from(90)))).points
    == 360
}
