import ./compass { degree }
import ./helpers { bins_for, hourly }
import ./timeline { Condition }

// Draws a rose around (0, 0), with its outer ring at 50%.
fn drawn(conditions: [Condition]) -> Text {
  scale = Scale { percent_per_ring: 10, rings: 5 }
  draw(Point(-200, -242), "Test", Rose(hourly(conditions), bins_for(8, 8)), scale).into_text()
}

test "an east wind's petal points right, with its slower class inside" {
  picture = drawn([:wind(9, 90 * degree, 0), :wind(1, 90 * degree, 0), :calm, :calm])
  wedges = picture.lines().filter(line => line.contains("speed"))

  // The petal begins at 70.2°, and 25% of the time reaches 88 from the center.
  expect wedges.size == 2
  expect wedges[0].contains("speed0")
    and wedges[0].contains("M82.8,-29.81 A88,88 0 0 1 82.8,29.81 L20.7,7.45")
  expect wedges[1].contains("speed1")
    and wedges[1].contains("A154,154 0 0 1 144.9,52.17 L82.8,29.81")
  expect picture.contains(">50.0%<") and picture.contains("4 h observed · mean from E (90°)")
}

test "the arrowhead is at the top for winds either side of north, and turns clockwise" {
  (first, second, tip) = each((315, 45, "M0,-154 "), (0, 90, "M108.89,-108.89 "))
  picture = drawn([:wind(1, first * degree, 0), :wind(1, second * degree, 0)])
  expect picture.lines().count(line => line.contains("'mean'") and line.contains(tip)) == 1
}

test "a rose with no wind has no petals" {
  (condition, words) =
    each((Condition.calm, ">100.0%<"), (Condition.excluded(:gap), "no usable readings"))
  picture = drawn([condition])
  expect picture.contains(words)
  expect not picture.contains("speed") and not picture.contains("NaN")
}

expect [119, 2400, 27_000, 259_200].map(rough_length) == ["119 s", "40 min", "7.5 h", "3 days"]
