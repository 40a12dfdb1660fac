import zone { Zone }
import ./readings { Reading }
import ./sectors
import ./survey { Settings }
import ./timeline { Length }
import ./vane

test "any readings and settings can be drawn" (
  readings: List<Reading>,
  calm_below: speeds.CalmLimit,
  longest_hold: Length,
  count: sectors.Count,
  vane_points: vane.Points?,
  jam_limit: Length?,
) {
  settings = Settings {
    unit: :mph,
    calm_below,
    longest_hold,
    sectors: count,
    vane_points,
    jam_limit,
    zone: Zone.new_utc(),
    hemisphere: :south,
  }

  found = survey.make(readings, settings) else return
  picture = draw(found)
  expect not picture.contains("NaN") and not picture.lower_ascii().contains("inf")
}
