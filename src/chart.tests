import ./helpers { sorted_history, usual_settings }
import ./history { Change, Skip }
import ./period { Range }
import ./readings { Reading }
import ./sectors
import ./survey { Settings }
import ./timeline { Length }
import ./vane

// A reason may well say "NaN". Each row of one follows the line that clips it.
fn without_reasons(picture: Str) -> Text {
  var lines = picture.lines()
  for at in 1..lines.size {
    if lines[at - 1].starts_with("<svg x=") { lines[at] = lines[at].cut('>').0 }
  }

  lines.join("\n")
}

test "any readings and settings can be drawn" (
  readings: List<Reading>,
  calm_below: speeds.CalmLimit,
  longest_hold: Length,
  count: sectors.Count,
  vane_points: vane.Points?,
  jam_limit: Length?,
  past: (List<Change>, List<Skip>)?,
  range: Range,
) {
  settings = Settings {
    ..usual_settings(count),
    unit: :mph,
    calm_below,
    longest_hold,
    vane_points,
    jam_limit,
    hemisphere: :south,
    history: past.map(((changes, skips)) => sorted_history(changes, skips)),
  }

  for asked in [Range {}, range] {
    found = survey.make(readings, settings, asked) catch _ { return }
    picture = without_reasons(draw(found))
    expect not picture.contains("NaN") and not picture.lower_ascii().contains("inf")
  }
}
