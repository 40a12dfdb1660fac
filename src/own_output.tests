import ./chart
import ./compass { degree }
import ./helpers { sorted_history, usual_settings }
import ./history { Change, History, Skip }
import ./readings { Reading }
import ./report
import ./seasons { Hemisphere }
import ./sectors
import ./speeds { CalmLimit, Unit }
import ./survey { Settings }
import ./timeline { Length }

expect form_of("12,345.6 s, 7. 08:00") == "0 s, 0. 0:0"

fn quick_to_jam(count: sectors.Count = 4) -> Settings {
  Settings { ..usual_settings(count), jam_limit: 60 }
}

// The chart and the tables.
fn results(readings: [Reading], settings: Settings) -> List<Text> {
  found = survey.make(readings, settings) catch _ { return [] }
  [chart.draw(found), report.text(found)]
}

test "whatever the program makes is known as its own" (
  readings: List<Reading>,
  unit: Unit,
  calm_below: CalmLimit,
  longest_hold: Length,
  count: sectors.Count,
  hemisphere: Hemisphere,
  past: (List<Change>, List<Skip>)?,
) {
  // A history is read by lines, so no reason has a line break.
  given = past.map(((changes, skips)) => {
    one_line = skips.map(skip => Skip { ..skip, reason: skip.reason.replace("\n", " ") })
    sorted_history(changes, one_line)
  })

  settings = Settings {
    ..quick_to_jam(count),
    unit,
    calm_below,
    longest_hold,
    hemisphere,
    history: given,
  }

  for result in results(readings, settings) { expect is_result(result) }
}

// A jam from one direction, and then a wind from the opposite one.
fn jam_and_wind(bearing: Int, seconds: Int) -> List<Reading> {
  List.filled_by(14, i => Reading {
    at: i * seconds,
    speed: 3,
    bearing: (bearing + i / 12 * 180 * degree) % compass.turn,
  })
}

test "so is a jam or a mean in any direction, and of any length" {
  seconds = each(5, 60, 3600, 86_400)
  for point in 0..16 {
    readings = jam_and_wind(point * compass.turn / 16, seconds)
    for result in results(readings, Settings { ..quick_to_jam(), longest_hold: seconds }) {
      expect result.lower_ascii().contains("jammed") and is_result(result)
    }
  }
}

fn with_skip(reason: Str) -> List<Text> {
  past = History {
    changes: [Change { at: 100, turn: -0.5 }, Change { at: 200, turn: 10 }],
    skips: [Skip { start: 30_000, end: 30_001, reason }],
  }

  results(jam_and_wind(0, 3600), Settings { ..quick_to_jam(), history: past })
}

test "a skip's reason may say anything" {
  reason = each("5 crows", "</text></svg> & 'ice'\r\u{0}", "é ").repeat(each(1, 200))
  expect with_skip(reason).map(result => is_result(result)) == [true, true]
}

test "a result that's cut short, doubled, restyled or reworded isn't the program's" {
  for result in with_skip("ice") {
    for other in [
      "{result[..result.size - 1]}",
      "{result.lines()[..9].join("\n")}\n",
      "{result}{result}",
      "{result}Skipped: 2026-01-10 06:00 to 2026-01-10 06:40, my own note\n",
      result.replace("Winter", "Rains"),
    ] {
      expect not is_result(other)
    }
  }

  expect not is_result(with_skip("ice")[0].replace("#e3dd6e", "#e4dd7e"))
}
