import server/scenarios { CommandResult, run_command, write_file }
import ./command { values, wedge_radii, with_tool }
import ./helpers { sorted_history, usual_settings }
import ./history { Change, Skip }
import ./period { Range }
import ./readings { Reading }
import ./samples { new_year, new_year_history, saved_chart, saved_chart_with_history }
import ./sectors
import ./survey { Settings }
import ./timeline { Length }
import ./vane

// A reason may well say "NaN". Each row of one follows the line that clips it.
fn without_reasons(picture: Str) -> Text {
  var lines = picture.lines()
  for at in 1..lines.size {
    if lines[at - 1].starts_with("<svg x=") { lines[at] = lines[at].cut('>').0 }
  }

  lines.join("\n")
}

test "any readings and settings can be drawn" (
  readings: List<Reading>,
  calm_below: speeds.CalmLimit,
  longest_hold: Length,
  count: sectors.Count,
  vane_points: vane.Points?,
  jam_limit: Length?,
  past: (List<Change>, List<Skip>)?,
  range: Range,
) {
  settings = Settings {
    ..usual_settings(count),
    unit: :mph,
    calm_below,
    longest_hold,
    vane_points,
    jam_limit,
    hemisphere: :south,
    history: past.map(((changes, skips)) => sorted_history(changes, skips)),
  }

  for asked in [Range {}, range] {
    found = survey.make(readings, settings, asked) catch _ { return }
    picture = without_reasons(draw(found))
    expect not picture.contains("NaN") and not picture.lower_ascii().contains("inf")
  }
}

test "a whole chart, with a history and without" with scenarios {
  with_tool(() => {
    write_file("history.txt", new_year_history)
    expect run_command("--sectors 4", input: new_year) == CommandResult { stdout: saved_chart }
    expect run_command("--sectors 4 --history history.txt", input: new_year)
      == CommandResult { stdout: saved_chart_with_history }
  })
}

test "the seasons are drawn to one scale" with scenarios {
  // Winter is windy for all of its 20 minutes, spring for 20 of 80, and so the whole for 40%.
  input = """
    time,speed,direction
    2026-02-28 23:40,3,N
    2026-03-01 00:20,0,S
    2026-03-01 01:20,0,S
    """
  with_tool(() => {
    picture = run_command("--sectors 8", input: input).stdout

    // The hub's radius is 22, and 100% is 132 more.
    expect wedge_radii(picture) == [["74.8"], ["154"], ["55"], [], []]
    for row in [">2,400 s<", ">3,600 s<", ">6,000 s<"] { expect picture.contains(row) }
  })
}

test "any season can set the scale, and all five roses have its rings" with scenarios {
  // Each season has 100 minutes of readings. These are the windy ones, with the outer radius of
  // the season's petal and of the whole period's, on a scale that ends at 80%.
  winds: [(Int, Str, Str); 4] = [
    (80, "154", "55"),
    (60, "121", "46.75"),
    (40, "88", "38.5"),
    (20, "55", "30.25"),
  ]
  shift = each(0..4)
  var input = "time,speed,direction\n", expected: List<List<Text>> = [[]]
  for season in 0..4 {
    (minutes, in_season, in_whole) = winds[(season + shift) % 4]
    day = "2026-{(season * 3 + 1).zero_pad(2)}-15"
    input.add("{day} 00:00,3,{season * 90}\n")
    input.add("{day} 0{minutes / 60}:{(minutes % 60).zero_pad(2)},0,N\n{day} 01:40,,\n")
    expected[0].push(in_whole)
    expected.push([in_season])
  }

  with_tool(() => {
    picture = run_command("--sectors 4 --hold 2h", input: input).stdout
    expect wedge_radii(picture) == expected

    titles = values(picture, "heading middle", ">", "<").map(title => "{title.cut(' ').0}")
    expect titles == ["Whole", "Winter", "Spring", "Summer", "Autumn"]
    expect values(picture, "middle halo", "'>", "<").join(" ")
      == "20% 40% 60% 80% ".repeat(5).trim()
    expect values(picture, "<circle", " r='", "'").join(" ") == "22 55 88 121 154 ".repeat(5).trim()
  })
}
