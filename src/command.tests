// Runs the real main on a simulated machine, and reads back what it printed.
import server/scenarios { CommandResult, run_command, write_file }
import ./main
import ./samples { morning }

pub fn with_tool(scene: fn()) {
  scenarios.run(main.main, autostart: false, files: [("in.csv", morning)], scene)
}

pub fn refused(exit_code: Int, message: Str) -> CommandResult {
  CommandResult { exit_code, stderr: "windrose: {message}\n" }
}

// The seconds of each of the whole period's petals.
pub fn petal_totals(tables: Str) -> List<Int> {
  tables.split_text("\n\n").list()[1].lines()[3..].map(row => {
    row.words().last()?.to_int() else panic("a row ends with its total")
  })
}

// Checks the tables' opening lines, and the whole period's account, mean and petals.
pub fn expect_history(options: Str, entries: Str, input: Str, opening: Str, petals: [Int]) {
  with_tool(() => {
    write_file("history.txt", entries)
    tables = run_command("--table --history history.txt {options}", input: input).stdout
    expect tables.cut_text("\n  From").0 == opening
    expect petal_totals(tables) == petals
  })
}

pub fn opening_of(times: Str, outage: Int) -> Text {
  """
    Period: {times}
    Vane: 8 positions
    Calm: below 0.5 m/s
    Excluded for no readings: {outage} s
    Excluded for incomplete readings: 0 s
    Excluded for a jammed vane: 0 s
    """
}

// The tables for a period in one season, whose rose is the same as the whole period's.
pub fn one_season(opening: Str, season: Str, rose: Str) -> CommandResult {
  var stdout = "{opening}\n\nWhole period: {rose}\n"
  for title in ["Winter (Dec–Feb)", "Spring (Mar–May)", "Summer (Jun–Aug)", "Autumn (Sep–Nov)"] {
    own = if title.starts_with(season) {
      rose
    } else {
      "0 s = 0 s of petals + 0 s calm + 0 s excluded"
    }

    stdout.add("\n{title}: {own}\n")
  }

  CommandResult { stdout }
}

// The outer radius of each wedge, rose by rose.
pub fn wedge_radii(picture: Str) -> List<List<Text>> {
  var roses = List<List<Text>>()
  for line in picture.lines() {
    if line.starts_with("<g") { roses.push([]) }
    if line.starts_with("<path") and line.cut_text(" A") is (_, some(arc)) {
      roses[roses.size - 1].push(arc.cut(',').0)
    }
  }

  roses
}

// The text of each line of a picture that has `class`, between `open` and `close`.
pub fn values(picture: Str, class: Str, open: Str, close: Str) -> List<Text> {
  picture.lines()
    .filter(line => line.contains(class))
    .map(line => { "{(line.cut_text(open).1 else "").cut_text(close).0}" })
}
