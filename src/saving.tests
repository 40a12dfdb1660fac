// Which files `-o` replaces, and which it keeps. test/saving.py has the cases with real streams.
import server/scenarios { CommandResult, read_file, read_file_bytes, run_command, write_file }
import ./command { one_season, opening_of, refused, with_tool }
import ./samples { day_with_jam, morning, new_year, saved_chart, saved_chart_with_history }

fn not_replaced(name: Str) -> CommandResult {
  refused(2, "--out would overwrite {name}, which isn't just a chart or tables from windrose")
}

const two_winds = "time,speed,direction\n2026-01-10 06:00,1,315\n2026-01-10 06:40,2,45\n"

test "the readings are never overwritten" with scenarios {
  with_tool(() => {
    expect run_command("in.csv -o ./in.csv")
      == refused(2, "--out would overwrite the readings in ./in.csv")
    expect read_file("in.csv") == morning
  })
}

test "the history is never overwritten" with scenarios {
  with_tool(() => {
    write_file("history.txt", "vane,2026-01-10,16,\n")
    expect run_command("in.csv --history history.txt -o ./history.txt")
      == refused(2, "--out would overwrite the history in history.txt")
    expect read_file("history.txt") == "vane,2026-01-10,16,\n"
    expect run_command("in.csv --history history.txt -o out") == CommandResult {}

    write_file("empty.txt", "")
    expect run_command("in.csv --history empty.txt -o empty.txt")
      == refused(2, "--out would overwrite the history in empty.txt")
  })
}

test "--out replaces a result but not readings, wherever the input came from" with scenarios {
  (separator, speed_column) = (each(",", ";", "\t"), each("speed", "wind"))
  input = each("", "\u{feff}") + morning.replace(",", separator).replace("speed", speed_column)
  options = "{each("", "given.csv", "out")} --speed-column {speed_column}"
  with_tool(() => {
    write_file("given.csv", input)
    write_file("out", input)
    expect run_command("{options} -o out", input: input).exit_code == 2
    expect read_file("out") == input

    picture = run_command("given.csv --speed-column {speed_column}").stdout
    tables = run_command("given.csv --speed-column {speed_column} --table").stdout
    for held in [picture, tables, ""] {
      write_file("other", held)
      expect run_command("{options} -o other", input: input) == CommandResult {}
      expect read_file("other") == picture
    }

    for held in ["time,rain\n", "\"unclosed"] {
      write_file("other", held)
      expect run_command("{options} -o other", input: input) == not_replaced("other")
      expect read_file("other") == held
    }
  })
}

test "an export with a title isn't replaced by its own chart" with scenarios {
  export = "Period: 2026-01-10 06:00 to 2026-01-10 06:40\n{two_winds}"
  with_tool(() => {
    write_file("export.csv", export)
    expect run_command("-o export.csv", input: two_winds) == not_replaced("export.csv")
    expect read_file("export.csv") == export
  })
}

test "tables that were saved earlier are replaced" with scenarios {
  opening = opening_of("2026-01-10 06:00 to 2026-01-10 06:40", 0)
  rose = """
    2400 s = 2400 s of petals + 0 s calm + 0 s excluded
    Mean direction: NW (315°)
      From  0.5–0.6  0.6–0.7  0.7–0.8  0.8–0.9  0.9–1    1+  Total
      0.0°        0        0        0        0      0  1200   1200
     90.0°        0        0        0        0      0     0      0
    180.0°        0        0        0        0      0     0      0
    270.0°        0        0        0        0      0  1200   1200
    """
  with_tool(() => {
    write_file("roses.txt", one_season(opening, "Winter", rose).stdout)
    expect run_command("-o roses.txt", input: two_winds) == CommandResult {}
    expect read_file("roses.txt") == run_command("", input: two_winds).stdout
  })
}

test "a chart that was saved earlier is replaced" with scenarios {
  input = new_year.lines()[..4].join("\n")
  with_tool(() => {
    write_file("roses.svg", each(saved_chart, saved_chart_with_history))
    expect run_command("--table -o roses.svg", input: input) == CommandResult {}
    expect read_file("roses.svg") == run_command("--table", input: input).stdout
  })
}

fn expect_kept(held: [u8]) {
  write_file("mine", held)
  result = run_command("in.csv -o mine")
  expect result.exit_code == 2 and result.stderr.contains(" mine") and result.stdout == ""
  expect read_file_bytes("mine") == held
}

test "saving destroys no file of the owner's" (first: u8, rest: List<u8>) with scenarios {
  with_tool(() => expect_kept([first] + rest))
}

// What an owner might write in a result.
table Addition | text: Str {
  word         | " (roof)"
  note         | "The mast was moved.\n"
  paragraph    | "\nThe mast was moved.\n\n"
  reading      | "2026-01-10 06:00,1,315\n"
  entry        | "vane,2026-01-10,16,\n"
  comment      | "<!-- roof -->\n"
  shape        | "<circle cx='5' cy='5' r='5' fill='red'/>\n"
  caption      | "<text class='label' x='50' y='90'>On the roof</text>\n"
}

test "saving destroys nothing that the owner added to a chart or tables" (
  addition: Addition,
  line: u16,
  column: u8,
) with scenarios {
  options = "--sectors 4 {each("", "--table")} {each("", "--history h")}"
  with_tool(() => {
    write_file("h", "vane,2026-01-10 03:00,,5")
    made = run_command(options, input: day_with_jam()).stdout
    lines = made.lines()
    row = Int(line) % lines.size
    start = lines[..row].sum(earlier => earlier.size + 1)
    for at in [0, start, start + Int(column) % (lines[row].size + 1), made.size] {
      expect_kept(concat([made.bytes[..at], addition.text, made.bytes[at..]]))
    }
  })
}
