import time
import server/scenarios { run_command, write_file }
import ./command { refused, with_tool }
import ./helpers { zone_named }
import ./samples { morning }

fn in_utc(text: Str) -> History { parse(text, Zone.new_utc()) }

const day = 86_400

test "entries are put in order, with ties as they were written" {
  text = """
    \u{feff}# Reads 10° too high
    vane,1970-01-03,16,-10
    skip,1970-01-02 08:00,1970-01-09,ice,  then a ladder #2,

      # Newest first
     vane , 1970-01-02 , ,\t\r
    skip , 1970-01-02 08:00 , 1970-01-03 , cups frozen \r
    skip,1970-01-01,9999-12-31,for good
    """
  expect in_utc(text) == History {
    changes: [Change { at: day }, Change { at: 2 * day, points: 16, turn: -10 }],
    skips: [
      Skip { start: 0, end: 253_402_214_400, reason: "for good" },
      Skip { start: day + 8 * 3600, end: 8 * day, reason: "ice,  then a ladder #2," },
      Skip { start: day + 8 * 3600, end: 2 * day, reason: "cups frozen" },
    ],
  }
}

expect in_utc("") == History {}

test "every count of positions and every turn is read" (points: Points, turn: Turn) {
  expect in_utc("vane,1970-01-01,{points},{turn}").changes == [Change { at: 0, points, turn }]
}

expect ["+180", "-180.00", "22.5", "-0"].map(parse_turn) == [180, -180, 22.5, 0]

test "times are the station's, unless they have an offset" {
  (zone_name, written, expected) = each(
    ("America/New_York", "2026-03-01", "2026-03-01T05:00:00Z"),
    ("America/New_York", "2026-03-01T05:20:00.9+01:00", "2026-03-01T04:20:00Z"),
    ("America/New_York", "2026-11-01 01:30", "2026-11-01T05:30:00Z"),
    ("America/New_York", "2026-03-08 02:30", "2026-03-08T07:30:00Z"),
    // These days had two midnights, began at 01:00, and began at 00:30.
    ("America/Havana", "2023-11-05", "2023-11-05T04:00:00Z"),
    ("America/Havana", "2023-03-12", "2023-03-12T05:00:00Z"),
    ("America/Toronto", "1919-03-31", "1919-03-31T04:30:00Z"),
  )
  found = parse("vane,{written},,", zone_named(zone_name))
  expect found.changes[0].at == time.parse(expected)?.seconds()
}

test "a bad entry is refused, with its line" {
  vane_form = Problem.wrong_fields("vane,TIME,POSITIONS,TURN")
  cases: List<(Str, Problem)> = [
    ("mast,2026-01-01,8,0", :bad_field("mast", :entry)),
    (",", :bad_field("", :entry)),
    ("vane", vane_form),
    ("vane,2026-01-01,8", vane_form),
    ("vane,2026-01-01,8,0,", vane_form),
    ("vane,,8,0", :bad_field("", :time)),
    ("vane,1768003200,8,0", :bad_field("1768003200", :time)),
    ("vane,2026-01-01,3,0", :bad_field("3", :positions)),
    ("vane,2026-01-01,361,0", :bad_field("361", :positions)),
    ("vane,2026-01-01,8.5,0", :bad_field("8.5", :positions)),
    ("vane,2026-01-01,8,180.01", :bad_field("180.01", :turn)),
    ("vane,2026-01-01,8,-181", :bad_field("-181", :turn)),
    ("vane,2026-01-01,8,1.250", :bad_field("1.250", :turn)),
    ("vane,2026-01-01,8,1E1", :bad_field("1E1", :turn)),
    ("vane,2026-01-01,8,-", :bad_field("-", :turn)),
    ("vane,2025-01-01T01:00+01:00,,", :same_instant(1)),
    ("skip,2026-01-01,2026-01-02", :wrong_fields("skip,FROM,TO,REASON")),
    ("skip,2026-01-01,2026-02-30,ice", :bad_field("2026-02-30", :time)),
    ("skip,2026-01-01,2026-01-02, \u{a0}", :blank_reason),
    ("skip,2026-01-01,2026-01-01 00:00,ice", :empty_skip),
    ("skip,2026-01-02,2026-01-01,ice", :empty_skip),
  ]
  for (entry, problem) in cases {
    expected = Error { line: 4, problem }
    expect in_utc("vane,2025-01-01,,\n\n# Next\n{entry}\n") fails error and error == expected
  }
}

test "a history has to be readable, and so do the readings that it skips" with scenarios {
  with_tool(() => {
    expect run_command("in.csv --history h") == refused(1, `"h": no such file or folder`)

    write_file("h", "vane,2026-01-10,16,\nvane,2026-01-10T01:00:00+01:00,8,\n")
    expect run_command("in.csv --history h")
      == refused(1, "h: line 2: line 1 has a vane entry at the same instant")

    write_file("h", "skip,2026-01-10,2026-01-11,ice")
    expect run_command("--history h", input: morning.replace("1.2", "x"))
      == refused(1, `standard input: line 2: "x" isn't a speed from 0 to 500`)
  })
}

test "an empty history only adds its one era's times and no skipped time" with scenarios {
  with_tool(() => {
    write_file("h", "")
    expected = run_command("in.csv --table").stdout
      .replace("positions", "positions: 2026-01-10 06:00 to 2026-01-10 09:00")
      .replace("vane: 0 s\n", "vane: 0 s\nExcluded for skipped time: 0 s\n")
    expect run_command("in.csv --table --history h").stdout == expected
  })
}
