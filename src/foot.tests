import server/scenarios { run_command, write_file }
import ./command { values, with_tool }
import ./samples { day_with_jam }

test "the chart says when the vane was jammed" with scenarios {
  with_tool(() => {
    picture = run_command("", input: day_with_jam()).stdout
    expect picture.contains("2026-01-10 06:00 to 2026-01-10 14:00, stuck at SSW (203°) for 8 h")

    // The bar starts at 50 and is 1,100 long. The jam starts a quarter of the way in.
    mark = picture.lines().last_where(line => line.starts_with("<rect")) else ""
    expect mark.contains("325") and mark.contains("366.67")
    expect run_command("in.csv").stdout.contains("The vane never seemed jammed.")
  })
}

test "the chart lists and marks the eras, the jams and the skips" with scenarios {
  entries = """
    skip,2026-01-10 18:00,2026-01-12,ice & a <ladder>
    skip,2026-01-10 09:00,2026-01-10 09:00:01,a crow
    skip,2020-01-01,2020-01-02,long ago
    vane,2026-01-10 03:00,360,-10.5
    vane,2020-01-01,8,
    """
  with_tool(() => {
    write_file("h", entries)
    picture = run_command("--history h", input: day_with_jam()).stdout
    expect values(picture, "'label'", "'>", "<").filter(row => row.starts_with("2026")) == [
      "2026-01-10 00:00 to 2026-01-10 03:00, 8 positions",
      "2026-01-10 03:00 to 2026-01-11 00:00, 360 positions, turned -10.5°",
      "2026-01-10 06:00 to 2026-01-10 14:00, stuck at SSW (193°) for 8 h",
      "2026-01-10 09:00 to 2026-01-10 09:00, a crow",
      "2026-01-10 18:00 to 2026-01-11 00:00, ice &amp; a &lt;ladder&gt;",
    ]
    expect picture.contains("the vanes of 2 eras") and not picture.contains("vane positions")
    expect (picture.cut_text(">Excluded: skipped time<").1 else "").lines()[1]
      .contains(">21,601 s<")

    // The bar starts at 50 and is 1,100 long. The last pin heads the list of vanes.
    expect values(picture, "'change'", "d='M", ",") == ["187.5", "57"]
    expect values(picture, "'jam'", " x='", "'") == ["325"]
    expect values(picture, "'skip'", " x='", "'") == ["462.5", "875"]
    expect values(picture, "'skip'", " width='", "'") == ["2", "275"]
  })
}

test "the bar is drawn with no jam, and a long reason makes the chart taller" with scenarios {
  with_tool(() => {
    write_file("h", "vane,2020-01-01,16,\nskip,2026-01-10,2026-01-10 06:40,{"Z".repeat(780)}")
    picture = run_command("in.csv --history h").stdout
    expect picture.contains("16 vane positions") and picture.contains("never seemed jammed")
    expect picture.count("'period'") == 1 and picture.count("'skip'") == 1

    tops = values(picture, "ZZ", " y='", "'").filter_map(top => top.to_int())
    expect tops == List.filled_by(10, row => tops[0] + 20 * row)
    expect values(picture, "xmlns", " height='", "'") == ["{tops[9] + 32}"]
  })
}
