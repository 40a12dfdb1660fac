// What a history's skips leave out.
import server/scenarios { run_command, write_file }
import ./command { expect_history, petal_totals, with_tool }
import ./compass { Bearing }
import ./readings { Reading }
import ./samples { winds_from }
import ./speeds { Speed }
import ./stations { Stretches, Upkeep, logged, through }

test "what's reported during a skip changes nothing" (
  stretches: Stretches,
  upkeep: Upkeep,
  speed: Speed?,
  bearing: Bearing?,
) {
  (readings, past) = (logged(stretches), upkeep.history())
  altered = readings.map(reading => {
    is_skipped = past.skips.any(skip => skip.start <= reading.at < skip.end)
    if is_skipped { Reading { at: reading.at, speed, bearing } } else { reading }
  })

  (found, expected) = (through(altered, past), through(readings, past))
  expect found.spans == expected.spans and found.all_eras == expected.all_eras
  expect found.bins == expected.bins and found.titled_roses() == expected.titled_roses()
}

test "skips may overlap one another, an outage and the ends of the period" with scenarios {
  entries = """
    skip,2026-01-10 00:35,2026-01-10 01:00,ice, then a <ladder> & rope
    skip,2026-01-10 00:20,2026-01-10 00:45,cups frozen
    skip,2026-01-09,2026-01-10 00:10,on the bench
    skip,2026-01-10 02:30,2026-01-10 02:40,new battery
    skip,2026-01-10 03:25,2026-01-10 03:30,a crow
    skip,2026-01-10 03:50,2026-01-11,mast down
    """
  input = """
    time,speed,direction
    2026-01-10 00:00,40,13
    2026-01-10 00:10,1,90
    2026-01-10 00:30,0,
    2026-01-10 00:40,,
    2026-01-10 00:50,40,201
    2026-01-10 01:10,1,180
    2026-01-10 03:20,1,270
    2026-01-10 03:50,1,0
    """
  opening = """
    Period: 2026-01-10 00:00 to 2026-01-10 03:50
    Vane: 8 positions: 2026-01-10 00:00 to 2026-01-10 03:50
    Calm: below 0.5 m/s
    Excluded for no readings: 5400 s
    Excluded for incomplete readings: 0 s
    Excluded for a jammed vane: 0 s
    Excluded for skipped time: 3900 s
    Skipped: 2026-01-10 00:00 to 2026-01-10 00:10, on the bench
    Skipped: 2026-01-10 00:20 to 2026-01-10 00:45, cups frozen
    Skipped: 2026-01-10 00:35 to 2026-01-10 01:00, ice, then a <ladder> & rope
    Skipped: 2026-01-10 02:30 to 2026-01-10 02:40, new battery
    Skipped: 2026-01-10 03:25 to 2026-01-10 03:30, a crow

    Whole period: 13800 s = 4500 s of petals + 0 s calm + 9300 s excluded
    Mean direction: S (175°)
    """
  expect_history("--sectors 4", entries, input, opening, [0, 600, 3600, 300])
}

test "to a jam, a skip is an outage" with scenarios {
  entries = """
    skip,2026-01-10 01:00,2026-01-10 01:20,turned by hand
    skip,2026-01-10 02:20,2026-01-10 04:20,mast down
    """
  input = winds_from(List.filled(6, 200) + [90, 90] + List.filled(22, 200))
  opening = """
    Period: 2026-01-10 00:00 to 2026-01-10 04:50
    Vane: 360 positions: 2026-01-10 00:00 to 2026-01-10 04:50
    Calm: below 0.5 m/s
    Excluded for no readings: 0 s
    Excluded for incomplete readings: 0 s
    Excluded for a jammed vane: 7200 s
    Excluded for skipped time: 8400 s
    Jammed at SSW (200°): 2026-01-10 00:00 to 2026-01-10 02:20
    Skipped: 2026-01-10 01:00 to 2026-01-10 01:20, turned by hand
    Skipped: 2026-01-10 02:20 to 2026-01-10 04:20, mast down

    Whole period: 17400 s = 1800 s of petals + 0 s calm + 15600 s excluded
    Mean direction: SSW (200°)
    """
  expect_history("--sectors 4 --vane 360 --jam 2h", entries, input, opening, [0, 0, 1800, 0])
}

test "a history's times are the station's, and a skip is shared between seasons" with scenarios {
  entries = """
    skip,2026-02-28 23:40,2026-03-01T05:20:00Z,new mast
    vane,2026-03-01,,180
    """
  input = """
    time,speed,direction
    2026-02-28 23:00,1,0
    2026-02-28 23:20,1,0
    2026-02-28 23:40,1,0
    2026-03-01 00:00,1,0
    2026-03-01 00:20,1,0
    2026-03-01 00:40,1,0
    2026-03-01 01:00,1,0
    """
  opening = """
    Period: 2026-02-28 23:00 to 2026-03-01 01:00
    Vane: 8 positions: 2026-02-28 23:00 to 2026-03-01 00:00
    Vane: 8 positions, turned +180°: 2026-03-01 00:00 to 2026-03-01 01:00
    Calm: below 0.5 m/s
    Excluded for no readings: 0 s
    Excluded for incomplete readings: 0 s
    Excluded for a jammed vane: 0 s
    Excluded for skipped time: 2400 s
    Skipped: 2026-02-28 23:40 to 2026-03-01 00:20, new mast

    Whole period: 7200 s = 4800 s of petals + 0 s calm + 2400 s excluded
    Mean direction: none, as the winds cancel out
    """
  with_tool(() => {
    write_file("h", entries)
    tables =
      run_command("--table --history h --sectors 4 --zone America/New_York", input: input).stdout
    expect tables.starts_with(opening) and petal_totals(tables) == [2400, 0, 2400, 0]

    account = "3600 s = 2400 s of petals + 0 s calm + 1200 s excluded"
    expect tables.contains("Winter (Dec–Feb): {account}\nMean direction: N (0°)\n")
    expect tables.contains("Spring (Mar–May): {account}\nMean direction: S (180°)\n")
  })
}
