import server/scenarios
import ./command { expect_history }
import ./helpers { spring }
import ./readings { Reading }
import ./samples { winds_from }
import ./stations { Stretches, Upkeep, account_of, logged, through }

test "no turn changes the petal, calm or excluded time" (stretches: Stretches, upkeep: Upkeep) {
  past = upkeep.history()
  unturned = History { ..past, changes: past.changes.map(change => Change { ..change, turn: 0 }) }
  (found, expected) = (through(logged(stretches), past), through(logged(stretches), unturned))
  expect found.whole.total() == found.end - found.start
  expect account_of(found.whole) == account_of(expected.whole)
  expect found.seasonal.map(account_of) == expected.seasonal.map(account_of)
}

test "each era is as if its readings had been charted alone" (
  stretches: Stretches,
  upkeep: Upkeep,
) {
  (readings, past) = (logged(stretches), upkeep.history())
  found = through(readings, past)
  var petal_time = 0
  for number, era in found.all_eras {
    own = readings.map(reading => if era.start <= reading.at < era.end {
      reading
    } else {
      Reading { ..reading, speed: none }
    })

    alone = through(own, History { ..past, changes: [Change { ..past.opening(number), at: 0 }] })
    expect era.mounting == alone.all_eras[1].mounting
    expect found.listed.jams.filter(jam => era.start <= jam.start < era.end) == alone.listed.jams
    petal_time += alone.whole.petal_time()
  }

  expect found.whole.petal_time() == petal_time
}

test "a reading keeps its era in the next season" {
  readings = [-600, 600].map(offset => Reading { at: spring + offset, speed: 3, bearing: 0 })
  found = through(readings, History { changes: [Change { at: spring - 300, turn: 90 }] })
  expect found.seasonal[1].mean_bearing == 0
}

test "each era's vane is found from its own readings" with scenarios {
  eights = List.filled_by(8, i => i * 45)
  sixteens = List.filled_by(17, i => i * 45 / 2)
  opening = """
    Period: 2026-01-10 00:00 to 2026-01-10 04:00
    Vane: 8 positions: 2026-01-10 00:00 to 2026-01-10 01:20
    Vane: 16 positions: 2026-01-10 01:20 to 2026-01-10 04:00
    Calm: below 0.5 m/s
    Excluded for no readings: 0 s
    Excluded for incomplete readings: 0 s
    Excluded for a jammed vane: 0 s
    Excluded for skipped time: 0 s

    Whole period: 14400 s = 14400 s of petals + 0 s calm + 0 s excluded
    Mean direction: none, as the winds cancel out
    """
  expect_history(
    "",
    "vane,2026-01-10 01:20,,",
    winds_from(eights + sixteens),
    opening,
    List.filled(16, 900),
  )
}

test "a reading keeps its era for as long as it lasts, and --vane fills a blank" with scenarios {
  entries = """
    # Newest first
    vane,2027-01-01,8,90

     vane , 2026-01-10 00:30 , , 20.0
    vane,2025-06-01,4,-22.50
    vane,2024-01-01,16,5
    """
  input = """
    time,speed,direction
    2026-01-10 00:00,1,0
    2026-01-10 00:40,1,350
    2026-01-10 01:00,0,180
    2026-01-10 01:10,1,0
    """
  opening = """
    Period: 2026-01-10 00:00 to 2026-01-10 01:10
    Vane: 4 positions, turned -22.5°: 2026-01-10 00:00 to 2026-01-10 00:30
    Vane: 360 positions, turned +20°: 2026-01-10 00:30 to 2026-01-10 01:10
    Calm: below 0.5 m/s
    Excluded for no readings: 0 s
    Excluded for incomplete readings: 0 s
    Excluded for a jammed vane: 0 s
    Excluded for skipped time: 0 s

    Whole period: 4200 s = 3600 s of petals + 600 s calm + 0 s excluded
    Mean direction: NNW (348°)
    """
  expect_history("--sectors 4 --vane 360", entries, input, opening, [3000, 0, 0, 600])
}

test "jams are found in each era alone, by its own vane's limit, and are listed turned"
    with scenarios {
  entries = """
    vane,2026-01-10,16,
    vane,2026-01-10 06:00,360,90
    vane,2026-01-10 12:00,360,90
    """
  input = winds_from(List.filled(36, 180), step: 1800, speed: 1)
  opening = """
    Period: 2026-01-10 00:00 to 2026-01-10 17:30
    Vane: 16 positions: 2026-01-10 00:00 to 2026-01-10 06:00
    Vane: 360 positions, turned +90°: 2026-01-10 06:00 to 2026-01-10 12:00
    Vane: 360 positions, turned +90°: 2026-01-10 12:00 to 2026-01-10 17:30
    Calm: below 0.5 m/s
    Excluded for no readings: 0 s
    Excluded for incomplete readings: 0 s
    Excluded for a jammed vane: 21600 s
    Excluded for skipped time: 0 s
    Jammed at W (270°): 2026-01-10 06:00 to 2026-01-10 12:00

    Whole period: 63000 s = 41400 s of petals + 0 s calm + 21600 s excluded
    Mean direction: SW (223°)
    """
  expect_history("--sectors 4", entries, input, opening, [0, 0, 21_600, 19_800])
}
