import ./compass { Bearing, degree, turn }
import ./helpers { spring }
import ./history { Change }
import ./speeds { Speed }
import ./stations {
  Account, Minutes, NearSpring, Stretches, Upkeep, account_of, instant, logged, slow_to_jam,
  through,
}

data Entry { minute: NearSpring, speed: Speed?, bearing: Bearing? }

// Asks of each minute in `from..to` what the latest reading said.
fn model(entries: [Entry], from: Int, to: Int) -> Account {
  var account = Account {}
  for minute in from..to {
    if not entries.any(entry => entry.minute > minute) { continue }
    when = entries.map(entry => entry.minute).filter(at => at <= minute).max() else continue
    latest = entries.last_where(entry => entry.minute == when) else panic("it was just found")
    if minute - when >= 60 {
      account.excluded += 60
    } else if latest.speed is some(speed) and speed < 0.5 {
      account.calm += 60
    } else if latest.speed is none or latest.bearing is none {
      account.excluded += 60
    } else {
      account.petals += 60
    }
  }

  account
}

test "agrees with a count made minute by minute" (entries: List<Entry>, count: sectors.Count) {
  readings = entries.map(entry => {
    Reading { at: instant(entry.minute), speed: entry.speed, bearing: entry.bearing }
  })

  found = make(readings, slow_to_jam(count)) catch :too_few_times {
    expect model(entries, 0, 1200) == Account {}
    return
  }

  expect account_of(found.whole) == model(entries, 0, 1200)
  expect found.seasonal.map(account_of)
    == [model(entries, 0, 600), model(entries, 600, 1200), Account {}, Account {}]
  expect Exclusion.all.sum(reason => found.excluded_for(reason)) == found.whole.excluded
  expect found.whole.petals().all(petal => petal.all(seconds => seconds >= 0))
}

// An angle from north. Winds much further apart than this nearly cancel, and have no mean.
type Slant = Int where 1 <= it <= 85 * degree
type Pairs = List<(Slant, Minutes)> where 1 <= it.size <= 10

test "winds either side of north average to north, however often each is logged" (pairs: Pairs) {
  var readings = List<Reading>(), at = 0
  for (slant, minutes) in pairs {
    // One slow reading from the west of north, many fast ones from the east, and then a calm.
    readings.push(Reading { at, speed: 1, bearing: turn - slant })
    for minute in minutes..2 * minutes {
      readings.push(Reading { at: at + 60 * minute, speed: 20, bearing: slant })
    }

    readings.push(Reading { at: at + 120 * minutes, speed: 0.4, bearing: 100 * degree })
    at += 180 * minutes
  }

  readings.push(Reading { at, speed: none, bearing: none })
  found = make(readings, slow_to_jam())
  mean = found.whole.mean_bearing else panic("the winds don't cancel")
  expect found.seasonal[0].mean_bearing == mean

  // The positions of a vane that's turned are only known to within its logger's rounding.
  expect if found.bins.mountings[0].vane.offset == 0 {
    mean == 0
  } else {
    compass.distance(mean, 0) < degree
  }
}

test "where the vane pointed in a calm changes nothing" (entries: List<(Entry, Bool, Bearing?)>) {
  var plain = List<Reading>(), swung = List<Reading>()
  for (entry, is_calm, other) in entries {
    speed: Speed? = if is_calm { 0.49 } else { entry.speed }
    reading = Reading { at: instant(entry.minute), speed, bearing: entry.bearing }
    plain.push(reading)
    swung.push(if is_calm { Reading { ..reading, bearing: other } } else { reading })
  }

  expected = make(plain, slow_to_jam()) catch :too_few_times { return }
  found = make(swung, slow_to_jam())
  expect found.bins == expected.bins and found.titled_roses() == expected.titled_roses()
}

test "what's reported during a skip changes nothing" (
  stretches: Stretches,
  upkeep: Upkeep,
  speed: Speed?,
  bearing: Bearing?,
) {
  (readings, past) = (logged(stretches), upkeep.history())
  altered = readings.map(reading => {
    is_skipped = past.skips.any(skip => skip.start <= reading.at < skip.end)
    if is_skipped { Reading { at: reading.at, speed, bearing } } else { reading }
  })

  (found, expected) = (through(altered, past), through(readings, past))
  expect found.spans == expected.spans and found.all_eras == expected.all_eras
  expect found.bins == expected.bins and found.titled_roses() == expected.titled_roses()
}

test "no turn changes the petal, calm or excluded time" (stretches: Stretches, upkeep: Upkeep) {
  past = upkeep.history()
  unturned = History { ..past, changes: past.changes.map(change => Change { ..change, turn: 0 }) }
  (found, expected) = (through(logged(stretches), past), through(logged(stretches), unturned))
  expect found.whole.total() == found.end - found.start
  expect account_of(found.whole) == account_of(expected.whole)
  expect found.seasonal.map(account_of) == expected.seasonal.map(account_of)
}

test "each era is as if its readings had been charted alone" (
  stretches: Stretches,
  upkeep: Upkeep,
) {
  (readings, past) = (logged(stretches), upkeep.history())
  found = through(readings, past)
  var petal_time = 0
  for number, era in found.all_eras {
    own = readings.map(reading => if era.start <= reading.at < era.end {
      reading
    } else {
      Reading { ..reading, speed: none }
    })

    alone = through(own, History { ..past, changes: [Change { ..past.opening(number), at: 0 }] })
    expect era.mounting == alone.all_eras[1].mounting
    expect found.listed.jams.filter(jam => era.start <= jam.start < era.end) == alone.listed.jams
    petal_time += alone.whole.petal_time()
  }

  expect found.whole.petal_time() == petal_time
}

test "a reading keeps its era in the next season" {
  readings = [-600, 600].map(offset => Reading { at: spring + offset, speed: 3, bearing: 0 })
  found = through(readings, History { changes: [Change { at: spring - 300, turn: 90 }] })
  expect found.seasonal[1].mean_bearing == 0
}

test "two ranges that meet share out the whole, with the same vanes" (
  stretches: Stretches,
  upkeep: Upkeep,
  offset: u32,
) {
  (readings, past) = (logged(stretches), upkeep.history())
  all = through(readings, past)
  middle = all.start + 1 + Int(offset) % (all.end - all.start - 1)
  parts =
    [Range { to: middle }, Range { from: middle }].map(range => through(readings, past, range))
  expect parts.map(part => part.whole.total()) == [middle - all.start, all.end - middle]
  expect parts.all(part => part.bins.mountings == all.bins.mountings)
  expect parts.sum(part => part.whole.petal_time()) == all.whole.petal_time()
  for reason in Exclusion.all {
    expect parts.sum(part => part.excluded_for(reason)) == all.excluded_for(reason)
  }
}
