import ./compass { Bearing, degree, turn }
import ./speeds { Speed }
import ./stations { Account, Minutes, NearSpring, account_of, instant, slow_to_jam }

data Entry { minute: NearSpring, speed: Speed?, bearing: Bearing? }

// Asks of each minute in `from..to` what the latest reading said.
fn model(entries: [Entry], from: Int, to: Int) -> Account {
  var account = Account {}
  for minute in from..to {
    if not entries.any(entry => entry.minute > minute) { continue }
    when = entries.map(entry => entry.minute).filter(at => at <= minute).max() else continue
    latest = entries.last_where(entry => entry.minute == when) else panic("it was just found")
    if minute - when >= 60 {
      account.excluded += 60
    } else if latest.speed is some(speed) and speed < 0.5 {
      account.calm += 60
    } else if latest.speed is none or latest.bearing is none {
      account.excluded += 60
    } else {
      account.petals += 60
    }
  }

  account
}

test "agrees with a count made minute by minute" (entries: List<Entry>, count: sectors.Count) {
  readings = entries.map(entry => {
    Reading { at: instant(entry.minute), speed: entry.speed, bearing: entry.bearing }
  })

  found = make(readings, slow_to_jam(count)) catch :too_few_times {
    expect model(entries, 0, 1200) == Account {}
    return
  }

  expect account_of(found.whole) == model(entries, 0, 1200)
  expect found.seasonal.map(account_of)
    == [model(entries, 0, 600), model(entries, 600, 1200), Account {}, Account {}]
  expect Exclusion.all.sum(reason => found.excluded_for(reason)) == found.whole.excluded
  expect found.whole.petals().all(petal => petal.all(seconds => seconds >= 0))
}

// An angle from north. Winds much further apart than this nearly cancel, and have no mean.
type Slant = Int where 1 <= it <= 85 * degree
type Pairs = List<(Slant, Minutes)> where 1 <= it.size <= 10

test "winds either side of north average to north, however often each is logged" (pairs: Pairs) {
  var readings = List<Reading>(), at = 0
  for (slant, minutes) in pairs {
    // One slow reading from the west of north, many fast ones from the east, and then a calm.
    readings.push(Reading { at, speed: 1, bearing: turn - slant })
    for minute in minutes..2 * minutes {
      readings.push(Reading { at: at + 60 * minute, speed: 20, bearing: slant })
    }

    readings.push(Reading { at: at + 120 * minutes, speed: 0.4, bearing: 100 * degree })
    at += 180 * minutes
  }

  readings.push(Reading { at, speed: none, bearing: none })
  found = make(readings, slow_to_jam())
  mean = found.whole.mean_bearing else panic("the winds don't cancel")
  expect found.seasonal[0].mean_bearing == mean

  // The positions of a vane that's turned are only known to within its logger's rounding.
  expect if found.bins.mountings[0].vane.offset == 0 {
    mean == 0
  } else {
    compass.distance(mean, 0) < degree
  }
}

test "where the vane pointed in a calm changes nothing" (entries: List<(Entry, Bool, Bearing?)>) {
  var plain = List<Reading>(), swung = List<Reading>()
  for (entry, is_calm, other) in entries {
    speed: Speed? = if is_calm { 0.49 } else { entry.speed }
    reading = Reading { at: instant(entry.minute), speed, bearing: entry.bearing }
    plain.push(reading)
    swung.push(if is_calm { Reading { ..reading, bearing: other } } else { reading })
  }

  expected = make(plain, slow_to_jam()) catch :too_few_times { return }
  found = make(swung, slow_to_jam())
  expect found.bins == expected.bins and found.titled_roses() == expected.titled_roses()
}
