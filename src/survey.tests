import ./compass { Bearing }
import ./speeds { Speed }

// Ten hours either side of the first midnight of spring 1970.
type Minute = Int where 0 <= it < 1200
const spring = 59 * 86_400

data Entry { minute: Minute, speed: Speed?, bearing: Bearing? }

fn instant(minute: Int) -> Instant { spring + (minute - 600) * 60 }

fn settings_with(count: sectors.Count) -> Settings {
  Settings {
    unit: :mps,
    calm_below: 0.5,
    longest_hold: 3600,
    sectors: count,
    vane_points: none,
    jam_limit: 86_400,
    zone: Zone.new_utc(),
    hemisphere: :north,
  }
}

data Account { petals: Int = 0, calm: Int = 0, excluded: Int = 0 }

fn account_of(rose: Rose) -> Account {
  Account {
    petals: rose.petals().sum(petal => petal.sum()),
    calm: rose.calm,
    excluded: rose.excluded,
  }
}

// Asks of each minute in `from..to` what the latest reading said.
fn model(entries: [Entry], from: Int, to: Int) -> Account {
  var account = Account {}
  for minute in from..to {
    if not entries.any(entry => entry.minute > minute) { continue }
    when = entries.map(entry => entry.minute).filter(at => at <= minute).max() else continue
    latest = entries.last_where(entry => entry.minute == when) else panic("it was just found")
    if minute - when >= 60 {
      account.excluded += 60
    } else if latest.speed is some(speed) and speed < 0.5 {
      account.calm += 60
    } else if latest.speed is none or latest.bearing is none {
      account.excluded += 60
    } else {
      account.petals += 60
    }
  }

  account
}

test "agrees with a count made minute by minute" (entries: List<Entry>, count: sectors.Count) {
  readings = entries.map(entry => {
    Reading { at: instant(entry.minute), speed: entry.speed, bearing: entry.bearing }
  })

  found = make(readings, settings_with(count)) else {
    expect model(entries, 0, 1200) == Account {}
    return
  }

  expect account_of(found.whole) == model(entries, 0, 1200)
  expect found.seasonal.map(account_of)
    == [model(entries, 0, 600), model(entries, 600, 1200), Account {}, Account {}]
  expect Exclusion.all.sum(reason => found.excluded_for(reason)) == found.whole.excluded
  expect found.whole.petals().all(petal => petal.all(seconds => seconds >= 0))
}
