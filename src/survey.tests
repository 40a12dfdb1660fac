import ./compass { Bearing, degree, turn }
import ./speeds { Speed }

// Ten hours either side of the first midnight of spring 1970.
type Minute = Int where 0 <= it < 1200
const spring = 59 * 86_400

data Entry { minute: Minute, speed: Speed?, bearing: Bearing? }

fn instant(minute: Int) -> Instant { spring + (minute - 600) * 60 }

fn settings_with(count: sectors.Count) -> Settings {
  Settings {
    unit: :mps,
    calm_below: 0.5,
    longest_hold: 3600,
    sectors: count,
    vane_points: none,
    jam_limit: 86_400,
    zone: Zone.new_utc(),
    hemisphere: :north,
  }
}

data Account { petals: Int = 0, calm: Int = 0, excluded: Int = 0 }

fn account_of(rose: Rose) -> Account {
  Account {
    petals: rose.petals().sum(petal => petal.sum()),
    calm: rose.calm,
    excluded: rose.excluded,
  }
}

// Asks of each minute in `from..to` what the latest reading said.
fn model(entries: [Entry], from: Int, to: Int) -> Account {
  var account = Account {}
  for minute in from..to {
    if not entries.any(entry => entry.minute > minute) { continue }
    when = entries.map(entry => entry.minute).filter(at => at <= minute).max() else continue
    latest = entries.last_where(entry => entry.minute == when) else panic("it was just found")
    if minute - when >= 60 {
      account.excluded += 60
    } else if latest.speed is some(speed) and speed < 0.5 {
      account.calm += 60
    } else if latest.speed is none or latest.bearing is none {
      account.excluded += 60
    } else {
      account.petals += 60
    }
  }

  account
}

test "agrees with a count made minute by minute" (entries: List<Entry>, count: sectors.Count) {
  readings = entries.map(entry => {
    Reading { at: instant(entry.minute), speed: entry.speed, bearing: entry.bearing }
  })

  found = make(readings, settings_with(count)) else {
    expect model(entries, 0, 1200) == Account {}
    return
  }

  expect account_of(found.whole) == model(entries, 0, 1200)
  expect found.seasonal.map(account_of)
    == [model(entries, 0, 600), model(entries, 600, 1200), Account {}, Account {}]
  expect Exclusion.all.sum(reason => found.excluded_for(reason)) == found.whole.excluded
  expect found.whole.petals().all(petal => petal.all(seconds => seconds >= 0))
}

// How a logger writes a bearing.
type Logger = exact | tenths | nearest_degree | whole_degrees

fn Logger.write(self, ticks: Int) -> Bearing {
  written = match self {
    :exact => ticks
    :tenths => (ticks + degree / 20) / (degree / 10) * (degree / 10)
    :nearest_degree => (ticks + degree / 2) / degree * degree
    :whole_degrees => ticks / degree * degree
  }

  written % turn
}

// Checks the rose for ten minutes of wind from each position of a vane that `make` has to find.
fn expect_round(points: vane.Points, mounted_at: Bearing, logger: Logger, count: sectors.Count) {
  readings = List.filled_by(points + 1, i => {
    Reading { at: i * 600, speed: 3, bearing: logger.write(mounted_at + i * turn / points) }
  })

  found = make(readings, settings_with(count)) else panic("the readings cover some time")
  expect found.bins.vane.points == points

  // Petals are rounded to seconds. If arcs aren't whole ticks wide, each edge of a sector can also
  // be a tick out, and a tick is worth up to 0.06 s here.
  slack = 1.0 + if turn % points == 0 { 0.0 } else { 2.0 * 600.0 / F64(turn / points) }
  fair = F64(points * 600) / F64(count)
  for petal in found.whole.petals() { expect (F64(petal.sum()) - fair).abs() <= slack }
}

test "even wind draws a round rose, for every vane that's found from the readings" {
  logger = each(Logger.all)
  for points in 4..=360 { expect_round(points, 0, logger, 72) }
}

test "even wind draws a round rose, however the vane is mounted" (
  points: vane.Points,
  mounted_at: Bearing,
  logger: Logger,
  count: sectors.Count,
) {
  expect_round(points, mounted_at, logger, count)
}
