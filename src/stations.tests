// Made-up stations, for the tests that look at a whole survey.
import ./compass { Bearing, degree, turn }
import ./helpers { Few, sorted_history, spring, usual_settings }
import ./history { Change, History, Skip, Turn }
import ./period { Range }
import ./readings { Reading }
import ./rose { Rose }
import ./sectors
import ./speeds { Speed }
import ./survey { Settings, Survey }
import ./timestamps { Instant }
import ./vane { Points }

// Ten hours either side of the first midnight of spring 1970.
pub type NearSpring = Int where 0 <= it < 1200

pub fn instant(minute: Int) -> Instant { spring + (minute - 600) * 60 }

pub type Minutes = Int where 1 <= it <= 60

// One of a vane's 16.
pub type Position = Int where 0 <= it < 16

// How long a vane stays somewhere, in minutes or hours.
pub type Dwell = Int where 0 <= it <= 60

// Where a stuck vane's reports wander to, within a degree each way.
pub type Flicker = List<Wobble> where 1 <= it.size <= 8
pub type Wobble = Int where 0 <= it <= 2 * degree

// How a logger writes a bearing.
pub type Logger = exact | tenths | nearest_degree | whole_degrees

pub fn Logger.write(self, ticks: Int) -> Bearing {
  written = match self {
    :exact => ticks
    :tenths => (ticks + degree / 20) / (degree / 10) * (degree / 10)
    :nearest_degree => (ticks + degree / 2) / degree * degree
    :whole_degrees => ticks / degree * degree
  }

  written % turn
}

// A reading that's repeated every ten minutes, which may be for long enough to jam.
pub data Stretch { speed: Speed?, bearing: Bearing, readings: UpToTwenty }
pub type UpToTwenty = Int where 1 <= it <= 20
pub type Stretches = List<Stretch> where 2 <= it.size <= 10

pub fn logged(stretches: [Stretch]) -> List<Reading> {
  var readings = List<Reading>()
  for stretch in stretches {
    for _ in 0..stretch.readings {
      readings.push(Reading {
        at: instant(10 * readings.size),
        speed: stretch.speed,
        bearing: stretch.bearing,
      })
    }
  }

  readings
}

pub data Upkeep { changes: Few<(NearSpring, Points?, Turn)>, skips: Few<(NearSpring, Minutes)> }

pub fn Upkeep.history(self) -> History {
  changes = @changes.map(((minute, points, by)) => Change { at: instant(minute), points, turn: by })
  skips = @skips.map(((minute, length)) => Skip {
    start: instant(minute),
    end: instant(minute + length),
    reason: "ice",
  })

  sorted_history(changes, skips)
}

// With these, a jam takes a day of wind, whatever the vane.
pub fn slow_to_jam(count: sectors.Count = 16) -> Settings {
  Settings { ..usual_settings(count), jam_limit: 86_400 }
}

// Ten minutes of wind from each of these bearings in turn.
pub fn survey_of(bearings: [Bearing], settings: Settings) -> Survey {
  readings = List.filled_by(bearings.size + 1, i => {
    Reading { at: i * 600, speed: 3, bearing: bearings.get(i) }
  })

  survey.make(readings, settings)
}

pub fn with_vane(readings: [Reading], points: Points?, count: sectors.Count = 16) -> Survey {
  survey.make(readings, Settings { ..usual_settings(count), vane_points: points })
}

pub fn through(readings: [Reading], past: History, range: Range = Range {}) -> Survey {
  survey.make(readings, Settings { ..usual_settings(), jam_limit: 3600, history: past }, range)
}

pub data Account { petals: Int = 0, calm: Int = 0, excluded: Int = 0 }

pub fn account_of(rose: Rose) -> Account {
  Account {
    petals: rose.petals().sum(petal => petal.sum()),
    calm: rose.calm,
    excluded: rose.excluded,
  }
}
