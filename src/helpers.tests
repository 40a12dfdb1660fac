// The values and generated types that several files of tests use.
import tzdata
import zone { Zone }
import ./classes { Classes }
import ./compass { degree }
import ./history { Change, History, Skip }
import ./mounting { Mounting }
import ./rose { Bins }
import ./sectors
import ./survey { Settings }
import ./timeline { Condition, Span }
import ./vane { Points, Vane }

pub type Few<T> = List<T> where 1 <= it.size <= 3
pub type Several<T> = List<T> where 1 <= it.size <= 6

pub const hour = 3600

// The first midnight of spring 1970.
pub const spring = 59 * 86_400

pub fn zone_named(name: Str) -> Zone { tzdata.load(name) else panic("that's a zone") }

pub fn wind_from(degrees: Int) -> Condition { :wind(3, degrees.floor_mod(360) * degree, 0) }

// One span for each condition, an hour long, from the start of 1970.
pub fn hourly(conditions: [Condition]) -> List<Span> {
  List.filled_by(conditions.size, i => {
    Span { start: i * hour, end: (i + 1) * hour, condition: conditions[i] }
  })
}

pub fn bins_for(points: vane.Points, count: sectors.Count) -> Bins {
  Bins {
    sectors: count,
    classes: Classes { floors: [0.5, 5] },
    mountings: [Mounting { vane: Vane { points } }],
  }
}

// What the command uses if it's given no options, or just `--sectors`.
pub fn usual_settings(count: sectors.Count = 16) -> Settings {
  Settings {
    unit: :mps,
    calm_below: 0.5,
    longest_hold: hour,
    sectors: count,
    vane_points: none,
    jam_limit: none,
    zone: Zone.new_utc(),
    hemisphere: :north,
  }
}

pub fn sorted_history(changes: [Change], skips: [Skip]) -> History {
  History {
    changes: changes.sorted_by(change => change.at),
    skips: skips.sorted_by(skip => skip.start),
  }
}
