// Works out how coarse the station's vane is.
import ./compass { Bearing, degree, turn }
import ./timeline { Span }

pub type Points = Int where 4 <= it <= 360

// A vane reports one of `points` evenly spaced positions, of which one is at `offset`. That's
// north, unless the station corrects for how the vane is mounted.
pub data Vane { points: Points, offset: Bearing = 0 }

// A report means that the wind was somewhere in an arc this wide.
pub fn Vane.arc_width(self) -> Int { turn / @points }

// The position that a report is a rounding of, as 22° and 23° are of 22.5°.
fn Vane.position_near(self, reported: Bearing) -> Bearing? {
  steps = ((reported - @offset) * @points + turn / 2).floor_div(turn)
  position = (@offset + steps * turn / @points).floor_mod(turn)
  is_near = compass.distance(position, reported) < min(degree, @arc_width() / 5)
  if is_near { position } else { none }
}

// The middle of the arc that a report stands for.
pub fn Vane.arc_center(self, reported: Bearing) -> Bearing {
  @position_near(reported) else reported
}

const usual_points: [Points; 6] = [8, 16, 32, 36, 64, 72]

// A few glitches in years of readings mustn't make a coarse vane pass for a fine one.
const least_percent_explained = 99

// Returns the coarsest of the usual vanes that explains the reports.
pub fn detect(spans: [Span]) -> Vane {
  visits = count_visits(spans)
  favorite = visits.entry_list().max_by(entry => entry.value)?.key else return Vane { points: 360 }
  for points in usual_points {
    upright = Vane { points }
    if upright.explains(visits) { return upright }

    // Any one or two directions fit some turned vane, so this takes more evidence.
    turned = Vane { points, offset: favorite }
    if visits.size > points / 2 and turned.explains(visits) { return turned }
  }

  Vane { points: 360 }
}

// Counts how often the vane swung to each bearing. A jam of any length counts once.
fn count_visits(spans: [Span]) -> Map<Bearing, Int> {
  var visits = Map<Bearing, Int>(), previous: Bearing? = none
  for span in spans {
    if span.condition is :wind(_, bearing) and previous != bearing {
      visits.increment(bearing)
      previous = bearing
    }
  }

  visits
}

fn Vane.explains(self, visits: Map<Bearing, Int>) -> Bool {
  var explained = 0
  for bearing, count in visits {
    if @position_near(bearing) is not none { explained += count }
  }

  explained * 100 >= visits.values().sum() * least_percent_explained
}
