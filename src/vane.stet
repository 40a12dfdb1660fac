// Works out how coarse the station's vane is.
import ./compass { Bearing, degree, turn }
import ./timeline { Span }

pub type Points = Int where 4 <= it <= 360

// A vane reports one of `points` evenly spaced positions, of which one is at `offset`. That's
// north, unless the station corrects for how the vane is mounted. `rounding` is how far its
// reports have been seen to stray from their positions.
pub data Vane { points: Points, offset: Bearing = 0, rounding: Rounding = 0 }

type Rounding = Int where 0 <= it < degree

// A report means that the wind was somewhere in an arc this wide.
pub fn Vane.arc_width(self) -> Int {
  // The arcs make up a turn, to within a tick each.
  claim turn - @points < result * @points <= turn

  turn / @points
}

// The position that a report is a rounding of, as 22° and 23° are of 22.5°.
fn Vane.position_near(self, reported: Bearing) -> Bearing? {
  steps = ((reported - @offset) * @points + turn / 2).floor_div(turn)
  position = (@offset + steps * turn / @points).floor_mod(turn)
  apart = compass.distance(position, reported)
  is_near = apart < min(degree, @arc_width() / 5) or apart <= @rounding
  if is_near { position } else { none }
}

// The middle of the arc that a report stands for.
pub fn Vane.arc_center(self, reported: Bearing) -> Bearing {
  // Undoing a logger's rounding never turns a wind by as much as a degree.
  claim (result - reported).abs() < degree or (result - reported).abs() > turn - degree

  @position_near(reported) else reported
}

const usual_points: [Points; 6] = [8, 16, 32, 36, 64, 72]

// A few glitches in years of readings mustn't make a coarse vane pass for a fine one.
const least_percent_explained = 99

// Even if the owner says how many positions there are, only the reports show where they are.
pub fn choose(spans: [Span], known_points: Points?) -> Vane {
  found = detect(spans)
  if known_points is some(points) and points != found.points { Vane { points } } else { found }
}

fn detect(spans: [Span]) -> Vane {
  visits = count_visits(spans)
  usual = coarsest_usual(visits)

  // A usual vane also explains any whose positions are among its own, as 12 are among 36.
  if fully_seen(visits) is some(seen) and seen.points < usual.points { seen } else { usual }
}

fn coarsest_usual(visits: Map<Bearing, Int>) -> Vane {
  favorite = visits.entry_list().max_by(entry => entry.value)?.key else return Vane { points: 360 }
  for points in usual_points {
    upright = Vane { points }
    if upright.explains(visits) { return upright }

    // Any one or two directions fit some turned vane, so this takes more evidence.
    turned = Vane { points, offset: favorite }
    if visits.size > points / 2 and turned.explains(visits) { return turned }
  }

  Vane { points: 360 }
}

// A vane of any kind shows itself once it has reported all of its positions. The rarest reports are
// left out one at a time, in case they're glitches.
fn fully_seen(visits: Map<Bearing, Int>) -> Vane? {
  moves = visits.values().sum()
  commonest = visits.entry_list().sorted_by(entry => -entry.value)
  for points in reverse 4..=min(commonest.size, 360) {
    kept = commonest[..points]
    if not is_nearly_all(kept.sum(entry => entry.value), moves) { return none }
    if evenly_spaced(kept.map(entry => entry.key).sorted()) is some(vane) { return vane }
  }

  none
}

// The vane with a position for each of these rising bearings, if they're as evenly spaced as
// rounding to whole degrees would leave them.
fn evenly_spaced(bearings: [Bearing]) -> Vane? {
  points = try Points.of(bearings.size)
  offsets = List.filled_by(points, i => bearings[i] - i * turn / points)
  (least, most) = (try offsets.min(), try offsets.max())
  if most - least > degree { return none }

  // The two extra ticks are for divisions that aren't exact.
  Vane { points, offset: ((least + most) / 2).floor_mod(turn), rounding: (most - least) / 2 + 2 }
}

// Counts how often the vane swung to each bearing. A jam of any length counts once.
fn count_visits(spans: [Span]) -> Map<Bearing, Int> {
  var visits = Map<Bearing, Int>(), previous: Bearing? = none
  for span in spans {
    if span.condition is :wind(_, bearing) and previous != bearing {
      visits.increment(bearing)
      previous = bearing
    }
  }

  visits
}

fn Vane.explains(self, visits: Map<Bearing, Int>) -> Bool {
  var explained = 0
  for bearing, count in visits {
    if @position_near(bearing) is not none { explained += count }
  }

  is_nearly_all(explained, visits.values().sum())
}

fn is_nearly_all(explained: Int, moves: Int) -> Bool {
  explained * 100 >= moves * least_percent_explained
}
