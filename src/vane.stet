// Works out how coarse the station's vane is.
import ./compass { Bearing, degree, turn }
import ./jams { Jam }
import ./timeline { Span }

pub type Points = Int where 4 <= it <= 360

// A vane reports one of `points` evenly spaced positions, of which one is at `offset`. That's
// north, unless the station corrects for how the vane is mounted. `rounding` is how far its
// reports have been seen to stray from their positions.
pub data Vane { points: Points, offset: Bearing = 0, rounding: Rounding = 0 }

type Rounding = Int where 0 <= it < degree

// A report means that the wind was somewhere in an arc this wide.
pub fn Vane.arc_width(self) -> Int {
  // The arcs make up a turn, to within a tick each.
  claim turn - @points < result * @points <= turn

  turn / @points
}

// How many positions clockwise of `offset` the nearest one is.
fn Vane.steps_to(self, reported: Bearing) -> Int {
  ((reported - @offset) * @points + turn / 2).floor_div(turn)
}

// The position that a report is a rounding of, as 22° and 23° are of 22.5°.
fn Vane.position_near(self, reported: Bearing) -> Bearing? {
  position = (@offset + (@steps_to(reported) * turn).floor_div(@points)).floor_mod(turn)
  apart = compass.distance(position, reported)
  is_near = apart < min(degree, @arc_width() / 5) or apart <= @rounding
  if is_near { position } else { none }
}

// The middle of the arc that a report stands for.
pub fn Vane.arc_center(self, reported: Bearing) -> Bearing {
  // Undoing a logger's rounding never turns a wind by as much as a degree.
  claim (result - reported).abs() < degree or (result - reported).abs() > turn - degree

  @position_near(reported) else reported
}

// Some vanes of 16 positions are really ones of 8, which report a position in between only where
// two of their switches overlap. Equal arcs would draw a star for those.
pub fn Vane.has_narrow_positions(self, spans: [Span]) -> Bool {
  if @points != 16 { return false }

  var seconds = [0; 16]
  for span in spans {
    if span.condition is :wind(_, bearing, _) and @position_near(bearing) is not none {
      seconds[@steps_to(bearing).floor_mod(16)] += span.seconds()
    }
  }

  is_narrow =
    List.filled_by(16, i => 4 * seconds[i] <= seconds[(i + 15) % 16] + seconds[(i + 1) % 16])
  seconds.count(time => time > 0) > 8
    and [0, 1].any(side => is_narrow.chunks(2).all(pair => pair[side]))
}

const usual_points: [Points; 6] = [8, 16, 32, 36, 64, 72]

// A few glitches in years of readings mustn't make a coarse vane pass for a fine one.
const least_percent_explained = 99

// Even if the owner says how many positions there are, only the reports show where they are.
pub fn choose(spans: [Span], known_points: Points?) -> Vane {
  claim known_points is none or known_points == result.points

  found = detect(spans)
  points = known_points else return found
  if points == found.points { return found }
  Ranking(count_visits(spans)).best_fit(points)?.vane else Vane { points }
}

// Flicker is ignored in the `suspects`, which are in order.
pub fn detect(spans: [Span], suspects: [Jam] = []) -> Vane {
  visits = count_visits(spans, suspects)
  usual = coarsest_usual(visits)

  // A usual vane also explains any whose positions are among its own, as 12 are among 36.
  if fully_seen(visits) is some(seen) and seen.points < usual.points { seen } else { usual }
}

fn coarsest_usual(visits: Map<Bearing, Int>) -> Vane {
  favorite = visits.entry_list().max_by(entry => entry.value)?.key else return Vane { points: 360 }
  for points in usual_points {
    upright = Vane { points }
    if upright.explains(visits) { return upright }

    // Any one or two directions fit some turned vane, so this takes more evidence.
    turned = Vane { points, offset: favorite }
    if visits.size > points / 2 and turned.explains(visits) { return turned }
  }

  Vane { points: 360 }
}

// A vane of any kind shows itself once it has reported all of its positions. One that's slightly
// too coarse can fit nearly as well, and glitches can fill in one that's twice as fine or more.
fn fully_seen(visits: Map<Bearing, Int>) -> Vane? {
  ranking = Ranking(visits)
  var found: Vane? = none
  for points in reverse 4..=min(visits.size, 360) {
    if found is some(finer) and 2 * points > finer.points { continue }
    if ranking.best_fit(points) is some(fit) and fit.seen == points { found = fit.vane }
  }

  found
}

// The commonest bearings with their visits, from the top down. They make `ranked_moves` of `moves`.
type Ranking { reports: List<(Bearing, Int)>, ranked_moves: Int, moves: Int }

// This leaves room for as many glitches as there can be positions.
const most_ranked = 720

fn Ranking.new(visits: Map<Bearing, Int>) -> Ranking {
  var reports = visits.map((bearing, count) => (bearing, count)).sorted_by(report => -report.1)
  reports.truncate(most_ranked)
  Ranking { reports, ranked_moves: reports.sum(report => report.1), moves: visits.values().sum() }
}

// A vane that explains nearly all the moves with one bearing for each of `seen` positions.
type Fit { vane: Vane, seen: Int }

fn Ranking.best_fit(self, points: Points) -> Fit? {
  claim if result is some(fit) { fit.vane.points == points }

  @reports
    .filter_map(((lowest, _)) => @fit_from(lowest, points))
    .max_by(fit => (fit.seen, -fit.vane.rounding))
}

// Supposes that `lowest` is the report that was rounded down the most. Each of the others is then
// up to a degree past a whole number of arcs from it, unless it's a glitch.
fn Ranking.fit_from(self, lowest: Bearing, points: Points) -> Fit? {
  claim if result is some(fit) { fit.vane.points == points }

  var is_seen = List.filled(points, false), spread = 0, explained = @ranked_moves
  for (bearing, count) in @reports {
    scaled = (bearing - lowest).floor_mod(turn) * points
    (position, past) = (scaled / turn, scaled % turn / points)
    if past <= degree and not is_seen[position] {
      is_seen[position] = true
      spread = max(spread, past)
    } else {
      explained -= count
    }

    if not is_nearly_all(explained, @moves) { return none }
  }

  // The two extra ticks are for divisions that aren't exact.
  vane = Vane { points, offset: (lowest + spread / 2) % turn, rounding: spread / 2 + 2 }
  Fit { vane, seen: is_seen.count(each => each) }
}

// Counts how often the vane swung to each bearing. A suspect of any length counts once.
fn count_visits(spans: [Span], suspects: [Jam] = []) -> Map<Bearing, Int> {
  var visits = Map<Bearing, Int>(), previous: Bearing? = none, next = 0
  for span in spans {
    :wind(_, reported, _) = span.condition else continue
    while suspects.get(next) is some(suspect) and suspect.end <= span.start { next += 1 }
    bearing = suspects.get(next)?.steadied(span.start, reported) else reported
    if previous != bearing { visits.increment(bearing) }
    previous = bearing
  }

  visits
}

fn Vane.explains(self, visits: Map<Bearing, Int>) -> Bool {
  moves = visits.values().sum()
  var explained = moves
  for bearing, count in visits {
    if @position_near(bearing) is none { explained -= count }
    if not is_nearly_all(explained, moves) { return false }
  }

  true
}

fn is_nearly_all(explained: Int, moves: Int) -> Bool {
  explained * 100 >= moves * least_percent_explained
}
