// Works out which vane made an era's reports.
import ./compass { Bearing, degree, turn }
import ./jams { Jam }
import ./timeline { Length, Span }
import ./vane { Points, Vane }

const usual_points: [Points; 6] = [8, 16, 32, 36, 64, 72]

// A few glitches in years of readings mustn't make a coarse vane pass for a fine one.
const least_percent_explained = 99

// What a stuck vane reports says nothing about its positions, so it's found without its jams.
pub fn find(spans: [Span], given_points: Points?, jam_limit: Length?) -> Vane {
  proved require timeline.is_in_order(spans)
  claim given_points is none or given_points == result.points

  points = given_points else {
    (found, sound) = detect_without_jams(spans, jam_limit)
    points_if_narrow(found, sound) else return found
  }

  place_positions(without_jams(spans, jams.limit_for(points, jam_limit)).0, points)
}

// Returns the vane, and the spans that show it, from which its jams are excluded.
//
// The usual limit for jams depends on the vane, so each is tried, until what's left shows a vane
// with that limit. The longest comes first, since a shorter one can take all of a coarse vane's
// sound wind. None is tried beyond that of the vane that's guessed with the jams still in.
fn detect_without_jams(spans: [Span], jam_limit: Length?) -> (Vane, List<Span>) {
  proved require timeline.is_in_order(spans)

  if jam_limit is some(limit) {
    (sound, _) = without_jams(spans, limit)
    return (detect(sound), sound)
  }

  suspects = jams.suspects(spans)
  guess = detect(spans, suspects)
  var found = guess, left_out = List<Jam>()
  for limit in jams.usual_limits {
    // Each limit starts afresh, since a longer one bridges outages that this one doesn't.
    (sound, own_jams) = without_jams(spans, limit)
    if own_jams != left_out { (found, left_out) = (detect(sound, suspects), own_jams) }
    if limit == jams.limit_for(found.points) or limit == jams.limit_for(guess.points) {
      return (found, sound)
    }
  }

  panic("the guess has one of the usual limits")
}

fn without_jams(spans: [Span], limit: Length) -> (List<Span>, List<Jam>) {
  proved require timeline.is_in_order(spans)

  var sound = copy spans
  found = jams.set_aside(edit sound, limit)
  (sound, found)
}

// Some vanes of 16 positions are really ones of 8, which report a position in between only where
// two of their switches overlap. Equal arcs would draw a star for those. Returns the real count for
// such a vane, and none for any other.
fn points_if_narrow(vane: Vane, spans: [Span]) -> Points? {
  if vane.points != 16 { return none }

  var seconds = [0; 16]
  for span in spans {
    if span.condition is :wind(_, bearing, _) and vane.position_near(bearing) is not none {
      seconds[vane.steps_to(bearing).floor_mod(16)] += span.seconds()
    }
  }

  if seconds.count(time => time > 0) <= 8 { return none }

  is_narrow =
    List.filled_by(16, i => 4 * seconds[i] <= seconds[(i + 15) % 16] + seconds[(i + 1) % 16])
  if [0, 1].any(side => is_narrow.chunks(2).all(pair => pair[side])) { 8 } else { none }
}

// Even if it's known how many positions there are, only the reports show where they are.
fn place_positions(spans: [Span], points: Points) -> Vane {
  claim result.points == points

  found = detect(spans)
  if points == found.points { return found }
  Ranking(count_visits(spans)).best_fit(points)?.vane else Vane { points }
}

// Flicker is ignored in the `suspects`, which are in order.
fn detect(spans: [Span], suspects: [Jam] = []) -> Vane {
  visits = count_visits(spans, suspects)
  usual = coarsest_usual(visits)

  // A usual vane also explains any whose positions are among its own, as 12 are among 36.
  if fully_seen(visits) is some(seen) and seen.points < usual.points { seen } else { usual }
}

fn coarsest_usual(visits: Map<Bearing, Int>) -> Vane {
  favorite = visits.entry_list().max_by(entry => entry.value)?.key else return Vane { points: 360 }
  for points in usual_points {
    upright = Vane { points }
    if explains(upright, visits) { return upright }

    // Any one or two directions fit some turned vane, so this takes more evidence.
    turned = Vane { points, offset: favorite }
    if visits.size > points / 2 and explains(turned, visits) { return turned }
  }

  Vane { points: 360 }
}

// A vane of any kind shows itself once it has reported all of its positions. One that's slightly
// too coarse can fit nearly as well, and glitches can fill in one that's twice as fine or more.
fn fully_seen(visits: Map<Bearing, Int>) -> Vane? {
  ranking = Ranking(visits)
  var found: Vane? = none
  for points in reverse 4..=min(visits.size, 360) {
    if found is some(finer) and 2 * points > finer.points { continue }
    if ranking.best_fit(points) is some(fit) and fit.seen == points { found = fit.vane }
  }

  found
}

// The commonest bearings with their visits, from the top down. They make `ranked_moves` of `moves`.
type Ranking { reports: List<(Bearing, Int)>, ranked_moves: Int, moves: Int }

// This leaves room for as many glitches as there can be positions.
const most_ranked = 720

fn Ranking.new(visits: Map<Bearing, Int>) -> Ranking {
  var reports = visits.map((bearing, count) => (bearing, count)).sorted_by(report => -report.1)
  reports.truncate(most_ranked)
  Ranking { reports, ranked_moves: reports.sum(report => report.1), moves: visits.values().sum() }
}

// A vane that explains nearly all the moves with one bearing for each of `seen` positions.
type Fit { vane: Vane, seen: Int }

fn Ranking.best_fit(self, points: Points) -> Fit? {
  claim if result is some(fit) { fit.vane.points == points }

  @reports
    .filter_map(((lowest, _)) => @fit_from(lowest, points))
    .max_by(fit => (fit.seen, -fit.vane.rounding))
}

// Supposes that `lowest` is the report that was rounded down the most. Each of the others is then
// up to a degree past a whole number of arcs from it, unless it's a glitch.
fn Ranking.fit_from(self, lowest: Bearing, points: Points) -> Fit? {
  claim if result is some(fit) { fit.vane.points == points }

  var is_seen = List.filled(points, false), spread = 0, explained = @ranked_moves
  for (bearing, count) in @reports {
    scaled = (bearing - lowest).floor_mod(turn) * points
    (position, past) = (scaled / turn, scaled % turn / points)
    if past <= degree and not is_seen[position] {
      is_seen[position] = true
      spread = max(spread, past)
    } else {
      explained -= count
    }

    if not is_nearly_all(explained, @moves) { return none }
  }

  // The two extra ticks are for divisions that aren't exact.
  vane = Vane { points, offset: (lowest + spread / 2) % turn, rounding: spread / 2 + 2 }
  Fit { vane, seen: is_seen.count(each => each) }
}

// Counts how often the vane swung to each bearing. A suspect of any length counts once.
fn count_visits(spans: [Span], suspects: [Jam] = []) -> Map<Bearing, Int> {
  var visits = Map<Bearing, Int>(), previous: Bearing? = none, next = 0
  for span in spans {
    :wind(_, reported, _) = span.condition else continue
    while suspects.get(next) is some(suspect) and suspect.end <= span.start { next += 1 }
    bearing = suspects.get(next)?.steadied(span.start, reported) else reported
    if previous != bearing { visits.increment(bearing) }
    previous = bearing
  }

  visits
}

fn explains(vane: Vane, visits: Map<Bearing, Int>) -> Bool {
  moves = visits.values().sum()
  var explained = moves
  for bearing, count in visits {
    if vane.position_near(bearing) is none { explained -= count }
    if not is_nearly_all(explained, moves) { return false }
  }

  true
}

fn is_nearly_all(explained: Int, moves: Int) -> Bool {
  explained * 100 >= moves * least_percent_explained
}
