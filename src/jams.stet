// Spots a stuck vane: the wind keeps blowing, but its direction never changes.
part jam_rules, jam_lookout, jam_proofs

import ./compass { Bearing, degree }
import ./timeline { Condition, Length, Span, excluded_seconds, windy_seconds }
import ./timestamps { Instant }
import ./vane { Points }

pub data Jam { start: Instant, end: Instant, bearing: Bearing } where start < end

// How much wind a vane may sit through. A steady wind can keep a coarse vane in one position for
// far longer than a fine one.
pub table usual_limit(points: Points) -> Duration {
  4..=8   => 48h
  9..=16  => 24h
  17..=72 => 12h
  else    => 6h
}

// The owner's limit if there is one, or else the usual one for the vane.
pub fn limit_for(points: Points, given: Length? = none) -> Length {
  given else usual_limit(points).seconds()
}

// The usual limits in seconds, from the longest down.
pub const usual_limits: List<Length> = distinct_limits()

fn distinct_limits() -> List<Length> {
  var limits = List<Length>()
  for points in 4..=360 { limits.push_unique(limit_for(points)) }
  limits
}

// A stuck sensor's reading can still flicker by a degree each way.
const flicker = 2 * degree

// Fewer readings than this can agree by chance, however far apart they are.
const least_readings = 12

// A lone wind that's further away than this is taken for a logger's glitch. One that's no further
// may be the next position of a sound vane.
const stray_angle = 45 * degree

// Winds from one bearing, from the span at `first` to the one at `last`. Strays aren't counted. It
// has been followed up to the span at `end`.
type Run {
  first: Size,
  last: Size,
  end: Size,
  bearing: Bearing,
  windy_seconds: Int = 0,
  readings: Int = 0,
  streak: Int = 0,      // The readings since the start or the last stray.
  unobserved: Int = 0,  // The excluded seconds since the span at `last`.
}

fn Run.jam(self, spans: [Span]) -> Jam {
  Jam { start: spans[@first].start, end: spans[@last].end, bearing: @bearing }
}

// Excludes each jam from the timeline, with its strays. Its calms go too, since keeping them while
// dropping its winds would make the season look calmer than it was.
pub fn set_aside(edit spans: [Span], limit: Length) -> List<Jam> {
  proved require timeline.is_in_order(spans)
  claim spans.sum(span => span.seconds()) == (old spans).sum(span => span.seconds())

  // The jams that are listed are just the time that's excluded for them. Nothing else changes.
  claim spans.size == (old spans).size
  claim every i, was in old spans { is_updated(spans[i], was, result) }
  claim every i in 1..result.size { result[i - 1].end <= result[i].start }

  // Good wind isn't thrown away: each jam has its evidence. It runs as far as that goes.
  claim every jam in result { is_jam_in(jam, old spans, limit) }

  // No jam is missed, and none starts late.
  claim misses_no_start(result, old spans, limit)

  // A vane that doesn't move at all is always caught.
  claim lists_plain_jams(result, old spans, limit)

  // So is one that flickers, whatever came before.
  claim notes_flickering_jams(result, old spans, limit)

  var jams = List<Jam>()
  runs = stuck_runs(spans, limit)
  for run in runs {
    spec earlier = jams
    jams.push(run.jam(spans))
    for at in run.first..run.last + 1 {
      invariant every i, was in old spans {
        is_updated(spans[i], was, if run.first <= i < at { jams } else { earlier })
      }

      if spans[at].condition is not :excluded(_) { spans[at].condition = :excluded(:jammed) }
    }
  }

  proof jams_have_evidence(jams, runs, old spans, limit)
  proof jams_hold_starts(jams, runs, old spans, limit)
  proof frozen_is_caught(jams, runs, old spans, limit)
  proof flickering_is_caught(jams, old spans, limit)
  jams
}

// The stretches that would be jams for the finest vane. For a coarser one, they may be steady wind.
pub fn suspects(spans: [Span]) -> List<Jam> {
  stuck_runs(spans, limit_for(360)).map(run => run.jam(spans))
}

// What a wind at that time would have reported, if the jam hadn't flickered.
pub fn Jam.steadied(self, at: Instant, bearing: Bearing) -> Bearing {
  if @start <= at < @end and compass.distance(@bearing, bearing) <= flicker {
    @bearing
  } else {
    bearing
  }
}

// Any wind that isn't in an earlier jam may begin one. Following each from its start would be slow
// in steady wind. But a wind inside a run that fell short can only do better by getting as far, so
// if it would, it takes that run over and carries on from its end.
fn stuck_runs(spans: [Span], limit: Length) -> List<Run> {
  claim are_stuck(result, spans, limit) and hold_starts(result, spans, spans.size, limit)

  var stuck = List<Run>(), latest: Run? = none, lookout = Lookout {}
  for first, span in spans {
    // Each wind so far is settled: it's in a jam, or it can't begin one.
    invariant are_stuck(stuck, spans, limit) and hold_starts(stuck, spans, first, limit)
    invariant if stuck.last() is some(jam) { jam.first < first }
    invariant if latest is some(run) {
      run.is_whole(spans, limit)
        and run.first < first
        and (not run.is_long(limit) or stuck.last() == run)
    }

    :wind(_, bearing, _) = span.condition else continue
    if stuck.last() is some(jam) and first <= jam.last { continue }

    proof jams_open_steadily(spans, first, bearing, limit)
    if not opens_steadily(spans, first, bearing) { continue }

    var run = Run { first, last: first, end: first, bearing }
    if latest is some(short) and first <= short.last {
      prove is_near(span, short.bearing) by {
        if is_astray(span, short.bearing) {
          stray_is_alone(short, spans, first, short.last + 1, bearing, limit)
        }
      }

      proof blocked_falls_short(short, spans, first, bearing, limit)
      if not lookout.is_clear(spans, first, short.end, bearing) { continue }

      run = short.restarted(spans, first, bearing)
      prove run.is_true(spans, limit) by {
        gets_as_far(short, spans, first, bearing, limit)
        same_winds_count(short, spans, first, short.end, bearing, limit)
      }
    }

    run.follow(spans, limit)
    proof whole_run_decides(run, spans, limit)
    if run.windy_seconds >= limit and run.readings >= least_readings { stuck.push(run) }
    latest = run
  }

  stuck
}

// Whether no wind is away from `bearing` before there are enough readings to allow a stray.
fn opens_steadily(spans: [Span], first: Size, bearing: Bearing) -> Bool {
  proved require first <= spans.size
  claim result == has_steady_opening(spans, first, bearing)

  var readings = 0
  for at in first..spans.size {
    invariant readings == near_count(spans[first..at], bearing) and readings < 12

    :wind(_, other, _) = spans[at].condition else continue
    if compass.distance(bearing, other) > flicker { return false }
    readings += 1
    if readings == least_readings { break }
  }

  true
}

// The part of the run from one of its later winds, for which the same winds have to be strays.
fn Run.restarted(self, spans: [Span], first: Size, bearing: Bearing) -> Run {
  proved require @first <= first <= spans.size
  claim result.first == first
    and result.bearing == bearing
    and result.last == @last
    and result.end == @end
    and result.unobserved == @unobserved
  claim result.windy_seconds == @windy_seconds - near_seconds(spans[@first..first], @bearing)
  claim result.readings == @readings - near_count(spans[@first..first], @bearing)
  claim result.streak == min(@streak, result.readings)

  var run = Run { ..self, first, bearing }
  for at in @first..first {
    if spans[at].condition is :wind(_, other, _) and compass.distance(@bearing, other) <= flicker {
      run.windy_seconds -= spans[at].seconds()
      run.readings -= 1
    }
  }

  run.streak = min(@streak, run.readings)
  run
}

// A calm says nothing about the vane, so it neither ends a run nor counts toward the limit. The
// same goes for a stray, and for an outage, unless it's so long that the vane could have done
// anything. If the wind doesn't come back after a stray, the run's last wind is still before it.
fn Run.follow(edit self, spans: [Span], limit: Length) {
  proved require @is_true(spans, limit)
  claim @is_whole(spans, limit) and @first == old @first

  while @end < spans.size {
    invariant @is_true(spans, limit) and @first == old @first

    span = spans[@end]
    match span.condition {
      :calm => {}
      :excluded(_) => @unobserved += span.seconds()
      :wind(_, bearing, _) => {
        angle = compass.distance(@bearing, bearing)
        if angle <= flicker and @unobserved < limit {
          @last = @end
          @windy_seconds += span.seconds()
          @readings += 1
          @streak += 1
          @unobserved = 0
        } else if angle > stray_angle and @streak >= least_readings {
          @streak = 0
        } else {
          return
        }
      }
    }

    @end += 1
  }
}
