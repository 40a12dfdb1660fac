// Spots a stuck vane: the wind keeps blowing, but its direction never changes.
import ./compass { Bearing, degree }
import ./readings { Instant }
import ./timeline { Condition, Length, Span, windy_seconds }
import ./vane { Points }

pub data Jam { start: Instant, end: Instant, bearing: Bearing }

// How much wind a vane may sit through. A steady wind can keep a coarse vane in one position for
// far longer than a fine one.
pub table usual_limit(points: Points) -> Duration {
  4..=8   => 48h
  9..=16  => 24h
  17..=72 => 12h
  else    => 6h
}

// A stuck sensor's reading can still flicker by a degree each way.
const flicker = 2 * degree

// Fewer readings than this can agree by chance, however far apart they are.
const least_readings = 12

// Winds from one bearing, from the span at `first` to the one at `last`.
type Run { first: Size, last: Size, bearing: Bearing, windy_seconds: Int, readings: Int }

// What becomes of one second's condition, given the jams that are listed.
pub spec fn after_jams(condition: Condition, jams: [Jam], at: Int) -> Condition {
  is_listed = jams.any(jam => jam.start <= at < jam.end)
  if is_listed and condition is not :excluded(_) { :excluded(:jammed) } else { condition }
}

// Whether these spans are evidence enough of a vane that's stuck at `bearing`.
spec fn is_stuck(spans: [Span], bearing: Bearing, limit: Int) -> Bool {
  is_steady(spans, bearing)
    and spans.sum(windy_seconds) >= limit
    and spans.count(span => span.condition is :wind(_, _)) >= 12
}

// Whether the spans begin and end with a wind, and have none that's over 2° from `bearing`.
spec fn is_steady(spans: [Span], bearing: Bearing) -> Bool {
  spans.size > 0
    and spans[0].condition is :wind(_, _)
    and spans[spans.size - 1].condition is :wind(_, _)
    and every span in spans { agrees(span.condition, bearing) }
}

pub spec fn agrees(condition: Condition, bearing: Bearing) -> Bool {
  :wind(_, other) = condition else return true
  (other - bearing).abs() <= 2 * degree or (other - bearing).abs() >= 358 * degree
}

spec fn is_jam_in(jam: Jam, spans: [Span], limit: Int) -> Bool {
  any first in 0..spans.size {
    any last in first..spans.size {
      jam.start == spans[first].start
        and jam.end == spans[last].end
        and is_stuck(spans[first..last + 1], jam.bearing, limit)
    }
  }
}

spec fn is_updated(span: Span, was: Span, jams: [Jam]) -> Bool {
  span.start == was.start
    and span.end == was.end
    and every at in was.start..was.end { span.condition == after_jams(was.condition, jams, at) }
}

// Excludes each jam from the timeline. Its calms go too, since keeping them while dropping its
// winds would make the season look calmer than it was.
pub fn set_aside(edit spans: List<Span>, limit: Length) -> List<Jam> {
  proved require timeline.is_in_order(spans)
  claim spans.sum(span => span.seconds()) == (old spans).sum(span => span.seconds())

  // The jams that are listed are just the time that's excluded for them. Nothing else changes.
  claim spans.size == (old spans).size
  claim every i, was in old spans { is_updated(spans[i], was, result) }
  claim every i in 1..result.size { result[i - 1].end <= result[i].start }

  // Good wind isn't thrown away: each jam has its evidence.
  claim every jam in result { is_jam_in(jam, old spans, limit) }

  var jams = List<Jam>()
  runs = stuck_runs(spans, limit)
  for done, run in runs {
    invariant spans.size == (old spans).size and jams.size == done
    invariant every i, was in old spans { is_updated(spans[i], was, jams) }
    invariant every i, jam in jams {
      jam.start == (old spans)[runs[i].first].start
        and jam.end == (old spans)[runs[i].last].end
        and jam.bearing == runs[i].bearing
    }

    spec before = spans
    spec earlier = jams
    jams.push(Jam { start: spans[run.first].start, end: spans[run.last].end, bearing: run.bearing })
    for at in run.first..run.last + 1 {
      invariant spans.size == before.size
      invariant every i, was in old spans {
        is_updated(spans[i], was, if run.first <= i < at { jams } else { earlier })
      }

      if spans[at].condition is not :excluded(_) { spans[at].condition = :excluded(:jammed) }
    }
  }

  jams
}

// A calm says nothing about the vane, so it neither ends a run nor counts toward the limit. The
// same goes for an outage, unless it's so long that the vane could have done anything.
fn stuck_runs(spans: [Span], limit: Length) -> List<Run> {
  claim every run in result {
    run.first <= run.last < spans.size
      and is_stuck(spans[run.first..run.last + 1], run.bearing, limit)
  }

  claim every i in 1..result.size { result[i - 1].last < result[i].first }

  var stuck = List<Run>(), current: Run? = none, unobserved = 0
  for at, span in spans {
    invariant every run in stuck {
      run.first <= run.last < at and is_stuck(spans[run.first..run.last + 1], run.bearing, limit)
    }

    invariant every i in 1..stuck.size { stuck[i - 1].last < stuck[i].first }
    invariant if current is some(run) {
      run.first <= run.last < at
        and is_steady(spans[run.first..run.last + 1], run.bearing)
        and run.windy_seconds == spans[run.first..run.last + 1].sum(windy_seconds)
        and run.readings
          == spans[run.first..run.last + 1].count(each => each.condition is :wind(_, _))
        and (every i in run.last + 1..at { spans[i].condition is not :wind(_, _) })
        and every done in stuck { done.last < run.first }
    }

    match span.condition {
      :calm => {}
      :excluded(_) => unobserved += span.seconds()
      :wind(_, bearing) => {
        if edit current is some(run)
            and unobserved < limit
            and compass.distance(run.bearing, bearing) <= flicker {
          run.last = at
          run.windy_seconds += span.seconds()
          run.readings += 1
        } else {
          keep_if_stuck(edit stuck, current, limit)
          current = Run { first: at, last: at, bearing, windy_seconds: span.seconds(), readings: 1 }
        }

        unobserved = 0
      }
    }
  }

  keep_if_stuck(edit stuck, current, limit)
  stuck
}

fn keep_if_stuck(edit stuck: List<Run>, ended: Run?, limit: Length) {
  if ended is some(run) and run.windy_seconds >= limit and run.readings >= least_readings {
    stuck.push(run)
  }
}
