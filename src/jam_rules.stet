// The terms that the claims about jams use. They state the limits again, as NOTES.md gives them,
// so that a slip in one of the code's constants can't change the claims too.
part of jams

// What becomes of one second's condition, given the jams that are listed.
pub spec fn after_jams(condition: Condition, jams: [Jam], at: Int) -> Condition {
  is_listed = jams.any(jam => jam.start <= at < jam.end)
  if is_listed and condition is not :excluded(_) { :excluded(:jammed) } else { condition }
}

spec fn is_updated(span: Span, was: Span, jams: [Jam]) -> Bool {
  span.start == was.start
    and span.end == was.end
    and every at in was.start..was.end { span.condition == after_jams(was.condition, jams, at) }
}

// Whether the spans show that the vane was stuck for just this time.
pub spec fn is_jam_in(jam: Jam, spans: [Span], limit: Int) -> Bool {
  any first in 0..spans.size {
    any last in first..spans.size {
      jam.start == spans[first].start
        and jam.end == spans[last].end
        and is_steady(spans[first..last + 1], jam.bearing)
        and is_enough(spans[first..last + 1], limit)
    }
  }
}

// Whether the spans begin and end with a wind, and have none that's over 2° from `bearing`.
spec fn is_steady(spans: [Span], bearing: Bearing) -> Bool {
  spans.size > 0
    and spans[0].condition is :wind(_, _)
    and spans[spans.size - 1].condition is :wind(_, _)
    and every span in spans {
      if span.condition is :wind(_, other) {
        (other - bearing).abs() <= 2 * degree or (other - bearing).abs() >= 358 * degree
      }
    }
}

spec fn is_enough(spans: [Span], limit: Int) -> Bool {
  spans.sum(windy_seconds) >= limit and wind_count(spans) >= 12
}

spec fn wind_count(spans: [Span]) -> Int { spans.count(span => span.condition is :wind(_, _)) }

// Whether each stretch in which the vane sat quite still through enough wind is inside a jam.
pub spec fn lists_plain_jams(jams: [Jam], spans: [Span], limit: Int) -> Bool {
  every first in 0..spans.size {
    every last in first..spans.size {
      if is_frozen(spans, first, last, limit) and is_enough(spans[first..last + 1], limit) {
        jams.any(jam => jam.start <= spans[first].start and spans[last].end <= jam.end)
      }
    }
  }
}

// Whether the winds from the span at `first` to the one at `last` all have the same bearing, and
// have less than `limit` of outages among them.
spec fn is_frozen(spans: [Span], first: Int, last: Int, limit: Int) -> Bool {
  if not 0 <= first <= last < spans.size { return false }
  :wind(_, bearing) = spans[first].condition else return false
  spans[last].condition is :wind(_, _)
    and spans[first..last + 1].sum(excluded_seconds) < limit
    and every i in first..last + 1 {
      if spans[i].condition is :wind(_, other) { other == bearing }
    }
}

// The rest are only for the steps of the proofs.

spec fn Run.holds(self, first: Int, last: Int) -> Bool { @first <= first and last <= @last }

spec fn is_jam_of(jam: Jam, run: Run, spans: [Span]) -> Bool {
  run.first <= run.last < spans.size
    and jam.start == spans[run.first].start
    and jam.end == spans[run.last].end
    and jam.bearing == run.bearing
}

// Whether the runs are in order, end before the span at `end`, and each have their evidence.
spec fn are_stuck(runs: [Run], spans: [Span], end: Int, limit: Int) -> Bool {
  end <= spans.size
    and (every i in 1..runs.size { runs[i - 1].last < runs[i].first })
    and every run in runs {
      run.first <= run.last < end
        and is_steady(spans[run.first..run.last + 1], run.bearing)
        and is_enough(spans[run.first..run.last + 1], limit)
    }
}

// Whether the run is rightly added up, and has the last wind before the span at `end`.
spec fn is_latest(run: Run, spans: [Span], end: Int) -> Bool {
  run.first <= run.last < end <= spans.size
    and is_steady(spans[run.first..run.last + 1], run.bearing)
    and run.windy_seconds == spans[run.first..run.last + 1].sum(windy_seconds)
    and run.readings == wind_count(spans[run.first..run.last + 1])
    and every i in run.last + 1..end { spans[i].condition is not :wind(_, _) }
}

spec fn is_dealt_with(stuck: [Run], spans: [Span], first: Int, last: Int, limit: Int) -> Bool {
  if 0 <= first <= last < spans.size and is_enough(spans[first..last + 1], limit) {
    stuck.any(run => run.holds(first, last))
  } else {
    true
  }
}
