// The terms that the claims about jams use. They state the limits again, as NOTES.md gives them,
// so that a slip in one of the code's constants can't change the claims too.
part of jams

// What becomes of one second's condition, given the jams that are listed.
pub spec fn after_jams(condition: Condition, jams: [Jam], at: Int) -> Condition {
  is_listed = jams.any(jam => jam.start <= at < jam.end)
  if is_listed and condition is not :excluded(_) { :excluded(:jammed) } else { condition }
}

pub spec fn is_updated(span: Span, was: Span, jams: [Jam]) -> Bool {
  span.start == was.start
    and span.end == was.end
    and every at in was.start..was.end { span.condition == after_jams(was.condition, jams, at) }
}

// Whether the spans show that the vane was stuck for just this time, and no longer.
pub spec fn is_jam_in(jam: Jam, spans: [Span], limit: Int) -> Bool {
  any first in 0..spans.size {
    any last in first..spans.size {
      jam.start == spans[first].start
        and jam.end == spans[last].end
        and is_stuck(spans, first, last, jam.bearing, limit)
        and every later in last + 1..spans.size {
          not is_stuck(spans, first, later, jam.bearing, limit)
        }
    }
  }
}

// Whether each wind that could begin a jam is in one, which is its own or an earlier one.
pub spec fn misses_no_start(jams: [Jam], spans: [Span], limit: Int) -> Bool {
  every first in 0..spans.size {
    if could_begin(spans, first, limit) {
      jams.any(jam => jam.start <= spans[first].start and spans[first].end <= jam.end)
    }
  }
}

spec fn could_begin(spans: [Span], first: Int, limit: Int) -> Bool {
  0 <= first < spans.size
    and spans[first].condition is :wind(_, bearing, _)
    and any last in first..spans.size { is_stuck(spans, first, last, bearing, limit) }
}

// Whether the spans from `first` to `last` would do for a jam. Its direction is its first wind's.
spec fn is_stuck(spans: [Span], first: Int, last: Int, bearing: Bearing, limit: Int) -> Bool {
  0 <= first <= last < spans.size
    and is_from(spans[first], bearing)
    and is_near(spans[last], bearing)
    and is_unbroken(spans, first, last + 1, bearing, limit)
    and near_seconds(spans[first..last + 1], bearing) >= limit
    and near_count(spans[first..last + 1], bearing) >= 12
}

// Whether each wind is within 2° and follows no long outage, or else is over 45° away and follows
// 12 that are within 2°. So the next wind after such a stray has to be back.
spec fn is_unbroken(spans: [Span], first: Int, end: Int, bearing: Bearing, limit: Int) -> Bool {
  0 <= first <= end <= spans.size
    and every at in first..end { carries_on(spans, first, at, bearing, limit) }
}

spec fn carries_on(spans: [Span], first: Int, at: Int, bearing: Bearing, limit: Int) -> Bool {
  if not 0 <= first <= at < spans.size { return false }
  :wind(_, other, _) = spans[at].condition else return true
  if apart(other, bearing) <= 2 * degree { return outage(spans, first, at, bearing) < limit }
  apart(other, bearing) > 45 * degree and streak(spans, first, at, bearing) >= 12
}

// The winds before the span at `end`, since the one at `first` or the last that was over 2° away.
spec fn streak(spans: [Span], first: Int, end: Int, bearing: Bearing) -> Int {
  decreases end - first

  if not 0 <= first < end <= spans.size or is_astray(spans[end - 1], bearing) { return 0 }
  streak(spans, first, end - 1, bearing) + if is_near(spans[end - 1], bearing) { 1 } else { 0 }
}

// The excluded time before the span at `end`, since the last wind that was within 2°.
spec fn outage(spans: [Span], first: Int, end: Int, bearing: Bearing) -> Int {
  decreases end - first

  if not 0 <= first < end <= spans.size or is_near(spans[end - 1], bearing) { return 0 }
  outage(spans, first, end - 1, bearing) + excluded_seconds(spans[end - 1])
}

spec fn apart(a: Bearing, b: Bearing) -> Int { min((a - b).abs(), 360 * degree - (a - b).abs()) }

spec fn is_from(span: Span, bearing: Bearing) -> Bool {
  span.condition is :wind(_, other, _) and other == bearing
}

spec fn is_near(span: Span, bearing: Bearing) -> Bool {
  span.condition is :wind(_, other, _) and apart(other, bearing) <= 2 * degree
}

spec fn is_astray(span: Span, bearing: Bearing) -> Bool {
  span.condition is :wind(_, other, _) and apart(other, bearing) > 2 * degree
}

spec fn near_seconds(spans: [Span], bearing: Bearing) -> Int {
  spans.sum(span => if is_near(span, bearing) { span.end - span.start } else { 0 })
}

spec fn near_count(spans: [Span], bearing: Bearing) -> Int {
  spans.count(span => is_near(span, bearing))
}

spec fn is_enough(spans: [Span], limit: Int) -> Bool {
  spans.sum(windy_seconds) >= limit and spans.count(span => span.condition is :wind(_, _, _)) >= 12
}

// Whether each stretch in which the vane sat quite still through enough wind is inside a jam.
pub spec fn lists_plain_jams(jams: [Jam], spans: [Span], limit: Int) -> Bool {
  every first in 0..spans.size {
    every last in first..spans.size {
      if is_frozen(spans, first, last, limit) and is_enough(spans[first..last + 1], limit) {
        jams.any(jam => jam.start <= spans[first].start and spans[last].end <= jam.end)
      }
    }
  }
}

// Whether the winds from the span at `first` to the one at `last` all have the same bearing, and
// have less than `limit` of outages among them.
spec fn is_frozen(spans: [Span], first: Int, last: Int, limit: Int) -> Bool {
  if not 0 <= first <= last < spans.size { return false }
  :wind(_, bearing, _) = spans[first].condition else return false
  spans[last].condition is :wind(_, _, _)
    and spans[first..last + 1].sum(excluded_seconds) < limit
    and every i in first..last + 1 {
      if spans[i].condition is :wind(_, other, _) { other == bearing }
    }
}

// Whether each stretch in which the vane stayed within a degree of one direction, through enough
// wind, has a jam in it.
pub spec fn notes_flickering_jams(jams: [Jam], spans: [Span], limit: Int) -> Bool {
  every first in 0..spans.size {
    every last in first..spans.size {
      every center: Bearing {
        if is_flickering(spans, first, last, center, limit)
            and is_enough(spans[first..last + 1], limit) {
          jams.any(jam => jam.start < spans[last].end and spans[first].start < jam.end)
        }
      }
    }
  }
}

// Whether the winds from the span at `first` to the one at `last` are all within a degree of
// `center`, and have less than `limit` of outages among them.
spec fn is_flickering(spans: [Span], first: Int, last: Int, center: Bearing, limit: Int) -> Bool {
  0 <= first <= last < spans.size
    and spans[first].condition is :wind(_, _, _)
    and spans[last].condition is :wind(_, _, _)
    and spans[first..last + 1].sum(excluded_seconds) < limit
    and every i in first..last + 1 {
      if spans[i].condition is :wind(_, other, _) { apart(other, center) <= degree }
    }
}
