// The terms and lemmas that are only for the steps of the proofs about jams.
part of jams

spec fn is_jam_of(jam: Jam, run: Run, spans: [Span]) -> Bool {
  run.first <= run.last < spans.size
    and jam.start == spans[run.first].start
    and jam.end == spans[run.last].end
    and jam.bearing == run.bearing
}

// Whether the run is rightly added up, as far as it has been followed.
spec fn Run.is_true(self, spans: [Span], limit: Int) -> Bool {
  @first <= @last < spans.size
    and is_unbroken(spans, @first, @end, @bearing, limit)
    and is_from(spans[@first], @bearing)
    and is_near(spans[@last], @bearing)
    and (@last < @end or @last == @first)
    and (every at in @last + 1..@end { not is_near(spans[at], @bearing) })
    and @windy_seconds == near_seconds(spans[@first..@end], @bearing)
    and @readings == near_count(spans[@first..@end], @bearing)
    and @streak == streak(spans, @first, @end, @bearing)
    and @unobserved == outage(spans, @first, @end, @bearing)
}

// Whether it has been followed as far as it goes.
spec fn Run.is_whole(self, spans: [Span], limit: Int) -> Bool {
  @is_true(spans, limit) and @last < @end and not carries_on(spans, @first, @end, @bearing, limit)
}

spec fn Run.is_long(self, limit: Int) -> Bool { @windy_seconds >= limit and @readings >= 12 }

spec fn are_stuck(runs: [Run], spans: [Span], limit: Int) -> Bool {
  (every i in 1..runs.size { runs[i - 1].last < runs[i].first })
    and every run in runs { run.is_whole(spans, limit) and run.is_long(limit) }
}

// Whether each wind before the span at `end` that could begin a jam is in one of the runs.
spec fn hold_starts(runs: [Run], spans: [Span], end: Int, limit: Int) -> Bool {
  every first in 0..end {
    if could_begin(spans, first, limit) { runs.any(run => run.first <= first <= run.last) }
  }
}

spec fn has_steady_opening(spans: [Span], first: Int, bearing: Bearing) -> Bool {
  0 <= first <= spans.size and every at in first..spans.size {
    if is_astray(spans[at], bearing) { near_count(spans[first..at], bearing) >= 12 }
  }
}

// Whether the span ends any run that has this bearing.
spec fn blocks(span: Span, bearing: Bearing) -> Bool {
  span.condition is :wind(_, other, _) and 2 * degree < apart(other, bearing) <= 45 * degree
}

spec fn is_unblocked(spans: [Span], first: Int, end: Int, bearing: Bearing) -> Bool {
  0 <= first <= end <= spans.size and every at in first..end { not blocks(spans[at], bearing) }
}

spec fn Arc.admits(self, bearing: Bearing, pivot: Bearing) -> Bool {
  @has(compass.clockwise_from(pivot, bearing))
}

spec fn Arc.describes(self, spans: [Span], first: Int, end: Int, pivot: Bearing) -> Bool {
  every bearing: Bearing {
    if apart(bearing, pivot) <= spread {
      @admits(bearing, pivot) == is_unblocked(spans, first, end, bearing)
    }
  }
}

spec fn Lookout.describes(self, spans: [Span]) -> Bool {
  @behind.size <= @middle <= @end <= spans.size
    and @ahead.describes(spans, @middle, @end, @pivot)
    and every i, arc in @behind { arc.describes(spans, @middle - 1 - i, @middle, @pivot) }
}

proof fn streak_is_counted(spans: [Span], first: Int, end: Int, bearing: Bearing) {
  require 0 <= first <= end <= spans.size
  decreases end - first
  claim 0 <= streak(spans, first, end, bearing) <= near_count(spans[first..end], bearing)

  if first < end { streak_is_counted(spans, first, end - 1, bearing) }
}

proof fn totals_grow(spans: [Span], first: Int, from: Int, to: Int, end: Int, bearing: Bearing) {
  require 0 <= first <= from <= to <= end <= spans.size
  claim near_count(spans[from..to], bearing) <= near_count(spans[first..end], bearing)
  claim near_seconds(spans[from..to], bearing) <= near_seconds(spans[first..end], bearing)
}

proof fn jams_open_steadily(spans: [Span], first: Int, bearing: Bearing, limit: Int) {
  require 0 <= first < spans.size and is_from(spans[first], bearing)
  claim if could_begin(spans, first, limit) { has_steady_opening(spans, first, bearing) }

  prove every last in first..spans.size {
    if is_stuck(spans, first, last, bearing, limit) { has_steady_opening(spans, first, bearing) }
  } by {
    prove every at in first..spans.size {
      if is_astray(spans[at], bearing) { near_count(spans[first..at], bearing) >= 12 }
    } by {
      streak_is_counted(spans, first, at, bearing)
      if at > last { totals_grow(spans, first, first, last + 1, at, bearing) }
    }
  }
}

// A run that's whole is the longest jam from its first wind, unless that wind begins none.
proof fn whole_run_decides(run: Run, spans: [Span], limit: Int) {
  require run.is_whole(spans, limit)
  claim run.is_long(limit) == is_stuck(spans, run.first, run.last, run.bearing, limit)
  claim run.is_long(limit) == could_begin(spans, run.first, limit)
  claim every later in run.last + 1..spans.size {
    not is_stuck(spans, run.first, later, run.bearing, limit)
  }

  prove every last in run.first..spans.size {
    if is_stuck(spans, run.first, last, run.bearing, limit) {
      last <= run.last and run.is_long(limit)
    }
  }
}

// If a stray opened steadily, no wind could follow it in its run.
proof fn stray_is_alone(
  run: Run,
  spans: [Span],
  first: Int,
  end: Int,
  bearing: Bearing,
  limit: Int,
) {
  require run.is_whole(spans, limit) and run.first <= first < end <= run.end
  require is_from(spans[first], bearing) and has_steady_opening(spans, first, bearing)
  require is_astray(spans[first], run.bearing)
  decreases end - first
  claim streak(spans, run.first, end, run.bearing) == 0
  claim near_count(spans[first..end], bearing) == 1
  claim not is_near(spans[end - 1], run.bearing)

  if first + 1 < end { stray_is_alone(run, spans, first, end - 1, bearing, limit) }
}

// A wind inside a run that fell short begins no jam, unless it gets to the end of that run.
proof fn blocked_falls_short(run: Run, spans: [Span], first: Int, bearing: Bearing, limit: Int) {
  require run.is_whole(spans, limit) and not run.is_long(limit) and run.first <= first <= run.last
  require is_from(spans[first], bearing) and is_near(spans[first], run.bearing)
  claim if could_begin(spans, first, limit) { is_unblocked(spans, first, run.end, bearing) }

  prove every last in first..spans.size {
    if is_stuck(spans, first, last, bearing, limit) { is_unblocked(spans, first, run.end, bearing) }
  } by {
    if last < run.end {
      same_winds_count(run, spans, first, last + 1, bearing, limit)
    }
  }
}

// Up to where it's blocked, a later wind of a run has the same strays as the run.
proof fn same_winds_count(
  run: Run,
  spans: [Span],
  first: Int,
  end: Int,
  bearing: Bearing,
  limit: Int,
) {
  require run.is_whole(spans, limit) and run.first <= first < end <= run.end
  require is_from(spans[first], bearing) and is_near(spans[first], run.bearing)
  require is_unblocked(spans, first, end, bearing)
  decreases end - first
  claim is_near(spans[end - 1], bearing) == is_near(spans[end - 1], run.bearing)
  claim near_count(spans[first..end], bearing) == near_count(spans[first..end], run.bearing)
  claim near_seconds(spans[first..end], bearing) == near_seconds(spans[first..end], run.bearing)
  claim outage(spans, first, end, bearing) == outage(spans, run.first, end, run.bearing)
  claim streak(spans, first, end, bearing)
    == min(streak(spans, run.first, end, run.bearing), near_count(spans[first..end], bearing))

  streak_is_counted(spans, run.first, end - 1, run.bearing)
  if first + 1 < end { same_winds_count(run, spans, first, end - 1, bearing, limit) }
}

// If it's never blocked, and has its own 12 readings before a stray, it gets to the run's end.
proof fn gets_as_far(run: Run, spans: [Span], first: Int, bearing: Bearing, limit: Int) {
  require limit >= 1 and run.is_whole(spans, limit) and run.first <= first <= run.last
  require is_from(spans[first], bearing) and is_near(spans[first], run.bearing)
  require is_unblocked(spans, first, run.end, bearing) and has_steady_opening(spans, first, bearing)
  claim is_unbroken(spans, first, run.end, bearing, limit)
  claim every at in first..run.end {
    is_near(spans[at], bearing) == is_near(spans[at], run.bearing)
  }

  prove every at in first..run.end { carries_on(spans, first, at, bearing, limit) } by {
    if first < at { same_winds_count(run, spans, first, at, bearing, limit) }
  }
}

// An outage doesn't reach back past a wind that counts.
proof fn outage_is_within(spans: [Span], first: Int, from: Int, end: Int, bearing: Bearing) {
  require 0 <= first <= from <= end <= spans.size and from < spans.size
  require is_near(spans[from], bearing) and (first == from or from < end)
  decreases end - from
  claim outage(spans, first, end, bearing) <= spans[from..end].sum(excluded_seconds)

  if from + 1 < end or (first == from and from < end) {
    outage_is_within(spans, first, from, end - 1, bearing)
  }
}

// Winds that are all near the first of them would do for a jam, if there are enough.
proof fn steady_could_begin(spans: [Span], first: Int, last: Int, bearing: Bearing, limit: Int) {
  require 0 <= first <= last < spans.size and is_from(spans[first], bearing)
  require spans[last].condition is :wind(_, _, _) and is_enough(spans[first..last + 1], limit)
  require spans[first..last + 1].sum(excluded_seconds) < limit
  require every at in first..last + 1 { not is_astray(spans[at], bearing) }
  claim could_begin(spans, first, limit)

  prove every at in first..last + 1 { carries_on(spans, first, at, bearing, limit) } by {
    outage_is_within(spans, first, first, at, bearing)
  }
}

// A run doesn't end while the vane is quite still.
proof fn outlasts_frozen(run: Run, spans: [Span], first: Int, last: Int, limit: Int) {
  require run.is_whole(spans, limit) and run.first <= first <= run.last
  require is_frozen(spans, first, last, limit)
  claim last <= run.last

  if run.last < last {
    prove is_near(spans[last], run.bearing)
    prove run.end <= last
    outage_is_within(spans, run.first, run.last, run.end, run.bearing)
    prove spans[run.last..run.end].sum(excluded_seconds) < limit
  }
}

spec fn are_jams_of(jams: [Jam], runs: [Run], spans: [Span]) -> Bool {
  jams.size == runs.size and every i, run in runs { is_jam_of(jams[i], run, spans) }
}

proof fn jams_have_evidence(jams: [Jam], runs: [Run], spans: [Span], limit: Int) {
  require are_stuck(runs, spans, limit) and are_jams_of(jams, runs, spans)
  claim every jam in jams { is_jam_in(jam, spans, limit) }

  prove every i in 0..jams.size { is_jam_in(jams[i], spans, limit) } by {
    whole_run_decides(runs[i], spans, limit)
  }
}

proof fn jams_hold_starts(jams: [Jam], runs: [Run], spans: [Span], limit: Int) {
  require timeline.is_in_order(spans) and are_jams_of(jams, runs, spans)
  require hold_starts(runs, spans, spans.size, limit)
  claim misses_no_start(jams, spans, limit)
}

proof fn flickering_is_caught(jams: [Jam], spans: [Span], limit: Int) {
  require timeline.is_in_order(spans) and misses_no_start(jams, spans, limit)
  claim notes_flickering_jams(jams, spans, limit)

  prove every first in 0..spans.size {
    every last in first..spans.size {
      every center: Bearing {
        if is_flickering(spans, first, last, center, limit)
            and is_enough(spans[first..last + 1], limit) {
          could_begin(spans, first, limit)
        }
      }
    }
  } by {
    if spans[first].condition is :wind(_, bearing, _) {
      steady_could_begin(spans, first, last, bearing, limit)
    }
  }
}

proof fn frozen_is_caught(jams: [Jam], runs: [Run], spans: [Span], limit: Int) {
  require timeline.is_in_order(spans) and are_jams_of(jams, runs, spans)
  require are_stuck(runs, spans, limit) and hold_starts(runs, spans, spans.size, limit)
  claim lists_plain_jams(jams, spans, limit)

  prove every first in 0..spans.size {
    every last in first..spans.size {
      if is_frozen(spans, first, last, limit) and is_enough(spans[first..last + 1], limit) {
        jams.any(jam => jam.start <= spans[first].start and spans[last].end <= jam.end)
      }
    }
  } by {
    if spans[first].condition is :wind(_, bearing, _) {
      steady_could_begin(spans, first, last, bearing, limit)
    }

    if runs.find_where(run => run.first <= first <= run.last) is some(i) {
      outlasts_frozen(runs[i], spans, first, last, limit)
    }
  }
}
