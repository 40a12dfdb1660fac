// The terms that claims about time use, and lemmas about them.
part of timeline

pub spec fn windy_seconds(span: Span) -> Int {
  if span.condition is :wind(_, _, _) { span.end - span.start } else { 0 }
}

pub spec fn calm_seconds(span: Span) -> Int {
  if span.condition is :calm { span.end - span.start } else { 0 }
}

pub spec fn excluded_seconds(span: Span) -> Int {
  if span.condition is :excluded(_) { span.end - span.start } else { 0 }
}

// The claims look at time one second at a time, so that it makes no difference how it's cut up.
pub spec data Second { at: Int, condition: Condition }

pub spec fn seconds_in(start: Int, end: Int, condition: Condition) -> [Second] {
  range_list(start, end).map(at => Second { at, condition })
}

pub spec fn seconds_of(spans: [Span]) -> [Second] {
  spans.flat_map(span => seconds_in(span.start, span.end, span.condition))
}

// What the station last said, as of one second, if no time has been skipped since. The readings are
// in order.
pub spec fn reported(
  readings: [Reading],
  calm_below: Speed,
  hold: Int,
  history: History,
  at: Int,
) -> Condition {
  if history.skips.any(skip => skip.start <= at < skip.end) { return :excluded(:skipped) }
  latest = readings.last_where(reading => reading.at <= at) else return :excluded(:gap)
  if at - latest.at >= hold { return :excluded(:gap) }
  if history.skips.any(skip => skip.start <= at and latest.at < skip.end) { return :excluded(:gap) }
  match (latest.speed, latest.bearing) {
    (some(speed), _) if speed < calm_below => :calm
    (some(speed), some(bearing)) => :wind(speed, bearing, history.era_at(latest.at))
    else => :excluded(:incomplete)
  }
}

// The speeds and directions that were reported during a skip change no second's condition.
pub proof fn skips_hide_their_readings(
  readings: [Reading],
  altered: [Reading],
  calm_below: Speed,
  hold: Int,
  history: History,
  at: Int,
) {
  require altered.size == readings.size
  require every i, reading in readings {
    altered[i].at == reading.at
      and (altered[i] == reading or history.skips.any(skip => skip.start <= reading.at < skip.end))
  }

  claim reported(altered, calm_below, hold, history, at)
    == reported(readings, calm_below, hold, history, at)
}

// Whether the spans run from `start` to `end`, each beginning where the last one ended.
pub spec fn covers(spans: [Span], start: Int, end: Int) -> Bool {
  if spans.size == 0 { return start == end }
  spans[0].start == start
    and spans[spans.size - 1].end == end
    and every i in 1..spans.size { spans[i - 1].end == spans[i].start }
}

pub spec fn is_in_order(spans: [Span]) -> Bool {
  every later in 0..spans.size {
    every i in 0..later { spans[i].end <= spans[later].start }
  }
}

// A sum over seconds can be taken a span at a time.
pub proof fn sum_by_seconds(spans: [Span], worth: fn(Condition) -> Int) {
  claim seconds_of(spans).sum(second => worth(second.condition))
    == spans.sum(span => worth(span.condition) * (span.end - span.start))

  if spans.last() is some(last) {
    sum_by_seconds(spans[..spans.size - 1], worth)
    sum_bounds(
      seconds_in(last.start, last.end, last.condition),
      second => worth(second.condition),
      worth(last.condition),
      worth(last.condition),
    )
  }
}

pub proof fn count_by_seconds(spans: [Span]) {
  spec seconds = seconds_of(spans)
  claim seconds.count(second => second.condition is :wind(_, _, _)) == spans.sum(windy_seconds)
  claim seconds.count(second => second.condition is :calm) == spans.sum(calm_seconds)
  claim seconds.count(second => second.condition is :excluded(_)) == spans.sum(excluded_seconds)
  claim spans.sum(windy_seconds) + spans.sum(calm_seconds) + spans.sum(excluded_seconds)
    == spans.sum(span => span.seconds())

  if spans.size > 0 { count_by_seconds(spans[..spans.size - 1]) }
}

// Spans that cover a period have each of its seconds once, in order.
pub proof fn seconds_are(spans: [Span], start: Int, end: Int, condition_at: fn(Int) -> Condition) {
  require covers(spans, start, end)
  require every span in spans {
    every at in span.start..span.end { span.condition == condition_at(at) }
  }

  claim start <= end and spans.sum(span => span.seconds()) == end - start
  claim seconds_of(spans)
    == range_list(start, end).map(at => Second { at, condition: condition_at(at) })

  if spans.last() is some(last) {
    seconds_are(spans[..spans.size - 1], start, last.start, condition_at)
  }
}

proof fn latest_is(readings: [Reading], latest: Int, at: Int) {
  require every i in 1..readings.size { readings[i - 1].at <= readings[i].at }
  require 0 <= latest < readings.size - 1 and readings[latest].at <= at < readings[latest + 1].at
  claim readings.last_where(reading => reading.at <= at) == readings[latest]
}

proof fn later_skips_start_later(history: History, first: Size) {
  claim every i in first..history.skips.size {
    history.skips[first].start <= history.skips[i].start
  }
}
