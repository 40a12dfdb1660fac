// Turns readings, which are instants, into stretches of time that cover the whole period.
import ./compass { Bearing }
import ./readings { Instant, Reading }
import ./speeds { Speed }

// Why some time is on no rose.
pub table Exclusion | label: Str {
  gap               | "no readings"
  incomplete        | "incomplete readings"
  jammed            | "a jammed vane"
}

pub type Condition = wind(speed: Speed, bearing: Bearing) | calm | excluded(Exclusion)

pub data Span { start: Instant, end: Instant, condition: Condition } where start < end

pub fn Span.seconds(self) -> Int { @end - @start }

// A length of time in seconds.
pub type Length = Size where it >= 1

pub spec fn windy_seconds(span: Span) -> Int {
  if span.condition is :wind(_, _) { span.end - span.start } else { 0 }
}

pub spec fn calm_seconds(span: Span) -> Int {
  if span.condition is :calm { span.end - span.start } else { 0 }
}

pub spec fn excluded_seconds(span: Span) -> Int {
  if span.condition is :excluded(_) { span.end - span.start } else { 0 }
}

// The claims look at time one second at a time, so that it makes no difference how it's cut up.
pub spec data Second { at: Int, condition: Condition }

pub spec fn seconds_in(start: Int, end: Int, condition: Condition) -> [Second] {
  range_list(start, end).map(at => Second { at, condition })
}

pub spec fn seconds_of(spans: [Span]) -> [Second] {
  spans.flat_map(span => seconds_in(span.start, span.end, span.condition))
}

pub proof fn sum_by_seconds(spans: [Span], worth: fn(Condition) -> Int) {
  claim seconds_of(spans).sum(second => worth(second.condition))
    == spans.sum(span => worth(span.condition) * (span.end - span.start))

  if spans.last() is some(last) {
    sum_by_seconds(spans[..spans.size - 1], worth)
    sum_bounds(
      seconds_in(last.start, last.end, last.condition),
      second => worth(second.condition),
      worth(last.condition),
      worth(last.condition),
    )
  }
}

pub proof fn count_by_seconds(spans: [Span]) {
  spec seconds = seconds_of(spans)
  claim seconds.count(second => second.condition is :wind(_, _)) == spans.sum(windy_seconds)
  claim seconds.count(second => second.condition is :calm) == spans.sum(calm_seconds)
  claim seconds.count(second => second.condition is :excluded(_)) == spans.sum(excluded_seconds)
  claim spans.sum(windy_seconds) + spans.sum(calm_seconds) + spans.sum(excluded_seconds)
    == spans.sum(span => span.seconds())

  if spans.size > 0 { count_by_seconds(spans[..spans.size - 1]) }
}

// What the station last said, as of one second. The readings are in order.
pub spec fn reported(readings: [Reading], calm_below: Speed, hold: Int, at: Int) -> Condition {
  latest = readings.last_where(reading => reading.at <= at) else return :excluded(:gap)
  if at - latest.at >= hold { return :excluded(:gap) }
  match (latest.speed, latest.bearing) {
    (some(speed), _) if speed < calm_below => :calm
    (some(speed), some(bearing)) => :wind(speed, bearing)
    else => :excluded(:incomplete)
  }
}

// Whether the spans run from `start` to `end`, each beginning where the last one ended.
pub spec fn covers(spans: [Span], start: Int, end: Int) -> Bool {
  if spans.size == 0 { return start == end }
  spans[0].start == start
    and spans[spans.size - 1].end == end
    and every i in 1..spans.size { spans[i - 1].end == spans[i].start }
}

pub spec fn is_in_order(spans: [Span]) -> Bool {
  every later in 0..spans.size {
    every i in 0..later { spans[i].end <= spans[later].start }
  }
}

// A vane points anywhere in still air, so a calm's direction is dropped here, before anything can
// count it.
fn condition_of(reading: Reading, calm_below: Speed) -> Condition {
  claim (result is :calm) == (reading.speed is some(measured) and measured < calm_below)
  claim if result is :wind(speed, bearing) { reading.speed == speed and reading.bearing == bearing }

  speed = reading.speed else return :excluded(:incomplete)
  if speed < calm_below { return :calm }
  bearing = reading.bearing else return :excluded(:incomplete)
  :wind(speed, bearing)
}

// Each reading lasts until the next one, or for `longest_hold` if that's sooner, so that the last
// reading before an outage doesn't stand for all of it. The last reading only ends the period.
pub fn spans(readings: [Reading], calm_below: Speed, longest_hold: Length) -> List<Span> {
  require readings.size > 0
  require every i in 1..readings.size { readings[i - 1].at <= readings[i].at }
  claim result.sum(span => span.seconds()) == readings[readings.size - 1].at - readings[0].at
  claim is_in_order(result)
  claim covers(result, readings[0].at, readings[readings.size - 1].at)
  claim every span in result {
    every at in span.start..span.end {
      span.condition == reported(readings, calm_below, longest_hold, at)
    }
  }

  var found = List<Span>()
  for i in 1..readings.size {
    invariant found.sum(span => span.seconds()) == readings[i - 1].at - readings[0].at
    invariant is_in_order(found) and every span in found { span.end <= readings[i - 1].at }
    invariant covers(found, readings[0].at, readings[i - 1].at)
    invariant every span in found {
      every at in span.start..span.end {
        span.condition == reported(readings, calm_below, longest_hold, at)
      }
    }

    reading = readings[i - 1]
    next = readings[i].at
    if reading.at == next { continue }

    prove every at in reading.at..next { readings.last_where(each => each.at <= at) == reading }

    end = min(next, reading.at + longest_hold)
    found.push(Span { start: reading.at, end, condition: condition_of(reading, calm_below) })
    if end < next {
      found.push(Span { start: end, end: next, condition: :excluded(:gap) })
    }
  }

  found
}
