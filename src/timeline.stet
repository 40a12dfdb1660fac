// Turns readings, which are instants, into stretches of time from the earliest to the latest.
part timeline_rules

import ./compass { Bearing }
import ./history { History }
import ./readings { Reading }
import ./speeds { Speed }
import ./timestamps { Instant }

// Why some time is on no rose. own_output.stet has to know each label.
pub table Exclusion | label: Str {
  gap               | "no readings"
  incomplete        | "incomplete readings"
  jammed            | "a jammed vane"
  skipped           | "skipped time"
}

// A wind has its bearing as it was reported, and the number of the era that it was read in.
pub type Condition = wind(speed: Speed, bearing: Bearing, era: Size) | calm | excluded(Exclusion)

pub data Span { start: Instant, end: Instant, condition: Condition } where start < end

pub fn Span.seconds(self) -> Int { @end - @start }

// A length of time in seconds.
pub type Length = Size where it >= 1

// A vane points anywhere in still air, so a calm's direction is dropped here, before anything can
// count it.
fn condition_of(reading: Reading, calm_below: Speed, era: Size) -> Condition {
  claim (result is :calm) == (reading.speed is some(measured) and measured < calm_below)
  claim if result is :wind(speed, bearing, _) {
    reading.speed == speed and reading.bearing == bearing
  }

  speed = reading.speed else return :excluded(:incomplete)
  if speed < calm_below { return :calm }
  bearing = reading.bearing else return :excluded(:incomplete)
  :wind(speed, bearing, era)
}

// Each reading lasts until the next one or a skip, or for `longest_hold` if that's sooner, so that
// the last reading before an outage doesn't stand for all of it. The last reading only ends the
// timeline.
pub fn spans(
  readings: [Reading],
  calm_below: Speed,
  longest_hold: Length,
  history: History,
) -> List<Span> {
  require readings.size > 0
  require every i in 1..readings.size { readings[i - 1].at <= readings[i].at }
  claim result.sum(span => span.seconds()) == readings[readings.size - 1].at - readings[0].at
  claim is_in_order(result)
  claim covers(result, readings[0].at, readings[readings.size - 1].at)
  claim every span in result {
    every at in span.start..span.end {
      span.condition == reported(readings, calm_below, longest_hold, history, at)
    }
  }

  // A wind's span starts in its own era.
  claim every span in result {
    if span.condition is :wind(_, _, era) { era == history.era_at(span.start) }
  }

  var found = List<Span>(), start = readings[0].at, latest = 0, next_skip = 0
  while start < readings[readings.size - 1].at {
    invariant 0 <= latest < readings.size
      and readings[latest].at <= start <= readings[readings.size - 1].at
    invariant latest + 1 == readings.size or start <= readings[latest + 1].at
    invariant 0 <= next_skip <= history.skips.size
      and every i in 0..next_skip { history.skips[i].end <= start }

    invariant every span in found {
      if span.condition is :wind(_, _, era) { era == history.era_at(span.start) }
    }

    // No reading is part of the way through.
    invariant readings[latest].at == start
      or readings.get(latest + 1)?.at == start
      or start - readings[latest].at >= longest_hold
      or history.skips.any(skip => skip.start <= start and readings[latest].at < skip.end)

    spec was = latest
    while readings[latest + 1].at <= start {
      invariant 0 <= latest < readings.size and (latest == was or readings[latest].at == start)

      latest += 1
    }

    while history.skips.get(next_skip) is some(skip) and skip.end <= start { next_skip += 1 }

    reading = readings[latest]
    var end = readings[latest + 1].at, condition = Condition.excluded(:gap)
    if reading.at == start {
      end = min(end, start + longest_hold)
      condition = condition_of(reading, calm_below, history.era_at(start))
    }

    if history.skips.get(next_skip) is some(skip) {
      if skip.start <= start {
        (end, condition) = (min(end, skip.end), :excluded(:skipped))
      } else {
        end = min(end, skip.start)
      }
    }

    prove every at in start..end {
      condition == reported(readings, calm_below, longest_hold, history, at)
    } by {
      latest_is(readings, latest, at)
      later_skips_start_later(history, next_skip)
    }

    found.push(Span { start, end, condition })
    start = end
  }

  found
}

// Keeps just the time from `start` up to `end`.
pub fn cut(edit spans: List<Span>, start: Instant, end: Instant) {
  proved require spans.size > 0 and spans[0].start <= start < end <= spans[spans.size - 1].end
  proved require is_in_order(spans) and covers(spans, spans[0].start, spans[spans.size - 1].end)
  claim is_in_order(spans) and covers(spans, start, end)
  claim every span in spans {
    (old spans).any(
      was => was.start <= span.start and span.end <= was.end and was.condition == span.condition
    )
  }

  spans.truncate(spans.partition_point(span => span.start < end))
  spans.remove_range(0, spans.partition_point(span => span.end <= start))
  spans[0].start = start
  spans[spans.size - 1].end = end
}
