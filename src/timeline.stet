// Turns readings, which are instants, into stretches of time that cover the whole period.
part timeline_rules

import ./compass { Bearing }
import ./readings { Instant, Reading }
import ./speeds { Speed }

// Why some time is on no rose.
pub table Exclusion | label: Str {
  gap               | "no readings"
  incomplete        | "incomplete readings"
  jammed            | "a jammed vane"
}

pub type Condition = wind(speed: Speed, bearing: Bearing) | calm | excluded(Exclusion)

pub data Span { start: Instant, end: Instant, condition: Condition } where start < end

pub fn Span.seconds(self) -> Int { @end - @start }

// A length of time in seconds.
pub type Length = Size where it >= 1

// A vane points anywhere in still air, so a calm's direction is dropped here, before anything can
// count it.
fn condition_of(reading: Reading, calm_below: Speed) -> Condition {
  claim (result is :calm) == (reading.speed is some(measured) and measured < calm_below)
  claim if result is :wind(speed, bearing) { reading.speed == speed and reading.bearing == bearing }

  speed = reading.speed else return :excluded(:incomplete)
  if speed < calm_below { return :calm }
  bearing = reading.bearing else return :excluded(:incomplete)
  :wind(speed, bearing)
}

// Each reading lasts until the next one, or for `longest_hold` if that's sooner, so that the last
// reading before an outage doesn't stand for all of it. The last reading only ends the period.
pub fn spans(readings: [Reading], calm_below: Speed, longest_hold: Length) -> List<Span> {
  require readings.size > 0
  require every i in 1..readings.size { readings[i - 1].at <= readings[i].at }
  claim result.sum(span => span.seconds()) == readings[readings.size - 1].at - readings[0].at
  claim is_in_order(result)
  claim covers(result, readings[0].at, readings[readings.size - 1].at)
  claim every span in result {
    every at in span.start..span.end {
      span.condition == reported(readings, calm_below, longest_hold, at)
    }
  }

  var found = List<Span>()
  for i in 1..readings.size {
    invariant found.sum(span => span.seconds()) == readings[i - 1].at - readings[0].at
    invariant is_in_order(found) and every span in found { span.end <= readings[i - 1].at }

    reading = readings[i - 1]
    next = readings[i].at
    if reading.at == next { continue }

    end = min(next, reading.at + longest_hold)
    found.push(Span { start: reading.at, end, condition: condition_of(reading, calm_below) })
    if end < next {
      found.push(Span { start: end, end: next, condition: :excluded(:gap) })
    }
  }

  found
}
