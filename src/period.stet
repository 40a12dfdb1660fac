// Works out which time is charted.
import zone { Zone }
import ./readings { Reading }
import ./timestamps { Instant }

// The time that the owner asked for, up to but not including `to`. These are seconds since 1970,
// and may be outside any reading's range.
pub data Range { from: Int = Int.min_value(), to: Int = Int.max_value() } where from < to

pub type Error = too_few_times | outside_range(earliest: Instant, latest: Instant)

pub fn Error.message(self, station_zone: Zone) -> Text {
  match self {
    :too_few_times => "a rose needs readings from at least two different times"
    :outside_range(earliest, latest) => {
      times = describe(earliest, latest, station_zone)
      "the range leaves no time to chart, as the readings run from {times}"
    }
  }
}

// The start and the end of the period. The readings are in order.
pub fn choose(readings: [Reading], range: Range) -> (Instant, Instant) {
  earliest = readings.first()?.at else fail Error.too_few_times
  latest = readings[readings.size - 1].at
  if earliest == latest and range.from <= earliest < range.to { fail Error.too_few_times }
  overlap((earliest, latest), (range.from, range.to))
    else fail Error.outside_range(earliest, latest)
}

// The part of `other` that's in the period, if it has any time there. Each is a start and an end.
pub fn overlap(period: (Instant, Instant), other: (Int, Int)) -> (Instant, Instant)? {
  (start, end) = (max(period.0, other.0), min(period.1, other.1))
  if start < end { (start, end) } else { none }
}

pub fn describe(start: Instant, end: Instant, station_zone: Zone) -> Text {
  "{clock_time(start, station_zone)} to {clock_time(end, station_zone)}"
}

fn clock_time(at: Instant, station_zone: Zone) -> Text {
  station_zone.format("%Y-%m-%d %H:%M", Moment.from_seconds(at))
}
