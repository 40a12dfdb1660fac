// Reads times, both those that a station logs and those that its owner gives.
import time
import zone { Zone }

// Seconds since 1970, from the year 1 to the year 9998.
pub type Instant = Int where -62_135_596_800 <= it < 253_370_764_800

// The earliest and the latest instant that a reading's time could be. They differ if it happens
// twice.
pub fn parse_logged(text: Str, station_zone: Zone) -> (Instant, Instant)? {
  // A shorter number is more likely a date, such as 20260304, than seconds from before 1973.
  if 9 <= text.size <= 10 and text.parse_digits(10) is some(seconds) {
    return Instant.of(seconds).map(at => (at, at))
  }

  (first, second) = try parse_iso8601(text, station_zone)
  (try Instant.of(first), try Instant.of(second))
}

// What `parse_given` reads, for a message.
pub const given_form = "a time, such as 2026-03-04 05:06"

// A time in a history, `--from` or `--to`, in seconds since 1970. It may be outside any reading's
// range. One that happens twice is the earlier.
pub fn parse_given(text: Str, station_zone: Zone) -> Int? {
  // If the clocks jump over midnight, the day starts as they jump.
  if date_alone(text) is some(date) { return station_zone.start_of_day(date).seconds() }

  (try parse_iso8601(text, station_zone)).0
}

// The earliest and the latest second that the text could mean.
fn parse_iso8601(text: Str, station_zone: Zone) -> (Int, Int)? {
  match (try zone.parse_iso8601(text)).moment_in(station_zone) {
    :unique(moment) | :skipped(_, moment) => (moment.seconds(), moment.seconds())
    :ambiguous(earlier, later) => (earlier.seconds(), later.seconds())
  }
}

// Returns none unless the text is a date with no time of day. The parser reads such a date as its
// midnight, and doesn't say that the time was left out. But only a date alone still parses once an
// hour is added to it.
pub fn date_alone(text: Str) -> time.Date? { zone.parse_iso8601("{text}T00")?.local_time().date }

// Such a time, as in 2026011022, passes for Unix seconds from the 2030s. Real ones that go on for
// long can't all look like this.
pub fn is_date_and_hour(text: Str) -> Bool {
  if text.size != 10 { return false }
  digits = text.parse_digits(10) else return false
  (year, month, day, hour) =
    (digits / 1_000_000, digits / 10_000 % 100, digits / 100 % 100, digits % 100)
  1900 <= year <= 2099 and time.Date.of(year, month, day) is not none and hour <= 24
}
