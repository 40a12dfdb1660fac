// What the claims mean by the season of a second. They number the seasons of all the years, so
// that a number's remainder by 4 is the season's position in `Season.all`.
part of seasons

// These begin in December of the year 0, before any reading, and in September of 9999.
const first_number = 4
const last_number = 39_999

spec fn number_of(year: Int, month: Int) -> Int { (year * 12 + month) / 3 }

spec fn first_day(number: Int) -> time.Date {
  require first_number <= number <= last_number + 1

  months = 3 * number - 1
  time.Date { year: months / 12, month: months % 12 + 1, day: 1 }
}

spec fn begins(number: Int, station_zone: Zone) -> Int {
  require first_number <= number <= last_number + 1

  station_zone.start_of_day(first_day(number)).seconds()
}

// The first season that hasn't ended by `at`.
spec fn number_at(at: Int, station_zone: Zone, from: Int) -> Int {
  decreases last_number - from

  if not first_number <= from <= last_number or at < begins(from + 1, station_zone) { return from }
  number_at(at, station_zone, from + 1)
}

pub spec fn season_at(at: Int, station_zone: Zone) -> Int {
  number_at(at, station_zone, first_number) % 4
}

pub spec fn in_season(seconds: [Second], season: Int, station_zone: Zone) -> [Second] {
  seconds.filter(second => season_at(second.at, station_zone) == season)
}

spec fn date_at(at: Instant, station_zone: Zone) -> time.Date {
  station_zone.to_local(Moment.from_seconds(at)).date
}

// A second's season is that of the month on the station's calendar. The exception is when the
// clocks have just gone back from a later date, since a season that has begun doesn't pause.
pub proof fn seasons_follow_the_calendar(at: Instant, station_zone: Zone) {
  spec date = date_at(at, station_zone)

  require date.year < 9998
  require every earlier: Moment {
    if earlier.seconds() <= at { not date.is_before(station_zone.to_local(earlier).date) }
  }

  claim (season_at(at, station_zone) == 0) == (date.month is 12 | 1 | 2)
  claim (season_at(at, station_zone) == 1) == (date.month is 3 | 4 | 5)
  claim (season_at(at, station_zone) == 2) == (date.month is 6 | 7 | 8)
  claim (season_at(at, station_zone) == 3) == (date.month is 9 | 10 | 11)

  spec number = number_of(date.year, date.month)

  // The date's season has begun, and the next one hasn't, or the clocks would have shown its date.
  prove have_begun(number, at, station_zone) and at < begins(number + 1, station_zone) by {
    have_begun_by_date(at, station_zone)
  }

  number_is(at, station_zone, first_number, number)
}

// The rest are only for the steps of the proofs.

spec fn have_begun(number: Int, at: Int, station_zone: Zone) -> Bool {
  first_number <= number <= last_number
    and every each in first_number + 1..number + 1 { begins(each, station_zone) <= at }
}

spec fn Quarter.has_begun(self, at: Int, station_zone: Zone) -> Bool {
  number = number_of(@month.year, @month.month)
  have_begun(number, at, station_zone) and @end == begins(number + 1, station_zone)
}

proof fn have_begun_by_date(at: Instant, station_zone: Zone) {
  spec date = date_at(at, station_zone)
  spec number = number_of(date.year, date.month)
  claim have_begun(number, at, station_zone)
}

proof fn number_is(at: Int, station_zone: Zone, from: Int, number: Int) {
  require first_number <= from <= number, have_begun(number, at, station_zone)
  require at < begins(number + 1, station_zone)
  decreases number - from
  claim number_at(at, station_zone, from) == number

  if from < number { number_is(at, station_zone, from + 1, number) }
}

proof fn piece_is_in_season(
  span: Span,
  start: Int,
  end: Int,
  quarter: Quarter,
  station_zone: Zone,
) {
  require quarter.has_begun(start, station_zone), span.start <= start <= end <= quarter.end

  spec piece = seconds_in(start, end, span.condition)
  claim seconds_in(span.start, end, span.condition)
    == seconds_in(span.start, start, span.condition) + piece
  claim every season in 0..4 {
    in_season(piece, season, station_zone)
      == if season == Int(quarter.season()) { piece } else { [] }
  }

  spec number = number_of(quarter.month.year, quarter.month.month)
  prove every at in start..end { number_at(at, station_zone, first_number) == number } by {
    number_is(at, station_zone, first_number, number)
  }

  prove Int(quarter.season()) == number % 4
}
