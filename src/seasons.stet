// Sorts time into the meteorological seasons, which are three whole months each.
part season_rules

import time
import zone { Zone }
import ./timeline { Second, Span, seconds_in, seconds_of }
import ./timestamps { Instant }

// own_output.stet has to know the titles that are made from these.
pub table Season | months: Str | northern: Str | southern: Str {
  december       | "Dec–Feb"   | "Winter"      | "Summer"
  march          | "Mar–May"   | "Spring"      | "Autumn"
  june           | "Jun–Aug"   | "Summer"      | "Winter"
  september      | "Sep–Nov"   | "Autumn"      | "Spring"
}

pub type Hemisphere = north | south

pub fn Season.title(self, hemisphere: Hemisphere) -> Text {
  name = match hemisphere {
    :north => @northern
    :south => @southern
  }

  "{name} ({@months})"
}

// One season of one year. `month` is any of its months, and `end` is in seconds since 1970.
type Quarter { month: time.YearMonth, end: Int }

fn Quarter.new(month: time.YearMonth, station_zone: Zone) -> Quarter {
  Quarter { month, end: station_zone.start_of_day(next_season(month).first_day()).seconds() }
}

fn Quarter.season(self) -> Season { Season.all[@month.month % 12 / 3] }

fn next_season(month: time.YearMonth) -> time.YearMonth {
  month.plus_months(3 - month.month % 3) else panic("readings end before the year 9999")
}

// Returns each season's spans, in the order of `Season.all`. A span that crosses into a new season
// is cut at the station's midnight. The spans have to be in order.
pub fn split(spans: [Span], station_zone: Zone) -> List<List<Span>> {
  require spans.size > 0
  claim result.size == 4
  proved require timeline.is_in_order(spans)
  claim result.sum(length) == length(spans)

  // Each second goes to its own season and no other, with the condition that it had.
  claim every season, part in result {
    seconds_of(part) == in_season(seconds_of(spans), season, station_zone)
  }

  first_day = station_zone.to_local(Moment.from_seconds(spans[0].start)).date
  var quarter = Quarter(first_day.year_month(), station_zone)
  proof have_begun_by_date(spans[0].start, station_zone)
  var parts = List.filled(4, List<Span>())
  for at, span in spans {
    invariant parts.size == 4 and parts.sum(length) == length(spans[..at])
    invariant every season, part in parts {
      seconds_of(part) == in_season(seconds_of(spans[..at]), season, station_zone)
    }

    invariant quarter.has_begun(
      if at == 0 { spans[0].start } else { spans[at - 1].end },
      station_zone,
    )

    var start = span.start
    while start < span.end {
      invariant start <= span.end
      invariant parts.size == 4 and parts.sum(length) == length(spans[..at]) + start - span.start
      invariant span.start <= start and quarter.has_begun(start, station_zone)
      invariant every season, part in parts {
        seconds_of(part) == in_season(
          seconds_of(spans[..at]) + seconds_in(span.start, start, span.condition),
          season,
          station_zone,
        )
      }

      while quarter.end <= start {
        invariant quarter.has_begun(start, station_zone)

        quarter = Quarter(next_season(quarter.month), station_zone)
      }

      end = min(span.end, quarter.end)
      proof piece_is_in_season(span, start, end, quarter, station_zone)
      parts[Int(quarter.season())].push(Span { ..span, start, end })
      start = end
    }
  }

  parts
}

pub spec fn length(spans: [Span]) -> Int { spans.sum(span => span.seconds()) }
