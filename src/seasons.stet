// Sorts time into the meteorological seasons, which are three whole months each.
import time
import zone { Zone }
import ./timeline { Span }

pub table Season | months: Str | northern: Str | southern: Str {
  december       | "Dec–Feb"   | "Winter"      | "Summer"
  march          | "Mar–May"   | "Spring"      | "Autumn"
  june           | "Jun–Aug"   | "Summer"      | "Winter"
  september      | "Sep–Nov"   | "Autumn"      | "Spring"
}

pub type Hemisphere = north | south

pub fn Season.title(self, hemisphere: Hemisphere) -> Text {
  name = match hemisphere {
    :north => @northern
    :south => @southern
  }

  "{name} ({@months})"
}

// One season of one year. `month` is any of its months, and `end` is in seconds since 1970.
type Quarter { month: time.YearMonth, end: Int }

fn Quarter.new(month: time.YearMonth, station_zone: Zone) -> Quarter {
  Quarter { month, end: station_zone.start_of_day(next_season(month).first_day()).seconds() }
}

fn Quarter.season(self) -> Season { Season.all[@month.month % 12 / 3] }

fn next_season(month: time.YearMonth) -> time.YearMonth {
  month.plus_months(3 - month.month % 3) else panic("readings end before the year 9999")
}

// Returns each season's spans, in the order of `Season.all`. A span that crosses into a new season
// is cut at the station's midnight. The spans have to be in order.
pub fn split(spans: [Span], station_zone: Zone) -> List<List<Span>> {
  require spans.size > 0
  claim result.size == 4
  claim result.sum(length) == length(spans)

  first_day = station_zone.to_local(Moment.from_seconds(spans[0].start)).date
  var quarter = Quarter(first_day.year_month(), station_zone)
  var parts = List.filled(4, List<Span>())
  for at, span in spans {
    invariant parts.size == 4 and parts.sum(length) == length(spans[..at])

    var start = span.start
    while start < span.end {
      invariant start <= span.end
      invariant parts.size == 4 and parts.sum(length) == length(spans[..at]) + start - span.start

      while quarter.end <= start { quarter = Quarter(next_season(quarter.month), station_zone) }
      end = min(span.end, quarter.end)
      parts[Int(quarter.season())].push(Span { ..span, start, end })
      start = end
    }
  }

  parts
}

pub spec fn length(spans: [Span]) -> Int { spans.sum(span => span.seconds()) }
