// Everything that the program finds out from the readings, ready to print or draw.
import zone { Zone }
import ./classes
import ./jams { Jam }
import ./readings { Instant, Reading }
import ./rose { Bins, Rose, accounted_seconds }
import ./seasons { Hemisphere, Season }
import ./sectors
import ./speeds { CalmLimit, Unit }
import ./timeline { Exclusion, Length, Span }
import ./vane

pub data Settings {
  unit: Unit,
  calm_below: CalmLimit,
  longest_hold: Length,
  sectors: sectors.Count,
  vane_points: vane.Points?,  // This is worked out from the readings if it's none.
  jam_limit: Length?,         // This depends on the vane if it's none.
  zone: Zone,
  hemisphere: Hemisphere,
}

pub data Survey {
  settings: Settings,
  start: Instant,
  end: Instant,
  spans: List<Span>,
  jams: List<Jam>,
  bins: Bins,
  whole: Rose,
  seasonal: List<Rose>,  // In the order of `Season.all`.
}

// The readings may be in any order. Returns none unless they cover some time.
pub fn make(take readings: List<Reading>, settings: Settings) -> Survey? {
  // The period runs from the earliest reading to the latest.
  claim if result is some(survey) {
    (old readings).all(reading => survey.start <= reading.at <= survey.end)
      and (old readings).any(reading => reading.at == survey.start)
      and (old readings).any(reading => reading.at == survey.end)
  } else {
    (old readings).all(reading => reading.at == (old readings)[0].at)
  }

  claim if result is some(survey) { accounted_seconds(survey.whole) == survey.end - survey.start }
  claim if result is some(survey) {
    survey.seasonal.sum(accounted_seconds) == survey.end - survey.start
  }

  readings.sort_by(reading => reading.at)
  start = (try readings.first()).at
  end = readings[readings.size - 1].at
  if start == end { return none }

  var spans = timeline.spans(readings, settings.calm_below, settings.longest_hold)
  station_vane = vane.choose(spans, settings.vane_points)
  jam_limit = settings.jam_limit else jams.usual_limit(station_vane.points).seconds()
  found_jams = jams.set_aside(edit spans, jam_limit)
  bins = Bins {
    sectors: settings.sectors,
    classes: classes.choose(spans, settings.calm_below),
    vane: station_vane,
  }

  whole = Rose(spans, bins)
  seasonal = roses_of(seasons.split(spans, settings.zone), bins)
  Survey { settings, start, end, spans, jams: found_jams, bins, whole, seasonal }
}

fn roses_of(parts: [List<Span>], bins: Bins) -> List<Rose> {
  claim result.sum(accounted_seconds) == parts.sum(seasons.length)

  var roses = List<Rose>()
  for part in parts { roses.push(Rose(part, bins)) }

  roses
}

// The whole period's rose and then each season's, with their titles.
pub fn Survey.titled_roses(self) -> List<(Text, Rose)> {
  var roses: List<(Text, Rose)> = [("Whole period", @whole)]
  for season in Season.all {
    roses.push((season.title(@settings.hemisphere), @seasonal[Int(season)]))
  }

  roses
}

pub fn Survey.excluded_for(self, reason: Exclusion) -> Int {
  @spans.sum(span => if span.condition == :excluded(reason) { span.seconds() } else { 0 })
}

pub fn Survey.describe_times(self, start: Instant, end: Instant) -> Text {
  "{@clock_time(start)} to {@clock_time(end)}"
}

fn Survey.clock_time(self, at: Instant) -> Text {
  @settings.zone.format("%Y-%m-%d %H:%M", Moment.from_seconds(at))
}
