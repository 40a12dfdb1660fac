// Everything that the program finds out from the readings, ready to print or draw.
import zone { Zone }
import ./classes
import ./eras { Era }
import ./history { History }
import ./jams { Jam }
import ./listing { Listing }
import ./period { Range }
import ./readings { Reading }
import ./rose { Bins, Rose, accounted_seconds, is_rose_of }
import ./scale { Scale }
import ./seasons { Hemisphere, Season }
import ./sectors
import ./speeds { CalmLimit, Unit }
import ./timeline { Exclusion, Length, Second, Span, seconds_of }
import ./timestamps { Instant }
import ./vane

pub data Settings {
  unit: Unit,
  calm_below: CalmLimit,
  longest_hold: Length,
  sectors: sectors.Count,
  vane_points: vane.Points?,  // This is worked out from the readings if it's none.
  jam_limit: Length?,         // This depends on the vane if it's none.
  zone: Zone,
  hemisphere: Hemisphere,
  history: History? = none,  // One that was given is shown even if it's empty.
}

// Having no history counts the time just as an empty one does.
spec fn Settings.history_or_empty(self) -> History { @history else History {} }

pub data Survey {
  settings: Settings,
  all_eras: List<Era>,  // What all the readings show, whatever the range.

  // The period, to which all the rest are cut.
  start: Instant,
  end: Instant,
  spans: List<Span>,
  listed: Listing,
  bins: Bins,
  whole: Rose,
  seasonal: List<Rose>,  // In the order of `Season.all`.
}

// What became of each second of the period: what the latest reading said, unless a listed jam
// excludes it. The readings are in order.
spec fn each_second(readings: [Reading], survey: Survey) -> [Second] {
  range_list(survey.start, survey.end).map(at => {
    Second { at, condition: condition_at(readings, survey.settings, survey.listed.jams, at) }
  })
}

spec fn condition_at(
  readings: [Reading],
  settings: Settings,
  listed: [Jam],
  at: Int,
) -> timeline.Condition {
  said = timeline.reported(
    readings,
    settings.calm_below,
    settings.longest_hold,
    settings.history_or_empty(),
    at,
  )
  jams.after_jams(said, listed, at)
}

// Whether the whole period's rose shows these seconds, and each season's rose shows its own.
spec fn Survey.shows(self, seconds: [Second]) -> Bool {
  seconds_of(@spans) == seconds
    and is_rose_of(@whole, seconds, @bins)
    and @seasonal.size == 4
    and every season, rose in @seasonal {
      is_rose_of(rose, seasons.in_season(seconds, season, @settings.zone), @bins)
    }
}

// If only calms pointed toward a sector, it has no petal on any rose.
pub proof fn calms_draw_nothing(readings: [Reading], survey: Survey, sector: Int) {
  require survey.shows(each_second(readings, survey))
  require every reading in readings {
    if reading.speed is some(speed)
        and speed >= survey.settings.calm_below
        and reading.bearing is some(bearing) {
      not survey.bins.reaches(
        bearing,
        survey.settings.history_or_empty().era_at(reading.at),
        sector,
      )
    }
  }

  claim survey.whole.is_empty_toward(sector)
  claim every each in survey.seasonal { each.is_empty_toward(sector) }

  spec seconds = each_second(readings, survey)
  prove every second in seconds {
    if second.condition is :wind(_, bearing, era) { not survey.bins.reaches(bearing, era, sector) }
  }

  rose.no_wind_no_petal(survey.whole, seconds, survey.bins, sector)
  prove every season, each in survey.seasonal { each.is_empty_toward(sector) } by {
    rose.no_wind_no_petal(
      each,
      seasons.in_season(seconds, season, survey.settings.zone),
      survey.bins,
      sector,
    )
  }
}

// A range that covers all of the readings gives the same survey as no range.
pub proof fn covering_range_changes_nothing(
  readings: List<Reading>,
  settings: Settings,
  range: Range,
) {
  require readings.all(reading => range.from <= reading.at <= range.to)
  claim if make(readings, settings, range) returns ranged {
    if make(readings, settings) returns plain { identical(ranged, plain) }
  }
}

// The readings may be in any order. Fails unless they cover some time in the range.
pub fn make(take readings: List<Reading>, settings: Settings, range: Range = Range {}) -> Survey {
  // The period is the part of the range that's between the earliest reading and the latest.
  claim if succeeds {
    range.from <= result.start < result.end <= range.to
      and (old readings).any(reading => reading.at <= result.start)
      and (old readings).any(reading => reading.at >= result.end)
      and (result.start == range.from or (old readings).all(reading => reading.at >= result.start))
      and (result.end == range.to or (old readings).all(reading => reading.at <= result.end))
  } else {
    (old readings).all(reading => reading.at == (old readings)[0].at)
      or (old readings).all(reading => reading.at <= range.from)
      or (old readings).all(reading => reading.at >= range.to)
  }

  claim if succeeds { accounted_seconds(result.whole) == result.end - result.start }
  claim if succeeds {
    result.seasonal.sum(accounted_seconds) == result.end - result.start
  }

  // The sort is stable, so of readings in the same second, the last one given is the latest.
  spec in_order = (old readings).sorted_by(reading => reading.at)
  claim if succeeds { result.shows(each_second(in_order, result)) }
  claim if succeeds {
    identical(result.settings, settings)
      and result.bins.sectors == settings.sectors
      and result.bins.mountings == result.all_eras.map(era => era.mounting)
      and result.all_eras.size == settings.history_or_empty().changes.size + 1
      and every number, era in result.all_eras {
        era.is_as_given(settings.history_or_empty(), number, settings.vane_points)
      }
  }

  // The jams are judged on all the readings, in each era alone, by the owner's limit if there is
  // one. Just their time in the period is listed.
  claim if succeeds {
    said = timeline.spans(
      in_order,
      settings.calm_below,
      settings.longest_hold,
      settings.history_or_empty(),
    )
    result.all_eras.all(era => era.has_own_jams(said, settings.jam_limit))
      and result.listed.jams
        == listing.jams_during(eras.all_jams(result.all_eras), result.start, result.end)
      and eras.are_apart(result.listed.jams)
  }

  claim if succeeds { result.listed.is_within(result.start, result.end) }

  readings.sort_by(reading => reading.at)
  prove readings == in_order
  (start, end) = period.choose(readings, range)
  past = settings.history else History {}

  // Vanes and jams are found before the cut, or a jam that it left too short would draw a petal.
  var spans = timeline.spans(readings, settings.calm_below, settings.longest_hold, past)
  readings = []  // This makes room for the copy of the spans that finding a vane takes.
  all_eras = eras.examine(edit spans, past, settings.vane_points, settings.jam_limit)
  listed = Listing(all_eras, past.skips, start, end)
  timeline.cut(edit spans, start, end)
  proof timeline.seconds_are(
    spans,
    start,
    end,
    at => condition_at(in_order, settings, listed.jams, at),
  )
  bins = Bins {
    sectors: settings.sectors,
    classes: classes.choose(spans, settings.calm_below),
    mountings: all_eras.map(era => era.mounting),
  }

  whole = Rose(spans, bins)
  seasonal = roses_of(seasons.split(spans, settings.zone), bins)
  Survey { settings, all_eras, start, end, spans, listed, bins, whole, seasonal }
}

fn roses_of(parts: [List<Span>], bins: Bins) -> List<Rose> {
  claim result.sum(accounted_seconds) == parts.sum(seasons.length)
  claim result.size == parts.size
  claim every at, rose in result { is_rose_of(rose, seconds_of(parts[at]), bins) }

  var roses = List<Rose>()
  for part in parts { roses.push(Rose(part, bins)) }

  roses
}

// The whole period's rose and then each season's, with their titles.
pub fn Survey.titled_roses(self) -> List<(Text, Rose)> {
  claim result.size == 5 and result[0].1 == @whole
  claim @seasonal.size >= 4 and every at in 1..5 { result[at].1 == @seasonal[at - 1] }
  claim every season: Season {
    result[Int(season) + 1] == (season.title(@settings.hemisphere), @seasonal[Int(season)])
  }

  var roses: List<(Text, Rose)> = [("Whole period", @whole)]
  for season in Season.all {
    roses.push((season.title(@settings.hemisphere), @seasonal[Int(season)]))
  }

  roses
}

pub fn Survey.scale(self) -> Scale {
  claim result.fits(@whole) and every each in @seasonal { result.fits(each) }

  scale.fitting([@whole] + @seasonal)
}

// The reasons that the tables and the chart account for.
pub fn Survey.exclusions(self) -> List<Exclusion> {
  Exclusion.all.filter(reason => reason is not :skipped or @settings.history is not none)
}

pub fn Survey.excluded_for(self, reason: Exclusion) -> Int {
  claim result == seconds_of(@spans).count(second => second.condition == :excluded(reason))

  proof timeline.sum_by_seconds(@spans, condition => if condition == :excluded(reason) {
    1
  } else {
    0
  })

  @spans.sum(span => if span.condition == :excluded(reason) { span.seconds() } else { 0 })
}

pub fn Survey.describe_times(self, start: Instant, end: Instant) -> Text {
  period.describe(start, end, @settings.zone)
}
