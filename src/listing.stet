// The eras, jams and skips that the tables and the chart list. Each is cut to the period, and any
// that has no time in it is left out.
import ./eras { Era }
import ./history { Skip }
import ./jams { Jam }
import ./mounting { Mounting }
import ./period
import ./timestamps { Instant }

// The jams are those of all the eras, and are turned.
pub data Listing { eras: List<ListedEra>, jams: List<Jam>, skips: List<Skip> }

pub data ListedEra { start: Instant, end: Instant, mounting: Mounting }

pub spec fn Listing.is_within(self, start: Instant, end: Instant) -> Bool {
  @eras.all(era => start <= era.start < era.end <= end)
    and @jams.all(jam => start <= jam.start < jam.end <= end)
    and @skips.all(skip => start <= skip.start < skip.end <= end)
}

pub spec fn jams_during(found: [Jam], start: Instant, end: Instant) -> [Jam] {
  found
    .filter(jam => max(jam.start, start) < min(jam.end, end))
    .map(jam => Jam { ..jam, start: max(jam.start, start), end: min(jam.end, end) })
}

pub fn Listing.new(found: [Era], skips: [Skip], start: Instant, end: Instant) -> Listing {
  claim result.is_within(start, end)

  // The cut doesn't change which of the period's seconds are in a jam.
  claim every at in start..end {
    result.jams.any(jam => jam.start <= at < jam.end)
      == eras.all_jams(found).any(jam => jam.start <= at < jam.end)
  }

  Listing {
    eras: cut_eras(found, start, end),
    jams: cut_jams(eras.turned_jams(found), start, end),
    skips: cut_skips(skips, start, end),
  }
}

fn cut_eras(found: [Era], start: Instant, end: Instant) -> List<ListedEra> {
  claim result.all(era => start <= era.start < era.end <= end)

  found.filter_map(era => {
    (from, to) = try period.overlap((start, end), (era.start, era.end))
    ListedEra { start: from, end: to, mounting: era.mounting }
  })
}

fn cut_jams(found: [Jam], start: Instant, end: Instant) -> List<Jam> {
  claim result == jams_during(found, start, end)
  claim result.all(jam => start <= jam.start < jam.end <= end)
  claim every at in start..end {
    result.any(jam => jam.start <= at < jam.end) == found.any(jam => jam.start <= at < jam.end)
  }

  claim if eras.are_apart(found) { eras.are_apart(result) }

  found.filter_map(jam => {
    (from, to) = try period.overlap((start, end), (jam.start, jam.end))
    Jam { ..jam, start: from, end: to }
  })
}

fn cut_skips(skips: [Skip], start: Instant, end: Instant) -> List<Skip> {
  claim result.all(skip => start <= skip.start < skip.end <= end)

  skips.filter_map(skip => {
    (from, to) = try period.overlap((start, end), (skip.start, skip.end))
    Skip { ..skip, start: from, end: to }
  })
}
