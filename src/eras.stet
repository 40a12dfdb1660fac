// Finds each era's vane and jams from its own readings, as they were reported.
part era_rules

import ./history { Change, History }
import ./jams { Jam }
import ./mounting { Mounting }
import ./timeline { Length, Span }
import ./vane { Points, Vane }
import ./vane_search

// The jams' bearings aren't turned. The first era has no real start, and the last no real end.
pub data Era { start: Int, end: Int, mounting: Mounting, jams: List<Jam> }

// Returns all of the history's eras, and excludes their jams from the timeline. An era has the
// spans that start in it, since a reading's span starts when it was taken.
pub fn examine(
  edit spans: List<Span>,
  history: History,
  vane_points: Points?,
  jam_limit: Length?,
) -> List<Era> {
  proved require timeline.is_in_order(spans)
  claim result.size == history.changes.size + 1
  claim every number, era in result { era.is_as_given(history, number, vane_points) }
  claim every era in result { era.has_own_jams(old spans, jam_limit) }

  // The jams are just the time that's excluded for them. Nothing else changes.
  claim spans.size == (old spans).size and are_apart(all_jams(result))
  claim every i, was in old spans { jams.is_updated(spans[i], was, all_jams(result)) }

  var eras = List<Era>(), first = 0
  for number in 0..history.changes.size + 1 {
    invariant eras.size == number and are_set_aside(all_jams(eras), spans, old spans, 0, first)
    invariant every i in first..spans.size { spans[i] == (old spans)[i] }
    invariant every i, span in old spans {
      (i < first) == (number > 0 and span.start < eras[number - 1].end)
    }

    invariant every done, era in eras { era.is_as_given(history, done, vane_points) }

    change = history.opening(number)
    end = history.changes.get(number)?.at else Int.max_value()
    var next = first
    while next < spans.size and spans[next].start < end { next += 1 }

    (era_vane, found) =
      examine_era(edit spans, first, next, change.points else vane_points, jam_limit)
    mounting = Mounting { vane: era_vane, turn: change.turn }
    era = Era { start: change.at, end, mounting, jams: found }
    proof own_spans_are(old spans, first, next, era)
    proof turning_keeps_times(era, spans, old spans, first, next)
    proof eras_join(all_jams(eras), era.jams_as_listed(), spans, old spans, first, next)
    eras.push(era)
    first = next
  }

  eras
}

fn examine_era(
  edit spans: List<Span>,
  first: Size,
  end: Size,
  points: Points?,
  jam_limit: Length?,
) -> (Vane, List<Jam>) {
  proved require first <= end <= spans.size and timeline.is_in_order(spans[first..end])
  claim points is none or points == result.0.points
  claim are_jams_of(result.1, (old spans)[first..end], jams.limit_for(result.0.points, jam_limit))
  claim are_set_aside(result.1, spans, old spans, first, end)
  claim every i, was in old spans { first <= i < end or spans[i] == was }

  era_vane = vane_search.find(spans[first..end], points, jam_limit)
  (era_vane, jams.set_aside(edit spans[first..end], jams.limit_for(era_vane.points, jam_limit)))
}

pub fn turned_jams(eras: [Era]) -> List<Jam> {
  claim result == all_jams(eras)

  eras.flat_map(era => era.jams.map(jam => Jam {
    ..jam,
    bearing: era.mounting.turned(jam.bearing),
  }))
}
