// Finds each era's vane and jams from its own readings, as they were reported.
import ./history { Change, History }
import ./jams { Jam }
import ./mounting { Mounting }
import ./timeline { Length, Span }
import ./vane { Points, Vane }

// The jams' bearings aren't turned. The first era has no real start, and the last no real end.
pub data Era { start: Int, end: Int, mounting: Mounting, jams: List<Jam> }

// Returns all of the history's eras, and excludes their jams from the timeline. An era has the
// spans that start in it, since a reading's span starts when it was taken.
pub fn examine(
  edit spans: List<Span>,
  history: History,
  vane_points: Points?,
  jam_limit: Length?,
) -> List<Era> {
  proved require timeline.is_in_order(spans)

  var eras = List<Era>(), first = 0
  for number in 0..history.changes.size + 1 {
    change = history.opening(number)
    end = history.changes.get(number)?.at else Int.max_value()
    next = spans.partition_point(span => span.start < end)
    era_vane = find_vane(copy spans[first..next], change.points else vane_points, jam_limit)
    found = jams.set_aside(edit spans[first..next], limit_for(era_vane, jam_limit))
    eras.push(Era {
      start: change.at,
      end,
      mounting: Mounting { vane: era_vane, turn: change.turn },
      jams: found,
    })

    first = next
  }

  eras
}

// What a stuck vane reports says nothing about its positions, but finding the jams takes a guess at
// those.
fn find_vane(take spans: List<Span>, points: Points?, jam_limit: Length?) -> Vane {
  proved require timeline.is_in_order(spans)
  claim points is none or points == result.points

  guess = vane.choose(spans, points)
  if jams.set_aside(edit spans, limit_for(guess, jam_limit)).is_empty() { return guess }
  vane.choose(spans, points)
}

fn limit_for(era_vane: Vane, jam_limit: Length?) -> Length {
  jam_limit else jams.usual_limit(era_vane.points).seconds()
}

pub fn turned_jams(eras: [Era]) -> List<Jam> {
  eras.flat_map(era => era.jams.map(jam => Jam {
    ..jam,
    bearing: era.mounting.turned(jam.bearing),
  }))
}
