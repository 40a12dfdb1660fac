// The terms that the claims about eras use, and lemmas about them.
part of eras

// Whether the era has the times, the turn and any count of positions that the owner gave.
pub spec fn Era.is_as_given(self, history: History, number: Int, vane_points: Points?) -> Bool {
  change = history.changes.get(number - 1)
    else Change { at: Int.min_value(), points: none, turn: 0 }
  points = change.points else vane_points
  @start == change.at
    and @end == (history.changes.get(number)?.at else Int.max_value())
    and @mounting.turn == change.turn
    and (points is none or points == @mounting.vane.points)
}

// Whether its jams are just those of its own spans, by its own vane's limit or else the owner's.
pub spec fn Era.has_own_jams(self, spans: [Span], jam_limit: Length?) -> Bool {
  are_jams_of(
    @jams,
    spans.filter(span => @start <= span.start < @end),
    jam_limit else jams.usual_limit(@mounting.vane.points).seconds(),
  )
}

spec fn are_jams_of(found: [Jam], spans: [Span], limit: Int) -> Bool {
  opaque

  jams.misses_no_start(found, spans, limit)
    and jams.lists_plain_jams(found, spans, limit)
    and jams.notes_flickering_jams(found, spans, limit)
    and found.all(jam => jams.is_jam_in(jam, spans, limit))
}

pub spec fn are_apart(found: [Jam]) -> Bool {
  every i in 1..found.size { found[i - 1].end <= found[i].start }
}

pub spec fn all_jams(eras: [Era]) -> [Jam] { eras.flat_map(era => era.jams_as_listed()) }

spec fn Era.jams_as_listed(self) -> [Jam] {
  @jams.map(jam => Jam { ..jam, bearing: @mounting.turned(jam.bearing) })
}

// The rest are only for the steps of the proofs.

// Whether the jams are among the spans from `first` to `end`, and have been excluded from those.
spec fn are_set_aside(found: [Jam], spans: [Span], said: [Span], first: Int, end: Int) -> Bool {
  0 <= first <= end <= said.size
    and spans.size == said.size
    and are_apart(found)
    and (every jam in found {
      first < end and said[first].start <= jam.start and jam.end <= said[end - 1].end
    })
    and every i in first..end { jams.is_updated(spans[i], said[i], found) }
}

proof fn own_spans_are(spans: [Span], first: Int, next: Int, era: Era) {
  require 0 <= first <= next <= spans.size
  require every i, span in spans { (era.start <= span.start < era.end) == (first <= i < next) }
  claim identical(spans.filter(span => era.start <= span.start < era.end), spans[first..next])

  if spans.size > 0 {
    own_spans_are(
      spans[..spans.size - 1],
      min(first, spans.size - 1),
      min(next, spans.size - 1),
      era,
    )
  }
}

proof fn turning_keeps_times(era: Era, spans: [Span], said: [Span], first: Int, end: Int) {
  require are_set_aside(era.jams, spans, said, first, end)
  claim are_set_aside(era.jams_as_listed(), spans, said, first, end)
}

proof fn eras_join(
  earlier: [Jam],
  later: [Jam],
  spans: [Span],
  said: [Span],
  middle: Int,
  end: Int,
) {
  require timeline.is_in_order(said)
  require are_set_aside(earlier, spans, said, 0, middle)
  require are_set_aside(later, spans, said, middle, end)
  claim are_set_aside(earlier + later, spans, said, 0, end)
}
