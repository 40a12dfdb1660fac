// Tells whether a run would get through some spans if it had another bearing. The spans that are
// asked about slide forward, and each is only read about twice, however often it's asked about.
part of jams

// Any two of a run's winds are this close.
const spread = 2 * flicker

// The bearings from `low` to `high` ticks clockwise of some pivot.
type Arc { low: Int = -spread, high: Int = spread }

fn Arc.has(self, offset: Int) -> Bool { @low <= offset <= @high }

// Keeps the bearings for which the span has no wind that's too far to count and too near to stray.
fn Arc.narrowed(self, span: Span, pivot: Bearing) -> Arc {
  claim every other: Bearing {
    if apart(other, pivot) <= spread {
      result.admits(other, pivot) == (@admits(other, pivot) and not blocks(span, other))
    }
  }

  :wind(_, bearing, _) = span.condition else return self
  offset = compass.clockwise_from(pivot, bearing)
  if offset > spread + flicker {
    Arc { low: @low, high: min(@high, offset - stray_angle - 1) }
  } else if offset < -spread - flicker {
    Arc { low: max(@low, offset + stray_angle + 1), high: @high }
  } else {
    Arc { low: max(@low, offset - flicker), high: min(@high, offset + flicker) }
  }
}

// An arc can't be widened again as spans are left behind, so they're kept in two parts. `behind`
// has an arc for the last span before `middle`, then one for the last two, and so on. `ahead` is
// for all those from `middle` to `end`.
type Lookout {
  pivot: Bearing = 0,
  middle: Size = 0,
  end: Size = 0,
  behind: List<Arc> = [],
  ahead: Arc = Arc {},
}

fn Lookout.new(spans: [Span], first: Size, end: Size, pivot: Bearing) -> Lookout {
  proved require first <= end <= spans.size
  claim result.describes(spans)
  claim result.pivot == pivot and result.middle == end and result.end == end
  claim result.behind.size == end - first

  var behind = List<Arc>(), arc = Arc {}
  for at in reverse first..end {
    invariant behind.size == end - at and arc.describes(spans, at, end, pivot)

    arc = arc.narrowed(spans[at], pivot)
    behind.push(arc)
  }

  Lookout { pivot, middle: end, end, behind }
}

// Whether each wind from the span at `first` to the one before `end` is near enough to `bearing` to
// count, or far enough to be a stray.
fn Lookout.is_clear(edit self, spans: [Span], first: Size, end: Size, bearing: Bearing) -> Bool {
  proved require first < end <= spans.size and @describes(spans)
  claim result == is_unblocked(spans, first, end, bearing)
  claim @describes(spans)

  can_answer = @middle - @behind.size <= first < @middle
    and @end <= end
    and compass.distance(@pivot, bearing) <= spread
  if not can_answer { self = Lookout(spans, first, end, bearing) }

  for at in @end..end {
    invariant @ahead.describes(spans, @middle, at, @pivot)

    @ahead = @ahead.narrowed(spans[at], @pivot)
  }

  @end = end

  offset = compass.clockwise_from(@pivot, bearing)
  @behind[@middle - 1 - first].has(offset) and @ahead.has(offset)
}
