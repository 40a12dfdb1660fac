// The terms and lemmas that are only for the steps of the proofs about roses.
part of rose

spec fn total_weight(weights: [big.Integer]) -> Int { weights.sum(weight => weight.value()) }

spec fn total_share(spans: [Span], cell: Int, bins: Bins) -> Int {
  spans.sum(span => share(span.condition, cell, bins) * (span.end - span.start))
}

spec fn total_arc_share(spans: [Span], cell: Int, bins: Bins, mounted: Mounting) -> Int {
  spans.sum(span => arc_share(span.condition, cell, bins, mounted) * (span.end - span.start))
}

proof fn era_adds_its_time(spans: [Span], first: Int, end: Int, bins: Bins, era: Size) {
  require 0 <= first <= end <= spans.size and era < bins.mountings.size

  spec width = bins.mountings[era].vane.arc_width()
  spec multiple = multiple_of_widths(bins.mountings)
  claim spans[..end].sum(windy_seconds) * (multiple * bins.sectors)
    == spans[..first].sum(windy_seconds) * (multiple * bins.sectors)
      + multiple / width * (spans[first..end].sum(windy_seconds) * (width * bins.sectors))

  mounting.each_width_divides(bins.mountings, era)
}

proof fn era_adds_its_share(spans: [Span], first: Int, end: Int, cell: Int, bins: Bins, era: Size) {
  require 0 <= first <= end <= spans.size and era < bins.mountings.size
  require every i in first..end { fits_era(spans[i], era) }
  decreases end - first

  spec mounted = bins.mountings[era]
  spec factor = multiple_of_widths(bins.mountings) / mounted.vane.arc_width()
  claim total_share(spans[..end], cell, bins)
    == total_share(spans[..first], cell, bins)
      + factor * total_arc_share(spans[first..end], cell, bins, mounted)

  if first < end { era_adds_its_share(spans, first, end - 1, cell, bins, era) }
}
