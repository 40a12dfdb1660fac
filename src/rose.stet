// Adds up stretches of time into one wind rose.
part rose_proofs

import big
import ./classes { Classes }
import ./compass { Bearing }
import ./mounting { Mounting, multiple_of_widths }
import ./sectors
import ./timeline { Condition, Second, Span, calm_seconds, seconds_of, windy_seconds }

// What all the roses of a chart have in common. There's a mounting for each era.
pub data Bins { sectors: sectors.Count, classes: Classes, mountings: List<Mounting> }

// All times are in seconds.
pub type Rose {
  // The speed classes of sector 0, then those of sector 1, and so on.
  pub readonly cells: List<Int>,
  class_count: Size,
  pub readonly calm: Int,
  pub readonly excluded: Int,
  pub readonly mean_bearing: Bearing?,
}
  claim @calm >= 0 and @excluded >= 0 and every cell in @cells { cell >= 0 }
  claim 1 <= @class_count <= classes.max_count and @cells.size % @class_count == 0

pub spec fn accounted_seconds(rose: Rose) -> Int { rose.cells.sum() + rose.calm + rose.excluded }

// Whether a rose shows just these seconds. Its totals are exact, and each cell is less than a
// second from its fair share. So a cell that no wind reached is empty.
pub spec fn is_rose_of(rose: Rose, seconds: [Second], bins: Bins) -> Bool {
  one_second = multiple_of_widths(bins.mountings) * bins.sectors
  rose.cells.sum() == seconds.count(second => second.condition is :wind(_, _, _))
    and rose.calm == seconds.count(second => second.condition is :calm)
    and rose.excluded == seconds.count(second => second.condition is :excluded(_))
    and rose.class_count == bins.classes.floors.size
    and rose.cells.size == bins.sectors * rose.class_count
    and every cell, held in rose.cells {
      (held * one_second - seconds.sum(second => share(second.condition, cell, bins))).abs()
        < one_second
    }
}

// What one second adds to a cell, in a unit that makes a second weigh the same in every era. Only a
// wind adds anything.
spec fn share(condition: Condition, cell: Int, bins: Bins) -> Int {
  :wind(_, _, era) = condition else return 0
  mounted = bins.mountings.get(era) else return 0
  multiple_of_widths(bins.mountings) / mounted.vane.arc_width()
    * arc_share(condition, cell, bins, mounted)
}

// The same for one vane, in the unit of `sectors.overlap`.
spec fn arc_share(condition: Condition, cell: Int, bins: Bins, mounted: Mounting) -> Int {
  :wind(speed, reported, _) = condition else return 0
  class_count = bins.classes.floors.size
  if cell % class_count != bins.classes.index_of(speed) { return 0 }
  sectors.overlap(
    bins.sectors,
    cell / class_count,
    mounted.arc_center(reported),
    mounted.vane.arc_width(),
  )
}

// Whether the arc that a report stands for has any part in a sector.
pub spec fn Bins.reaches(self, reported: Bearing, era: Size, sector: Int) -> Bool {
  @mountings.get(era) is some(mounted)
    and sectors.overlap(@sectors, sector, mounted.arc_center(reported), mounted.vane.arc_width())
      != 0
}

pub spec fn Rose.is_empty_toward(self, sector: Int) -> Bool {
  every cell, held in @cells {
    if cell / @class_count == sector { held == 0 }
  }
}

pub proof fn no_wind_no_petal(rose: Rose, seconds: [Second], bins: Bins, sector: Int) {
  require is_rose_of(rose, seconds, bins)
  require every second in seconds {
    if second.condition is :wind(_, reported, era) { not bins.reaches(reported, era, sector) }
  }

  claim rose.is_empty_toward(sector)
}

pub fn Rose.new(spans: [Span], bins: Bins) -> Rose {
  claim accounted_seconds(result) == spans.sum(span => span.seconds())

  // The petals hold the windy time and nothing else, so no calm adds to a direction.
  claim result.petal_time() == spans.sum(windy_seconds)
  claim result.calm == spans.sum(calm_seconds)
  claim is_rose_of(result, seconds_of(spans), bins)

  // Nor does a calm count toward the mean direction.
  claim before compass.Mean.add(_, bearing, seconds) {
    any span in spans {
      span.condition is :wind(_, reported, era)
        and bins.mountings.get(era) is some(mounted)
        and bearing == mounted.arc_center(reported)
        and seconds == span.end - span.start
    }
  }

  var calm = 0, excluded = 0, mean = compass.Mean()
  for at, span in spans {
    invariant calm == spans[..at].sum(calm_seconds)
    invariant excluded == spans[..at].sum(timeline.excluded_seconds)

    match span.condition {
      :wind(_, _, _) => {}
      :calm => calm += span.seconds()
      :excluded(_) => excluded += span.seconds()
    }
  }

  common_width = mounting.common_width(bins.mountings)
  weights = weigh_eras(spans, bins, common_width, edit mean)

  proof timeline.count_by_seconds(spans)
  prove every cell, weight in weights {
    weight.value() == seconds_of(spans).sum(second => share(second.condition, cell, bins))
  } by {
    timeline.sum_by_seconds(spans, condition => share(condition, cell, bins))
  }

  per_second = common_width.mul_int(bins.sectors)
  proof division_is_unique(total_weight(weights), per_second.value(), spans.sum(windy_seconds), 0)
  Rose {
    cells: whole_seconds(weights, per_second),
    class_count: bins.classes.count(),
    calm,
    excluded,
    mean_bearing: mean.bearing(),
  }
}

// Weights count exact fractions of a second, so that nothing is rounded until the end. Rounding
// each era by itself could put a cell a second out for each.
fn weigh_eras(
  spans: [Span],
  bins: Bins,
  common_width: big.Integer,
  edit mean: compass.Mean,
) -> List<big.Integer> {
  spec one_second = common_width.value() * bins.sectors
  proved require common_width.value() == multiple_of_widths(bins.mountings)
  claim result.size == bins.sectors * bins.classes.floors.size
  claim total_weight(result) == spans.sum(windy_seconds) * one_second
  claim every weight in result { weight.value() >= 0 }
  claim every cell, weight in result { weight.value() == total_share(spans, cell, bins) }

  var weights = List.filled(bins.sectors * bins.classes.count(), big.Integer.from_int(0)), at = 0
  while at < spans.size {
    invariant 0 <= at <= spans.size and weights.size == bins.sectors * bins.classes.floors.size
    invariant total_weight(weights) == spans[..at].sum(windy_seconds) * one_second
    invariant every weight in weights { weight.value() >= 0 }
    invariant every cell, weight in weights {
      weight.value() == total_share(spans[..at], cell, bins)
    }

    var end = at + 1
    if spans[at].condition is :wind(_, _, era) {
      while end < spans.size and fits_era(spans[end], era) {
        invariant at < end <= spans.size and every i in at..end { fits_era(spans[i], era) }

        end += 1
      }

      mounted = bins.mountings[era]
      added = weigh(spans[at..end], bins, mounted, edit mean)
      add_scaled(edit weights, added, mounted.arcs_in(common_width).quotient)
      prove total_weight(weights) == spans[..end].sum(windy_seconds) * one_second by {
        era_adds_its_time(spans, at, end, bins, era)
      }

      prove every cell, weight in weights {
        weight.value() == total_share(spans[..end], cell, bins)
      } by {
        era_adds_its_share(spans, at, end, cell, bins, era)
      }
    }

    at = end
  }

  weights
}

fn fits_era(span: Span, era: Size) -> Bool {
  :wind(_, _, own) = span.condition else return true
  own == era
}

// Shares one era's winds among the cells, in the unit of `sectors.overlaps`, and adds them to the
// mean.
fn weigh(spans: [Span], bins: Bins, mounted: Mounting, edit mean: compass.Mean) -> List<Int> {
  claim result.size == bins.sectors * bins.classes.floors.size
  claim result.sum() == spans.sum(windy_seconds) * (mounted.vane.arc_width() * bins.sectors)
  claim every weight in result { weight >= 0 }
  claim every cell, weight in result { weight == total_arc_share(spans, cell, bins, mounted) }

  class_count = bins.classes.count()
  width = mounted.vane.arc_width()
  var weights = List.filled(bins.sectors * class_count, 0)
  for at, span in spans {
    invariant weights.size == bins.sectors * class_count
    invariant weights.sum() == spans[..at].sum(windy_seconds) * (width * bins.sectors)
    invariant every weight in weights { weight >= 0 }
    invariant every cell, weight in weights {
      weight == total_arc_share(spans[..at], cell, bins, mounted)
    }

    :wind(speed, reported, _) = span.condition else continue
    center = mounted.arc_center(reported)
    overlaps = sectors.overlaps(bins.sectors, center, width)
    add_wind(edit weights, overlaps, bins.classes.index_of(speed), class_count, span.seconds())
    mean.add(center, span.seconds())
  }

  weights
}

fn add_scaled(edit weights: List<big.Integer>, added: [Int], factor: big.Integer) {
  proved require weights.size == added.size
  claim weights.size == added.size
  claim total_weight(weights) == total_weight(old weights) + factor.value() * added.sum()
  claim every cell, was in old weights {
    weights[cell].value() == was.value() + factor.value() * added[cell]
  }

  for cell, weight in added { weights[cell] = weights[cell].add(factor.mul_int(weight)) }
}

fn add_wind(
  edit weights: List<Int>,
  overlaps: [Int],
  class: Size,
  class_count: Size,
  seconds: Int,
) {
  proved require class < class_count <= classes.max_count
    and weights.size == overlaps.size * class_count
  claim weights.sum() == (old weights).sum() + overlaps.sum() * seconds
  claim weights.size == (old weights).size
  claim every cell, was in old weights {
    weights[cell]
      == was + if cell % class_count == class { overlaps[cell / class_count] * seconds } else { 0 }
  }

  for sector, ticks in overlaps { weights[sector * class_count + class] += ticks * seconds }
}

// Each cell's fraction of a second is carried on to the next, so that none is lost.
fn whole_seconds(weights: [big.Integer], per_second: big.Integer) -> List<Int> {
  spec one = per_second.value()
  proved require one > 0
  claim result.sum() == total_weight(weights).floor_div(one)
  claim result.size == weights.size
  claim every at, cell in result { (cell * one - weights[at].value()).abs() < one }

  var cells = List<Int>(), carry = big.Integer.from_int(0)
  for at, weight in weights {
    invariant 0 <= carry.value() < one
      and cells.sum() * one + carry.value() == total_weight(weights[..at])

    due = weight.add(carry).div_rem_floor(per_second) else panic("a second has some weight")
    cells.push(due.quotient.to_int() else panic("a cell holds no more than the period"))
    carry = due.remainder
  }

  cells
}

pub spec fn Rose.sector_count(self) -> Int { @cells.size / @class_count }

pub spec fn Rose.petal(self, sector: Int) -> [Int] {
  if not 0 <= sector < @sector_count() { return [] }
  @cells[sector * @class_count..(sector + 1) * @class_count]
}

// For each sector, the time in each speed class, slowest first.
pub fn Rose.petals(self) -> List<List<Int>> {
  claim result.size == @sector_count()
  claim every sector, stack in result { stack == @petal(sector) }

  @cells.chunks(@class_count).map(petal => copy petal)
}

pub fn Rose.petal_time(self) -> Int { @cells.sum() }

pub fn Rose.total(self) -> Int {
  claim result == accounted_seconds(self)

  @petal_time() + @calm + @excluded
}

// The time that the rose's percentages are out of.
pub fn Rose.observed(self) -> Int {
  claim result == @cells.sum() + @calm

  @petal_time() + @calm
}
