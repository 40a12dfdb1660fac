// Adds up stretches of time into one wind rose.
import ./classes { Classes }
import ./compass { Bearing }
import ./sectors
import ./timeline { Condition, Second, Span, calm_seconds, seconds_of, windy_seconds }
import ./vane { Vane }

// What all the roses of a chart have in common.
pub data Bins { sectors: sectors.Count, classes: Classes, vane: Vane }

// All times are in seconds.
pub type Rose {
  // The speed classes of sector 0, then those of sector 1, and so on.
  pub readonly cells: List<Int>,
  class_count: Size,
  pub readonly calm: Int,
  pub readonly excluded: Int,
  pub readonly mean_bearing: Bearing?,
}
  claim @calm >= 0 and @excluded >= 0 and every cell in @cells { cell >= 0 }
  claim 1 <= @class_count <= classes.max_count and @cells.size % @class_count == 0

pub spec fn accounted_seconds(rose: Rose) -> Int { rose.cells.sum() + rose.calm + rose.excluded }

// Whether a rose shows just these seconds. Its totals are exact, and each cell is less than a
// second from its fair share. So a cell that no wind reached is empty.
pub spec fn is_rose_of(rose: Rose, seconds: [Second], bins: Bins) -> Bool {
  one_second = bins.vane.arc_width() * bins.sectors
  rose.cells.sum() == seconds.count(second => second.condition is :wind(_, _))
    and rose.calm == seconds.count(second => second.condition is :calm)
    and rose.excluded == seconds.count(second => second.condition is :excluded(_))
    and rose.class_count == bins.classes.floors.size
    and rose.cells.size == bins.sectors * rose.class_count
    and every cell, held in rose.cells {
      (held * one_second - seconds.sum(second => share(second.condition, cell, bins))).abs()
        < one_second
    }
}

// What one second adds to a cell, in the unit of `sectors.overlap`. Only a wind adds anything.
spec fn share(condition: Condition, cell: Int, bins: Bins) -> Int {
  :wind(speed, reported) = condition else return 0
  class_count = bins.classes.floors.size
  if cell % class_count != bins.classes.index_of(speed) { return 0 }
  sectors.overlap(
    bins.sectors,
    cell / class_count,
    bins.vane.arc_center(reported),
    bins.vane.arc_width(),
  )
}

// Whether the arc that a report stands for has any part in a sector.
pub spec fn Bins.reaches(self, reported: Bearing, sector: Int) -> Bool {
  sectors.overlap(@sectors, sector, @vane.arc_center(reported), @vane.arc_width()) != 0
}

pub spec fn Rose.is_empty_toward(self, sector: Int) -> Bool {
  every cell, held in @cells {
    if cell / @class_count == sector { held == 0 }
  }
}

pub proof fn no_wind_no_petal(rose: Rose, seconds: [Second], bins: Bins, sector: Int) {
  require is_rose_of(rose, seconds, bins)
  require every second in seconds {
    if second.condition is :wind(_, reported) { not bins.reaches(reported, sector) }
  }

  claim rose.is_empty_toward(sector)
}

pub fn Rose.new(spans: [Span], bins: Bins) -> Rose {
  claim accounted_seconds(result) == spans.sum(span => span.seconds())

  // The petals hold the windy time and nothing else, so no calm adds to a direction.
  claim result.petal_time() == spans.sum(windy_seconds)
  claim result.calm == spans.sum(calm_seconds)
  claim is_rose_of(result, seconds_of(spans), bins)

  // Nor does a calm count toward the mean direction.
  claim before compass.Mean.add(_, bearing, seconds) {
    any span in spans {
      span.condition is :wind(_, reported)
        and bearing == bins.vane.arc_center(reported)
        and seconds == span.end - span.start
    }
  }

  class_count = bins.classes.count()
  width = bins.vane.arc_width()

  // Weights count exact fractions of a second, so that nothing is rounded until the end.
  weight_per_second = width * bins.sectors
  var weights = List.filled(bins.sectors * class_count, 0)
  var calm = 0, excluded = 0, mean = compass.Mean()
  for at, span in spans {
    invariant weights.sum() == spans[..at].sum(windy_seconds) * weight_per_second
    invariant calm == spans[..at].sum(calm_seconds)
    invariant spans[..at].sum(windy_seconds) + calm + excluded
      == spans[..at].sum(done => done.seconds())
    invariant weights.size == bins.sectors * class_count and calm >= 0 and excluded >= 0
    invariant every weight in weights { weight >= 0 }
    invariant every cell, weight in weights {
      weight == spans[..at].sum(done => share(done.condition, cell, bins) * (done.end - done.start))
    }

    match span.condition {
      :wind(speed, reported) => {
        center = bins.vane.arc_center(reported)
        overlaps = sectors.overlaps(bins.sectors, center, width)
        add_wind(edit weights, overlaps, bins.classes.index_of(speed), class_count, span.seconds())
        mean.add(center, span.seconds())
      }
      :calm => calm += span.seconds()
      :excluded(_) => excluded += span.seconds()
    }
  }

  proof timeline.count_by_seconds(spans)
  prove every cell, weight in weights {
    weight == seconds_of(spans).sum(second => share(second.condition, cell, bins))
  } by {
    timeline.sum_by_seconds(spans, condition => share(condition, cell, bins))
  }

  Rose {
    cells: whole_seconds(weights, weight_per_second),
    class_count,
    calm,
    excluded,
    mean_bearing: mean.bearing(),
  }
}

fn add_wind(
  edit weights: List<Int>,
  overlaps: [Int],
  class: Size,
  class_count: Size,
  seconds: Int,
) {
  proved require class < class_count <= classes.max_count
    and weights.size == overlaps.size * class_count
  claim weights.sum() == (old weights).sum() + overlaps.sum() * seconds
  claim weights.size == (old weights).size
  claim every cell, was in old weights {
    weights[cell]
      == was + if cell % class_count == class { overlaps[cell / class_count] * seconds } else { 0 }
  }

  for sector, ticks in overlaps { weights[sector * class_count + class] += ticks * seconds }
}

// Each cell's fraction of a second is carried on to the next, so that none is lost.
fn whole_seconds(weights: [Int], per_second: Int) -> List<Int> {
  require per_second > 0
  claim result.sum() == weights.sum().floor_div(per_second)
  claim result.size == weights.size
  claim every at, cell in result { (cell * per_second - weights[at]).abs() < per_second }

  var cells = List<Int>(), carry = 0
  for at, weight in weights {
    invariant 0 <= carry < per_second and cells.sum() * per_second + carry == weights[..at].sum()

    due = weight + carry
    cells.push(due.floor_div(per_second))
    carry = due.floor_mod(per_second)
  }

  cells
}

pub spec fn Rose.sector_count(self) -> Int { @cells.size / @class_count }

pub spec fn Rose.petal(self, sector: Int) -> [Int] {
  if not 0 <= sector < @sector_count() { return [] }
  @cells[sector * @class_count..(sector + 1) * @class_count]
}

// For each sector, the time in each speed class, slowest first.
pub fn Rose.petals(self) -> List<List<Int>> {
  claim result.size == @sector_count()
  claim every sector, stack in result { stack == @petal(sector) }

  @cells.chunks(@class_count).map(petal => copy petal)
}

pub fn Rose.petal_time(self) -> Int { @cells.sum() }

pub fn Rose.total(self) -> Int {
  claim result == accounted_seconds(self)

  @petal_time() + @calm + @excluded
}

// The time that the rose's percentages are out of.
pub fn Rose.observed(self) -> Int {
  claim result == @cells.sum() + @calm

  @petal_time() + @calm
}
