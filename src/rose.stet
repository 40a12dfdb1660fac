// Adds up stretches of time into one wind rose.
import ./classes { Classes }
import ./compass { Bearing }
import ./sectors
import ./timeline { Span, windy_seconds }
import ./vane { Vane }

// What all the roses of a chart have in common.
pub data Bins { sectors: sectors.Count, classes: Classes, vane: Vane }

// All times are in seconds.
pub type Rose {
  // The speed classes of sector 0, then those of sector 1, and so on.
  pub readonly cells: List<Int>,
  class_count: Size,
  pub readonly calm: Int,
  pub readonly excluded: Int,
  pub readonly mean_bearing: Bearing?,
}

spec fn calm_seconds(span: Span) -> Int {
  if span.condition is :calm { span.end - span.start } else { 0 }
}

pub spec fn accounted_seconds(rose: Rose) -> Int { rose.cells.sum() + rose.calm + rose.excluded }

pub fn Rose.new(spans: [Span], bins: Bins) -> Rose {
  claim accounted_seconds(result) == spans.sum(span => span.seconds())

  // The petals hold the windy time and nothing else, so no calm adds to a direction.
  claim result.petal_time() == spans.sum(windy_seconds)
  claim result.calm == spans.sum(calm_seconds)

  class_count = bins.classes.count()
  width = bins.vane.arc_width()

  // Weights count exact fractions of a second, so that nothing is rounded until the end.
  weight_per_second = width * bins.sectors
  var weights = List.filled(bins.sectors * class_count, 0)
  var calm = 0, excluded = 0, mean = compass.Mean()
  for at, span in spans {
    invariant weights.sum() == spans[..at].sum(windy_seconds) * weight_per_second
    invariant calm == spans[..at].sum(calm_seconds)
    invariant spans[..at].sum(windy_seconds) + calm + excluded
      == spans[..at].sum(done => done.seconds())

    match span.condition {
      :wind(speed, reported) => {
        center = bins.vane.arc_center(reported)
        overlaps = sectors.overlaps(bins.sectors, center, width)
        add_wind(edit weights, overlaps, bins.classes.index_of(speed), class_count, span.seconds())
        mean.add(center, span.seconds())
      }
      :calm => calm += span.seconds()
      :excluded(_) => excluded += span.seconds()
    }
  }

  Rose {
    cells: whole_seconds(weights, weight_per_second),
    class_count,
    calm,
    excluded,
    mean_bearing: mean.bearing(),
  }
}

fn add_wind(
  edit weights: List<Int>,
  overlaps: [Int],
  class: Size,
  class_count: Size,
  seconds: Int,
) {
  claim weights.sum() == (old weights).sum() + overlaps.sum() * seconds

  for sector, ticks in overlaps { weights[sector * class_count + class] += ticks * seconds }
}

// Each cell's fraction of a second is carried on to the next, so that none is lost.
fn whole_seconds(weights: [Int], per_second: Int) -> List<Int> {
  require per_second > 0
  claim result.sum() == weights.sum().floor_div(per_second)

  var cells = List<Int>(), carry = 0
  for at, weight in weights {
    invariant 0 <= carry < per_second and cells.sum() * per_second + carry == weights[..at].sum()

    due = weight + carry
    cells.push(due.floor_div(per_second))
    carry = due.floor_mod(per_second)
  }

  cells
}

// For each sector, the time in each speed class, slowest first.
pub fn Rose.petals(self) -> List<List<Int>> { @cells.chunks(@class_count).map(petal => copy petal) }

pub fn Rose.petal_time(self) -> Int { @cells.sum() }

pub fn Rose.total(self) -> Int {
  claim result == accounted_seconds(self)

  @petal_time() + @calm + @excluded
}

// The time that the rose's percentages are out of.
pub fn Rose.observed(self) -> Int { @petal_time() + @calm }
