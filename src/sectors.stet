// Shares a vane's arcs among the chart's sectors. Putting each report in the nearest sector would
// draw false spokes: 16 positions can only ever fill 16 of 36 sectors.
import ./compass { Bearing, turn }

pub type Count = Int where 4 <= it <= 72

// Sector 0 is centered on north, and the rest follow clockwise.
pub fn center(sector: Size, count: Count) -> Bearing {
  require sector < count

  sector * turn / count
}

// Returns how many of the arc's ticks lie in each sector.
pub fn overlaps(count: Count, arc_center: Bearing, width: Int) -> List<Int> {
  require 0 < width <= turn
  claim result.size == count
  claim result.sum() == width

  // Angles here start from the first edge of sector 0.
  start = (arc_center - width / 2 + turn / count / 2).floor_mod(turn)
  var shares = List<Int>(), given = 0
  for sector in 0..count {
    invariant shares.sum() == given and given == ticks_before(sector * turn / count, start, width)

    reached = ticks_before((sector + 1) * turn / count, start, width)
    shares.push(reached - given)
    given = reached
  }

  shares
}

// How much of an arc lies between 0 and `edge`, including any part that wraps past a full turn.
fn ticks_before(edge: Int, start: Bearing, width: Int) -> Int {
  wrapped = max(start + width - turn, 0)
  (edge - start).clamp(0, width) + min(edge, wrapped)
}
