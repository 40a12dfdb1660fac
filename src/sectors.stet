// Shares a vane's arcs among the chart's sectors. Putting each report in the nearest sector would
// draw false spokes: 16 positions can only ever fill 16 of 36 sectors.
import ./compass { Bearing, turn }

pub type Count = Int where 4 <= it <= 72

// Sector 0 is centered on north, and the rest follow clockwise.
pub fn center(sector: Size, count: Count) -> Bearing {
  require sector < count

  sector * turn / count
}

// Returns how much of an arc lies in each sector. The unit is a tick divided by `count`, so that
// every sector is exactly `turn` units wide, even if the count doesn't divide a turn.
pub fn overlaps(count: Count, arc_center: Bearing, width: Int) -> List<Int> {
  require 0 < width <= turn
  claim result.size == count
  claim result.sum() == width * count

  // Angles here start from the first edge of sector 0.
  circle = turn * count
  start = ((arc_center - width / 2) * count + turn / 2).floor_mod(circle)
  length = width * count
  var shares = List<Int>(), given = 0
  for sector in 0..count {
    invariant shares.sum() == given and given == arc_before(sector * turn, start, length, circle)

    reached = arc_before((sector + 1) * turn, start, length, circle)
    shares.push(reached - given)
    given = reached
  }

  shares
}

// How much of an arc lies between 0 and `edge`, including any part that wraps round the circle.
fn arc_before(edge: Int, start: Int, length: Int, circle: Int) -> Int {
  wrapped = max(start + length - circle, 0)
  (edge - start).clamp(0, length) + min(edge, wrapped)
}
