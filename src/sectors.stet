// Shares a vane's arcs among the chart's sectors. Putting each report in the nearest sector would
// draw false spokes: 16 positions can only ever fill 16 of 36 sectors.
import ./compass { Bearing, turn }

pub type Count = Int where 4 <= it <= 72

// Sector 0 is centered on north, and the rest follow clockwise.
pub fn center(sector: Size, count: Count) -> Bearing {
  require sector < count

  sector * turn / count
}

// How much an arc and a sector have in common, in the unit of `overlaps`.
pub spec fn overlap(count: Int, sector: Int, arc_center: Int, width: Int) -> Int {
  from = (arc_center - width / 2) * count
  in_sector(count, sector, from, from + width * count)
}

// An arc that crosses north may meet the sector a turn earlier or a turn later.
spec fn in_sector(count: Int, sector: Int, from: Int, to: Int) -> Int {
  around(sector - count, from, to) + around(sector, from, to) + around(sector + count, from, to)
}

spec fn around(sector: Int, from: Int, to: Int) -> Int {
  max(min(to, sector * turn + turn / 2) - max(from, sector * turn - turn / 2), 0)
}

// No false spokes: if a vane's arcs fit together, they fill every sector alike.
pub proof fn even_wind_is_round(count: Count, sector: Int, points: Int, width: Int, offset: Int) {
  require 0 <= sector < count, points > 0, width > 0, points * width == turn, 0 <= offset < width
  claim range_list(0, points).sum(i => overlap(count, sector, offset + i * width, width)) == turn

  arcs_join(count, sector, points, width, offset)
}

// Arcs that follow one another are shared out as one long arc would be.
proof fn arcs_join(count: Count, sector: Int, arcs: Int, width: Int, offset: Int) {
  require arcs >= 0, width > 0

  spec from = (offset - width / 2) * count
  claim range_list(0, arcs).sum(i => overlap(count, sector, offset + i * width, width))
    == in_sector(count, sector, from, from + arcs * width * count)

  if arcs > 0 { arcs_join(count, sector, arcs - 1, width, offset) }
}

// Returns how much of an arc lies in each sector. The unit is a tick divided by `count`, so that
// every sector is exactly `turn` units wide, even if the count doesn't divide a turn.
pub fn overlaps(count: Count, arc_center: Bearing, width: Int) -> List<Int> {
  require 0 < width <= turn
  claim result.size == count
  claim result.sum() == width * count
  claim every sector, share in result { share == overlap(count, sector, arc_center, width) }
  claim every share in result { 0 <= share <= turn }

  // Angles here start from the first edge of sector 0.
  circle = turn * count
  start = ((arc_center - width / 2) * count + turn / 2).floor_mod(circle)
  length = width * count
  var shares = List<Int>(), given = 0
  for sector in 0..count {
    invariant shares.sum() == given and given == arc_before(sector * turn, start, length, circle)
    invariant shares.size == sector
    invariant every done, share in shares { share == overlap(count, done, arc_center, width) }

    reached = arc_before((sector + 1) * turn, start, length, circle)
    shares.push(reached - given)
    given = reached
  }

  shares
}

// How much of an arc lies between 0 and `edge`, including any part that wraps round the circle.
fn arc_before(edge: Int, start: Int, length: Int, circle: Int) -> Int {
  wrapped = max(start + length - circle, 0)
  (edge - start).clamp(0, length) + min(edge, wrapped)
}
