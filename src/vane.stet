// A vane's positions, and the arc that each of its reports stands for.
import ./compass { Bearing, degree, turn }

pub type Points = Int where 4 <= it <= 360

// A vane reports one of `points` evenly spaced positions, of which one is at `offset`. That's
// north, unless the station corrects for how the vane is mounted. `rounding` is how far its
// reports have been seen to stray from their positions.
pub data Vane { points: Points, offset: Bearing = 0, rounding: Rounding = 0 }

type Rounding = Int where 0 <= it < degree

// A report means that the wind was somewhere in an arc this wide.
pub fn Vane.arc_width(self) -> Int {
  // The arcs make up a turn, to within a tick each.
  claim turn - @points < result * @points <= turn

  turn / @points
}

// How many positions clockwise of `offset` the nearest one is.
pub fn Vane.steps_to(self, reported: Bearing) -> Int {
  ((reported - @offset) * @points + turn / 2).floor_div(turn)
}

// The position that a report is a rounding of, as 22° and 23° are of 22.5°.
pub fn Vane.position_near(self, reported: Bearing) -> Bearing? {
  position = (@offset + (@steps_to(reported) * turn).floor_div(@points)).floor_mod(turn)
  apart = compass.distance(position, reported)
  is_near = apart < min(degree, @arc_width() / 5) or apart <= @rounding
  if is_near { position } else { none }
}

// The middle of the arc that a report stands for.
pub fn Vane.arc_center(self, reported: Bearing) -> Bearing {
  // Undoing a logger's rounding never turns a wind by as much as a degree.
  claim (result - reported).abs() < degree or (result - reported).abs() > turn - degree

  @position_near(reported) else reported
}
