// Directions, and how to average them.

// Angles are counted in ticks, which are small enough that half of a 64th of a turn is exact.
pub const degree = 10_000
pub const turn = 360 * degree

// Where the wind comes from, in ticks clockwise from north.
pub type Bearing = Int where 0 <= it < turn

const point_names: [Str; 16] = [
  "N", "NNE", "NE", "ENE", "E", "ESE", "SE", "SSE", "S", "SSW", "SW", "WSW", "W", "WNW", "NW",
  "NNW",
]

const point_width = turn / 16

// Reads degrees from 0 to 360, or a compass point such as NNE.
pub fn parse(text: Str) -> Bearing? {
  if text.to_float() is some(degrees) {
    return if 0.0 <= degrees <= 360.0 { from_degrees(degrees) } else { none }
  }

  point = try point_names.find_where(name => name.equals_no_case_ascii(text))
  point * point_width
}

fn from_degrees(degrees: F64) -> Bearing {
  ticks = (degrees * F64(degree)).round().to_int() else panic("an angle is at most a turn")
  ticks.floor_mod(turn)
}

pub fn to_degrees(ticks: Int) -> F64 { F64(ticks) / F64(degree) }

// The angle between two bearings, going the short way round.
pub fn distance(a: Bearing, b: Bearing) -> Int {
  apart = (a - b).abs()
  min(apart, turn - apart)
}

// The same angle, but negative if `to` is counterclockwise of `from`.
pub fn clockwise_from(from: Bearing, to: Bearing) -> Int {
  (to - from + turn / 2).floor_mod(turn) - turn / 2
}

// The nearest compass point and whole degree, as in "SW (227°)".
// own_output.stet has to know this wording.
pub fn describe(bearing: Bearing) -> Text {
  name = point_names[(bearing + point_width / 2) / point_width % 16]
  "{name} ({(bearing + degree / 2) / degree % 360}°)"
}

// Directions are averaged as vectors, since the plain average of 350° and 10° would be south.
pub type Mean { east: F64 = 0.0, north: F64 = 0.0, seconds: F64 = 0.0 }

// A mean vector that's shorter than this is what's left of winds that cancel, and means nothing.
const least_steadiness = 0.05

pub fn Mean.new() -> Mean { Mean {} }

pub fn Mean.add(edit self, bearing: Bearing, seconds: Int) {
  angle = to_degrees(bearing).to_radians()
  @east += F64(seconds) * angle.sin()
  @north += F64(seconds) * angle.cos()
  @seconds += F64(seconds)
}

// Returns none if there was no wind, or if the winds cancel out.
pub fn Mean.bearing(self) -> Bearing? {
  if @east.hypot(@north) <= least_steadiness * @seconds { return none }
  from_degrees(@east.atan2(@north).to_degrees())
}
