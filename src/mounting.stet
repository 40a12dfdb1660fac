// One era's vane, and how far its directions are to be turned.
import big
import ./compass { Bearing, degree }
import ./history { Turn }
import ./vane { Vane }

pub data Mounting { vane: Vane, turn: Turn = 0 }

pub fn Mounting.turned(self, bearing: Bearing) -> Bearing {
  // A turn's units are hundredths of a degree, clockwise.
  claim (100 * (result - bearing) - @turn.units * degree) % (36_000 * degree) == 0

  (bearing + @turn.units * (degree / 100)).floor_mod(compass.turn)
}

// The middle of the arc that a report stands for. The turn comes last, since a logger's rounding
// can only be undone on what it reported.
pub fn Mounting.arc_center(self, reported: Bearing) -> Bearing {
  spec apart = (result - @turned(reported)).abs()
  claim apart < degree or apart > 359 * degree

  @turned(@vane.arc_center(reported))
}

// Such as "16 positions, turned -10°". own_output.stet has to know this wording.
pub fn Mounting.describe(self) -> Text {
  if @turn == 0 { return "{@vane.points} positions" }
  sign = if @turn > 0 { "+" } else { "" }
  "{@vane.points} positions, turned {sign}{@turn.text().without_trailing_zeros()}°"
}

pub spec fn multiple_of_widths(mountings: [Mounting]) -> Int {
  claim result >= 1

  last = mountings.last() else return 1
  before = multiple_of_widths(mountings[..mountings.size - 1])
  if before % last.vane.arc_width() == 0 { before } else { before * last.vane.arc_width() }
}

pub proof fn each_width_divides(mountings: [Mounting], era: Size) {
  require era < mountings.size

  spec width = mountings[era].vane.arc_width()
  spec multiple = multiple_of_widths(mountings)
  claim multiple / width * width == multiple

  if era < mountings.size - 1 { each_width_divides(mountings[..mountings.size - 1], era) }
}

// A multiple of the width of each vane's arcs. A few unusual vanes take it past any fixed size.
pub fn common_width(mountings: [Mounting]) -> big.Integer {
  claim result.value() == multiple_of_widths(mountings)

  var common = big.Integer.from_int(1)
  for each in mountings {
    if not each.arcs_in(common).remainder.is_zero() {
      common = common.mul_int(each.vane.arc_width())
    }
  }

  common
}

pub fn Mounting.arcs_in(self, ticks: big.Integer) -> big.Division {
  claim if ticks.value() >= 0 {
    result.quotient.value() == ticks.value() / @vane.arc_width()
      and result.remainder.value() == ticks.value() % @vane.arc_width()
  }

  ticks.div_rem_floor(big.Integer.from_int(@vane.arc_width())) else panic("an arc has some width")
}
