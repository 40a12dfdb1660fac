// Wind speeds. They stay in the station's own unit, so that the chart's numbers are round in it.

pub type Hundredths = Decimal(2)

// No wind on record reaches 500 in any unit, but a logger's 999 or 9999 for "no value" does.
pub type Speed = Hundredths where 0 <= it <= 500

// A wind has to be this fast not to be a calm. It's above 0, since still air is always calm.
pub type CalmLimit = Speed where it > 0, "must be above 0"

// Each unit's calm is force 0 on the Beaufort scale. own_output.stet has to know each symbol.
pub table Unit | symbol: Str | calm_below: CalmLimit {
  mps          | "m/s"       | 0.5
  kmh          | "km/h"      | 2
  mph          | "mph"       | 1
  knots        | "knots"     | 1
}

// Rounding down keeps a speed on the same side of every limit that has two decimal places.
pub fn parse(text: Str) -> Speed? {
  Speed.of(try Hundredths.from_float(try text.to_float(), :floor))
}

pub fn format(speed: Speed) -> Text { speed.text().without_trailing_zeros() }
