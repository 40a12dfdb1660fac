// Builds timelines for the tests.
import ./compass { degree }
import ./timeline { Condition, Span }

pub const hour = 3600

pub fn wind_from(degrees: Int) -> Condition { :wind(3, degrees.floor_mod(360) * degree, 0) }

// One span for each condition, an hour long, from the start of 1970.
pub fn hourly(conditions: [Condition]) -> List<Span> {
  List.filled_by(conditions.size, i => {
    Span { start: i * hour, end: (i + 1) * hour, condition: conditions[i] }
  })
}
