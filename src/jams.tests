import ./helpers { hour, hourly, wind_from }
import ./timeline { Condition }

fn hours_of(count: Size, condition: Condition) -> List<Condition> { List.filled(count, condition) }

// The first hour, last hour and degrees of each jam, when the limit is a day.
fn jams_in(conditions: [Condition]) -> List<(Int, Int, Int)> {
  var spans = hourly(conditions)
  set_aside(edit spans, 24 * hour)
    .map(jam => (jam.start / hour, jam.end / hour, jam.bearing / degree))
}

test "a jam takes a whole limit's worth of wind" {
  expect jams_in([wind_from(0)] + hours_of(23, wind_from(90)) + [wind_from(0)]) == []
  expect jams_in([wind_from(0)] + hours_of(24, wind_from(90)) + [wind_from(0)]) == [(1, 25, 90)]
}

test "jams can start and end the period, and follow one another" {
  expect jams_in(hours_of(30, wind_from(90)) + hours_of(30, wind_from(93)))
    == [(0, 30, 90), (30, 60, 93)]
}

test "a vane that flickers across north is jammed, and one that drifts isn't" {
  expect jams_in(List.filled_by(30, i => wind_from(i % 3 - 1))) == [(0, 30, 359)]
  expect jams_in(List.filled_by(100, i => wind_from(i))) == []
}

test "a vane that rests through a long calm isn't jammed" {
  expect jams_in(hours_of(11, wind_from(90)) + hours_of(99, :calm) + hours_of(11, wind_from(90)))
    == []
}

test "a long outage ends a run" {
  evening = hours_of(20, wind_from(90))
  expect jams_in(evening + hours_of(24, :excluded(:gap)) + evening) == []
}

test "a few readings aren't enough" {
  var spans = hourly(hours_of(11, wind_from(90)))
  expect set_aside(edit spans, hour) == []
}

test "a jam takes the calms inside it, and leaves outages and everything around it" {
  stuck = hours_of(12, wind_from(90))
  around: List<Condition> = [:calm, wind_from(0), :calm]
  var spans = hourly(around + stuck + [:calm, :excluded(:gap)] + stuck + around)
  expect set_aside(edit spans, 24 * hour).size == 1

  jammed = Condition.excluded(:jammed)
  expect spans
    == hourly(around + hours_of(13, jammed) + [:excluded(:gap)] + hours_of(12, jammed) + around)
}

type Offset = Int where -4 <= it <= 4
type DegreeEitherWay = Int where -1 <= it <= 1

test "a vane that stays within a degree for a day is caught, whatever came before" (
  before: List<Offset>,
  wobbles: [DegreeEitherWay; 24],
) {
  center = each(0, 200)
  found = jams_in(
    before.map(offset => wind_from(center + offset))
      + wobbles.map(wobble => wind_from(center + wobble))
  )
  expect found.any(((_, end, _)) => end > before.size)
}

test "a wind that takes over a short stretch has strays of its own" {
  side = each(1, -1)
  (glitch, expected) = each((47, 0), (48, 1))

  // The first wind's stretch has the glitch for a stray, and is ended by the wind from 3°.
  steady = hours_of(12, wind_from(2 * side))
  found = jams_in(
    [wind_from(0)]
      + steady
      + [wind_from(glitch * side)]
      + steady[2..]
      + hours_of(2, wind_from(3 * side))
  )
  expect found.size == expected
}

test "a wind that takes over a short stretch needs 12 readings of its own before a stray" {
  (before, expected) = each((11, 0), (12, 1))
  found = jams_in(
    [wind_from(0)]
      + hours_of(before, wind_from(2))
      + [wind_from(90)]
      + hours_of(2, wind_from(2))
      + hours_of(20, wind_from(3))
  )
  expect found.size == expected
}
