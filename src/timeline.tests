import ./helpers { Several }
import ./history { Skip }

fn north(at: Instant, speed: Speed?) -> Reading { Reading { at, speed, bearing: 0 } }

test "a reading lasts until the next, or until an outage" {
  expect spans([north(0, 2), north(10, 3), north(5000, 4)], 0.5, 3600, History {}) == [
    Span { start: 0, end: 10, condition: :wind(2, 0, 0) },
    Span { start: 10, end: 3610, condition: :wind(3, 0, 0) },
    Span { start: 3610, end: 5000, condition: :excluded(:gap) },
  ]
}

test "of readings in the same second, the last counts" {
  expect spans([north(0, 2), north(0, 3), north(60, 4)], 0.5, 60, History {})
    == [Span { start: 0, end: 60, condition: :wind(3, 0, 0) }]
}

expect spans([north(0, 2)], 0.5, 60, History {}).is_empty()

expect condition_of(north(0, 0.49), 0.5, 0) == :calm
expect condition_of(north(0, 0.5), 0.5, 0) == :wind(0.5, 0, 0)
expect condition_of(north(0, none), 0.5, 0) == :excluded(:incomplete)
expect condition_of(Reading { at: 0, speed: 0, bearing: none }, 0.5, 0) == :calm
expect condition_of(Reading { at: 0, speed: 3, bearing: none }, 0.5, 0) == :excluded(:incomplete)

type Tick = Int where 0 <= it <= 30
type Short = Int where 1 <= it <= 12

test "skips agree with following the station second by second" (
  times: Several<Tick>,
  pauses: Several<(Tick, Short)>,
  hold: Short,
) {
  readings = times.sorted().map(at => north(at, 2))
  skips =
    pauses.sorted().map(((start, length)) => Skip { start, end: start + length, reason: "ice" })

  var expected = List<Condition>(), left = 0
  for at in readings[0].at..readings[readings.size - 1].at {
    is_skipped = skips.any(skip => skip.start <= at < skip.end)
    left = if is_skipped { 0 } else if times.has(at) { hold } else { left - 1 }
    expected.push(
      if left > 0 {
        :wind(2, 0, 0)
      } else {
        :excluded(if is_skipped { :skipped } else { :gap })
      }
    )
  }

  found = spans(readings, 0.5, hold, History { skips })
  expect found.flat_map(span => List.filled(span.seconds(), span.condition)) == expected
}

test "a cut keeps just the seconds between its ends" {
  (start, end) = (each(0..9), each(1..=9))
  if end <= start { return }

  var found = spans([north(0, 2), north(3, 0), north(9, 4)], 0.5, 4, History {})
  all = found.flat_map(span => List.filled(span.seconds(), span.condition))
  cut(edit found, start, end)
  expect found.first()?.start == start and found.last()?.end == end
  expect found.flat_map(span => List.filled(span.seconds(), span.condition)) == all[start..end]
}
