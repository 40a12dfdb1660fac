fn north(at: Instant, speed: Speed?) -> Reading { Reading { at, speed, bearing: 0 } }

test "a reading lasts until the next, or until an outage" {
  expect spans([north(0, 2), north(10, 3), north(5000, 4)], 0.5, 3600) == [
    Span { start: 0, end: 10, condition: :wind(2, 0) },
    Span { start: 10, end: 3610, condition: :wind(3, 0) },
    Span { start: 3610, end: 5000, condition: :excluded(:gap) },
  ]
}

test "of readings in the same second, the last counts" {
  expect spans([north(0, 2), north(0, 3), north(60, 4)], 0.5, 60)
    == [Span { start: 0, end: 60, condition: :wind(3, 0) }]
}

expect spans([north(0, 2)], 0.5, 60).is_empty()

expect condition_of(north(0, 0.49), 0.5) == :calm
expect condition_of(north(0, 0.5), 0.5) == :wind(0.5, 0)
expect condition_of(north(0, none), 0.5) == :excluded(:incomplete)
expect condition_of(Reading { at: 0, speed: 0, bearing: none }, 0.5) == :calm
expect condition_of(Reading { at: 0, speed: 3, bearing: none }, 0.5) == :excluded(:incomplete)
