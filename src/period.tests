fn taken_at(times: [Instant]) -> List<Reading> {
  times.map(at => Reading { at, speed: none, bearing: none })
}

test "the period is the part of the range from the earliest reading to the latest" {
  logged = taken_at([10, 20, 30])
  expect choose(logged, Range {}) == (10, 30)
  expect choose(logged, Range { from: 9, to: 31 }) == (10, 30)
  expect choose(logged, Range { from: 29 }) == (29, 30)
  expect choose(logged, Range { to: 11 }) == (10, 11)
  expect choose(logged, Range { from: 12, to: 13 }) == (12, 13)
}

test "a range that only touches the readings leaves no time" {
  range = each(Range { from: 30 }, Range { to: 10 }, Range { from: 40, to: 50 })
  expect choose(taken_at([10, 20, 30]), range) fails :outside_range(10, 30)
}

test "a range isn't blamed for too few readings, unless it leaves them out" {
  expect choose([], Range { from: 10 }) fails :too_few_times
  expect choose(taken_at([10, 10]), each(Range {}, Range { from: 10 })) fails :too_few_times
  expect choose(taken_at([10]), each(Range { from: 11 }, Range { to: 10 })) fails :outside_range(
    10,
    10,
  )
}
