import ./helpers { bins_for, hour, hourly, wind_from }
import ./timeline { Condition }

// An hour of north wind, and then some hours of something else.
fn north_then(hours: Size, condition: Condition) -> Rose {
  Rose(hourly([wind_from(0)] + List.filled(hours, condition)), bins_for(8, 8))
}

test "the rose with the longest petal sets the scale for all" {
  (quiet, windy) = (north_then(9, :calm), north_then(2, :calm))
  expect fitting([quiet]) == Scale { percent_per_ring: 2, rings: 5 }

  shared = fitting([quiet, windy])
  expect shared == Scale { percent_per_ring: 10, rings: 4 }
  expect shared.reach(hour, quiet) == 0.25
}

test "excluded time doesn't shorten a petal" {
  expect fitting([north_then(9, :excluded(:gap))]) == Scale { percent_per_ring: 20, rings: 5 }
}

expect fitting([]) == Scale { percent_per_ring: 1, rings: 1 }
