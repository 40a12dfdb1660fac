import ./compass { degree }

test "an 8-point vane's north is shared by NNW, N and NNE" {
  quarter = 16 * 45 * degree / 4
  expect overlaps(16, 0, 45 * degree) == [2 * quarter, quarter] + List.filled(13, 0) + [quarter]
}

test "a vane that matches the sectors shares nothing" {
  count = each(8, 16, 36, 72)
  for sector in 0..count {
    expect overlaps(count, center(sector, count), turn / count)[sector] == turn
  }
}

test "agrees with counting the arc an eighth of a degree at a time" {
  count = each(4, 8, 12, 16, 36, 72)
  width = turn / each(4, 8, 16, 36, 360)
  step = degree / 8
  for arc_center in 0..turn by 7 * degree {
    var expected = List.filled(count, 0)
    for tick in arc_center - width / 2..arc_center + width / 2 by step {
      nearest = ((tick + step / 2) * count + turn / 2).floor_div(turn).floor_mod(count)
      expected[nearest] += step * count
    }

    expect overlaps(count, arc_center, width) == expected
  }
}
