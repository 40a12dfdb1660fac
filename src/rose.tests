import ./helpers { bins_for, hour, hourly, wind_from }
import ./timeline { Condition }
import ./vane { Vane }

test "petals are stacked by speed" {
  rose = Rose(
    hourly([:wind(1, 0, 0), :wind(9, 0, 0), wind_from(45), :calm, :excluded(:gap)]),
    bins_for(8, 4),
  )
  expect rose.petals() == [[5400, 3600], [1800, 0], [0, 0], [0, 0]]
  expect (rose.calm, rose.excluded, rose.total()) == (hour, hour, 5 * hour)
}

test "even wind draws a round rose, for every usual vane and every count of sectors" {
  points = each(4, 8, 16, 32, 36, 64, 72, 360)
  spans = hourly(List.filled_by(points, i => wind_from(i * 360 / points)))
  for count in 4..=72 {
    for petal in Rose(spans, bins_for(points, count)).petals() {
      expect (petal.sum() - points * hour / count).abs() <= 1
    }
  }
}

test "readings a second apart are shared as fairly as one long one" {
  brief = List.filled_by(hour, i => Span { start: i, end: i + 1, condition: wind_from(0) })
  expect Rose(brief, bins_for(8, 36)).petals()
    == Rose(hourly([wind_from(0)]), bins_for(8, 36)).petals()
}

test "calms change neither the petals nor the mean" (
  drawn: List<Condition>,
  some_bins: Bins,
  first: Mounting,
) {
  bins = Bins { ..some_bins, mountings: [first] + some_bins.mountings }
  conditions = drawn.map(condition => {
    :wind(speed, bearing, era) = condition else return condition
    Condition.wind(speed, bearing, era % bins.mountings.size)
  })

  all = Rose(hourly(conditions), bins)
  without = Rose(hourly(conditions.filter(condition => condition is not :calm)), bins)
  expect all.petals() == without.petals()
  expect all.mean_bearing == without.mean_bearing
}

test "NNW and NNE average to north, though a logger cuts them to 337 and 22" {
  expect Rose(hourly([wind_from(337), wind_from(22)]), bins_for(16, 16)).mean_bearing == 0
}

test "a wind is shared by its own era's vane, and turned once its rounding is undone" {
  mountings: List<Mounting> = [
    Mounting { vane: Vane { points: 4 }, turn: -22.5 },
    Mounting { vane: Vane { points: 16 }, turn: 20.25 },
  ]
  bins = Bins { ..bins_for(8, 4), mountings }
  rose = Rose(hourly([:wind(1, 0, 0), :wind(9, 22 * compass.degree, 1)]), bins)
  expect rose.petals() == [[2700, 2160], [0, 1440], [0, 0], [900, 0]]
}

test "a second from each of all the vanes is shared fairly" (
  bearing: Bearing,
  count: sectors.Count,
) {
  mountings = List.filled_by(357, era => Mounting { vane: Vane { points: era + 4 } })
  spans =
    List.filled_by(357, era => Span { start: era, end: era + 1, condition: :wind(1, bearing, era) })
  var fair = List.filled(count, 0.0)
  for each in mountings {
    width = each.vane.arc_width()
    for sector, part in sectors.overlaps(count, each.arc_center(bearing), width) {
      fair[sector] += F64(part) / F64(width * count)
    }
  }

  rose = Rose(spans, Bins { ..bins_for(8, count), mountings })
  expect rose.petal_time() == 357
  for sector, petal in rose.petals() { expect (F64(petal[0]) - fair[sector]).abs() < 1.0 }
}
