import ./helpers { hour, hourly, wind_from }
import ./timeline { Condition }
import ./vane

fn bins_for(points: vane.Points, count: sectors.Count) -> Bins {
  Bins { sectors: count, classes: Classes { floors: [0.5, 5] }, vane: Vane { points } }
}

test "petals are stacked by speed" {
  rose =
    Rose(hourly([:wind(1, 0), :wind(9, 0), wind_from(45), :calm, :excluded(:gap)]), bins_for(8, 4))
  expect rose.petals() == [[5400, 3600], [1800, 0], [0, 0], [0, 0]]
  expect (rose.calm, rose.excluded, rose.total()) == (hour, hour, 5 * hour)
}

test "even wind draws a round rose, for every usual vane and every count of sectors" {
  points = each(4, 8, 16, 32, 36, 64, 72, 360)
  spans = hourly(List.filled_by(points, i => wind_from(i * 360 / points)))
  for count in 4..=72 {
    for petal in Rose(spans, bins_for(points, count)).petals() {
      expect (petal.sum() - points * hour / count).abs() <= 1
    }
  }
}

test "readings a second apart are shared as fairly as one long one" {
  brief = List.filled_by(hour, i => Span { start: i, end: i + 1, condition: wind_from(0) })
  expect Rose(brief, bins_for(8, 36)).petals()
    == Rose(hourly([wind_from(0)]), bins_for(8, 36)).petals()
}

test "calms change neither the petals nor the mean" (conditions: List<Condition>, bins: Bins) {
  all = Rose(hourly(conditions), bins)
  without = Rose(hourly(conditions.filter(condition => condition is not :calm)), bins)
  expect all.petals() == without.petals()
  expect all.mean_bearing == without.mean_bearing
}

test "NNW and NNE average to north, though a logger cuts them to 337 and 22" {
  expect Rose(hourly([wind_from(337), wind_from(22)]), bins_for(16, 16)).mean_bearing == 0
}
