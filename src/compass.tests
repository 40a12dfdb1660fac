expect parse("22.5") == 225_000
expect parse("nne") == 225_000
expect parse("W") == 270 * degree
expect parse("360") == 0

test "other text isn't a direction" {
  expect parse(each("", "-1", "360.1", "999", "NaN", "inf", "NNN")) is none
}

expect distance(359 * degree, 2 * degree) == 3 * degree
expect describe(227 * degree) == "SW (227°)"
expect describe(turn - 1) == "N (0°)"

// Each wind is its degrees and its seconds.
fn mean_of(winds: [(Int, Int)]) -> Bearing? {
  var mean = Mean()
  for (degrees, seconds) in winds { mean.add(degrees * degree, seconds) }
  mean.bearing()
}

test "winds either side of north average to north" {
  for off in 1..=85 { expect mean_of([(360 - off, 600), (off, 600)]) == 0 }
}

test "the longer wind pulls the mean its way" {
  expect mean_of([(350, 300), (10, 100)]).map(describe) == "N (355°)"
  expect mean_of([(180, 100), (90, 173)]).map(describe) == "ESE (120°)"
}

expect mean_of([]) is none
expect mean_of([(90, 60), (270, 60)]) is none
