import ./helpers { hourly }

fn classes_for(winds: [Speed], calm_below: Speed) -> Classes {
  choose(hourly(winds.map(speed => :wind(speed, 0, 0))), calm_below)
}

test "the classes suit the site" {
  expect classes_for([1, 2.2], 0.5).labels() == ["0.5–1", "1–1.5", "1.5–2", "2+"]
  expect classes_for([1, 11], 0.5).labels() == ["0.5–2", "2–4", "4–6", "6–8", "8–10", "10+"]
  expect classes_for([5, 48], 2).floors == [2, 10, 20, 30, 40]
  expect classes_for([], 0.5).labels() == ["0.5+"]
}

test "a short gale doesn't stretch the classes, however many readings it has" {
  var spans = List.filled_by(50, i => Span { start: i, end: i + 1, condition: :wind(40, 0, 0) })
  spans.push(Span { start: 50, end: 9000, condition: :wind(2.2, 0, 0) })
  expect choose(spans, 0.5).floors == [0.5, 1, 1.5, 2]
}

test "every wind is in the class whose limits hold it" (winds: List<Speed>, calm_below: Speed) {
  windy = winds.filter(speed => speed >= calm_below)
  classes = classes_for(windy, calm_below)
  for speed in windy + classes.floors {
    index = classes.index_of(speed)
    expect classes.floors[index] <= speed
    if classes.floors.get(index + 1) is some(next) { expect speed < next }
  }
}

expect classes_for([500], 0.01).floors == [0.01, 100, 200, 300, 400, 500]
