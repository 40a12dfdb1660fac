// When the clocks go back, some local times happen twice. The rows around one show which it is.
import ./readings { Reading }
import ./timestamps { Instant }

// A row of a file, with the two instants that its time could be.
pub data Repeat { row: Size, first: Instant, second: Instant }

fn Repeat.shift(self) -> Int { @second - @first }

fn Repeat.follows(self, previous: Repeat) -> Bool {
  @row == previous.row + 1 and (@first - previous.first).abs() < @shift()
}

// Moves each reading that came after the clocks went back to its second instant. They start at
// their first, and both lists are in the file's order.
pub fn resolve(edit readings: List<Reading>, repeats: [Repeat]) {
  var start = 0
  for end in 1..=repeats.size {
    if repeats.get(end) is some(next) and next.follows(repeats[end - 1]) { continue }
    resolve_run(edit readings, repeats[start..end])
    start = end
  }
}

// A file may run from old to new or from new to old, and the nearer of the rows on either side of
// the run says which.
fn resolve_run(edit readings: List<Reading>, run: [Repeat]) {
  (top, bottom) = (run[0], run[run.size - 1])
  (above, below) = (readings.get(top.row - 1)?.at, readings.get(bottom.row + 1)?.at)
  is_newest_first = match (above, below) {
    (some(at), some(other)) if (at - top.first).abs() <= (other - bottom.first).abs() =>
      at > top.first
    (_, some(at)) => at < bottom.first
    (some(at), none) => at > top.first
    (none, none) => false
  }

  in_order = if is_newest_first { run.reversed() } else { copy run }
  (earlier, later) = if is_newest_first { (below, above) } else { (above, below) }
  for repeat in in_order[count_before_change(in_order, earlier, later)..] {
    readings[repeat.row].at = repeat.second
  }
}

// The clocks went back at the step from one row to the next where local time gains least. The run
// is from old to new, and `earlier` and `later` are the instants of the rows at its ends.
fn count_before_change(run: [Repeat], earlier: Instant?, later: Instant?) -> Size {
  (oldest, newest) = (run[0], run[run.size - 1])
  var steps: List<Int?> = [step_at_edge(earlier.map(at => oldest.first - at), oldest.shift())]
  for i in 1..run.size { steps.push(run[i].first - run[i - 1].first) }
  steps.push(step_at_edge(later.map(at => at - newest.second), newest.shift()))

  // Where the readings break off, the change needs no step of its own. That's a likelier place than
  // between two rows with the same time, and the latest such place keeps the first instants.
  ranks = List.filled_by(steps.size, i => (steps[i] else 0, steps[i] is not none, -i))
  ranks.find_min_by(rank => rank) else panic("a run has two edges")
}

// Returns none if the readings break off here, at an end of the file, an outage or another export.
fn step_at_edge(seconds: Int?, shift: Int) -> Int? {
  if 0 < (try seconds) <= 2 * shift { seconds } else { none }
}
