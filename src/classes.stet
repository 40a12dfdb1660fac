// Chooses the speed classes that petals are stacked from.
import ./speeds { Speed }
import ./timeline { Span }

pub const max_count = 6

// The least speed of each class, rising. The last class has no upper limit.
pub data Classes { floors: List<Speed> } where 1 <= floors.size <= max_count

const round_steps: [Speed; 12] = [0.1, 0.2, 0.5, 1, 2, 3, 5, 10, 15, 20, 50, 100]

// The classes cover this much of the windy time, so that one gale doesn't stretch them all.
const percent_covered = 99

// Uses the smallest round step that covers the usual winds.
pub fn choose(spans: [Span], calm_below: Speed) -> Classes {
  top = strongest_usual_speed(spans) else calm_below
  step = round_steps.first_where(
    step => top.units / step.units - calm_below.units / step.units < max_count
  ) else panic("the largest step covers every speed")

  var floors: List<Speed> = [calm_below]
  for multiple in calm_below.units / step.units + 1..=top.units / step.units {
    floors.push(step * multiple)
  }

  Classes { floors }
}

fn strongest_usual_speed(spans: [Span]) -> Speed? {
  var seconds_at = Map<Speed, Int>()
  for span in spans {
    if span.condition is :wind(speed, _, _) { seconds_at.get_or_insert(speed, 0) += span.seconds() }
  }

  windy = seconds_at.values().sum()
  var covered = 0
  for entry in seconds_at.entry_list().sorted_by(entry => entry.key) {
    covered += entry.value
    if covered * 100 >= windy * percent_covered { return entry.key }
  }

  none
}

pub fn Classes.count(self) -> Size { @floors.size }

// A speed that's on a boundary belongs to the faster class.
pub fn Classes.index_of(self, speed: Speed) -> Size { @floors[1..].count(floor => floor <= speed) }

// Such as "2–4", or "10+" for the last class. own_output.stet has to know this wording.
pub fn Classes.labels(self) -> List<Text> {
  floors = @floors.map(speeds.format)
  List.filled_by(floors.size, i => {
    if floors.get(i + 1) is some(next) { "{floors[i]}–{next}" } else { "{floors[i]}+" }
  })
}
