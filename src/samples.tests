// Files of readings for the tests of the command.
import ./speeds { Speed }

pub const morning = """
  time,speed,direction
  2026-01-10 06:00,1.2,315
  2026-01-10 06:40,2.2,45
  2026-01-10 06:41,2.2,45
  2026-01-10 07:20,0.1,180
  2026-01-10 07:30,,180
  2026-01-10 09:00,1,180

  """

// Each wind is its seconds from the start of 10 January 2026, and its degrees.
pub fn winds_at<T: Shown>(winds: [(Int, T)], speed: Speed = 3) -> Text {
  var text = "time,speed,direction\n"
  for (seconds, degrees) in winds { text.add("{1_768_003_200 + seconds},{speed},{degrees}\n") }
  text
}

// A wind from each of these directions in turn, `step` seconds apart.
pub fn winds_from<T: Shown + Copy>(directions: [T], step: Int = 600, speed: Speed = 3) -> Text {
  winds_at(List.filled_by(directions.size, i => (i * step, directions[i])), speed)
}

// A reading every half hour for a day. The vane sticks at 203° from 06:00 to 14:00.
pub fn day_with_jam() -> Text {
  directions = List.filled_by(49, i => if 12 <= i < 28 { 203 } else { i * 7 % 40 })
  winds_from(directions, step: 1800, speed: 0.5)
}
