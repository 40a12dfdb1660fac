// Files of readings for the tests of the command.
import ./speeds { Speed }

pub const morning = """
  time,speed,direction
  2026-01-10 06:00,1.2,315
  2026-01-10 06:40,2.2,45
  2026-01-10 06:41,2.2,45
  2026-01-10 07:20,0.1,180
  2026-01-10 07:30,,180
  2026-01-10 09:00,1,180

  """

// Each wind is its seconds from the start of 10 January 2026, and its degrees.
pub fn winds_at<T: Shown>(winds: [(Int, T)], speed: Speed = 3) -> Text {
  var text = "time,speed,direction\n"
  for (seconds, degrees) in winds { text.add("{1_768_003_200 + seconds},{speed},{degrees}\n") }
  text
}

// A wind from each of these directions in turn, `step` seconds apart.
pub fn winds_from<T: Shown + Copy>(directions: [T], step: Int = 600, speed: Speed = 3) -> Text {
  winds_at(List.filled_by(directions.size, i => (i * step, directions[i])), speed)
}

// A reading every half hour for a day. The vane sticks at 203° from 06:00 to 14:00.
pub fn day_with_jam() -> Text {
  directions = List.filled_by(49, i => if 12 <= i < 28 { 203 } else { i * 7 % 40 })
  winds_from(directions, step: 1800, speed: 0.5)
}

// A night that has a calm, a jam and the turn of a year.
pub const new_year = """
  time,speed,direction
  2025-12-31 18:00,1,0
  2025-12-31 18:30,1,45
  2025-12-31 19:00,0,180
  2025-12-31 19:30,2,90
  2025-12-31 20:00,3,203
  2025-12-31 20:30,3,203
  2025-12-31 21:00,3,203
  2025-12-31 21:30,3,203
  2025-12-31 22:00,3,203
  2025-12-31 22:30,3,203
  2025-12-31 23:00,3,203
  2025-12-31 23:30,3,203
  2026-01-01 00:00,3,203
  2026-01-01 00:30,3,203
  2026-01-01 01:00,3,203
  2026-01-01 01:30,3,203
  2026-01-01 02:00,3,203
  2026-01-01 02:30,3,203
  2026-01-01 03:00,2,271
  2026-01-01 03:30,1,271
  2026-01-01 04:00,2,13
  2026-01-01 04:30,2,91
  2026-01-01 05:00,1,180
  2026-01-01 05:30,1,5
  2026-01-01 06:00,1,0

  """

pub const new_year_history = """
  vane,2025-12-31 20:00,360,-10.5
  skip,2026-01-01 04:00,2026-01-01 05:00,ice & a <ladder>

  """

// That night's charts, as an owner may have saved them. If the chart changes, add new files and
// keep these, since `-o` still has to know them.
pub const saved_chart: Str = embed "saved/chart.svg"
pub const saved_chart_with_history: Str = embed "saved/chart_with_history.svg"
