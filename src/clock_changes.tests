import server/scenarios { run_command }
import ./command { one_season, opening_of, with_tool }
import ./helpers { zone_named }
import ./readings { Format }

test "the hour that repeats when the clocks go back keeps its order" {
  format = Format { zone: zone_named("Europe/London") }
  var times: List<Text> = ["00:00", "00:30", "01:00", "01:30", "01:00", "01:30", "02:00", "02:30"]
  step = each(1800, -1800)
  if step < 0 { times.reverse() }
  rows = times.map(time => "2026-10-25 {time},1,N").join("\n")
  found = readings.parse("time,speed,direction\n{rows}", format)
  for i in 1..times.size { expect found[i].at - found[i - 1].at == step }
}

// The minutes after midnight UTC of these rows, on the day that London's clocks go back at 01:00.
fn london_minutes(times: [Text]) -> List<Int> {
  format = Format { zone: zone_named("Europe/London") }
  rows = times.map(time => "2026-10-25 {time},1,N").join("\n")
  readings.parse("time,speed,direction\n{rows}", format)
    .map(reading => (reading.at - 1_792_886_400) / 60)
}

test "a row that's repeated before the clocks go back doesn't lose the hour" {
  expect london_minutes(["00:30", "01:00", "01:00", "01:30", "01:00", "01:30", "02:00"])
    == [-30, 0, 0, 30, 60, 90, 120]
}

test "a file can begin in the hour that repeats" {
  expect london_minutes(["01:15", "01:45", "02:00"]) == [75, 105, 120]
  expect london_minutes(["01:30", "01:00", "01:30", "01:00", "00:30"]) == [90, 60, 30, 0, -30]
}

test "hourly readings fill both of the hours, even if they're a little late" {
  expect london_minutes(["00:00", "01:00", "01:00", "02:00"]) == [-60, 0, 60, 120]
  expect london_minutes(["02:00", "01:00", "01:00", "00:00"]) == [120, 60, 0, -60]
  expect london_minutes(["00:00", "01:01", "01:02", "02:03"]) == [-60, 1, 62, 123]
}

// A zone, when its clocks go back in 2026, and by how many minutes.
const changes: [(Str, Int, Int); 3] = [
  ("Europe/London", 1_792_890_000, 60),
  ("America/Santiago", 1_775_358_000, 60),
  ("Australia/Lord_Howe", 1_775_314_800, 30),
]

// A row that's from another export, and nine days away.
table Outlier | seconds: Int {
  earlier     | -777_600
  later       | 777_600
}

test "local times are read as the instants that they were written from" (
  steps: List<u8>,
  starts_before: Bool,
  is_newest_first: Bool,
  outliers: (Outlier?, Outlier?),
) {
  (name, change, minutes) = changes[each(0..3)]
  station_zone = zone_named(name)

  // One end of the file is just outside the time that repeats, and the other may be anywhere.
  onward = if starts_before { 60 } else { -60 }
  var instants: List<Int> = [change - onward * (minutes + 1)]
  for step in steps {
    instants.push(instants[instants.size - 1] + onward * (Int(step) % minutes))
  }

  if starts_before == is_newest_first { instants.reverse() }

  if outliers.0 is some(outlier) { instants.insert(0, change + outlier.seconds) }
  if outliers.1 is some(outlier) { instants.push(change + outlier.seconds) }

  rows = instants.map(at => station_zone.format("%Y-%m-%d %H:%M,1,N", Moment.from_seconds(at)))
  found = readings.parse("time,speed,direction\n{rows.join("\n")}", Format { zone: station_zone })
  expect found.map(reading => reading.at) == instants
}

test "a file that's newest first keeps both hours as the clocks go back" with scenarios {
  input = """
    time,speed,direction
    2026-10-25 02:00,3,0
    2026-10-25 01:30,3,270
    2026-10-25 01:00,3,180
    2026-10-25 01:30,3,90
    2026-10-25 01:00,3,90
    2026-10-25 00:30,3,0

    """
  rose = """
    9000 s = 9000 s of petals + 0 s calm + 0 s excluded
    Mean direction: E (90°)
      From  0.5–1  1–1.5  1.5–2  2–2.5  2.5–3    3+  Total
      0.0°      0      0      0      0      0  1800   1800
     90.0°      0      0      0      0      0  3600   3600
    180.0°      0      0      0      0      0  1800   1800
    270.0°      0      0      0      0      0  1800   1800
    """
  with_tool(() => {
    expect run_command("--table --sectors 4 --vane 8 --zone Europe/London", input: input)
      == one_season(opening_of("2026-10-25 00:30 to 2026-10-25 02:00", 0), "Autumn", rose)
  })
}
