// Compares what's reported with a minute-by-minute model, on weather that's long enough to jam.
import ./chart
import ./compass { degree }
import ./helpers { spring, usual_settings }
import ./jams { Jam }
import ./period { Range }
import ./readings { Reading }
import ./survey { Settings }

// Some are within 2° of one another across north, and some are about 45° from those. None has an
// arc that crosses the edge of one of four sectors.
const headings = [0, 1, 2, 3, 358, 90, 180, 43, 46]

type Heading = Int where 0 <= it < 9
type Weather = steady(Heading) | flickering(Heading) | still(Heading) | no_direction | no_speed
type Pace = Int where 1 <= it <= 45
type Repeats = Int where 1 <= it <= 16

// Some readings, `minutes` apart.
data Spell { weather: Weather, minutes: Pace, readings: Repeats }

type Spells = List<Spell> where 1 <= it.size <= 12
type Limit = Int where 1 <= it <= 240
type Lead = Int where 0 <= it <= 600

const hold = 30

// What one minute was. A wind is marked if it's the first minute of its reading.
type Minute = wind(degrees: Int, is_new: Bool) | calm | gap | incomplete | jammed

// The readings, and what each minute was before any jam is looked for.
fn log(spells: [Spell], start: Int) -> (List<Reading>, List<Minute>) {
  var readings = List<Reading>(), minutes = List<Minute>()
  for spell in spells {
    for i in 0..spell.readings {
      at = start + 60 * minutes.size
      (reading, said) = match spell.weather {
        :steady(heading) => windy(at, headings[heading])
        :flickering(heading) => windy(at, headings[heading] + i % 2)
        :still(heading) =>
          (Reading { at, speed: 0.49, bearing: headings[heading] * degree }, Minute.calm)
        :no_direction => (Reading { at, speed: 3, bearing: none }, Minute.incomplete)
        :no_speed => (Reading { at, speed: none, bearing: 0 }, Minute.incomplete)
      }

      readings.push(reading)
      minutes.push(said)
      later = if said is :wind(degrees, _) { Minute.wind(degrees, false) } else { said }
      for age in 1..spell.minutes {
        minutes.push(if age < hold { later } else { :gap })
      }
    }
  }

  readings.push(Reading { at: start + 60 * minutes.size, speed: 9, bearing: 0 })
  (readings, minutes)
}

fn windy(at: Int, degrees: Int) -> (Reading, Minute) {
  (Reading { at, speed: 0.5, bearing: degrees * degree }, :wind(degrees, true))
}

fn apart(a: Int, b: Int) -> Int { min((a - b).floor_mod(360), (b - a).floor_mod(360)) }

// Whether the first windy reading in these minutes is within 2° of `degrees`.
fn comes_back(minutes: [Minute], degrees: Int) -> Bool {
  minutes.first_where(minute => minute is :wind(_, true)) is some(:wind(next, _))
    and apart(next, degrees) <= 2
}

// The stretch that begins with these minutes, up to its last wind. Its strays are made calms.
fn stretch_of(minutes: [Minute], degrees: Int, limit: Int) -> List<Minute> {
  var stretch = copy minutes, end = 0, readings = 0, is_stray = false
  for at, minute in minutes {
    :wind(other, is_new) = minute else continue
    if is_new {
      is_stray =
        apart(other, degrees) > 45 and readings >= 12 and comes_back(minutes[at + 1..], degrees)
      readings = if is_stray { 0 } else { readings + 1 }
    }

    if is_stray {
      stretch[at] = :calm
      continue
    }

    outage = minutes[end..at].count(earlier => earlier is :gap | :incomplete)
    if apart(other, degrees) > 2 or outage >= limit { break }
    end = at + 1
  }

  stretch.truncate(end)
  stretch
}

// Tries each windy reading in turn. One that's in an earlier jam is no longer a wind by then.
fn mark_jams(edit minutes: List<Minute>, start: Int, limit: Int) -> List<Jam> {
  var found = List<Jam>(), first = 0
  while first < minutes.size {
    :wind(degrees, true) = minutes[first] else {
      first += 1
      continue
    }

    stretch = stretch_of(minutes[first..], degrees, limit)
    end = first + stretch.size
    if stretch.count(minute => minute is :wind(_, _)) >= limit
        and stretch.count(minute => minute is :wind(_, true)) >= 12 {
      found.push(Jam {
        start: start + 60 * first,
        end: start + 60 * end,
        bearing: degrees * degree,
      })

      for at in first..end {
        if minutes[at] is :wind(_, _) | :calm { minutes[at] = :jammed }
      }
    }

    first += 1
  }

  found
}

// The seconds of the petals from north round to west, then of calms, then of excluded time.
fn tally(minutes: [Minute]) -> List<Int> {
  var seconds = List.filled(6, 0)
  for minute in minutes {
    column = match minute {
      :wind(degrees, _) => (degrees + 45) / 90 % 4
      :calm => 4
      :gap | :incomplete | :jammed => 5
    }

    seconds[column] += 60
  }

  seconds
}

fn tally_of(rose: Rose) -> List<Int> {
  rose.petals().map(petal => petal.sum()) + [rose.calm, rose.excluded]
}

// The readings begin `lead` minutes before spring, and `limit` is in minutes. Returns the jams.
fn expect_model(spells: [Spell], lead: Int, limit: Int, range: Range = Range {}) -> List<Jam> {
  start = spring - 60 * lead
  (readings, said) = log(spells, start)
  var marked = copy said
  all_jams = mark_jams(edit marked, start, limit)

  charted =
    List.filled_by(marked.size, i => start + 60 * i).filter(at => range.from <= at < range.to)
  minutes = charted.map(at => marked[(at - start) / 60])
  expected = all_jams.filter_map(jam => {
    inside = charted.filter(at => jam.start <= at < jam.end)
    Jam { ..jam, start: try inside.first(), end: (try inside.last()) + 60 }
  })

  settings = Settings {
    ..usual_settings(4),
    longest_hold: 60 * hold,
    vane_points: 360,
    jam_limit: 60 * limit,
  }

  found = survey.make(readings.reversed(), settings, range)
  expect found.listed.jams == expected
  expect tally_of(found.whole) == tally(minutes)
  turn_of_season = charted.count(at => at < spring)
  expect found.seasonal.map(tally_of)
    == [tally(minutes[..turn_of_season]), tally(minutes[turn_of_season..]), tally([]), tally([])]

  (tables, picture) = (text(found), chart.draw(found))
  for (label, kind) in [
    ("no readings", Minute.gap),
    ("incomplete readings", Minute.incomplete),
    ("a jammed vane", Minute.jammed),
  ] {
    seconds = 60 * minutes.count(minute => minute == kind)
    expect tables.contains("Excluded for {label}: {seconds} s\n")
    row = picture.cut_text(">Excluded: {label}<").1 else ""
    expect row.lines()[1].contains(">{seconds.with_commas()} s<")
  }

  expect tables.count("Jammed at") == expected.size
  expect picture.count("stuck at") == expected.size and picture.count("'jam'") == expected.size
  for jam in expected {
    times = found.describe_times(jam.start, jam.end)
    expect tables.contains("({jam.bearing / degree}°): {times}\n")
    expect picture.contains(">{times}, stuck at ")
  }

  expected
}

test "the jams that are listed are just the time that's excluded for them" (
  spells: Spells,
  lead: Lead,
  limit: Limit,
) {
  _ = expect_model(spells, lead, limit)
}

test "whatever interrupts a jam across the turn of a season" (between: Spells, limit: Limit) {
  stuck = Spell { weather: :flickering(4), minutes: 20, readings: 13 }
  expect not expect_model([stuck] + between + [stuck], 100, limit).is_empty()
}

test "an outage ends a jam when it's as long as the limit" {
  stuck = Spell { weather: :steady(0), minutes: 2, readings: 12 }
  (outage, count) = each((23, 1), (24, 2))
  spells = [stuck, Spell { weather: :no_speed, minutes: outage, readings: 1 }, stuck]
  expect expect_model(spells, 0, 24).size == count
}

// Steady wind near north, for about as long as a stray needs, and then one odd reading.
data Glitch { steady: NearNorth, readings: AboutTwelve, odd: Weather, minutes: Pace }

type NearNorth = Heading where it < 5
type AboutTwelve = Int where 10 <= it <= 14
type Glitches = List<Glitch> where 2 <= it.size <= 6

test "a jam outlasts its strays, and no other wind" (glitches: Glitches, limit: Limit) {
  spells = glitches.flat_map(glitch => [
    Spell { weather: :steady(glitch.steady), minutes: 5, readings: glitch.readings },
    Spell { weather: glitch.odd, minutes: glitch.minutes, readings: 1 },
  ])
  _ = expect_model(spells, 100, limit)
}

test "whatever comes on either side of a stray" (before: Spell, after: Spell, limit: Limit) {
  stuck = Spell { weather: :flickering(0), minutes: 10, readings: 12 }
  stray = Spell { weather: :steady(each(5, 7, 8)), minutes: 10, readings: 1 }
  _ = expect_model([stuck, before, stray, after, stuck], 100, limit)
}

test "a range counts and lists just its own minutes, as all the readings show them" (
  between: Spells,
  lead: Lead,
  limit: Limit,
  ends: (u16, u16),
) {
  stuck = Spell { weather: :flickering(4), minutes: 20, readings: 13 }
  spells = [stuck] + between + [stuck]
  length = spells.sum(spell => spell.minutes * spell.readings)
  (one, other) = (Int(ends.0) % length - lead, Int(ends.1) % length - lead)
  (from, to) = (spring + 60 * min(one, other), spring + 60 * (max(one, other) + 1))
  for range in [Range { from, to }, Range { from }, Range { to }] {
    _ = expect_model(spells, lead, limit, range)
  }
}

test "a jam is listed if it has any time in the period, even an outage" {
  stuck = Spell { weather: :steady(0), minutes: 2, readings: 12 }
  blank = Spell { weather: :no_speed, minutes: 10, readings: 1 }
  (from, to, count) = each((0, 10, 0), (0, 11, 1), (36, 40, 1), (67, 78, 1), (68, 78, 0))
  range = Range { from: spring + 60 * from, to: spring + 60 * to }
  expect expect_model([blank, stuck, blank, stuck, blank], 0, 24, range).size == count
}
