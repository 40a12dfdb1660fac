# Backyard Wind Roses

`windrose` shows the owner of a weather station where the wind comes from. It reads years of
readings, taken at uneven intervals, and draws an SVG chart with a wind rose for the whole period and
one for each season. It also spots the times when the vane seemed jammed, and leaves them out.

## Try it
From this folder, these commands build the program and chart three years from a made-up station.
Then open tmp/roses.svg in a browser.

    stet build -o tmp/windrose
    python3 examples/station.py > tmp/readings.csv
    tmp/windrose tmp/readings.csv -o tmp/roses.svg

This one prints a single year as tables of exact seconds.

    tmp/windrose tmp/readings.csv --from 2024-01-01 --to 2025-01-01 --table

For your own station, give it any number of CSV files like this one, or standard input.

    time,speed,direction
    2026-01-10 06:00,1.2,315
    2026-01-10T06:41:30Z,2.2,NNE
    2026-01-10 07:20,0,

Times are ISO 8601 or Unix seconds. Directions are degrees or compass points, and say where the wind
came from. Other columns are ignored, and rows can be in any order, apart from local times that
happen twice as the clocks go back. Give `--unit` if the speeds aren't in meters a second, and
`--zone` if the station isn't on UTC.

## How to read a rose
- Each **petal** points to where the wind came from, with north at the top, and covers one *sector*
  of the compass. Its length is the share of the time that the wind blew from there, which the rings
  measure. Its colors are classes of speed, with the slowest innermost.
- The **hub** gives the share of the time that was calm, which has no direction.
- The **arrowhead** on the rim marks the mean direction.
- All five roses have **one scale**, so you can compare them. Seasons are three whole months,
  starting with December to February, and pool all the years.
- Time is **excluded** if the readings were missing or incomplete, the vane was jammed, or you asked
  to skip it. The shares leave it out, and "Where the time went" says how much there was.
- A **jam** is a long stretch of wind in which the vane hardly moved. The foot of the chart lists the
  jams, and marks them on a bar that stands for the whole period.

A reading counts until the next one, or for an hour at most, so logging more often gives a wind no
more weight. Most vanes report only a few *positions*, such as 16. Putting each in its nearest sector
could draw false *spokes*, which are petals that stick out only because more positions fall in them.
So the wind from each position is shared among the sectors that it covers.

## Options
| Option | What it sets | Default |
|-|-|-|
| `-o FILE` | where to save the result. A file is replaced only if it's empty, or is a chart or tables that windrose made | it's printed |
| `--table` | tables of exact seconds in place of the SVG | |
| `--from TIME` | where the period starts, as below | the earliest reading |
| `--to TIME` | where the period ends. That time isn't included | the latest reading |
| `--history FILE` | the changes of vane and the times to skip, as below | |
| `--unit` | the speeds' unit: `mps`, `kmh`, `mph` or `knots` | `mps` |
| `--calm SPEED` | anything slower is a calm | 0.5 m/s, 2 km/h, 1 mph or 1 knot |
| `--hold TIME` | the longest that one reading lasts. The rest of a gap is excluded, so raise it if the station logs less often | `1h` |
| `--sectors N` | how many petals a rose has, from 4 to 72 | 16 |
| `--vane N` | how many positions the vane has, from 4 to 360 | found from the readings |
| `--jam TIME` | how much wind a vane must sit through to seem jammed | `48h` for up to 8 positions, `24h` up to 16, `12h` up to 72, or else `6h` |
| `--zone NAME` | the station's time zone, for seasons and for times with no offset | `UTC` |
| `--hemisphere` | `north` or `south`, for the seasons' names | `north` |
| `--time-column`, `--speed-column`, `--direction-column` | the columns' names | `time`, `speed`, `direction` |
| `--missing TEXT` | another mark for "no value", such as `-9999`. A number matches that value however it's written. It can be repeated | blank, `-` to `---`, `NA`, `N/A`, `NaN`, `null` |
| `--missing-speed TEXT`, `--missing-direction TEXT` | the same for one column alone, such as a speed of `255`. All the marks add up | |

It exits with 1 for input that it can't use, 2 for a bad option or a file that `-o` mustn't replace,
and 3 if it can't save the result. NOTES.md has the exact rules.

### A station's history
A history says when the vane was replaced or knocked askew, and which times to skip. Each line is an
entry, in any order. Times are ISO 8601, in `--zone` unless they have an offset, and a date alone is
the start of that day.

    # Reads 10° too high
    vane,2024-05-01,16,-10
    skip,2025-01-03 08:00,2025-01-13,cups frozen

- `vane,TIME,POSITIONS,TURN` begins an *era*, whose vane and jams are found from its own readings.
  POSITIONS acts as `--vane` for it. TURN is from -180 to 180 degrees, with at most two decimals,
  and is added to its directions. Either may be blank.
- `skip,FROM,TO,REASON` excludes the time from FROM up to TO, and ignores the readings taken in it.
  The skip above doesn't include 13 January.

The tables and the chart list the eras and the skips, and the chart marks them on its bar.

### A range of dates
`--from` and `--to` take times as a history does, and either may be given alone. The *period* is the
part of that range between the earliest reading and the latest. If it has no time, the program exits
with 1 and gives those two readings' times.

The speed classes and the scale are chosen for the period's wind. Vanes and jams are found from all
the readings, whatever the range, so an hour in the middle of a jam draws no petal.

## What's proved
These rules are proved for every run that finishes. The proofs start once the files and options have
been read, and end at the numbers that are handed on to be printed or drawn. They rely on what Stet
claims about its own libraries, including time zones and big integers.

- **Every second is accounted for.** Petal time, calm time and excluded time add up to the period,
  on the whole period's rose and over the four seasons together. None of them, and no part of a
  petal, is negative.
- **Readings are weighted by time.** Each second counts once, as what the latest reading said. It's
  excluded if that was incomplete or `--hold` has run out, or if it's in a listed jam. Each rose has
  exactly the windy, calm and excluded seconds that this gives it.
- **Calms add to no direction.** A sector that no wind reached has no petal, and only winds go into
  a mean direction.
- **Sectors get fair shares.** A wind stands for an arc that's one vane position wide, and centered
  less than a degree from its reported direction plus any turn. Each speed class of each petal is
  less than a second from its share of those arcs.
- **Each second is in its own season,** and no other. A season begins at the station's midnight. Up
  to the year 9997 it matches the month on the station's calendar, except while the clocks have gone
  back to an earlier date.
- **The roses share one scale.** Each is drawn once, and the outer ring reaches every petal.
- **A jam has its evidence,** though a range may list only part of it. It begins and ends with a wind,
  and has at least 12 stretches of wind within 2° of the first, which add up to `--jam` or more. Any
  other wind in it is a lone glitch, and it has no gap as long as `--jam`. Jams don't overlap, and
  just their wind and calm is excluded as jammed. The vane may still have been sound, since a very
  steady wind looks the same.
- **No such jam is missed.** Each runs as far as it can, and every wind that could begin one is in
  one. A vane that stays within a degree of one direction through that much wind has a jam in that
  time, unless its missing, incomplete and skipped time adds up to `--jam`. If it doesn't move at
  all, the jam covers all of that wind. Each era is judged alone, on all of its readings.
- **The history is followed.** Each era has the times, the turn and any count of positions that were
  given, and each wind uses those of the era in which it was read. Every second in a skip is skipped,
  and the time from a skip's end to the next reading is excluded too. No second takes its speed or
  direction from a skipped reading.
- **The range is followed.** It's refused only if it leaves no time. Nothing outside the period is
  counted or listed, and each jam's part in the period is listed. If there's time to chart, a range
  that covers all the readings gives the same result as no range.
- **Saving is checked.** Nothing is written but the result, and `-o`'s file is always checked first.
  This proof covers the whole command.

## What's only tested
- **Reading the input** is tested, including the options, the history, separators, marks for "no
  value", local times as the clocks go back, the files that are refused, and the messages.
- **Finding the vane** is tested, so it isn't proved that a rose has no false spokes. In the tests,
  even wind draws a round rose for each vane from 4 to 360 positions, and for sampled turns, rounding,
  eras and counts of sectors. Other tests add glitches, jams, and positions that are seldom or never
  reported.
- **Two parts of finding jams** are tested: the default for `--jam`, and that each windy reading but
  the last makes one stretch of wind. The jams, the petals and the excluded time are also compared
  with a count that's made minute by minute.
- **What a history or a range leaves alone** is tested. A skipped reading or a range changes no vane,
  a turn changes no total of time, and each era has the vane that it would have alone.
- **The speed classes and the mean direction** are tested. Winds either side of north average to
  north, or to within a degree of it if the vane seems to be turned.
- **Drawing and printing** are tested, including the petals' lengths, the rings, the seasons' names,
  odd reasons for skips, and that every era and skip in the period is listed with the right times.
- **Telling the program's own results from other files** is tested, which is what decides whether
  `-o` may replace one.

Indexes, overflow and the ranges of values aren't all proved. The rest are checked as the program
runs, and stop it if they fail.

## Limits
All the readings are held in memory. Ten years of one a minute take about 6 seconds and 550 MB.

### Jams
- Steady wind can pass for a jam, and so can a long calm between two winds from one direction. Raise
  `--jam` if the listed jams are real weather.
- A jam takes 12 windy readings, and the last reading of all isn't among them.
- A jam outlasts a stray, which is a lone wind over 45° away after 12 steady ones. Other glitches can
  hide a jam, and one that flickers can lose its tail. Lower `--jam`, or skip that time. Giving the
  glitch's value to `--missing-direction` also drops all the real wind from there.
- A `vane` entry or a skip in the middle of a jam can leave parts that are too short to list. Skip
  the whole jam.
- In a short file, the wind outside a jam can show too coarse a vane, whose longer limit then hides
  the jam. Give `--vane`.

### Vanes
The vane's positions are worked out from its *moves*. A move is a wind whose direction differs from
the wind before it, however long the vane then stays there.
- A jam's flicker doesn't change which vane is found. But the readings can't always say whether a
  stretch that's too short for one vane's limit is a finer vane's jam. So any with 12 readings and 6
  hours of wind within 2° counts as one move, to its first direction. If that's off the vane's
  positions, a short file of steady wind can still get 360 positions, and false jams. Give `--vane`.
  With `--jam`, that rule isn't used, and just the jams are left out.
- A coarse vane whose reports flicker all the time is taken for a fine one, and a vane of whole
  degrees that has missed a few can be given a count such as 359. Give `--vane`.
- A replaced or realigned vane can draw spokes, even in a range that has just one of the vanes,
  unless a `vane` entry in the history says when. So can a logger that averages or rounds to tens, or
  a vane of over 360 positions. Use fewer `--sectors`, or export the vane's own directions.
- Exports that are rounded differently, such as 7.5 in one and 7 in the next, need a `vane` entry
  between them.
- A *narrow* vane has 16 positions, but seldom rests at every second one. That would draw a star, so
  it's treated as `--vane 8`. If the star is real weather, give `--vane 16`.
- A narrow vane's rose has a small ripple if its logger rounds both ways, such as 22.5° to 22 and
  67.5° to 68. Export the half degrees, or give `--vane 16 --sectors 8`.

### Times
- A file whose times all look like YYYYMMDDHH is refused, and a very short file of Unix seconds from
  the 2030s can look like that. Ten digits that were meant as YYMMDDHHMM are read as Unix seconds.
  In either case, write the times as ISO 8601.
- Separate date and time columns can't be read, so join them first. A file of dates alone is refused
  if two rows with the same date differ, since only one of them could count.
- A reading in the hour that repeats as the clocks go back can be an hour out, if readings are an
  hour or more apart, or exports meet in that hour. Export times with their offsets.

### Files and charts
- A few minutes of one season can set the shared scale, and shrink all the other roses. Use `--from`
  or `--to` to leave them out.
- Two lone `"` in a column of notes hide the rows between them, which show as "no readings". Remove
  the marks, or that column.
- A last row that's cut short in its Unix seconds can move the period by decades. Remove the row.
- Lines have to end in LF or CR LF. A history with bare CRs is one line, and may be just a comment.
- `-o` knows a result by its wording, and keeps one that you've added words to. But it can't see a
  change to just the numbers or a skip's reason, or a line that's copied or removed. Keep an edited
  result under another name.

## Working on it
A change has to pass `stet prove --thorough` and `stet test --thorough --scripts`. Start reading at
src/main.stet, and then `make` in src/survey.stet, which works out all that is drawn or printed.

Each .tests file in src/ is named for its module or its subject. Their shared helpers are in
command.tests, which runs the program, samples.tests, which writes CSV, stations.tests, which makes
surveys, and helpers.tests. The scripts in test/ run the built program.
