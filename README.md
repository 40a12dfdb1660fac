# Backyard Wind Roses

`windrose` turns a weather station's wind readings into an SVG, with a wind rose for the whole
period and one for each season, all on one scale. It weights each reading by how long it lasted,
sets calms aside, shares a coarse vane's directions among the chart's sectors, and chooses the speed
classes. Periods when the vane seemed jammed are left out, and listed under the roses. A history
can say when the vane was replaced or knocked askew, and which times to skip.

Seasons are whole months, starting with December to February, and pool all the years. A petal's
length from the hub is its share of the time on its rose that wasn't excluded.

## Running it
Build it, and try it on three years from a made-up station:

    stet build -o tmp/windrose
    python3 examples/station.py > tmp/readings.csv
    tmp/windrose tmp/readings.csv -o tmp/roses.svg
    tmp/windrose tmp/readings.csv --sectors 36 > tmp/fine.svg
    tmp/windrose tmp/readings.csv --table
    tmp/windrose tmp/readings.csv --from 2024-01-01 --to 2025-01-01 > tmp/2024.svg

It reads any number of CSV files, or standard input. Rows can be in any order, apart from local times
that happen twice as the clocks go back, and other columns are ignored. Times are ISO 8601 or Unix
seconds. Directions are degrees or compass points, and say where the wind came from. In columns'
names and in marks for "no value", only A to Z match in any case.

    time,speed,direction
    2026-01-10 06:00,1.2,315
    2026-01-10T06:41:30Z,2.2,NNE
    2026-01-10 07:20,0,

| Option | What it sets | Default |
|-|-|-|
| `-o FILE` | where to save the result. A file is replaced only if it's empty, or is a chart or tables that windrose made | it's printed |
| `--table` | tables of exact seconds in place of the SVG | |
| `--from TIME` | where the period starts, as below | the earliest reading |
| `--to TIME` | where the period ends. That time isn't included | the latest reading |
| `--history FILE` | the changes of vane and the times to skip, as below | |
| `--unit` | the speeds' unit: `mps`, `kmh`, `mph` or `knots` | `mps` |
| `--calm SPEED` | anything slower is a calm | 0.5 m/s, 2 km/h, 1 mph or 1 knot |
| `--hold TIME` | the longest that one reading lasts. The rest of a gap is excluded, so raise it if the station logs less often | `1h` |
| `--sectors N` | how many petals a rose has, from 4 to 72 | 16 |
| `--vane N` | how many positions the vane has, from 4 to 360 | found from the readings |
| `--jam TIME` | how much wind a vane must sit through to seem jammed | `48h` for up to 8 positions, `24h` up to 16, `12h` up to 72, or else `6h` |
| `--zone NAME` | the station's time zone, for seasons and for times with no offset | `UTC` |
| `--hemisphere` | `north` or `south`, for the seasons' names | `north` |
| `--time-column`, `--speed-column`, `--direction-column` | the columns' names | `time`, `speed`, `direction` |
| `--missing TEXT` | another mark for "no value", such as `-9999`. A number matches that value however it's written. It can be repeated | blank, `-` to `---`, `NA`, `N/A`, `NaN`, `null` |
| `--missing-speed TEXT`, `--missing-direction TEXT` | the same for one column alone, such as a speed of `255`. All the marks add up | |

A vane of 16 positions is treated as `--vane 8` if every second one is narrow, as that would draw a
star. It has to have reported over half of them, and each narrow one has at most a quarter of the
windy time of its two neighbors together. `--vane 16` prevents this.

It exits with 1 for input that it can't use, 2 for a bad option or a file that `-o` mustn't replace,
and 3 if it can't save the result.
All the readings are held in memory. Ten years of one a minute take about 6 seconds and 550 MB.

### A station's history
Each line is an entry, in any order. Times are ISO 8601, in `--zone` unless they have an offset.

    # Reads 10° too high
    vane,2024-05-01,16,-10
    skip,2025-01-03 08:00,2025-01-13,cups frozen

- `vane,TIME,POSITIONS,TURN` begins an era, whose vane and jams are found from its own readings.
  POSITIONS acts as `--vane` for it. TURN is from -180 to 180 degrees, with at most two decimals,
  and is added to its directions. Either may be blank.
- `skip,FROM,TO,REASON` excludes the time from FROM up to TO, and ignores the readings taken in it.
  A date alone is the start of that day, so the skip above doesn't include 13 January.

The tables and the SVG list the eras and the skips, and the SVG marks them on its time bar.

### A range of dates
`--from` and `--to` take times as a history does, and either may be given alone. So
`--from 2025-01-01 --to 2026-01-01` is all of 2025 in `--zone`. The period never starts before the
earliest reading or ends after the latest. If that leaves no time, it exits with 1 and gives those
two times.

A reading counts for the part of its time that's in the period, and `--hold` runs from when it was
taken. The speed classes and the scale are chosen for the period's wind, and the eras, skips and jams
that are listed are cut to it. Vanes and jams are found from all the readings, whatever the range, so
an hour in the middle of a jam draws no petal. Every row has to be readable, whatever its date.

## Limits
Jams:
- Steady wind can pass for a jam, and so can a long calm between two winds from one direction. Raise
  `--jam` if the listed jams are real weather.
- A jam takes 12 windy readings, and the last reading of all isn't among them.
- A jam outlasts a stray, which is a lone wind over 45° away after 12 steady ones. Other glitches can
  hide a jam, and one that flickers can lose its tail. Lower `--jam`, or skip that time. Giving the
  glitch's value to `--missing-direction` also drops all the real wind from there.
- A `vane` entry or a skip in the middle of a jam can leave parts that are too short to list. Skip
  the whole jam.
- In a short file, the wind outside a jam can show too coarse a vane, whose longer limit then hides
  the jam. Give `--vane`.

Vanes:
- A jam's flicker doesn't change which vane is found. But the readings can't always say whether a
  stretch that's too short for one vane's limit is a finer vane's jam. So any with 12 readings and 6
  hours of wind within 2° counts as one move, to its first direction. If that's off the vane's
  positions, a short file of steady wind can still get 360 positions, and false jams. Give `--vane`.
  With `--jam`, that rule isn't used, and just the jams are left out.
- A coarse vane whose reports flicker all the time is taken for a fine one, and a vane of whole
  degrees that has missed a few can be given a count such as 359. Give `--vane`.
- A replaced or realigned vane can draw spokes, even in a range that has just one of the vanes,
  unless a `vane` entry in the history says when. So can a logger that averages or rounds to tens, or
  a vane of over 360 positions. Use fewer `--sectors`, or export the vane's own directions.
- Exports that are rounded differently, such as 7.5 in one and 7 in the next, need a `vane` entry
  between them.
- A narrow vane's rose has a small ripple if its logger rounds both ways, such as 22.5° to 22 and
  67.5° to 68. Export the half degrees, or give `--vane 16 --sectors 8`.

Times:
- A file whose times all look like YYYYMMDDHH is refused, and a very short file of Unix seconds from
  the 2030s can look like that. Ten digits that were meant as YYMMDDHHMM are read as Unix seconds.
  In either case, write the times as ISO 8601.
- Separate date and time columns can't be read, so join them first. A file of dates alone is refused
  if two rows with the same date differ, since only one of them could count.
- A reading in the hour that repeats as the clocks go back can be an hour out, if readings are an
  hour or more apart, or exports meet in that hour. Export times with their offsets.

Files and charts:
- A few minutes of one season can set the shared scale, and shrink all the other roses. Use `--from`
  or `--to` to leave them out.
- Two lone `"` in a column of notes hide the rows between them, which show as "no readings". Remove
  the marks, or that column.
- A last row that's cut short in its Unix seconds can move the period by decades. Remove the row.
- Lines have to end in LF or CR LF. A history with bare CRs is one line, and may be just a comment.
- `-o` knows a result by its wording, and keeps one that you've added words to. But it can't see a
  change to just the numbers or a skip's reason, or a line that's copied or removed. Keep an edited
  result under another name.

## What's proved, and what's tested
The proofs are about runs that finish. They start from the readings, history and options once
those have been read, and end at the roses, jams and scale that are handed on to be printed or
drawn. They assume Stet's claims about its own libraries, including time zones and big integers.
The limits above are in what's only tested or in the rules.

Proved:
- **The period.** It's the part of the range that's between the earliest reading and the latest, and
  is refused only if that has no time in it. No second outside it is counted, and no listed era,
  skip or jam reaches outside it. If there's time to chart, a range that covers all the readings
  gives the same result as no range. That every era and skip in the period is listed, with the right
  times, is only tested.
- **The account.** Petal time, calm time and excluded time add up to the period's seconds, on the
  whole period's rose and over the four seasons together. None of them, and no part of a petal, is
  negative.
- **Weighting by time.** Each second counts once, as what the latest reading said: a calm, a wind or
  incomplete. After `--hold` it's an outage, and a wind or a calm inside a listed jam is excluded.
  Each of the five roses has exactly the windy, calm and excluded seconds that this gives it.
- **Skips.** A second in any skip is skipped, whatever else it would have been, and from a skip's
  end to the next reading is an outage. No second takes its speed or direction from a reading in a
  skip. That such a reading changes nothing else, such as the vane that's found, is only tested.
- **Eras.** Each wind is shared out by the vane and the turn of the era in which it was read. Each
  era has the times, the turn and any count of positions that were given for it.
- **Seasons.** Each second is on the rose of its own season and no other. A season begins at the
  station's midnight. Up to the year 9997, that's also proved to match the month on the station's
  calendar, except while the clocks have gone back to an earlier date.
- **Calms.** A sector that no wind reached has no petal on any rose, wherever the vane pointed in a
  calm. Only winds are put into a mean direction. Working out the mean is only tested.
- **Fair shares.** A wind stands for an arc that's one vane position wide, and centered less than a
  degree from the reported direction plus the turn. Each sector gets the wind's time in proportion
  to its part of that arc. Each speed class of each petal is less than a second from that share,
  however many eras there are. Finding the vane and its positions is only tested, so it isn't proved
  that a rose has no false spokes. Which class a speed is in is only tested too.
- **Jams.** These rules hold in each era alone, with skipped time as an outage. They're about all
  the readings, and a range then lists just each jam's part in the period.
  - The time that's excluded for jams is just the wind and calm inside the listed ones, which don't
    overlap.
  - A jam begins and ends with a wind, and has at least 12 windy readings and `--jam` worth of wind
    within 2° of the first. Its other winds are strays, and it has no outage as long as `--jam`.
  - It runs as far as those rules allow, and every wind that could begin a jam is in one.
  - A vane that stays within a degree of one direction through 12 windy readings and `--jam` of
    wind has a jam in that time, unless outages and incomplete readings add up to `--jam`. If it
    doesn't move at all, the jam covers all of that wind.

  Counting the readings is only tested: the proofs count stretches of wind, and don't show that
  each reading makes one. The last reading of all makes none, so it isn't among the 12. The default
  for `--jam` is only tested too. A listed jam isn't proof that the vane was stuck, since a very
  steady wind looks the same.
- **One scale.** The chart draws the five roses once each, and gives them all the same scale, whose
  outer ring reaches every petal of all five. Turning shares into lengths on the page, and the rings
  and their labels, are only tested.
- **Saving.** Nothing is written but the result, and `-o`'s file is always checked first. This covers
  the whole command. That the check knows the program's own results from other files is only tested.

Only tested, besides:
- Even wind draws a round rose, for each vane from 4 to 360 positions that's found from the
  readings, with generated mountings, kinds of rounding and counts of sectors. Five vanes go through
  the command. It stays round over several eras, with generated vanes and turns, and for a vane of
  16 positions with narrow ones in between.
- No turn changes the petal, calm or excluded time, and each era has the vane and the jams that its
  readings would have alone.
- A long or odd reason for a skip leaves a valid SVG, and is wrapped by an estimate of its width.
- A vane is found among glitches, a named one draws no spokes if it misses some positions, and what
  a jammed one reports changes no rose. Nor does a jam change the vane that's found, if the sound
  wind has been all the way round.
- Winds either side of north average to north, on generated readings. If the vane seems to be
  turned, that's to within a degree.
- The jams, the petals and the excluded time agree with a minute-by-minute count on generated
  weather and ranges, and the SVG and the tables list those jams and that excluded time.
- A range changes no vane, has its own speed classes, and adds up with the range that it meets.
- Saving replaces the program's own results, and keeps any other file, or a result that was added to.
- Local times are read rightly when the clocks go back.
- A file is read by its own separator, whichever others its columns' names and its cells have.
- A mark for "no value" blanks just the cells with its value, in its own columns, and a file of
  dates and hours is refused. So is one of dates alone that would lose a row.
- Reading files and options, the messages, the speed of the search for jams, choosing the speed
  classes, the seasons' names, and the rest of what the SVG and the tables show.

Indexes, overflow and the ranges of values aren't all proved. The rest are checked as the program
runs, and stop it if they fail.
