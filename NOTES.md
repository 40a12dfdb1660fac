# Notes

## Rules that must always hold
1. Petal time, calm time and excluded time add up to the whole period, to the second.
2. A reading counts for as long as it lasted, however often the station was logging.
3. A calm never adds to any direction.
4. Winds just either side of north average to north.
5. Wind that came evenly from all round in each era draws a round rose, for vanes of 4 to 360
   positions, any turns and any count of sectors. Exports that are rounded differently need a
   `vane` entry between them. A narrow vane is treated exactly as `--vane 8`, so it may have a small
   ripple if its logger rounds the in-between positions both ways.
6. A jam, as it's defined below, draws no petal, however little of it is in the period, and the chart
   says when that part was.
7. All the seasonal roses share one scale, and every petal fits on it.
8. Saving never destroys anything that this program didn't make. It replaces only an empty file, or
   a chart or tables that it made, and never the history that was given.
9. A vane that stays within a degree of one direction through 12 windy readings and `--jam` of wind,
   in one era and with no outages, skips or incomplete readings, has a jam listed in that time,
   whatever came before. The last reading of all isn't among the 12. A range lists just the part of
   that jam that's in the period.
10. Every wind in a listed jam is within 2° of its direction or is a stray, and none draws a petal.
11. A mark for one column never changes how the other is read.
12. The speeds and directions reported during a skip change nothing in the result.
13. No turn changes the petal time, the calm time or the excluded time.
14. Each part of a petal is within a second of its fair share, however many vanes there were.
15. A range that covers all of the readings gives exactly the same result as no range.
16. No time outside the period is counted or listed.

## Other rules

### Files of readings
- Cells are separated by commas, semicolons, tabs or bars, and with the last three, 3,5 means 3.5. If
  just one of the four gives a header with all three columns, it's the file's separator. Otherwise
  the separator is guessed from the counts of cells in the first 20 rows.
- In columns' names and in marks for "no value", A to Z match in any case, and other letters only as
  they're written. A name that's needed and matches two columns stops the run.
- A mark that's a number matches cells with exactly that value, before any rounding. So 255 matches
  255.0 but not 255.001, and 0 matches neither 360 nor N. Where a cell may have a decimal comma, so
  may a mark. Any other mark matches its text.
- A cell that can't be read stops the run, with its file and line, even in a skip or outside the
  range. That includes a speed above 500, which no wind reaches in any unit, and a time outside the
  years 1 to 9998.
- Speeds are cut to hundredths.

### Times
- All times are cut to whole seconds before they're compared. Unix seconds have 9 or 10 digits.
- Each file of readings is judged alone, and is refused if every time in it is:
  - ten digits that make a real date from 1900 to 2099 and an hour from 00 to 24, or
  - a date alone, and two rows with the same date differ in speed or direction, as read. The date
    may be written in any way, a missing value differs from any other, and a calm's direction counts
    here.
- A reading's local time that happens twice, as the clocks go back, is taken as the one that
  continues the order of the rows around it, so those rows have to be as they were logged, or
  reversed. A time that the clocks skip is read with the offset from before the change.
- In a history, `--from` and `--to`, a time that happens twice is the earlier. Those times may be in
  the years 0 to 9999, and may have spaces around them.

### What a reading counts for
- A reading describes the time after it, so the last one counts for no time.
- Of readings in the same second, the last one given counts, so overlapping exports do no harm.
- A reading with no speed, or with wind but no direction, is excluded. A calm needs no direction,
  and any that it has is ignored, even when finding jams.

### Vanes
- An era's vane is the coarsest of 8, 16, 32, 36, 64 and 72 positions that explains 99% of its
  moves. If none does, or the era has no wind, it has 360. Its positions needn't include north, if
  it has reported over half of them.
- A coarser vane than that, with any count of positions from 4 up, is recognized once it has
  reported every one of them, if they make 99% of its moves. Until then, it needs `--vane`.
- A vane is found without its jams. Unless `--jam` or a count of positions fixes the limit, the jams
  of 48, 24, 12 and then 6 hours are each left out in turn, until what's left shows a vane with that
  limit. This stops at the limit of the vane that's found with the jams still in. In that search, a
  stretch that would be a jam at 6 hours counts as one move, to its first direction, however it
  flickers within 2°. Its strays still count as moves.
- A vane that's found with 16 positions is narrow if it has reported over half of them, and each of
  either set of eight has at most a quarter of the windy time of its two neighbors together. That
  leaves out the jams that finding it left out, and reports that are at no position. A narrow vane
  has the limit for jams of `--vane 8`.
- A count of positions that's given always stands, and the readings show where they are. If the
  readings don't fit such a vane, the positions start from north.

### Jams
- A jam is at least 12 windy readings within 2° of the first, with `--jam` worth of wind in all.
  Calms and strays don't end one, and are excluded with it. Nor do outages end one, if they add up to
  less than `--jam` between two of its winds. Any other wind does.
- Any windy reading that isn't in an earlier jam may begin one. The earliest that does is taken, with
  its direction, and the jam runs as far as it goes.
- A stray is one windy reading over 45° from a jam's direction, if the next is back within 2° and
  the jam has had 12 since its start or its last stray. The last reading of all can't be that next
  one. A stray counts toward neither the 12 readings nor `--jam`, and the outages on either side of
  it add up.

### Histories, eras and skips
- `vane` and `skip` are in lower case. A turn has no exponent, and no third decimal, even a 0. A
  comment may be indented. Bytes that aren't UTF-8 are read as U+FFFD.
- A history is refused, with its file and line, for an unknown entry, a missing, extra or bad field,
  a blank reason, a skip that doesn't end after it starts, or a second vane entry at one instant.
- A reading keeps the vane and the turn of the era in which it was taken, for as long as it lasts,
  even if a range leaves that era unlisted. So a jam's last reading can take it past its era's end.
- Each era's vane and jams are found from its directions as reported, by its own vane's limit unless
  `--jam` is given. Its turn is then added in petals, means and listed jams.
- A skipped second counts once, as skipped, even in an outage, a jam or another skip. When finding
  jams, it's an outage.
- A skip ends the reading that's running, and from its end to the next reading is "no readings".
  Readings inside it can still begin or end the period.

### Ranges
- A bad `--from` or `--to` is reported before any file is read.
- A range only cuts what was found from all the readings, so it can differ from a file that was cut
  by hand. A reading counts for its part of the period, and `--hold` runs from when it was taken.
- Listed eras, skips and jams are cut to the period, and any with no time in it is left out. A jam
  keeps its direction, and is listed even if its part is only a calm, an outage or a skip.
- Readings at just one time are refused as too few, unless that time is outside the range. Then the
  range is refused, with that time as both the earliest and the latest.

### Roses
- A direction stands for the whole arc around its position, and each sector gets its part of that
  arc. Each rose is rounded to seconds by itself, so a petal's seasons may sum to a few seconds more
  or less than the whole period's petal.
- There are at most six speed classes, in the smallest round step that covers 99% of the windy time.
  A speed on a boundary is in the faster class.
- The mean direction is weighted by time and not by speed. None is given if the winds nearly cancel,
  leaving a mean vector of 5% or less.

### The lists in the tables and the chart
- With a history, even an empty one, both list the eras and the skips, and give the skipped time.
  The lists go by the starts that were given, with ties in the file's order.
- If the chart lists several eras, its subtitle counts them in place of the vane's positions.
- The tables give a skip's reason as it was written. The chart wraps a long one, and shows U+FFFD for
  each control character or mark that changes the direction of text.

### Saving
- A file counts as the program's own if it's one whole chart or set of tables, and every line has
  wording that the program writes. Its numbers and its skips' reasons may be anything.
- `-o /dev/stdout` and the like write to the stream, even if it leads to a file of the owner's,
  unless that's the history or begins with the readings' header.
