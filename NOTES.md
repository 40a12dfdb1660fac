# Notes

## Open questions
- Should a vane with narrow positions have its logger's rounding undone? It's treated just as
  `--vane 8`, which doesn't do that for the positions in between. So if 22.5° is written as 22 and
  67.5° as 68, the ticket's even wind gives petals of 1345 to 1355 s. With `--sectors 8` it gives 2695
  to 2705 s, where 16 positions give 2700 s each. Mending that would change `--vane 8` too.

## Rules that must always hold
1. Petal time, calm time and excluded time add up to the whole period, to the second.
2. A reading counts for as long as it lasted, however often the station was logging.
3. A calm never adds to any direction.
4. Winds just either side of north average to north.
5. Wind that came evenly from all round in each era draws a round rose, for vanes of 4 to 360
   positions, any turns and any count of sectors. Exports that are rounded differently need a
   `vane` entry between them.
6. A jam, as it's defined below, draws no petal, however little of it is in the period, and the chart
   says when that part was.
7. All the seasonal roses share one scale, and every petal fits on it.
8. Saving never destroys anything that this program didn't make. It replaces only an empty file, or
   a chart or tables that it made, and never the history that was given.
9. A vane that stays within a degree of one direction through 12 windy readings and `--jam` of wind,
   in one era and with no outages, skips or incomplete readings, has a jam listed in that time,
   whatever came before. The last reading of all isn't among the 12. A range lists just the part of
   that jam that's in the period.
10. Every wind in a listed jam is within 2° of its direction or is a stray, and none draws a petal.
11. A mark for one column never changes how the other is read.
12. The speeds and directions reported during a skip change nothing in the result.
13. No turn changes the petal time, the calm time or the excluded time.
14. Each part of a petal is within a second of its fair share, however many vanes there were.
15. A range that covers all of the readings gives exactly the same result as no range.
16. No time outside the period is counted or listed.

## Other rules
- A cell that can't be read stops the run, with its file and line. That includes a speed above 500,
  which no wind reaches in any unit, and a time outside the years 1 to 9998.
- Cells may be separated by commas, semicolons, tabs or bars. With the last three, 3,5 means 3.5.
- If just one of those four gives a header with all three columns, it's the file's separator.
  Otherwise the separator is guessed from the counts of cells in the first 20 rows.
- A mark for "no value" that's a number matches cells with exactly that value, before any rounding.
  So 255 matches 255.0 but not 255.001, and 0 matches neither 360 nor N. Where a cell may have a
  decimal comma, so may a mark. Any other mark matches its text, in any case.
- Columns' names are matched in any case. A name that's needed and matches two columns stops the run.
- Only A to Z match in any case, in names and in marks. Other letters have to be as they're written.
- Times are cut to whole seconds, and speeds to hundredths. Unix seconds have 9 or 10 digits.
- A file with readings is refused if every time in it is ten digits that make a real date from 1900
  to 2099 and an hour from 00 to 24. Each file is judged alone. In any other file, ten digits are
  Unix seconds, even if they were meant as YYMMDDHHMM.
- A file is refused if every time in it is a date alone, and any two rows with the same date differ
  in speed or direction, as read. Each file is judged alone. The date may be written in any way, a
  missing value differs from any other, and a calm's direction counts here.
- A reading describes the time after it, so the last one counts for no time.
- Of readings in the same second, the last one given counts, so overlapping exports do no harm.
- A local time that happens twice, as the clocks go back, is taken as the one that continues the
  order of the rows around it, so those rows have to be as they were logged, or reversed. One that
  the clocks skip is read with the offset from before the change.
- A reading with no speed, or with wind but no direction, is excluded. A calm needs no direction.
- An era's vane is the coarsest of 8, 16, 32, 36, 64 and 72 positions that explains 99% of its
  moves, or else it has 360. Its positions needn't include north, if it has reported over half of
  them.
- A coarser vane than that, with any count of positions from 4 up, is recognized once it has
  reported every one of them, if they make 99% of its moves. Until then, it needs `--vane`.
- A vane is found without its jams. Unless `--jam` or a count of positions fixes the limit, the jams
  of 48, 24, 12 and then 6 hours are each left out in turn, until what's left shows a vane with that
  limit. This stops at the limit of the vane that's found with the jams still in.
- In that search, a stretch that would be a jam at 6 hours counts as one move, to its first
  direction, however it flickers within 2°. Its strays still count as moves.
- A vane that's found with 16 positions is treated as `--vane 8`, with its limit for jams, if it has
  reported over half of them, and each of either set of eight has at most a quarter of the windy time
  of its two neighbors together. That leaves out the jams that finding it left out, and reports that
  are at no position. A count that's given always stands.
- `--vane` gives only the count of positions, and the readings show where they are. If the readings
  don't fit such a vane, the positions start from north.
- A direction stands for the whole arc around its position, and each sector gets its part of that
  arc. Each rose is rounded to seconds by itself, so a petal's seasons may sum to a few seconds more
  or less than the whole period's petal.
- A jam is at least 12 windy readings within 2° of the first, with `--jam` worth of wind in all.
  Calms and strays don't end one, and nor do outages that add up to less than `--jam` between two of
  its winds. Any other wind does.
- Any windy reading that isn't in an earlier jam may begin one. The earliest that does is taken, with
  its direction, and the jam runs as far as it goes.
- A jam's calms are excluded with it. A calm's direction is ignored, even when finding jams.
- A stray is one windy reading over 45° from a jam's direction, if the next is back within 2° and
  the jam has had 12 since its start or its last stray. The last reading of all can't be that next
  one. A stray is treated as a calm in the jam: it's excluded, counts toward neither the 12 readings
  nor `--jam`, and the outages on either side of it add up.
- There are at most six speed classes, in the smallest round step that covers 99% of the windy time.
  A speed on a boundary is in the faster class.
- Seasons are whole months, starting with December to February, and pool all the years.
- A petal's length from the hub is its share of the time on its rose that wasn't excluded.
- The mean direction is weighted by time and not by speed. None is given if the winds nearly cancel,
  leaving a mean vector of 5% or less.
- A reading belongs to the era in which it was taken, for as long as it lasts. So a jam's last
  reading can take it past the end of its era.
- Each era's vane and jams are found from its own readings as reported, by its own vane's limit
  unless `--jam` is given. Its turn is then added in petals, means and listed jams. An era with no
  wind is listed with 360 positions, unless a count was given.
- A skipped second counts once, as skipped, even in an outage, a jam or another skip. When finding
  jams, it's an outage.
- A skip ends the reading that's running, and from its end to the next reading is "no readings".
  Readings inside it are ignored, but must be readable, and can still begin or end the period.
- In a history, `--from` and `--to`, a date alone is the start of that day, and a time that happens
  twice is the earlier. Times may be in the years 0 to 9999, may have spaces around them, and are cut
  to whole seconds before they're compared.
- `vane` and `skip` are in lower case. A turn has no exponent, and no third decimal, even a 0. A
  comment may be indented. Bytes that aren't UTF-8 are read as U+FFFD.
- A history is refused, with its file and line, for an unknown entry, a missing, extra or bad field,
  a blank reason, a skip that doesn't end after it starts, or a second vane entry at one instant.
- With a history, even an empty one, the tables and the SVG list the eras and the skips, and give
  the skipped time. Both lists go by the starts that were given, with ties in the file's order.
  Their times are cut to the period, and any with no time in it is left out.
- The SVG's time bar marks skips and changes of vane. If it lists several eras, its subtitle counts
  them in place of the vane's positions.
- The tables give a reason as it was written. The SVG wraps a long one, and shows U+FFFD for each
  control character or mark that changes the direction of text.
- A range never changes what a second counts as. Vanes and jams are found from all the readings,
  whatever the range, so it can differ from a file that was cut by hand.
- A listed jam's times and length are cut to the period, and it keeps its direction. It's left out
  if it has no time in the period, but is listed if that time is only a calm, an outage or a skip.
- A reading from before the period keeps its era's vane and turn, even if that era isn't listed.
- A file counts as the program's own if it's one whole chart or set of tables, and every line has
  wording that the program writes. Its numbers and its skips' reasons may be anything.
- `-o /dev/stdout` and the like write to the stream, even if it leads to a file of the owner's,
  unless that's the history or begins with the readings' header.
- A bad `--from` or `--to` is reported before any file is read.
- With no readings, or readings at just one time that's in the range, the message is the same as
  with no range. If that one time is outside the range, it's given as the earliest and the latest.
