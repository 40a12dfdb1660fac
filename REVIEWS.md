# Reviews

Bugs 1, 2, 6, 7 and 8 below have been mended, and so have the gaps on readings with other names,
narrow positions and `--time-column date`. The owner has settled bugs 3, 4 and 9 as the rules, and
the rest stand as limits. README.md gives those that a user is likely to meet.

## 2027-01-08, at e319fcf

### What was tried
- 1,500 made-up stations with eras, skips, jams and ranges, against a separate model of NOTES.md. The
  period, its petal, calm, incomplete and jammed time, and the listed jams agreed exactly. The speed
  classes' totals agreed to within the rounding of their cells. Every SVG was well-formed XML, with
  control characters in the skips' reasons.
- Every vane from 4 to 360 positions, upright and turned, under four kinds of rounding. Each was
  found, and drew a round rose.
- The clocks going back in four zones, with reversed, doubled, split and overlapping exports.
- Odd cells, times and options, byte order marks, files cut short, links, a full disk, and the
  program's own output as its input.
- Ten years of one reading a minute, in steady and drifting wind and with a jam every 12 minutes:
  under 6 s and 650 MB. With a new era every day it took 19 s.

No bug was found in `--from` or `--to`.

### Bugs, worst first
The first two use this as `in.csv`:

    time,speed,direction
    2026-01-10 06:00,1.2,315
    2026-01-10 06:40,2.2,45

**1. `-o` overwrites an export that has a title above its header.**

    (echo 'My station'; cat in.csv) > export.csv
    tail -n +2 export.csv | windrose -o export.csv

- Right: exit 2, and keep the file. README.md says that a file of readings is never replaced, and
  rule 8 covers any file with the three columns. Without the title, a piped file is protected.
- Seen: exit 0, and the SVG replaced the very readings that it charts.

**2. `-o` overwrites a history that was given through a pipe.**

    echo 'vane,2026-01-10,16,' > h.txt
    cat h.txt | windrose in.csv --history /dev/stdin -o h.txt

- Right: exit 2, and keep the file, by README.md and rule 8. That's what happens with `< h.txt`.
- Seen: exit 0, and the SVG replaced the history. `--history <(cat h.txt)` loses it too.

**3. A jam is missed if its twelfth wind is the last reading of all.**
- Input: 12 hourly rows, from `2025-01-01 00:00,3,204` to `2025-01-01 11:00,3,204`, with `--table`.
- Right: a jam from 00:00 to 11:00, by rule 9. There are 12 windy readings and 11 hours of wind, and
  the limit is 6 hours. NOTES.md says that the last reading counts for no time and can't bring a jam
  back from a stray, but not that it's left out of the 12.
- Seen: no jam, and 39600 s of petals. Add a calm at 11:00:01, and the jam is listed.

**4. An unusual vane draws false spokes if its exports are rounded in two ways.**
- Input: rows 10 minutes apart at speed 3, through a 48-position vane's directions (0, 7.5, 15, …),
  then through the same cut to whole degrees (0, 7, 15, …), and a closing row. `--sectors 36 --table`.
- Right: 48 positions, and every petal 1600 s, as `--vane 48` gives. That's rule 5, and NOTES.md says
  that a vane is recognized once it has reported all its positions. Either half alone is round.
- Seen: "Vane: 360 positions", and petals from 1200 to 1800 s. Vanes of 128 and 256 positions are
  missed too, and can keep a ripple even with `--vane`. Those of 16, 32 and 64 are right.

**5. A vane of whole degrees can be given a count of positions that it doesn't have.**
- Input: rows as in bug 4, through each whole degree from 0 to 359 but 100, with `--table`.
- Right: 360 positions, since the reports are exactly a degree apart. `--vane 360` gives the east
  petal 12900 s, and the others 13500 s.
- Seen: "Vane: 359 positions", and every petal 13462 or 13463 s. Of eight files with 2,000 random
  whole degrees, one gave 359 positions and one 352.

### For the owner to decide
Each of these was tried, and gives no warning.
- **A range uses the vane of the whole file** (NOTES.md's open question). With an 8-position vane
  later replaced by a 16 and no history, a range over just the old vane's time left 8 of 36 petals
  empty in even wind.
- **A `vane` entry or a skip can hide a jam.** A 16-position vane was stuck for 40 hours. An entry in
  the middle had all 40 drawn as wind, and skipping the first 20 had the other 20 drawn.
- **So can finding the vane twice.** 40 hourly readings of NNE and then E, S, S give "8 positions",
  of which NNE isn't one, and so a limit of 48 hours and no jam. `--vane 16` lists the jam.
- **README.md's cure for glitches can erase a petal.** A ten-day jam at 337.5° with a 0° every five
  hours is missed. `--missing-direction 0` finds it, but also drops all the real north wind.
- **A coarse vane whose reports flicker by a degree is taken for a fine one.** With 16 positions, 16
  of 36 petals were empty in even wind. `--vane 16` nearly cures it. The limits don't name this case.
- **An hourly file that starts or ends in the repeated hour loses an hour.** With
  `--zone America/Havana`, rows at 00:00, 00:00, 01:00 and 02:00 on 2026-11-01 give 7200 s and not
  10800 s, as the first is taken for a duplicate. Doubled hourly rows, and exports that overlap in
  that hour, can be misplaced too.
- **`-o` replaces readings whose columns have other names** than this run's, such as `Date,Wind,Dir`.
- **A history whose lines end in a bare CR is one line.** If it starts with a comment, every entry is
  ignored. A file of readings like that is refused.
- **The limits that were already accepted are still large.** A year of trade wind that strayed by
  about 10° lost 66% of its time to jams on a sound 8-position vane. Two 3-hour winds took the 14
  calm days between them into a jam. Glitches in pairs hid a ten-day jam. A 16-position vane rounded
  to tens left 20 of 36 petals empty.

## 2027-01-08, at 44bd29f

The code is the same as above, so bugs 1 to 5 stand. This review looked where that one didn't.

### What was tried
- 600 made-up stations in 11 zones, with turns and 4 to 72 sectors, against a separate model of the
  seasons, the speed classes, each cell's share and the mean. All agreed. So did the SVG's petal
  lengths, outer rings, arrowheads and calms. Two charts were also looked at in a browser.
- `--vane` with every count from 4 to 360, turned and rounded. Each drew a round rose.
- 1,500 files of unevenly spaced local times as the clocks go back, oldest or newest first. Each
  gave the same tables as its Unix seconds.
- Every Unicode character in a skip's reason, marks written in many ways, the first and last years,
  quotes, and separators inside columns' names.
- Ten years of one reading a minute, with four-decimal directions, as 3,650 files, with 87,600 skips,
  and with 357 kinds of vane: each under 8 s and 700 MB.

### Bugs, worst first

**6. `-o` overwrites readings whose header the program can't read.** This is bug 1's harm, with no
title. Here is `export.csv`:

    time,speed,direction,rain (")
    2026-01-10 06:00,1.2,315,0
    2026-01-10 06:40,2.2,45,0

- Input: the file is refused for its quote, so `cut -d, -f1-3 export.csv | windrose -o export.csv`.
- Right: exit 2, and keep the file. Rule 8 covers any file with the three columns.
- Seen: exit 0, and the SVG replaced the readings. So it did for a UTF-16 export piped through
  `iconv`, one with bare CRs piped through `tr`, and bug 8's file as the `-o` of another run.

**7. A jam that flickers can have all the sound wind excluded with it.**
- Input: rows 10 minutes apart at speed 3, with `--table`. There are 48 rows at each of 0, 45, …,
  315, then 432 that alternate between 225 and 226, and a closing row.
- Right: 8 positions, one jam of 259200 s, and 230400 s of petals. That's the result with 225 in
  place of 226, or with `--vane 8`, and README.md says that what a jammed vane reports changes no
  rose. No other position is held for more than 8 hours, against that vane's limit of 48.
- Seen: "Vane: 360 positions", nine jams, and no petals at all.
- It takes a short file or era of steady wind. With 8 positions and drifting wind, the flicker
  changed 2 of 150 files that had three days before the jam, and none with a week or a month.

**8. A file with decimal commas is refused if its header has enough commas.**

    time;speed;direction;Notes (rain, snow, ice, fog, hail)
    2026-01-10 06:00;1,2;315;
    2026-01-10 06:40;2,2;45;

- Right: 2400 s of petals, as with 1.2 and 2.2. NOTES.md allows semicolons with decimal commas, and
  README.md says that other columns are ignored.
- Seen: exit 1, `no column is called "time"`, and no option sets the separator.
- `Time, UTC;Speed, m/s;Direction, deg` fails too, with those names given, as it does with tabs or
  bars. So does a comma-separated file with a column `Flags (a;b;c;d;e)` whose cells are `a;b`.

**9. Only A to Z are matched in any case.**
- Input: the header `Время,Скорость,Направление` over `in.csv`'s rows, with `--time-column время
  --speed-column скорость --direction-column направление`. Or a direction of `DÉFAUT`, with
  `--missing défaut`.
- Right: the file is read. NOTES.md says that names and marks match in any case.
- Seen: exit 1, with `no column is called "время"`, or `"DÉFAUT" isn't a direction`.

### For the owner to decide
Each of these was tried, and exits with 0.
- **A few minutes of a season can shrink all the other roses.** On the sample station,
  `--from 2024-03-01 --to '2024-12-01 00:10'` gives winter 10 minutes and a petal of 100%. The shared
  scale goes to 100%, and the roses for the other 250 days are too small to read.
- **A vane whose in-between positions are narrow draws false spokes.** With 16 positions, of which
  every second one covers just 4°, even wind drew petals that alternate ten to one. `--vane 8` cures
  it. README.md's limits don't name this case.
- **Separate date and time columns can't be read, and `--time-column date` seems to work.** It keeps
  only each day's last row. Wind from the east for 23 hours a day and from the west for the last was
  cut to 9 hours in 10 days, and the rest was put down to "no readings".
- **Two ditto marks swallow the rows between them.** With a lone `"` in a notes column at 01:00 and
  at 06:00, five hourly rows became "no readings", in a comma- or tab-separated file. That's valid
  CSV, but nothing says that rows were lost.
- **A file that's cut short in its last column can move the period by decades,** if that's the time.
  `1768026000` cut to `176802600` began the period in 1975.
- **A three-hourly station can have a reading misplaced as the clocks go back.** With
  `--zone America/New_York --hold 3h`, of rows at 23:00, 01:00 and 04:00 on the night of 2026-10-31,
  the 01:00 is taken as the earlier one, and an hour is excluded. The later one fits the spacing.
- **Listed times have no offset,** so a period in the repeated hour can read "01:30 to 01:15".
