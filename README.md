# Backyard Wind Roses

`windrose` turns a weather station's wind readings into an SVG, with a wind rose for the whole
period and one for each season, all on one scale. It weights each reading by how long it lasted,
sets calms aside, shares a coarse vane's directions among the chart's sectors, and chooses the speed
classes. Periods when the vane seemed jammed are left out, and listed under the roses.

## Running it
Build it, and try it on three years from a made-up station:

    stet build -o tmp/windrose
    python3 examples/station.py > tmp/readings.csv
    tmp/windrose tmp/readings.csv -o tmp/roses.svg
    tmp/windrose tmp/readings.csv --sectors 36 > tmp/fine.svg
    tmp/windrose tmp/readings.csv --table

It reads any number of CSV files, or standard input. Rows can be in any order, and other columns are
ignored. Times are ISO 8601 or Unix seconds. Directions are degrees or compass points, and say where
the wind came from.

    time,speed,direction
    2026-01-10 06:00,1.2,315
    2026-01-10T06:41:30Z,2.2,NNE
    2026-01-10 07:20,0,

| Option | What it sets | Default |
|-|-|-|
| `-o FILE` | where to save the result | it's printed |
| `--table` | tables of exact seconds in place of the SVG | |
| `--unit` | the speeds' unit: `mps`, `kmh`, `mph` or `knots` | `mps` |
| `--calm SPEED` | anything slower is a calm | 0.5 m/s, 2 km/h, 1 mph or 1 knot |
| `--hold TIME` | the longest that one reading lasts. The rest of a gap is excluded | `1h` |
| `--sectors N` | how many petals a rose has, from 4 to 72 | 16 |
| `--vane N` | how many positions the vane has, from 4 to 360 | found from the readings |
| `--jam TIME` | how much wind a vane must sit through to seem jammed | `48h` for up to 8 positions, `24h` up to 16, `12h` up to 72, or else `6h` |
| `--zone NAME` | the station's time zone, for seasons and for times with no offset | `UTC` |
| `--hemisphere` | `north` or `south`, for the seasons' names | `north` |
| `--time-column`, `--speed-column`, `--direction-column` | the columns' names | `time`, `speed`, `direction` |
| `--missing TEXT` | another mark for "no value", such as `-9999`. It can be repeated | blank, `-` to `---`, `NA`, `N/A`, `NaN`, `null` |

It exits with 1 for input that it can't use, 2 for a bad option, and 3 if it can't save the result.
All the readings are held in memory. Ten years of one a minute take about 6 seconds and 650 MB.

## What's proved, and what's tested
Proved, for every run that finishes:
- Petal time, calm time and excluded time add up to the seconds from the earliest reading to the
  latest, both on the whole period's rose and over the four seasons together.
- A reading is classed as a calm exactly when its speed is below the limit. A rose's petals add up
  to just the windy time that it's given, so the calms that it's given add nothing to them. That
  each stretch of time reaches the right rose, still rightly classed, is only tested.
- Sharing a direction among sectors loses no time and makes none up. That the shares are fair is
  only tested.
- A scale's outer ring reaches every petal that it was chosen for. That it's chosen for all five
  roses, and that they're drawn to it, is only tested.

Only tested: reading files, how long each reading lasts (against a minute-by-minute count), that
winds either side of north average to north, that even wind draws a round rose, recognizing the
vane, spotting jams, the speed classes, and what the SVG and the tables show.
