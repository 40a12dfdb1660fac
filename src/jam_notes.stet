// The foot of the chart: a bar for the whole period with each jam marked on it, and a list of them.
import markup
import time
import ./compass
import ./panel
import ./survey { Survey }
import ./svg { Point }

const bar_top = 16
const bar_height = 16
const list_top = 74
const row_height = 20

// A jam of a few hours has to show on a bar of many years.
const narrowest_mark = 2.0
const most_year_labels = 16

pub fn height(survey: Survey) -> Int {
  if survey.jams.is_empty() { row_height } else { list_top + rows(survey) * row_height }
}

// The list has two columns.
fn rows(survey: Survey) -> Int { survey.jams.size.ceil_div(2) }

pub fn draw(corner: Point, width: Int, survey: Survey) -> Html {
  if survey.jams.is_empty() {
    return svg.text(corner, "note", "The vane never seemed jammed.")
  }

  bar = corner.moved(0, bar_top)
  var shapes: List<Html> = [
    svg.text(corner, "heading", "When the vane seemed jammed"),
    svg.box(bar, F64(width), F64(bar_height), "period"),
    year_labels(bar, width, survey),
  ]
  for at, jam in survey.jams {
    left = along(bar, width, jam.start, survey)
    length = along(bar, width, jam.end, survey).x - left.x
    shapes.push(svg.box(left, max(length, narrowest_mark), F64(bar_height), "jam"))

    (column, row) = (at / rows(survey), at % rows(survey))
    stuck = "stuck at {compass.describe(jam.bearing)} for {panel.rough_length(jam.end - jam.start)}"
    note = "{survey.describe_times(jam.start, jam.end)}, {stuck}"
    shapes.push(
      svg.text(corner.moved(column * width / 2, list_top + row * row_height), "label", note)
    )
  }

  "{shapes}"
}

fn along(bar: Point, width: Int, at: Int, survey: Survey) -> Point {
  Point { ..bar, x: bar.x + F64(width) * F64(at - survey.start) / F64(survey.end - survey.start) }
}

// A tick at each New Year, or at every few if there are many.
fn year_labels(bar: Point, width: Int, survey: Survey) -> Html {
  zone = survey.settings.zone
  first = zone.to_local(Moment.from_seconds(survey.start)).date.year
  last = zone.to_local(Moment.from_seconds(survey.end)).date.year
  var shapes = List<Html>()
  for year in first + 1..=last by (last - first) / most_year_labels + 1 {
    new_year = zone.start_of_day(time.Date { year, month: 1, day: 1 }).seconds()
    foot = along(bar, width, new_year, survey).moved(0, bar_height)
    shapes.push(svg.line(foot, foot.moved(0, 5), "grid"))
    shapes.push(svg.text(foot.moved(0, 16), "small middle", "{year}"))
  }

  "{shapes}"
}
