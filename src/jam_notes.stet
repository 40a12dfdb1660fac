// The foot of the chart: a bar for the whole period with each jam marked on it, and a list of them.
import markup
import time
import ./compass
import ./panel
import ./paragraph { row_height }
import ./survey { Survey }
import ./svg { Point }

pub const bar_top = 16
pub const bar_height = 16
pub const list_top = 74

// A jam of a few hours has to show on a bar of many years.
const narrowest_mark = 2.0
const most_year_labels = 16

pub fn height(survey: Survey) -> Int {
  if survey.listed.jams.is_empty() { row_height } else { list_top + rows(survey) * row_height }
}

// The list has two columns.
pub fn rows(survey: Survey) -> Int { survey.listed.jams.size.ceil_div(2) }

pub fn draw(corner: Point, width: Int, survey: Survey) -> Html {
  if survey.listed.jams.is_empty() { return no_jams(corner) }

  bar = corner.moved(0, bar_top)
  shapes: List<Html> = [
    svg.text(corner, "heading", "When the vane seemed jammed"),
    time_bar(bar, width, survey),
    jams(bar, corner.moved(0, list_top), width, survey),
  ]
  "{shapes}"
}

fn no_jams(corner: Point) -> Html { svg.text(corner, "note", "The vane never seemed jammed.") }

pub fn time_bar(bar: Point, width: Int, survey: Survey) -> Html {
  "{svg.box(bar, F64(width), F64(bar_height), "period")}{year_labels(bar, width, survey)}"
}

// Marks each jam on the bar, and lists it from `corner`.
pub fn jams(bar: Point, corner: Point, width: Int, survey: Survey) -> Html {
  if survey.listed.jams.is_empty() { return no_jams(corner) }

  var shapes = List<Html>()
  for at, jam in survey.listed.jams {
    (left, length) = stretch(bar, width, jam.start, jam.end, survey)
    shapes.push(svg.box(left, length, F64(bar_height), "jam"))

    (column, row) = (at / rows(survey), at % rows(survey))
    stuck = "stuck at {compass.describe(jam.bearing)} for {panel.rough_length(jam.end - jam.start)}"
    note = "{survey.describe_times(jam.start, jam.end)}, {stuck}"
    shapes.push(svg.text(corner.moved(column * width / 2, row * row_height), "label", note))
  }

  "{shapes}"
}

// The corner and the length of the mark for some time.
pub fn stretch(bar: Point, width: Int, start: Int, end: Int, survey: Survey) -> (Point, F64) {
  left = along(bar, width, start, survey)
  (left, max(along(bar, width, end, survey).x - left.x, narrowest_mark))
}

pub fn along(bar: Point, width: Int, at: Int, survey: Survey) -> Point {
  Point { ..bar, x: bar.x + F64(width) * F64(at - survey.start) / F64(survey.end - survey.start) }
}

// A tick at each New Year, or at every few if there are many.
fn year_labels(bar: Point, width: Int, survey: Survey) -> Html {
  zone = survey.settings.zone
  first = zone.to_local(Moment.from_seconds(survey.start)).date.year
  last = zone.to_local(Moment.from_seconds(survey.end)).date.year
  var shapes = List<Html>()
  for year in first + 1..=last by (last - first) / most_year_labels + 1 {
    new_year = zone.start_of_day(time.Date { year, month: 1, day: 1 }).seconds()
    foot = along(bar, width, new_year, survey).moved(0, bar_height)
    shapes.push(svg.line(foot, foot.moved(0, 5), "grid"))
    shapes.push(svg.text(foot.moved(0, 16), "small middle", "{year}"))
  }

  "{shapes}"
}
