// The foot of a chart that has a history. Its time bar marks changes of vane, jams and skips, and
// each kind has a list, which is headed by its mark.
import markup
import ./jam_notes { bar_height, bar_top, list_top }
import ./paragraph { row_height }
import ./survey { Survey }
import ./svg { Point }

const style: Html = embed "history_style.html"

const gap = 12

// Skips only take the lower half of the bar, so that they can't hide a jam.
const skip_height = bar_height / 2

// Returns the shapes and their height.
pub fn draw(corner: Point, width: Int, survey: Survey) -> (Html, Int) {
  (eras, skips) = (survey.listed.eras, survey.listed.skips)
  era_rows =
    eras.map(era => "{survey.describe_times(era.start, era.end)}, {era.mounting.describe()}")
  skip_rows = skips.flat_map(skip => {
    paragraph.rows("{survey.describe_times(skip.start, skip.end)}, {skip.reason}", width)
  })

  jams_top = list_top + (era_rows.size + 1) * row_height + gap
  skips_top = jams_top + (max(jam_notes.rows(survey), 1) + 1) * row_height + gap
  height = skips_top + (max(skip_rows.size, 1) + 1) * row_height

  bar = corner.moved(0, bar_top)
  var shapes: List<Html> = [
    svg.text(corner, "heading", "The station through its history"),
    jam_notes.time_bar(bar, width, survey),
  ]
  for era in eras[1..] {
    shapes.push(change_mark(jam_notes.along(bar, width, era.start, survey), bar_height))
  }

  shapes.push(era_list(corner.moved(0, list_top), era_rows))
  shapes.push(jams(bar, corner.moved(0, jams_top), width, survey))
  for skip in skips {
    (left, length) = jam_notes.stretch(bar, width, skip.start, skip.end, survey)
    shapes.push(svg.box(left.moved(0, bar_height - skip_height), length, F64(skip_height), "skip"))
  }

  shapes.push(skip_list(corner.moved(0, skips_top), width, skip_rows))
  ("{style}{shapes}", height)
}

// A pin, whose head is above `top`.
fn change_mark(top: Point, length: Int) -> Html {
  svg.path([top.moved(0, length), top, top.moved(-4, -7), top.moved(4, -7), top], "change")
}

fn list_title(corner: Point, title: Str) -> Html { svg.text(corner.moved(22, 0), "list", title) }

fn era_list(corner: Point, rows: [Text]) -> Html {
  var shapes: List<Html> = [change_mark(corner.moved(7, -5), 6), list_title(corner, "Vanes")]
  for at, row in rows {
    shapes.push(svg.text(corner.moved(0, (at + 1) * row_height), "label", row))
  }

  "{shapes}"
}

fn jams(bar: Point, corner: Point, width: Int, survey: Survey) -> Html {
  mark = svg.box(corner.moved(0, -11), 14.0, 12.0, "jam-key")
  "{mark}{list_title(corner, "Jams")}{jam_notes.jams(bar, corner.moved(0, row_height), width, survey)}"
}

fn skip_list(corner: Point, width: Int, rows: [Text]) -> Html {
  mark = svg.box(corner.moved(0, -skip_height), 14.0, F64(skip_height), "skip-key")
  var shapes: List<Html> = [mark, list_title(corner, "Skips")]
  first = corner.moved(0, row_height)
  if rows.is_empty() { shapes.push(svg.text(first, "note", "No time was skipped.")) }
  for at, row in rows {
    shapes.push(paragraph.draw_row(first.moved(0, at * row_height), width, row))
  }

  "{shapes}"
}
