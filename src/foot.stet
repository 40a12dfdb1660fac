// The foot of the chart, which lists the jams and marks them on a time bar. With a history, it does
// the same for the eras and the skips.
//
// `-o` knows a result by its lines. If you add or change one, give own_output.stet its new form,
// and keep the old one.
import markup
import ./compass
import ./panel
import ./paragraph
import ./survey { Survey }
import ./svg { Point, row_height }
import ./time_bar { TimeBar }

// If a line of this changes, add the old one to own_output.stet's `style_lines`.
const history_style: Html = embed "history_style.html"

const bar_top = 16
const list_top = 74
const list_gap = 12

// Skips only take the lower half of the bar, so that they can't hide a jam.
const skip_height = time_bar.height / 2

pub data Block { shapes: Html, height: Int }

pub fn draw(corner: Point, width: Int, survey: Survey) -> Block {
  bar = TimeBar { corner: corner.moved(0, bar_top), width, start: survey.start, end: survey.end }
  if survey.settings.history is none {
    without_history(corner, bar, survey)
  } else {
    with_history(corner, bar, survey)
  }
}

fn without_history(corner: Point, bar: TimeBar, survey: Survey) -> Block {
  if survey.listed.jams.is_empty() { return no_jams(corner) }

  heading = svg.text(corner, "heading", "When the vane seemed jammed")
  jams = jam_list(corner.moved(0, list_top), bar, survey)
  Block {
    shapes: "{heading}{bar.draw(survey.settings.zone)}{jams.shapes}",
    height: list_top + jams.height,
  }
}

// Each list has a row above it for its title, which shows the mark that it has on the bar.
fn with_history(corner: Point, bar: TimeBar, survey: Survey) -> Block {
  eras = era_list(corner.moved(0, list_top + row_height), survey)
  jams_top = list_top + row_height + eras.height + list_gap
  jams = jam_list(corner.moved(0, jams_top + row_height), bar, survey)
  skips_top = jams_top + row_height + jams.height + list_gap
  skips = skip_list(corner.moved(0, skips_top + row_height), bar.width, survey)
  height = skips_top + row_height + skips.height

  shapes: List<Html> = [
    svg.text(corner, "heading", "The station through its history"),
    bar.draw(survey.settings.zone),
    "{survey.listed.eras[1..].map(era => pin(bar.point_at(era.start), time_bar.height))}",
    eras_title(corner.moved(0, list_top)),
    eras.shapes,
    jams_title(corner.moved(0, jams_top)),
    jams.shapes,
    "{survey.listed.skips.map(skip => bar.mark(skip.start, skip.end, "skip", skip_height))}",
    skips_title(corner.moved(0, skips_top)),
    skips.shapes,
  ]
  Block { shapes: "{history_style}{shapes}", height }
}

fn era_list(corner: Point, survey: Survey) -> Block {
  var rows = List<Html>()
  for at, era in survey.listed.eras {
    words = "{survey.describe_times(era.start, era.end)}, {era.mounting.describe()}"
    rows.push(svg.text(corner.moved(0, at * row_height), "label", words))
  }

  Block { shapes: "{rows}", height: rows.size * row_height }
}

// Lists the jams in two columns, and marks each on the bar.
fn jam_list(corner: Point, bar: TimeBar, survey: Survey) -> Block {
  if survey.listed.jams.is_empty() { return no_jams(corner) }

  rows = survey.listed.jams.size.ceil_div(2)
  var shapes = List<Html>()
  for at, jam in survey.listed.jams {
    shapes.push(bar.mark(jam.start, jam.end, "jam"))

    (column, row) = (at / rows, at % rows)
    stuck = "stuck at {compass.describe(jam.bearing)} for {panel.rough_length(jam.end - jam.start)}"
    words = "{survey.describe_times(jam.start, jam.end)}, {stuck}"
    shapes.push(svg.text(corner.moved(column * bar.width / 2, row * row_height), "label", words))
  }

  Block { shapes: "{shapes}", height: rows * row_height }
}

fn skip_list(corner: Point, width: Int, survey: Survey) -> Block {
  if survey.listed.skips.is_empty() { return note(corner, "No time was skipped.") }

  var rows = List<Html>()
  for skip in survey.listed.skips {
    words = "{survey.describe_times(skip.start, skip.end)}, {skip.reason}"
    for row in paragraph.rows(words, width) {
      rows.push(paragraph.draw_row(corner.moved(0, rows.size * row_height), width, row))
    }
  }

  Block { shapes: "{rows}", height: rows.size * row_height }
}

fn no_jams(corner: Point) -> Block { note(corner, "The vane never seemed jammed.") }

fn note(corner: Point, words: Str) -> Block {
  Block { shapes: svg.text(corner, "note", words), height: row_height }
}

fn eras_title(corner: Point) -> Html { list_title(corner, pin(corner.moved(7, -5), 6), "Vanes") }

fn jams_title(corner: Point) -> Html {
  list_title(corner, svg.box(corner.moved(0, -11), 14.0, 12.0, "jam-key"), "Jams")
}

fn skips_title(corner: Point) -> Html {
  mark = svg.box(corner.moved(0, -skip_height), 14.0, F64(skip_height), "skip-key")
  list_title(corner, mark, "Skips")
}

fn list_title(corner: Point, mark: Html, title: Str) -> Html {
  "{mark}{svg.text(corner.moved(22, 0), "list", title)}"
}

// The mark for a change of vane. Its head is above `top`.
fn pin(top: Point, length: Int) -> Html {
  svg.path([top.moved(0, length), top, top.moved(-4, -7), top.moved(4, -7), top], "change")
}
