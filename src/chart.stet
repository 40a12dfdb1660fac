// Lays out the whole picture: the whole period and the key on the left, and the seasons beside
// them.
//
// `-o` knows a result by its lines. If you add or change one, give own_output.stet its new form,
// and keep the old one.
import markup
import ./foot
import ./panel
import ./scale { Scale }
import ./speeds
import ./survey { Survey }
import ./svg { Point, row_height }

// If a line of this changes, add the old one to own_output.stet's `style_lines`.
const style: Html = embed "style.html"

const width = 3 * panel.width
const margin = 50
const header_height = 96

// The column and row of the whole period's rose, and then of each season's.
const places = [(0, 0), (1, 0), (2, 0), (1, 1), (2, 1)]

pub fn draw(survey: Survey) -> Text {
  // Every rose is given the one scale, and every petal is measured by it.
  claim before panel.draw(_, _, _, used) { used == survey.scale() }
  claim before Scale.reach(used, _, _) { used == survey.scale() }

  notes_top = header_height + 2 * panel.height + 20
  notes = foot.draw(Point(margin, notes_top), width - 2 * margin, survey)
  height = notes_top + notes.height + 12
  shapes: List<Html> = [
    svg.box(Point(0, 0), F64(width), F64(height), "paper"),
    header(survey),
    roses(survey),
    key(Point(margin, header_height + panel.height + 24), survey),
    time_account(Point(margin, header_height + panel.height + 250), survey),
    notes.shapes,
  ]
  picture: Html = """
    <svg xmlns='http://www.w3.org/2000/svg' width='{width}' height='{height}' viewBox='0 0 {width} {height}'>
    {style}{shapes}</svg>

    """
  picture.xml()
}

fn header(survey: Survey) -> Html {
  period = survey.describe_times(survey.start, survey.end)
  vanes = match survey.listed.eras {
    [only] => "{only.mounting.vane.points} vane positions"
    several => "the vanes of {several.size} eras"
  }

  sharing = "{vanes} shared among {survey.bins.sectors} sectors"
  title = svg.text(Point(margin, 46), "title", "Where the wind came from")
  subtitle = svg.text(Point(margin, 70), "note", "{period} · {sharing} · all roses on one scale")
  "{title}{subtitle}"
}

fn roses(survey: Survey) -> Html {
  // Each of the five roses is drawn once, under its own title.
  claim panel.draw.calls.size == 5
  claim before panel.draw(_, _, _, used) { used == survey.scale() }
  claim before panel.draw(_, heading, drawn, _) {
    survey.titled_roses().get(panel.draw.calls.size) is some((title, rose))
      and heading == title
      and drawn == rose
  }

  shared = survey.scale()
  var panels = List<Html>()
  for at, (title, rose) in survey.titled_roses() {
    (column, row) = places[at]
    corner = Point(column * panel.width, header_height + row * panel.height)
    panels.push(panel.draw(corner, title, rose, shared))
  }

  "{panels}"
}

fn key(corner: Point, survey: Survey) -> Html {
  unit = survey.settings.unit.symbol
  var shapes: List<Html> = [svg.text(corner, "heading", "Wind speed ({unit})")]
  for class, label in survey.bins.classes.labels() {
    row = corner.moved(0, 28 + class * row_height)
    shapes.push(svg.box(row.moved(0, -12), 26.0, 15.0, "speed{class}"))
    shapes.push(svg.text(row.moved(36, 0), "label", label))
  }

  notes: List<Text> = [
    "Calm is below {speeds.format(survey.settings.calm_below)} {unit}.",
    "Rings are shares of the time that wasn't excluded.",
    "The arrowhead marks the mean direction.",
  ]
  for at, note in notes {
    shapes.push(svg.text(corner.moved(0, 154 + at * 18), "note", note))
  }

  "{shapes}"
}

// Shows that every second of the period is accounted for.
fn time_account(corner: Point, survey: Survey) -> Html {
  period = survey.end - survey.start
  var rows: List<(Text, Int)> = [("Petals", survey.whole.petal_time()), ("Calm", survey.whole.calm)]
  for reason in survey.exclusions() {
    rows.push(("Excluded: {reason.label}", survey.excluded_for(reason)))
  }

  rows.push(("Whole period", period))

  var shapes: List<Html> = [svg.text(corner, "heading", "Where the time went")]
  for at, (label, seconds) in rows {
    row = corner.moved(0, 28 + at * row_height)
    shapes.push(svg.text(row, "label", label))
    shapes.push(svg.text(row.moved(280, 0), "right", "{seconds.with_commas()} s"))
    shapes.push(svg.text(row.moved(335, 0), "note right", panel.percent(seconds, period)))
    if at == rows.size - 1 {
      shapes.push(svg.line(row.moved(0, -14), row.moved(335, -14), "grid"))
    }
  }

  "{shapes}"
}
