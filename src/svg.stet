// The few SVG shapes that the chart is made of. A style sheet colors them by class.
//
// `-o` knows a result by its lines. If you add or change one, give own_output.stet its new form,
// and keep the old one.
import markup

// How far apart the rows of any list are.
pub const row_height = 20

pub data Point { x: F64, y: F64 }

pub fn Point.new(x: Int, y: Int) -> Point { Point { x: F64(x), y: F64(y) } }

pub fn Point.moved(self, right: Int, down: Int) -> Point {
  Point { x: @x + F64(right), y: @y + F64(down) }
}

// `degrees` go clockwise from the top of the page.
pub fn Point.toward(self, degrees: F64, distance: F64) -> Point {
  angle = degrees.to_radians()
  Point { x: @x + distance * angle.sin(), y: @y - distance * angle.cos() }
}

fn number(value: F64) -> Text { value.to_fixed(2).without_trailing_zeros() }

fn pair(point: Point) -> Text { "{number(point.x)},{number(point.y)}" }

pub fn text(at: Point, class: Str, words: Str) -> Html {
  "<text class='{class}' x='{number(at.x)}' y='{number(at.y)}'>{words}</text>\n"
}

pub fn line(from: Point, to: Point, class: Str) -> Html { path([from, to], class) }

pub fn path(points: [Point], class: Str) -> Html {
  steps = points.map(pair).join(" L")
  "<path class='{class}' d='M{steps}'/>\n"
}

pub fn circle(center: Point, radius: F64, class: Str) -> Html {
  "<circle class='{class}' cx='{number(center.x)}' cy='{number(center.y)}' r='{number(radius)}'/>\n"
}

pub fn box(corner: Point, width: F64, height: F64, class: Str) -> Html {
  (x, y) = (number(corner.x), number(corner.y))
  "<rect class='{class}' x='{x}' y='{y}' width='{number(width)}' height='{number(height)}'/>\n"
}

// Hides whatever part of the shapes is outside a box.
pub fn clipped(corner: Point, width: Int, height: Int, shapes: Html) -> Html {
  (x, y) = (number(corner.x), number(corner.y))
  view = "{x} {y} {width} {height}"
  "<svg x='{x}' y='{y}' width='{width}' height='{height}' viewBox='{view}'>\n{shapes}</svg>\n"
}

// The part of a ring that lies between two angles, which are less than 180° apart.
pub fn wedge(center: Point, from: F64, to: F64, inner: F64, outer: F64, class: Str) -> Html {
  rim = "M{pair(center.toward(from, outer))} {arc(outer, 1, center.toward(to, outer))}"
  base = "L{pair(center.toward(to, inner))} {arc(inner, 0, center.toward(from, inner))}"
  "<path class='{class}' d='{rim} {base} Z'/>\n"
}

fn arc(radius: F64, sweep_flag: Int, end: Point) -> Text {
  "A{number(radius)},{number(radius)} 0 0 {sweep_flag} {pair(end)}"
}
