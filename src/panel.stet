// Draws one rose, with its title, rings and caption.
//
// `-o` knows a result by its lines. If you add or change one, give own_output.stet its new form,
// and keep the old one.
import markup
import ./compass { Bearing }
import ./rose { Rose }
import ./scale { Scale }
import ./svg { Point }

pub const width = 400
pub const height = 440

// Calms have no direction, so they're written in a hub, and the petals grow from its edge.
const hub_radius = 22.0
const outer_radius = 154.0

// The part of its sector that a petal fills.
const petal_fill = 0.88

pub fn draw(corner: Point, title: Str, rose: Rose, scale: Scale) -> Html {
  proved require scale.fits(rose)

  top = corner.moved(width / 2, 0)
  center = top.moved(0, 242)
  var shapes: List<Html> = [
    svg.text(top.moved(0, 24), "heading middle", title),
    svg.text(top.moved(0, 44), "note middle", caption(rose)),
    grid(center, scale),
  ]
  if rose.observed() > 0 {
    shapes.push(petals(center, rose, scale))
    shapes.push(ring_labels(center, rose, scale))
    shapes.push(svg.text(center, "calm middle", percent(rose.calm, rose.observed())))
    shapes.push(svg.text(center.moved(0, 11), "small middle", "calm"))
  }

  if rose.mean_bearing is some(bearing) { shapes.push(mean_marker(center, bearing)) }
  "<g class='rose'>\n{shapes}</g>\n"
}

pub fn percent(part: Int, whole: Int) -> Text { "{(100.0 * F64(part) / F64(whole)).to_fixed(1)}%" }

// Such as "40 min", "7.5 h" or "270.2 days".
pub fn rough_length(seconds: Int) -> Text {
  if seconds < 120 { return "{seconds} s" }
  (unit, name) = if seconds < 7200 {
    (60.0, "min")
  } else if seconds < 172_800 {
    (3600.0, "h")
  } else {
    (86_400.0, "days")
  }

  "{(F64(seconds) / unit).to_fixed(1).without_trailing_zeros()} {name}"
}

fn caption(rose: Rose) -> Text {
  if rose.observed() == 0 { return "no usable readings" }
  mean = rose.mean_bearing.map(bearing => "mean from {compass.describe(bearing)}")
    else "no mean direction"
  "{rough_length(rose.observed())} observed · {mean}"
}

fn radius_at(reach: F64) -> F64 { hub_radius + reach * (outer_radius - hub_radius) }

fn ring_radius(ring: Int, scale: Scale) -> F64 { radius_at(F64(ring) / F64(scale.rings)) }

fn grid(center: Point, scale: Scale) -> Html {
  var shapes = List<Html>()
  for ring in 0..=scale.rings {
    shapes.push(svg.circle(center, ring_radius(ring, scale), "grid"))
  }

  for at, name in ["N", "NE", "E", "SE", "S", "SW", "W", "NW"] {
    degrees = 45.0 * F64(at)
    class = if at % 2 == 0 { "cardinal middle" } else { "small middle" }
    shapes.push(
      svg.line(center.toward(degrees, hub_radius), center.toward(degrees, outer_radius), "grid")
    )
    shapes.push(svg.text(center.toward(degrees, outer_radius + 20.0).moved(0, 4), class, name))
  }

  "{shapes}"
}

fn petals(center: Point, rose: Rose, scale: Scale) -> Html {
  proved require scale.fits(rose) and rose.cells.sum() + rose.calm > 0
  claim before Scale.reach(used, _, of) { used == scale and of == rose }

  stacks = rose.petals()
  sector_degrees = 360.0 / F64(stacks.size)
  var shapes = List<Html>()
  for sector, stack in stacks {
    from = (F64(sector) - petal_fill / 2.0) * sector_degrees
    to = (F64(sector) + petal_fill / 2.0) * sector_degrees
    var stacked = 0
    for class, seconds in stack {
      invariant stacked == stack[..class].sum()

      if seconds == 0 { continue }

      // No class is negative, so a part of the stack is no longer than the whole petal.
      prove every each in stack { each >= 0 }
      prove stack[class + 1..].sum() >= 0 and stacked >= 0
      inner = radius_at(scale.reach(stacked, rose))
      stacked += seconds
      outer = radius_at(scale.reach(stacked, rose))
      shapes.push(svg.wedge(center, from, to, inner, outer, "speed{class}"))
    }
  }

  "{shapes}"
}

// The labels run along the shortest petal, where they hide the least.
fn ring_labels(center: Point, rose: Rose, scale: Scale) -> Html {
  stacks = rose.petals()
  emptiest = stacks.find_min_by(stack => stack.sum()) else panic("a rose has sectors")
  degrees = 360.0 * F64(emptiest) / F64(stacks.size)
  var shapes = List<Html>()
  for ring in 1..=scale.rings {
    at = center.toward(degrees, ring_radius(ring, scale)).moved(0, 3)
    shapes.push(svg.text(at, "small middle halo", "{ring * scale.percent_per_ring}%"))
  }

  "{shapes}"
}

// An arrowhead on the rim, which points the way the mean wind blows.
fn mean_marker(center: Point, bearing: Bearing) -> Html {
  degrees = compass.to_degrees(bearing)
  tip = center.toward(degrees, outer_radius)
  svg.path([tip, tip.toward(degrees - 19.0, 12.0), tip.toward(degrees + 19.0, 12.0)], "mean")
}
