// A bar that stands for the period, on which other times can be marked.
//
// `-o` knows a result by its lines. If you add or change one, give own_output.stet its new form,
// and keep the old one.
import markup
import time
import zone { Zone }
import ./svg { Point }
import ./timestamps { Instant }

pub const height = 16

// A jam of a few hours has to show on a bar of many years.
const narrowest_mark = 2.0
const most_year_labels = 16

pub data TimeBar { corner: Point, width: Int, start: Instant, end: Instant }

pub fn TimeBar.draw(self, station_zone: Zone) -> Html {
  "{svg.box(@corner, F64(@width), F64(height), "period")}{@year_labels(station_zone)}"
}

// Where a time is on the bar's top edge.
pub fn TimeBar.point_at(self, at: Int) -> Point {
  Point { ..@corner, x: @corner.x + F64(@width) * F64(at - @start) / F64(@end - @start) }
}

// A box from `start` to `end`, which stands on the bar's bottom edge.
pub fn TimeBar.mark(self, start: Int, end: Int, class: Str, mark_height: Int = height) -> Html {
  left = @point_at(start)
  length = max(@point_at(end).x - left.x, narrowest_mark)
  svg.box(left.moved(0, height - mark_height), length, F64(mark_height), class)
}

// A tick at each New Year, or at every few if there are many.
fn TimeBar.year_labels(self, station_zone: Zone) -> Html {
  first = station_zone.to_local(Moment.from_seconds(@start)).date.year
  last = station_zone.to_local(Moment.from_seconds(@end)).date.year
  var shapes = List<Html>()
  for year in first + 1..=last by (last - first) / most_year_labels + 1 {
    new_year = station_zone.start_of_day(time.Date { year, month: 1, day: 1 }).seconds()
    tick = @point_at(new_year).moved(0, height)
    shapes.push(svg.line(tick, tick.moved(0, 5), "grid"))
    shapes.push(svg.text(tick.moved(0, 16), "small middle", "{year}"))
  }

  "{shapes}"
}
