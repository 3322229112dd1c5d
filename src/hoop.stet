// Draws the ring on the globe, with its inside tinted and arrows that point downwind.
import markup
import math { pi }
import ./ring { Ring }
import ./view { View }
import ./walk { Arrow }
import ./sphere

pub fn draw(circle: Ring, arrows: [Arrow], views: [View]) -> Html {
  "{views.map(half => draw_half(circle, arrows, half))}"
}

fn draw_half(circle: Ring, arrows: [Arrow], half: View) -> Html {
  // It's a hair too wide, so that a ring which lies right along it is drawn on both halves.
  horizon = Ring { center: half.eye, radius: pi / 2.0 + 1e-4 }
  edge = circle.part_inside(horizon)
  outline = edge + horizon.part_inside(circle)

  // In radians. Long arrows would bury a small ring.
  length = min(0.03 + 0.2 * circle.radius.sin(), 0.1)
  var arrow_paths = ""
  for arrow in arrows {
    walker = circle.walker_at(arrow.place)
    if not half.shows(walker.point) { continue }
    tip = walker.point + sphere.rotate(walker.east, walker.point, arrow.bearing) * length
    arrow_paths.add(view.arrow(half.project(walker.point), half.project(tip)))
  }

  "<path class='tint' d='{half.whole_line(outline)}'/><path class='ring' d='{half.whole_line(edge)}'/><path class='ring-arrows' d='{arrow_paths}'/>"
}
