// Draws what the calm points have just done. Each leaves a trail as it drifts. A ripple spreads
// from where a pair appears, and one closes in on where a pair has canceled.
import markup
import math { tau }
import ./sphere { Vector }
import ./ledger { Event }
import ./story { Story }
import ./view { Rib, View }

// How long these last, as fractions of the loop.
const trail_time = 0.125
const ripple_time = 0.05

// A calm point that went farther than this in one frame, in radians, may have taken any route.
const longest_hop = 0.5

pub fn draw(story: Story, frame: Int, views: [View]) -> Html {
  census = story.censuses[frame]
  trail_frames =
    (F64(story.censuses.size - 1) * trail_time).floor().to_int() else panic("it's finite")
  var paths = List<Html>()
  for point in story.shown_points(frame) {
    ribs = tapered(story.trail(frame, point, trail_frames))
    if ribs.size < 2 { continue }
    outline = views.map(view => view.ribbon(ribs)).join("")
    paths.push("<path class='{point.calm.kind.name} trail' d='{outline}'/>")
  }

  for event in story.shown_events() {
    (radius, opacity) = ripple(event, census.time) else continue
    ring = circle(event.point.calm.point, radius)
    line = views.map(view => view.line(ring)).join("")
    paths.push(
      "<path class='{event.point.calm.kind.name} ripple' opacity='{opacity.round_to(2)}' d='{line}'/>"
    )
  }

  "{paths}"
}

// Returns a ribbon that narrows to nothing along the trail. It leaves out the times that the point
// stood still, and stops at a long hop.
fn tapered(trail: [Vector]) -> List<Rib> {
  var ribs = List<Rib>(), here = trail[0]
  for age, earlier in trail {
    hop = sphere.angle_between(here, earlier)
    if hop > longest_hop { break }
    if hop < 0.005 { continue }
    side = sphere.unit(here.cross(earlier)) * (0.014 * (1.0 - F64(age) / F64(trail.size)))
    if ribs.is_empty() { ribs.push(Rib { middle: here, side }) }
    ribs.push(Rib { middle: earlier, side })
    here = earlier
  }

  ribs
}

// Returns the radius in radians and the opacity, if the event has a ripple at this time.
fn ripple(event: Event, time: F64) -> (F64, F64)? {
  age = (time - event.time).floor_mod(1.0) / ripple_time
  if age >= 1.0 { return none }

  // The two of a pair get rings of different sizes, so that both colors show.
  widest = if event.point.calm.winding() > 0 { 0.22 } else { 0.17 }
  match event.change {
    :appears => (widest * age.sqrt(), 1.0 - age)
    :cancels => (widest * (1.0 - age), 1.0 - age / 2.0)
    :becomes(_) => none
  }
}

fn circle(center: Vector, radius: F64) -> List<Vector> {
  axis = center.unit_perpendicular() else panic("a point has length 1")
  start = sphere.rotate(center, axis, radius)
  List.filled_by(49, step => sphere.rotate(start, center, tau * F64(step) / 48.0))
}
