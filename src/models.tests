// Slow, plain ways to find out what a wind does. They use nothing of the program but the wind.
import math { tau }
import ./scene { Scene }
import ./sphere { Vector }
import ./wind { Wind }

// Slides downhill to a calm point by Newton's method, which knows nothing of winding numbers.
pub fn newton(wind: Wind, start: Vector) -> Vector? {
  var point = start
  for _ in 0..30 {
    right = try point.unit_perpendicular()
    up = point.cross(right)
    velocity = wind.at(point)
    a = (wind.at(sphere.unit(point + right * 1e-7)) - velocity) * 1e7
    b = (wind.at(sphere.unit(point + up * 1e-7)) - velocity) * 1e7
    move = (right * b.cross(velocity).dot(point) + up * velocity.cross(a).dot(point))
      * (1.0 / a.cross(b).dot(point))
    if move.length() < 1e-9 { return point }
    point = try (point + move * min(1.0, 0.2 / move.length())).normalize()
  }

  none
}

// Where a calm point is at some time.
pub data Sighting { time: F64, point: Vector }

// Carries a calm point forward or backward, in steps that are too small for it to be taken for
// another. It stops short of `end` if the point can't go on, which is when it cancels or appears.
pub fn carry(scene: Scene, start: Sighting, end: F64) -> Sighting {
  var here = start, step = 1e-7, breath = breath_around(scene.wind_at(start.time), start.point)
  while here.time != end and step > 1e-15 {
    time = end.clamp(here.time - step, here.time + step)
    wind = scene.wind_at(time)
    if newton(wind, here.point) is some(point)
        and (point - here.point).length() < 0.001
        and breath_around(wind, point).is_near(breath, breath / 5.0) {
      here = Sighting { time, point }
      breath = breath_around(wind, point)
      step *= 1.2
    } else {
      step /= 2.0
    }
  }

  // It outlasts an instant at which every gust dies away.
  beyond = end.clamp(here.time - 1e-8, here.time + 1e-8)
  (now, then) = (scene.wind_at(here.time), scene.wind_at(beyond))
  if now.blend(here.point).force < then.blend(here.point).force / 100.0
      and newton(then, here.point) is some(point) {
    return carry(scene, Sighting { time: beyond, point }, end)
  }

  here
}

// How fast the air moves just beside a calm point. One that stands still while this dies away and
// returns may be gone in between, so that mustn't be done in one step.
fn breath_around(wind: Wind, point: Vector) -> F64 {
  right = point.unit_perpendicular() else panic("a point has length 1")
  a = wind.at(sphere.unit(point + right * 1e-4))
  b = wind.at(sphere.unit(point + point.cross(right) * 1e-4))
  a.length().hypot(b.length())
}

// Names a calm point by watching the air on a tiny circle around it. Air that goes right round is a
// whirl, if the logarithm of its distance changes less on the way than its angle does. Returns none
// if that's too close to call.
pub fn kind_by_watching(wind: Wind, center: Vector) -> Text? {
  right = center.unit_perpendicular() else panic("a center has length 1")
  up = center.cross(right)
  steps = 4000
  speeds = List.filled_by(steps, step => {
    angle = tau * F64(step) / F64(steps)
    out = right * angle.cos() + up * angle.sin()
    velocity = wind.at(sphere.unit(center + out * 1e-6)) - wind.at(center)
    Speeds { outward: velocity.dot(out), around: velocity.dot(center.cross(out)) }
  })

  // Air that can't get round ends up on a line that runs straight in or out.
  var lines = List<F64>()
  for step, here in speeds {
    next = speeds[(step + 1) % steps]
    if (here.around > 0.0) != (next.around > 0.0) {
      lines.push(here.outward * next.around.abs() + next.outward * here.around.abs())
    }
  }

  if not lines.is_empty() {
    if lines.all(outward => outward > 0.0) { return "source" }
    return if lines.all(outward => outward < 0.0) { "sink" } else { "saddle" }
  }

  slope = speeds.sum(here => here.outward / here.around.abs()) / F64(steps)
  if slope.abs().is_near(1.0, 0.01) { return none }
  if slope > 1.0 { "source" } else if slope < -1.0 { "sink" } else { "whirl" }
}

type Speeds { outward: F64, around: F64 }

// Walks round a circle in tiny even steps, with its center on the left. Returns the
// counterclockwise turns that the wind makes relative to the walker's heading, plus one.
pub fn count_by_walking(wind: Wind, center: Vector, radius: F64) -> Int {
  axis = center.unit_perpendicular() else panic("a center has length 1")
  start = sphere.rotate(center, axis, radius)
  steps = 20_000
  turns = List.filled_by(steps, step => {
    point = sphere.rotate(start, center, tau * F64(step) / F64(steps))
    (heading, velocity) = (center.cross(point), wind.at(point))
    heading.cross(velocity).dot(point).atan2(heading.dot(velocity)) / tau
  })

  var total = 1.0
  for step, turn in turns {
    change = turns[(step + 1) % steps] - turn
    total += change - change.round()
  }

  total.round().to_int() else panic("it's finite")
}
