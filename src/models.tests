// Slow, plain ways to find out what a wind does. They use nothing of the program but the wind.
import ./scene { Scene }
import ./sphere { Vector }
import ./wind { Wind }

// Slides downhill to a calm point by Newton's method, which knows nothing of winding numbers.
pub fn newton(wind: Wind, start: Vector) -> Vector? {
  var point = start
  for _ in 0..30 {
    right = try point.unit_perpendicular()
    up = point.cross(right)
    velocity = wind.at(point)
    a = (wind.at(sphere.unit(point + right * 1e-7)) - velocity) * 1e7
    b = (wind.at(sphere.unit(point + up * 1e-7)) - velocity) * 1e7
    move = (right * b.cross(velocity).dot(point) + up * velocity.cross(a).dot(point))
      * (1.0 / a.cross(b).dot(point))
    if move.length() < 1e-9 { return point }
    point = try (point + move * min(1.0, 0.2 / move.length())).normalize()
  }

  none
}

// Where a calm point is at some time.
pub data Sighting { time: F64, point: Vector }

// Carries a calm point forward, in steps that are too small for it to be taken for another. It
// stops before `end` if the point can't go on, which is when it cancels.
pub fn carry(scene: Scene, start: Sighting, end: F64) -> Sighting {
  var here = start, step = 1e-4
  while here.time < end and step > 1e-11 {
    time = min(here.time + step, end)
    if newton(scene.wind_at(time), here.point) is some(point)
        and (point - here.point).length() < 0.001 {
      here = Sighting { time, point }
      step *= 1.2
    } else {
      step /= 2.0
    }
  }

  here
}
