// Carries one calm point through time, to tell what the looks before and after can't.
import ./probe { Slopes }
import ./scene { Scene, instant }
import ./slide
import ./sphere { Vector }
import ./wind { Wind }
import ./winding { resolution }

// In radians. It's too short to reach another calm point that can be told apart from this one.
pub const longest_stride = resolution / 2.0

// This is enough to go round the globe. A point that needs more is too flat to be placed.
const most_strides = 20_000

// Returns where two calm points meet, which are close together at `time` and coming together on the
// way to `end`. That needn't be halfway between them. If they only pass close by, halfway will do.
pub fn meeting(
  first: Vector,
  second: Vector,
  time: F64,
  end: F64,
  wind_at: fn(F64) -> Wind,
) -> Vector {
  a = carry_through(Fix { time, point: first }, end, wind_at).point
  b = carry_through(Fix { time, point: second }, end, wind_at).point
  sphere.unit(
    if (a - b).length() < (first - second).length() / 2.0 { a + b } else { first + second }
  )
}

// Where a calm point is at some time.
pub data Fix { time: F64, point: Vector }

pub fn Fix.is_at(self, point: Vector) -> Bool { (point - @point).length() < longest_stride }

// Goes forward or backward to the time `end`. It stops sooner if the wind loses its slope at the
// point, as it does where a pair meets and in an instant of calm.
pub fn carry(scene: Scene, start: Fix, end: F64) -> Fix {
  carry_through(start, end, time => scene.wind_at(time))
}

fn carry_through(start: Fix, end: F64, wind_at: fn(F64) -> Wind) -> Fix {
  var here = start, step = (end - start.time) / 16.0
  var slopes = (calm_beside(wind_at(start.time), start.point) else return start).1
  for _ in 0..most_strides {
    if here.time == end or step.abs() < instant / 16.0 { break }
    time = if step.abs() < (end - here.time).abs() { here.time + step } else { end }
    if calm_beside(wind_at(time), here.point) is some((point, next)) and next.are_like(slopes) {
      here = Fix { time, point }
      slopes = next
      step *= 1.25
    } else {
      step /= 2.0
    }
  }

  here
}

// Finds a calm point within a stride of `start`, and the slopes there.
fn calm_beside(wind: Wind, start: Vector) -> (Vector, Slopes)? {
  point = try slide.to_point_quickly(wind, start, longest_stride)
  (point, Slopes.at(wind, point))
}
