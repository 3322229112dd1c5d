// Tells whether a pair could hide or meet in a small square of the globe. None can if the wind
// there is steady, since then it isn't calm, or if its slope is, since then it's calm at one point
// at most.
part valley

import ./probe { Slopes, calm_share }
import ./sphere { Vector }
import ./wind { Blend, Wind }

// Values are steady if none is off their mean by this share of it. The limit for one wind is
// tighter, so that a square which meets it also meets the other over a time that's short enough.
pub const steady_throughout = 0.5
pub const steady_at_once = 0.35

// `across` and `along` lead from its center to its sides. Winds are measured against `force`.
pub type Square { center: Vector, across: Vector, along: Vector, force: F64 }

// Returns none if all that the gusts bring there is lost in rounding.
pub fn Square.around(center: Vector, radius: F64, winds: [Wind]) -> Square? {
  force = winds.map(wind => wind.blend(center).force).max() else panic("there's a wind")
  if force < 1e-300 { return none }
  across = (center.unit_perpendicular() else panic("a point has length 1")) * radius
  Square { center, across, along: center.cross(across), force }
}

// Whether the wind is calm in one place at most, within `radius` of `center`.
pub fn is_quiet(wind: Wind, center: Vector, radius: F64) -> Bool {
  quiet_valley(wind, center, radius) is not none
}

// The same, and that place is shorter than `length`, so it's no piece of a calm line.
pub fn has_no_calm_line(wind: Wind, center: Vector, radius: F64, length: F64) -> Bool {
  valley = quiet_valley(wind, center, radius) else return false
  not (valley.floor is some(floor) and floor.may_stay_calm_for(length))
}

fn quiet_valley(wind: Wind, center: Vector, radius: F64) -> Valley? {
  if not (radius <= wind.smooth_distance(center)) { return none }
  valley = (try Square.around(center, radius, [wind])).squared_to(wind).valley([wind])
  if valley.unrest() is some(share) and share < steady_at_once { valley } else { none }
}

// Takes one wind, or a few that it passes through smoothly. Returns a share to compare with the
// limits above, or none if the gusts cancel too nearly to tell.
pub fn Square.unrest(self, winds: [Wind]) -> F64? {
  var blends = List<Blend>()
  for wind in winds {
    for at in 0..9 { blends.push(@blend(wind, F64(at % 3 - 1), F64(at / 3 - 1))) }
  }

  if are_calm(blends) { return none }
  velocities = blends.map(blend => blend.velocity)
  overall = spread(velocities)

  // It's no use looking for a valley if each of the winds is far from calm.
  if velocities.chunks(9).all(one_wind => spread(one_wind) < steady_at_once) { return overall }
  min(overall, try @squared_to(winds[winds.size / 2]).valley(winds).unrest())
}

// Turns it so that the wind changes fastest across it.
fn Square.squared_to(self, wind: Wind) -> Square {
  across = Slopes.at(wind, @center).steepest() * @across.length()
  Square { ..self, across, along: @center.cross(across) }
}

fn Square.blend(self, wind: Wind, x: F64, y: F64) -> Blend {
  blend = wind.blend(sphere.unit(@center + @across * x + @along * y))
  Blend { velocity: blend.velocity * (1.0 / @force), force: blend.force / @force }
}

fn are_calm(blends: [Blend]) -> Bool { blends.all(blend => blend.is_under(calm_share)) }

fn mean(vectors: [Vector]) -> Vector {
  var total = Vector.zero()
  for vector in vectors { total += vector }
  total * (1.0 / F64(vectors.size))
}

// Returns how far the farthest is from their mean, as a share of that.
fn spread(vectors: [Vector]) -> F64 {
  center = mean(vectors)
  if center.length_squared() == 0.0 { return F64.infinity() }
  var farthest = 0.0
  for vector in vectors { farthest = max(farthest, (vector - center).length_squared()) }
  (farthest / center.length_squared()).sqrt()
}

// The same for their parts along `direction`, which have to go with it and not against it.
fn spread_along(vectors: [Vector], direction: Vector) -> F64 {
  spread(vectors.map(vector => direction * max(vector.dot(direction), 0.0)))
}
