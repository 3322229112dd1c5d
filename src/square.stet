// Tells whether a pair could hide or meet in a small square of the globe. None can if the wind
// there is steady, since then it isn't calm, or if its slope is, since then it's calm at one point
// at most.
import ./sphere { Vector }
import ./spot { Slopes, calm_share }
import ./wind { Blend, Wind }

// Values are steady if none is off their mean by this share of it. The limit for one wind is
// tighter, so that a square which meets it also meets the other over a time that's short enough.
pub const steady_throughout = 0.5
pub const steady_at_once = 0.35

// `across` and `along` lead from its center to its sides. Winds are measured against `force`.
pub type Square { center: Vector, across: Vector, along: Vector, force: F64 }

// Returns none if all that the gusts bring there is lost in rounding.
pub fn Square.around(center: Vector, radius: F64, winds: [Wind]) -> Square? {
  force = winds.map(wind => wind.blend(center).force).max() else panic("there's a wind")
  if force < 1e-300 { return none }
  across = (center.unit_perpendicular() else panic("a point has length 1")) * radius
  Square { center, across, along: center.cross(across), force }
}

// Whether the wind is calm in one place at most, within `radius` of `center`. If `longest` is
// given, that place has to be shorter.
pub fn is_quiet(wind: Wind, center: Vector, radius: F64, longest: F64? = none) -> Bool {
  radius <= wind.smooth_distance(center)
    and Square.around(center, radius, [wind]) is some(around)
    and around.squared_to(wind).valley_unrest([wind], longest) is some(share)
    and share < steady_at_once
}

// Takes one wind, or a few that it passes through smoothly. Returns a share to compare with the
// limits above, or none if the gusts cancel too nearly to tell.
pub fn Square.unrest(self, winds: [Wind]) -> F64? {
  var blends = List<Blend>()
  for wind in winds {
    for at in 0..9 { blends.push(@blend(wind, F64(at % 3 - 1), F64(at / 3 - 1))) }
  }

  if are_calm(blends) { return none }
  velocities = blends.map(blend => blend.velocity)
  overall = spread(velocities)

  // It's no use looking for a valley if each of the winds is far from calm.
  if velocities.chunks(9).all(one_wind => spread(one_wind) < steady_at_once) { return overall }
  min(overall, try @squared_to(winds[winds.size / 2]).valley_unrest(winds, none))
}

// Turns it so that the wind changes fastest across it.
fn Square.squared_to(self, wind: Wind) -> Square {
  across = Slopes.at(wind, @center).steepest() * @across.length()
  Square { ..self, across, along: @center.cross(across) }
}

// If the wind changes steadily across the square, it can only be calm on the floor of a valley,
// where the part that changes is 0. Judging the floor alone spares us the tiny squares that a
// nearly calm line would need.
fn Square.valley_unrest(self, winds: [Wind], longest: F64?) -> F64? {
  var walls = List<Vector>(), lefts = List<Vector>(), rights = List<Vector>()
  for wind in winds {
    for y in [-1.0, 0.0, 1.0] {
      left = @blend(wind, -1.0, y).velocity
      middle = @blend(wind, 0.0, y).velocity
      right = @blend(wind, 1.0, y).velocity
      walls.extend([middle - left, right - middle])
      lefts.push(left)
      rights.push(right)
    }
  }

  var shape = spread(walls)
  if shape >= steady_throughout { return shape }

  // The floor may lie beyond a side.
  wall = mean(walls)
  beyond = max(shape, min(spread_along(lefts, wall), spread_along(rights, wall * -1.0)))
  if beyond < steady_at_once { return beyond }

  // Five points show the floor dipping twice, where three could take it for a straight slope.
  var floor = List<Blend>(), slopes = List<Vector>()
  for wind in winds {
    var guess = 0.0, last = 0.0
    for step in 0..5 {
      (x, blend) = @floor(wind, guess, F64(step) / 2.0 - 1.0, wall) else return beyond
      shape = max(shape, x.abs() / farthest_floor * steady_throughout)
      if step > 0 { slopes.push(blend.velocity - floor[floor.size - 1].velocity) }
      floor.push(blend)
      (guess, last) = (if step == 0 { x } else { 2.0 * x - last }, x)
    }
  }

  if shape < steady_throughout and are_calm(floor) { return none }
  level = spread(floor.map(blend => blend.velocity))

  // A floor that's all but calm has to climb out of that soon enough.
  if longest is some(length)
      and (level >= steady_at_once or floor.any(blend => blend.is_under(2.0 * calm_share)))
      and mean(slopes).length() * length / @along.length() < 2.0 * calm_share * floor[2].force {
    return beyond
  }

  min(beyond, max(shape, min(level, spread(slopes))))
}

// How far from the middle a valley's floor may stray, where a side is at 1.
const farthest_floor = 2.5

// Goes across to where the wind has no part along `wall`, by the secant method. `wall` is about how
// much the wind changes from the middle to a side.
fn Square.floor(self, wind: Wind, guess: F64, y: F64, wall: Vector) -> (F64, Blend)? {
  var x = guess, blend = @blend(wind, x, y), slope = wall.length_squared()
  for _ in 0..12 {
    height = blend.velocity.dot(wall)
    if height.abs() <= calm_share / 100.0 * blend.force * wall.length() { return (x, blend) }
    move = -height / slope
    x += move
    if not (x.abs() < 2.0 * farthest_floor) { return none }
    next = @blend(wind, x, y)
    change = (next.velocity - blend.velocity) * (1.0 / move)
    (blend, slope) = (next, change.dot(wall))

    // The last short way can be taken on trust.
    rest = change * (blend.velocity.dot(wall) / slope)
    if rest.length_squared() < 1e-4 * blend.velocity.length_squared() {
      return (x, Blend { ..blend, velocity: blend.velocity - rest })
    }
  }

  none
}

fn Square.blend(self, wind: Wind, x: F64, y: F64) -> Blend {
  blend = wind.blend(sphere.unit(@center + @across * x + @along * y))
  Blend { velocity: blend.velocity * (1.0 / @force), force: blend.force / @force }
}

fn are_calm(blends: [Blend]) -> Bool { blends.all(blend => blend.is_under(calm_share)) }

fn mean(vectors: [Vector]) -> Vector {
  var total = Vector.zero()
  for vector in vectors { total += vector }
  total * (1.0 / F64(vectors.size))
}

// Returns how far the farthest is from their mean, as a share of that.
fn spread(vectors: [Vector]) -> F64 {
  center = mean(vectors)
  if center.length_squared() == 0.0 { return F64.infinity() }
  var farthest = 0.0
  for vector in vectors { farthest = max(farthest, (vector - center).length_squared()) }
  (farthest / center.length_squared()).sqrt()
}

// The same for their parts along `direction`, which have to go with it and not against it.
fn spread_along(vectors: [Vector], direction: Vector) -> F64 {
  spread(vectors.map(vector => direction * max(vector.dot(direction), 0.0)))
}
