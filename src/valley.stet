// If the wind changes steadily across a square, it can only be calm on the floor of a valley, where
// the part that changes is 0. Judging the floor alone spares us the tiny squares that a nearly calm
// line would need.
part of square

// There's no floor if the walls settle the matter, or if it couldn't be found.
type Valley { walls: Walls, floor: Floor? }

fn Square.valley(self, winds: [Wind]) -> Valley {
  walls = @walls(winds)
  needs_floor = walls.unevenness < steady_throughout and walls.unrest >= steady_at_once
  Valley { walls, floor: if needs_floor { @floor(winds, walls.rise) } else { none } }
}

// Returns a share as Square.unrest does. Either the walls or the floor can show that it's quiet,
// but the floor only counts as far as the valley has an even shape.
fn Valley.unrest(self) -> F64? {
  floor = @floor else return @walls.unrest
  unevenness = max(@walls.unevenness, floor.stray / farthest_floor * steady_throughout)
  if unevenness < steady_throughout and are_calm(floor.blends) { return none }
  min(@walls.unrest, max(unevenness, min(floor.wind_spread, spread(floor.changes))))
}

// `rise` is the mean change in the wind over half the square's width, and `unevenness` is the
// spread of those changes. `unrest` is low if they're even and the floor lies beyond a side, so
// that the whole square is on one wall.
type Walls { rise: Vector, unevenness: F64, unrest: F64 }

fn Square.walls(self, winds: [Wind]) -> Walls {
  var rises = List<Vector>(), lefts = List<Vector>(), rights = List<Vector>()
  for wind in winds {
    for y in [-1.0, 0.0, 1.0] {
      left = @blend(wind, -1.0, y).velocity
      middle = @blend(wind, 0.0, y).velocity
      right = @blend(wind, 1.0, y).velocity
      rises.extend([middle - left, right - middle])
      lefts.push(left)
      rights.push(right)
    }
  }

  (rise, unevenness) = (mean(rises), spread(rises))
  if unevenness >= steady_throughout { return Walls { rise, unevenness, unrest: unevenness } }
  side_spread = min(spread_along(lefts, rise), spread_along(rights, rise * -1.0))
  Walls { rise, unevenness, unrest: max(unevenness, side_spread) }
}

type Floor {
  blends: List<Blend>,    // the wind at five points along it, for each of the winds
  wind_spread: F64,       // the spread of those
  changes: List<Vector>,  // how the wind changes from each point to the next
  stray: F64,             // the farthest that a point is from the middle, where a side is at 1
  half_length: F64,       // from the middle point to an end, in radians
}

// How far from the middle a valley's floor may stray.
const farthest_floor = 2.5

// Five points show the floor dipping twice, where three could take it for a straight slope.
fn Square.floor(self, winds: [Wind], rise: Vector) -> Floor? {
  var blends = List<Blend>(), changes = List<Vector>(), stray = 0.0
  for wind in winds {
    var guess = 0.0, last = 0.0
    for step in 0..5 {
      (x, blend) = try @floor_at(wind, guess, F64(step) / 2.0 - 1.0, rise)
      stray = max(stray, x.abs())
      if step > 0 {
        changes.push(blend.velocity - blends[blends.size - 1].velocity)
      }

      blends.push(blend)
      (guess, last) = (if step == 0 { x } else { 2.0 * x - last }, x)
    }
  }

  wind_spread = spread(blends.map(blend => blend.velocity))
  Floor { blends, wind_spread, changes, stray, half_length: @along.length() }
}

// Whether one wind's floor may be calm for `length` radians. That takes two things: it may be calm
// somewhere, and it's so level that half that length away it would still be all but calm.
fn Floor.may_stay_calm_for(self, length: F64) -> Bool {
  all_but_calm = 2.0 * calm_share
  may_be_calm = @wind_spread >= steady_at_once or @blends.any(blend => blend.is_under(all_but_calm))
  climb = mean(@changes).length() * length / @half_length
  may_be_calm and climb < all_but_calm * @blends[2].force
}

// Goes across to where the wind has no part along `rise`, by the secant method.
fn Square.floor_at(self, wind: Wind, guess: F64, y: F64, rise: Vector) -> (F64, Blend)? {
  var x = guess, blend = @blend(wind, x, y), slope = rise.length_squared()
  for _ in 0..12 {
    height = blend.velocity.dot(rise)
    if height.abs() <= calm_share / 100.0 * blend.force * rise.length() { return (x, blend) }
    move = -height / slope
    x += move
    if not (x.abs() < 2.0 * farthest_floor) { return none }
    next = @blend(wind, x, y)
    change = (next.velocity - blend.velocity) * (1.0 / move)
    (blend, slope) = (next, change.dot(rise))

    // The last short way can be taken on trust.
    rest = change * (blend.velocity.dot(rise) / slope)
    if rest.length_squared() < 1e-4 * blend.velocity.length_squared() {
      return (x, Blend { ..blend, velocity: blend.velocity - rest })
    }
  }

  none
}
