// Finds where the wind winds around a point, by halving patches of a chart of the globe.
//
// Along any edge, we count the times that the wind swings through due west, with counterclockwise
// as positive. A patch's winding number is the total of those swings around its border. Patches
// that share an edge count it with opposite signs, so everything cancels over the whole globe,
// except that the compass itself turns once around each of the chart's two poles. That leaves 2.
import math { pi, tau }
import parallel
import vectors { Vec2, vec2, vec3 }
import ./sphere { Compass, Vector }
import ./square
import ./wind { Wind }

// A tiny patch, and how many times the wind turns counterclockwise on one such walk around it.
pub data Knot { point: Vector, winding: Int }

// Calm points that are closer than this, in radians, count as being in one place. It's about a
// tenth of a degree, which is less than a pixel.
pub const resolution = 0.002

// Patches with a winding number are halved down to this size, and edges down to the next.
const knot_size = 1e-6
const shortest_edge = 1e-9

// The halves of a patch as large as this are searched on separate cores.
const shared_radius = 0.5

pub fn find_knots(wind: Wind) -> List<Knot> {
  claim result.sum(knot => knot.winding) == 2
  claim every knot in result { knot.winding != 0 }

  rim = pi / 2.0 - knot_size
  (south_west, south_east) = (sample(wind, 0.0, -rim), sample(wind, tau, -rim))
  (north_west, north_east) = (sample(wind, 0.0, rim), sample(wind, tau, rim))
  seam = swings(wind, south_west, north_west)
  band = Patch {
    south_west,
    south_east,
    north_west,
    north_east,
    south: swings(wind, south_west, south_east),
    north: swings(wind, north_west, north_east),
    west: seam,
    east: seam,
  }

  var knots = List<Knot>()
  add_knot(edit knots, Knot { point: chart(0.0, pi / 2.0).point, winding: 1 + band.north })
  add_knot(edit knots, Knot { point: chart(0.0, -pi / 2.0).point, winding: 1 - band.south })
  for knot in search(wind, band) { add_knot(edit knots, knot) }

  knots
}

// Adds a knot, or merges it with one that's too close to tell apart, which may cancel both.
fn add_knot(edit knots: List<Knot>, knot: Knot) {
  claim knots.sum(each => each.winding) == (old knots).sum(each => each.winding) + knot.winding
  claim if (old knots).all(each => each.winding != 0) { knots.all(each => each.winding != 0) }

  if knot.winding == 0 { return }
  at = knots.find_where(other => (other.point - knot.point).length() < resolution) else {
    knots.push(knot)
    return
  }

  knots[at].winding += knot.winding
  if knots[at].winding == 0 { _ = knots.remove(at) }
}

// Returns a knot for each of the smallest patches that wind, however close together they are.
fn search(wind: Wind, patch: Patch) -> List<Knot> {
  claim result.sum(knot => knot.winding) == patch.winding()

  if not needs_halving(wind, patch) {
    if patch.winding() == 0 { return [] }
    return [Knot { point: patch.middle(), winding: patch.winding() }]
  }

  (first, second) = halve(wind, patch)
  if patch.radius() < shared_radius { return search(wind, first) + search(wind, second) }
  (found, more) = parallel.both_complete(() => search(wind, first), () => search(wind, second))
  found + more
}

// The corners of a patch, and the swings along each side, going east or north.
type Patch {
  south_west: Sample,
  south_east: Sample,
  north_west: Sample,
  north_east: Sample,
  south: Int,
  north: Int,
  west: Int,
  east: Int,
}

fn Patch.winding(self) -> Int { @south + @east - @north - @west }

fn Patch.extent(self) -> Vec2<F64> { @north_east.position - @south_west.position }

// All of it is this near to its middle.
fn Patch.radius(self) -> F64 { @extent().length() / 2.0 }

fn Patch.middle(self) -> Vector {
  position = @south_west.position.mix(@north_east.position, 0.5)
  chart(position.x, position.y).point
}

// A patch whose winding number is 0 may still hold a pair that cancels, unless its wind is steady.
// That takes nine samples, which are no farther apart than the wind is smooth.
fn needs_halving(wind: Wind, patch: Patch) -> Bool {
  size = patch.extent().max_abs_component()
  if patch.winding() != 0 { return size > knot_size }
  if size < resolution / 2.0 { return false }

  corners = [patch.south_west, patch.south_east, patch.north_west, patch.north_east]
  mean = (corners[0].wind + corners[1].wind + corners[2].wind + corners[3].wind) * 0.25
  if corners.any(corner => size > 2.0 * corner.smooth_distance) { return true }

  // The wind can be alike at the corners, and still dip to nothing on a side or in the middle.
  strays = corners.any(corner => corner.strays_from(mean))
    or [(0, 3), (0, 1), (0, 2), (1, 3), (2, 3)].any(
      ((from, to)) => midway(wind, corners[from], corners[to]).strays_from(mean)
    )
  strays and not square.is_quiet(wind, patch.middle(), patch.radius())
}

fn Sample.strays_from(self, mean: Vec2<F64>) -> Bool {
  (@wind - mean).length() > mean.length() / 2.0
}

// Cuts across the longer side. Of a side that's cut, the second half gets whatever swings the first
// doesn't have, so that rounding can never lose one.
fn halve(wind: Wind, patch: Patch) -> (Patch, Patch) {
  claim result.0.winding() + result.1.winding() == patch.winding()

  if patch.extent().x > patch.extent().y {
    bottom = midway(wind, patch.south_west, patch.south_east)
    top = midway(wind, patch.north_west, patch.north_east)
    cut = swings(wind, bottom, top)
    south = swings(wind, patch.south_west, bottom)
    north = swings(wind, patch.north_west, top)
    (
      Patch { ..patch, south_east: bottom, north_east: top, south, north, east: cut },
      Patch {
        ..patch,
        south_west: bottom,
        north_west: top,
        south: patch.south - south,
        north: patch.north - north,
        west: cut,
      },
    )
  } else {
    left = midway(wind, patch.south_west, patch.north_west)
    right = midway(wind, patch.south_east, patch.north_east)
    cut = swings(wind, left, right)
    west = swings(wind, patch.south_west, left)
    east = swings(wind, patch.south_east, right)
    (
      Patch { ..patch, north_west: left, north_east: right, west, east, north: cut },
      Patch {
        ..patch,
        south_west: left,
        south_east: right,
        west: patch.west - west,
        east: patch.east - east,
        south: cut,
      },
    )
  }
}

// The wind at one position on the chart. Both are given as (east, north). `rounding` is about how
// far off the wind may be.
type Sample { position: Vec2<F64>, wind: Vec2<F64>, rounding: F64, smooth_distance: F64 }

// The chart is tilted at an arbitrary angle. People put whirls on the poles and the equator, and
// those shouldn't lie right on its lines.
fn chart(longitude: F64, latitude: F64) -> Compass {
  // Both sides of the seam are exactly the same line.
  upright = Compass.at(latitude, if longitude == tau { 0.0 } else { longitude })
  Compass { point: tilt(upright.point), east: tilt(upright.east), north: tilt(upright.north) }
}

const chart_axis: Compass = Compass.at(0.6180339, 0.7853 + 0.3141)

fn tilt(vector: Vector) -> Vector {
  (chart_axis.east * 0.96 + chart_axis.north * 0.28) * vector.x
    + (chart_axis.north * 0.96 - chart_axis.east * 0.28) * vector.y
    + chart_axis.point * vector.z
}

// Around a very flat calm point, only rounding errors are left of the wind, and they'd wind every
// which way. The search adds this share of the gusts' force to drown them. It's far below the
// share at which they count as canceling, and it's no part of the wind that's drawn.
const dither: Vector = vec3(0.61e-14, 0.53e-14, 0.59e-14)

fn sample(wind: Wind, longitude: F64, latitude: F64) -> Sample {
  compass = chart(longitude, latitude)
  blend = wind.blend(compass.point)
  velocity = blend.velocity + dither * blend.force
  Sample {
    position: vec2(longitude, latitude),
    wind: vec2(velocity.dot(compass.east), velocity.dot(compass.north)),
    rounding: blend.force * F64.epsilon(),
    smooth_distance: wind.smooth_distance(compass.point),
  }
}

fn midway(wind: Wind, from: Sample, to: Sample) -> Sample {
  position = from.position.mix(to.position, 0.5)
  sample(wind, position.x, position.y)
}

// Counts the swings through west along an edge. It halves the edge until the wind along each piece
// changes so evenly that it can't have gone round the other way.
fn swings(wind: Wind, from: Sample, to: Sample) -> Int {
  length = (to.position - from.position).max_abs_component()
  if length < shortest_edge { return direct_swing(from.wind, to.wind) }

  middle = midway(wind, from, to)
  bend = (middle.wind - from.wind.mix(to.wind, 0.5)).length()
  tolerance = max(least_speed(from.wind, to.wind) / 4.0, middle.rounding)
  if length <= middle.smooth_distance and bend <= tolerance {
    return direct_swing(from.wind, to.wind)
  }

  swings(wind, from, middle) + swings(wind, middle, to)
}

// Returns the lowest speed on the way, if the wind changed evenly from one velocity to the other.
fn least_speed(from: Vec2<F64>, to: Vec2<F64>) -> F64 {
  change = to - from
  if from.dot(change) >= 0.0 { return from.length() }
  if to.dot(change) <= 0.0 { return to.length() }
  from.cross(to).abs() / change.length()
}

// Returns 1 or -1 if the wind passes west when it turns the short way round, and otherwise 0.
fn direct_swing(from: Vec2<F64>, to: Vec2<F64>) -> Int {
  if from.y >= 0.0 and to.y < 0.0 and from.cross(to) > 0.0 { return 1 }
  if from.y < 0.0 and to.y >= 0.0 and from.cross(to) < 0.0 { return -1 }
  0
}
