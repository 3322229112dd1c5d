// Traces one streak along the wind.
import ./coat { Coat, Distance, Spot }
import ./sphere { Vector }
import ./wind { Wind }

// How far apart streaks are seeded, in degrees.
pub type Spacing = F64 where 1.0 <= it <= 30.0, "must be from 1 to 30"

// Returns a fraction of the spacing, in the units of a Spot.
pub fn distance(spacing: Spacing, fraction: F64) -> Distance {
  require 0.1 <= fraction <= 1.0
  claim is_about(result, spacing * fraction)

  length = (fraction * spacing.to_radians() * F64(coat.radius)).round()
  length.to_int(1, coat.radius) else panic("the fraction is out of range")
}

// A degree is 17,453.29 millionths of the radius, and `length` is right to within one of those.
pub spec fn is_about(length: Distance, degrees: F64) -> Bool {
  (F64(length) - degrees * 17_453.2925).abs() < 1.0
}

// Streaks may come within half the spacing of each other.
pub fn empty_coat(spacing: Spacing) -> Coat {
  claim is_about(result.gap, spacing * 0.5) and result.streaks.is_empty()

  Coat.new(distance(spacing, 0.5))
}

// The distance from one spot of a streak to the next, in radians. It's well under the gap, so that
// streaks can't cross between their spots.
pub fn step_length(spacing: Spacing) -> F64 { min(spacing / 4.0, 1.5).to_radians() }

// How far a streak runs each way from its root, in spacings. The ends of a longer one would thrash
// as the wind changed.
const reach = 8

// The cosine of the sharpest turn in half a step. Only near a calm point does the wind turn more.
const sharpest_turn = 0.98

// `spots[root]` is the one that it grew from.
pub data Streak { spots: List<Spot>, root: Int }

// Grows a streak both ways from `root`, or returns none if there's no room for the root itself.
pub fn grow(wind: Wind, coat: Coat, root: Spot, spacing: Spacing) -> Streak? {
  claim (result is none) == not coat.has_room(root, coat.gap)
  claim if result is some(streak) {
    every spot in streak.spots { coat.has_room(spot, coat.gap) }
  }

  if not coat.is_clear(root, coat.gap) { return none }
  var spots: List<Spot> = [root]
  extend(edit spots, wind, coat, spacing, -1.0)
  spots.reverse()
  root_index = spots.size - 1
  extend(edit spots, wind, coat, spacing, 1.0)
  Streak { spots, root: root_index }
}

// Adds spots after the last one, downwind if `sense` is 1 and upwind if it's -1. It stops at a calm
// point, or where it would crowd a neighbor or an earlier turn of the same streak.
fn extend(edit spots: List<Spot>, wind: Wind, coat: Coat, spacing: Spacing, sense: F64) {
  proved require every spot in spots { coat.has_room(spot, coat.gap) }
  claim every spot in spots { coat.has_room(spot, coat.gap) }

  step = step_length(spacing)
  steps_per_spacing = (spacing.to_radians() / step).round().to_int() else panic("a step isn't 0")
  var point = spots[spots.size - 1].point()
  for _ in 0..reach * steps_per_spacing {
    point = advance(wind, point, step * sense) else return
    spot = Spot.of(point)
    earlier = spots.first_items(max(spots.size - steps_per_spacing, 0))
    if not coat.is_clear(spot, coat.gap) or earlier.any(own => own.is_near(spot, coat.gap)) {
      return
    }

    spots.push(spot)
  }
}

// Takes one Runge-Kutta step in the wind's direction, in three dimensions, and lands on the
// surface.
fn advance(wind: Wind, point: Vector, step: F64) -> Vector? {
  a = try wind.share_at(point).normalize()
  b = try wind.share_at(sphere.unit(point + a * (step / 2.0))).normalize()
  c = try wind.share_at(sphere.unit(point + b * (step / 2.0))).normalize()
  d = try wind.share_at(sphere.unit(point + c * step)).normalize()
  if a.dot(b) < sharpest_turn or c.dot(d) < sharpest_turn or b.dot(c) < sharpest_turn {
    return none
  }

  sphere.unit(point + (a + (b + c) * 2.0 + d) * (step / 6.0))
}
