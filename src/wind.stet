// The wind over the whole globe at one instant, which is the sum of its breezes and whirls.
import ./sphere { Vector }

// A smaller gust would be hidden by its own marker, and would slow the search for calm points.
pub const min_radius_degrees = 2.0

// One breeze or whirl. Its wind blows toward `pull` and around `spin`, and fades with the distance
// from `center`. `reach` is its radius, measured straight through the globe. `force` is the length
// of `pull` and `spin` together.
pub type Gust { center: Vector, reach: F64, force: F64, pull: Vector, spin: Vector }

// Angles are in radians. `heading` is a direction along the surface at `center`.
pub fn Gust.breeze(center: Vector, radius: F64, strength: F64, heading: Vector) -> Gust {
  Gust {
    center,
    reach: chord(radius),
    force: strength.abs(),
    pull: heading * strength,
    spin: Vector.zero(),
  }
}

// A positive strength turns counterclockwise, and `inflow` bends its wind toward the center.
pub fn Gust.whirl(center: Vector, radius: F64, strength: F64, inflow: F64) -> Gust {
  reach = chord(radius)

  // The profile x / (1 + x²)² peaks at 0.325, so this makes the top speed about `strength`.
  gain = strength / (0.325 * reach)
  Gust {
    center,
    reach,
    force: gain.abs(),
    pull: center * (gain.abs() * inflow.sin()),
    spin: center * (gain * inflow.cos()),
  }
}

pub fn Gust.blows(self) -> Bool { @force > 0.0 }

fn chord(angle: F64) -> F64 { 2.0 * (angle / 2.0).sin() }

// It's a quarter at the gust's radius. It never reaches 0, so no region is left without wind.
fn Gust.weight(self, point: Vector) -> F64 {
  nearness = @nearness(point)
  nearness * nearness
}

fn Gust.weight_gradient(self, point: Vector) -> Vector {
  (@center - point) * (4.0 * @weight(point) * @nearness(point) / (@reach * @reach))
}

fn Gust.nearness(self, point: Vector) -> F64 {
  @reach * @reach / (@reach * @reach + (point - @center).length_squared())
}

pub data Wind { gusts: List<Gust> }

// Unlike `==`, this tells 0 from -0, so whatever was worked out for one wind holds of the other.
pub fn Wind.is_same(self, other: Wind) -> Bool {
  claim result == identical(self, other)

  @gusts.size == other.gusts.size
    and every index, gust in @gusts { gust.is_same(other.gusts[index]) }
}

fn Gust.is_same(self, other: Gust) -> Bool {
  claim result == identical(self, other)

  @reach.bits() == other.reach.bits()
    and @force.bits() == other.force.bits()
    and bits_of(@center) == bits_of(other.center)
    and bits_of(@pull) == bits_of(other.pull)
    and bits_of(@spin) == bits_of(other.spin)
}

fn bits_of(vector: Vector) -> (u64, u64, u64) {
  (vector.x.bits(), vector.y.bits(), vector.z.bits())
}

// Returns the wind's velocity, which always lies along the surface.
pub fn Wind.at(self, point: Vector) -> Vector { @blend(point).velocity }

// Returns the velocity as a share of all that the gusts bring to `point`. So it's tiny only where
// they cancel, and not where they're just weak or far away.
pub fn Wind.share_at(self, point: Vector) -> Vector {
  Blend { velocity, force } = @blend(point)
  if force == 0.0 { velocity } else { velocity.map(part => part / force) }
}

// `force` is the total of the gusts' forces at a point, before any of them cancel.
pub data Blend { velocity: Vector, force: F64 }

pub fn Blend.is_under(self, share: F64) -> Bool { @velocity.length() <= share * @force }

pub inline fn Wind.blend(self, point: Vector) -> Blend {
  var sum = Sum {}
  for gust in @gusts { sum.add(gust, gust.weight(point)) }

  Blend { velocity: sum.velocity(point), force: sum.force }
}

// Returns how fast `share_at` changes, going from `point` in each of two directions along the
// surface. It's exact but for rounding, which a difference between two places would magnify.
pub fn Wind.share_slopes(self, point: Vector, directions: [Vector; 2]) -> [Vector; 2] {
  var here = Sum {}, changes = [Sum {}; 2]
  for gust in @gusts {
    (weight, gradient) = (gust.weight(point), gust.weight_gradient(point))
    here.add(gust, weight)
    for at in 0..2 { changes[at].add(gust, gradient.dot(directions[at])) }
  }

  if here.force == 0.0 { return [Vector.zero(); 2] }
  [
    here.share_slope(changes[0], point, directions[0]),
    here.share_slope(changes[1], point, directions[1]),
  ]
}

// Gusts added up, each with a weight.
type Sum { pull: Vector = Vector.zero(), spin: Vector = Vector.zero(), force: F64 = 0.0 }

fn Sum.add(edit self, gust: Gust, weight: F64) {
  @pull += gust.pull * weight
  @spin += gust.spin * weight
  @force += gust.force * weight
}

fn Sum.velocity(self, point: Vector) -> Vector {
  sphere.along_surface(@pull, point) + @spin.cross(point)
}

// `change` is how fast the weights change this sum. The surface turns under it too.
fn Sum.share_slope(self, change: Sum, point: Vector, direction: Vector) -> Vector {
  turning = @spin.cross(direction) - direction * @pull.dot(point) - point * @pull.dot(direction)
  slope = change.velocity(point) + turning - @velocity(point) * (change.force / @force)
  slope.map(part => part / @force)
}

// Returns the same wind, scaled so that its greatest force is 1. The speeds of a very faint wind
// would otherwise round to 0 when they're squared.
pub fn Wind.amplified(self) -> Wind {
  greatest = @gusts.map(gust => gust.force).filter(force => force > 0.0).max() else 1.0
  Wind {
    gusts: @gusts.map(gust => Gust {
      ..gust,
      force: gust.force / greatest,
      pull: gust.pull.map(part => part / greatest),
      spin: gust.spin.map(part => part / greatest),
    }),
  }
}

// Returns the wind that's `share` of the way to one that's only a moment away, or beyond it.
pub fn Wind.mix(self, other: Wind, share: F64) -> Wind {
  require @gusts.size == other.gusts.size

  Wind { gusts: List.filled_by(@gusts.size, at => @gusts[at].mix(other.gusts[at], share)) }
}

fn Gust.mix(self, other: Gust, share: F64) -> Gust {
  (pull, spin) = (@pull.mix(other.pull, share), @spin.mix(other.spin, share))
  Gust {
    center: @center.mix(other.center, share).normalize() else @center,
    reach: @reach + (other.reach - @reach) * share,
    force: pull.length().hypot(spin.length()),
    pull,
    spin,
  }
}

// Returns each gust's center, and the point opposite.
pub fn Wind.axis_ends(self) -> List<Vector> {
  @gusts.flat_map(gust => [1.0, -1.0].map(sense => gust.center * sense))
}

// Whether each gust has moved and grown so little since `earlier` that its own wind hasn't changed
// shape much near `point`.
pub fn Wind.is_smooth_since(self, earlier: Wind, point: Vector) -> Bool {
  require @gusts.size == earlier.gusts.size

  every index, gust in @gusts {
    was = earlier.gusts[index]
    (gust.center - was.center).length() + (gust.reach - was.reach).abs()
      <= ((point - gust.center).length_squared() + gust.reach * gust.reach).sqrt() / 3.0
  }
}

// Returns a distance, in radians, over which no gust's own wind changes much near `point`.
pub fn Wind.smooth_distance(self, point: Vector) -> F64 {
  var nearest = 0.09
  for gust in @gusts {
    if gust.reach * gust.reach >= nearest { continue }
    own = (point - gust.center).length_squared() + gust.reach * gust.reach
    if own < nearest { nearest = own }
  }

  nearest.sqrt() / 3.0
}
