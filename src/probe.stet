// Measures the wind at one point, and how it changes around there.
import ./sphere { Vector }
import ./wind { Wind }

// Gusts cancel where less than this share of them is left. Rounding leaves up to about 1e-14.
pub const calm_share = 1e-12

// The wind at a point, as a share of all that the gusts bring there.
pub data Probe { point: Vector, share: Vector }

// Takes any point near the surface.
pub fn Probe.at(wind: Wind, near: Vector) -> Probe {
  point = sphere.unit(near)
  Probe { point, share: wind.share_at(point) }
}

pub fn Probe.is_calm(self) -> Bool { @share.length() < calm_share }

// Whether the gusts cancel everywhere.
pub fn has_no_wind(wind: Wind) -> Bool { all_over.all(point => Probe.at(wind, point).is_calm()) }

const all_over: List<Vector> = sphere.even_points(64)

// How fast the wind's share changes, going from a point in two directions at right angles.
pub type Slopes { right: Vector, up: Vector, rightward: Vector, upward: Vector }

pub fn Slopes.at(wind: Wind, point: Vector) -> Slopes {
  right = point.unit_perpendicular() else panic("a point has length 1")
  up = point.cross(right)
  [rightward, upward] = wind.share_slopes(point, [right, up])
  Slopes { right, up, rightward, upward }
}

pub fn Slopes.along(self, direction: Vector) -> Vector {
  @rightward * direction.dot(@right) + @upward * direction.dot(@up)
}

// Returns the direction in which the wind changes fastest. On a calm line, that's straight across.
pub fn Slopes.steepest(self) -> Vector {
  excess = @rightward.length_squared() - @upward.length_squared()
  angle = (2.0 * @rightward.dot(@upward)).atan2(excess) / 2.0
  @right * angle.cos() + @up * angle.sin()
}

// How fast the wind changes at all.
pub fn Slopes.size(self) -> F64 { @rightward.length() + @upward.length() }

// How fast the air spreads out.
pub fn Slopes.divergence(self) -> F64 { @rightward.dot(@right) + @upward.dot(@up) }

// It's above 0 at a calm point that winds forward, below 0 at a saddle, and 0 where they meet.
pub fn Slopes.determinant(self) -> F64 { @rightward.cross(@upward).dot(@right.cross(@up)) }

// Returns the move that would take a share of the wind to nothing, if these slopes held on the way.
pub fn Slopes.move_to_calm(self, share: Vector) -> Vector {
  normal = @right.cross(@up)
  (@right * @upward.cross(share).dot(normal) + @up * share.cross(@rightward).dot(normal))
    * (1.0 / @determinant())
}

// Returns the move in the steepest direction that would leave the least of it.
pub fn Slopes.move_across(self, share: Vector) -> Vector? {
  across = @steepest()
  slope = @along(across)
  if slope.length_squared() == 0.0 { return none }
  across * (-share.dot(slope) / slope.length_squared())
}

// Returns about how far from a calm point the wind would still be calm, if these slopes held.
pub fn Slopes.calm_radius(self) -> F64 {
  if @determinant() == 0.0 { return F64.infinity() }
  calm_share * @size() / @determinant().abs()
}

// Whether they could be those of one calm point, a moment apart.
pub fn Slopes.are_like(self, other: Slopes) -> Bool {
  change = (other.along(@right) - @rightward).length() + (other.along(@up) - @upward).length()
  change < @size() / 2.0 and 0.5 < other.determinant() / @determinant() < 2.0
}
