// Names the calm points of a wind by what it does around each.
import ./sphere { Vector }
import ./wind { Wind }
import ./winding { Knot }

pub type Kind = whirl | source | sink | saddle

pub data Calm { point: Vector, winding: Int, kind: Kind }

pub fn find_calms(wind: Wind) -> List<Calm> {
  claim result.sum(calm => calm.winding) == 2
  claim every calm in result {
    calm.winding != 0 and (calm.kind is :saddle) == (calm.winding < 0)
  }

  // However a globe is combed, there's somewhere that it fails.
  claim not result.is_empty()

  winding.find_knots(wind)
    .map(knot => Calm { point: knot.point, winding: knot.winding, kind: classify(wind, knot) })
}

// Near a calm point the wind is a linear map of the offset. Its eigenvalues' real part is how fast
// the air moves out, and their imaginary part is how fast it goes round. The greater one decides.
fn classify(wind: Wind, knot: Knot) -> Kind {
  if knot.winding < 0 { return :saddle }

  right = knot.point.unit_perpendicular() else panic("a point has length 1")
  up = knot.point.cross(right)
  (rightward, upward) = (slope(wind, knot.point, right), slope(wind, knot.point, up))
  divergence = rightward.dot(right) + upward.dot(up)
  determinant = rightward.cross(upward).dot(knot.point)

  // On a calm ring the determinant is lost in rounding. The wind there shears, and nothing flows
  // out.
  rounding = 1e-8 * (rightward.length_squared() + upward.length_squared())
  if divergence * divergence < 2.0 * max(determinant, rounding) { return :whirl }
  if divergence > 0.0 { :source } else { :sink }
}

// Returns how fast the wind changes, going from `point` in `direction`.
fn slope(wind: Wind, point: Vector, direction: Vector) -> Vector {
  step = 1e-5
  ahead = wind.at(sphere.unit(point + direction * step))
  behind = wind.at(sphere.unit(point - direction * step))
  (ahead - behind) * (0.5 / step)
}

// Such as "saddle -1".
pub fn Calm.label(self) -> Text {
  "{@kind.name} {if @winding > 0 { "+" } else { "" }}{@winding}"
}
