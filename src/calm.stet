// Names the calm points of a wind by what it does around each.
import ./sphere { Vector }
import ./wind { Wind }
import ./winding { Knot }

pub table Kind | winding: Int {
  whirl        | 1
  source       | 1
  sink         | 1
  saddle       | -1
}

pub data Calm { point: Vector, kind: Kind }

pub fn Calm.winding(self) -> Int { @kind.winding }

pub fn find_calms(wind: Wind) -> List<Calm> {
  claim result.sum(calm => calm.winding()) == 2

  // However a globe is combed, there's somewhere that it fails.
  claim any calm in result { calm.kind is not :saddle }

  amplified = wind.amplified()
  knots = winding.find_knots(amplified)
  var calms = List<Calm>()
  for knot in knots { calms.append(calms_of(amplified, knot)) }

  calms
}

// A knot that winds several times is that many calm points in one place. One that winds twice
// forward is a dipole, where the air leaves on one side and returns on the other.
fn calms_of(wind: Wind, knot: Knot) -> List<Calm> {
  claim result.sum(calm => calm.winding()) == knot.winding

  if knot.winding == 1 {
    return [Calm { point: knot.point, kind: classify(wind, pinpoint(wind, knot.point)) }]
  }

  var calms = List<Calm>()
  for index in 0..knot.winding.abs() {
    kind: Kind = if knot.winding < 0 { :saddle } else if index % 2 == 0 { :source } else { :sink }
    calms.push(Calm { point: knot.point, kind })
  }

  calms
}

// The search stops a little way off. Where the wind has hardly any slope at the calm point itself,
// the slope that far off can be all of another kind. A whirl's own calm points are known exactly.
fn pinpoint(wind: Wind, found: Vector) -> Vector {
  wind.axis_ends().first_where(end => {
    (end - found).length() < 0.001 and wind.share_at(end).length() < 1e-14
  }) else found
}

// Without this, rounding would decide a tie, and an inflow of 45 could flicker between two kinds.
const tie_margin = 1e-6

// Takes a point that winds once. Near it the wind is a linear map of the offset. Its eigenvalues'
// real part is how fast the air moves out, and their imaginary part is how fast it goes round. The
// greater one decides, and a tie is a whirl.
fn classify(wind: Wind, point: Vector) -> Kind {
  claim result.winding == 1

  right = point.unit_perpendicular() else panic("a point has length 1")
  up = point.cross(right)

  // Where the gusts all but cancel, what changes over a short step is mostly rounding. But a long
  // step won't do if the wind picks up just beside the point, since it would take that for a slope.
  here = wind.blend(point)
  is_faint = [right, up].all(direction => {
    (wind.at(sphere.unit(point + direction * 1e-4)) - here.velocity).length() < 1e-10 * here.force
  })

  step = if is_faint { 1e-3 } else { 1e-5 }
  (rightward, upward) = (slope(wind, point, right, step), slope(wind, point, up, step))
  divergence = rightward.dot(right) + upward.dot(up)
  determinant = rightward.cross(upward).dot(point)

  // On a nearly calm ring the determinant is lost in rounding. The wind there shears, and nothing
  // flows out.
  rounding = 1e-8 * (rightward.length_squared() + upward.length_squared())
  if divergence * divergence < 2.0 * max(determinant * (1.0 + tie_margin), rounding) {
    return :whirl
  }

  if divergence > 0.0 { :source } else { :sink }
}

// Returns how fast the wind changes, going from `point` in `direction`.
fn slope(wind: Wind, point: Vector, direction: Vector, step: F64) -> Vector {
  ahead = wind.at(sphere.unit(point + direction * step))
  behind = wind.at(sphere.unit(point - direction * step))
  (ahead - behind) * (0.5 / step)
}

// Such as "saddle -1".
pub fn Calm.label(self) -> Text {
  claim result == if @kind is :saddle { "saddle -1" } else { "{@kind.name} +1" }

  "{@kind.name} {if @winding() > 0 { "+" } else { "" }}{@winding()}"
}
