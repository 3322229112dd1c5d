// Names the calm points of a wind by what it does around each.
import ./pinpoint { row_length }
import ./probe { Slopes }
import ./sphere { Vector }
import ./wind { Wind }
import ./winding { Knot }

pub table Kind | winding: Int {
  whirl        | 1
  source       | 1
  sink         | 1
  saddle       | -1
}

pub data Calm { point: Vector, kind: Kind }

pub fn Calm.winding(self) -> Int { @kind.winding }

pub fn find_calms(wind: Wind) -> List<Calm> {
  claim result.sum(calm => calm.winding()) == 2

  // However a globe is combed, there's somewhere that it fails.
  claim any calm in result { calm.kind is not :saddle }

  amplified = wind.amplified()
  knots = winding.find_knots(amplified)
  var calms = List<Calm>()
  for knot in knots { calms.append(calms_in_knot(amplified, knot, knots)) }

  calms
}

// A knot that winds several times is that many calm points in one place. One that winds twice
// forward is a dipole, where the air leaves on one side and returns on the other.
fn calms_in_knot(wind: Wind, knot: Knot, knots: [Knot]) -> List<Calm> {
  claim result.sum(calm => calm.winding()) == knot.winding

  if knot.winding == 1 {
    own = Calm { point: knot.point, kind: classify(wind, pinpoint.lone_point(wind, knot.point)) }
    is_alone = knots.count(other => (other.point - knot.point).length() < row_length) == 1
    return if is_alone { [leader_of_row(wind, knot.point) else own] } else { [own] }
  }

  var calms = List<Calm>()
  for index in 0..knot.winding.abs() {
    kind: Kind = if knot.winding < 0 { :saddle } else if index % 2 == 0 { :source } else { :sink }
    calms.push(Calm { point: knot.point, kind })
  }

  calms
}

// A knot may be two +1s with a saddle between, and the search stops at either by chance. If their
// kinds differ, this returns the steeper one, which is the farther from the saddle. A source wins
// unless it's much flatter, so that mirror images don't tie.
fn leader_of_row(wind: Wind, found: Vector) -> Calm? {
  claim if result is some(calm) { calm.winding() == 1 }

  ends = try pinpoint.ends_of_row(wind, found)
  first = Calm { point: ends.0, kind: classify(wind, ends.0) }
  last = Calm { point: ends.1, kind: classify(wind, ends.1) }
  if first.kind == last.kind { return none }
  leads = [first, last].map(
    end => pinpoint.steepness(wind, end.point) * if end.kind is :source { 3.0 } else { 1.0 }
  )
  if leads[0] > leads[1] { first } else { last }
}

// Without this, rounding would decide a tie, and an inflow of 45 could flicker between two kinds.
const tie_margin = 1e-6

// Rounding can change a slope by about this much.
const slope_rounding = 2e-14

// Takes a point that winds once. Near it the wind is a linear map of the offset. Its eigenvalues'
// real part is how fast the air moves out, and their imaginary part is how fast it goes round. The
// greater one decides, and a tie is a whirl.
fn classify(wind: Wind, point: Vector) -> Kind {
  claim result.winding == 1

  slopes = Slopes.at(wind, point)
  (divergence, determinant) = (slopes.divergence(), slopes.determinant())
  if divergence.abs() <= slope_rounding { return :whirl }

  // Air that flows out or in, and can't be seen to go round, doesn't.
  doubt = slope_rounding * slopes.size()
  if determinant > doubt
      and divergence * divergence < 2.0 * (determinant * (1.0 + tie_margin) + doubt) {
    return :whirl
  }

  if divergence > 0.0 { :source } else { :sink }
}

// Such as "saddle -1".
pub fn Calm.label(self) -> Text {
  claim result == if @kind is :saddle { "saddle -1" } else { "{@kind.name} +1" }

  "{@kind.name} {if @winding() > 0 { "+" } else { "" }}{@winding()}"
}
