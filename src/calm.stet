// Names the calm points of a wind by what it does around each.
import ./slide
import ./sphere { Vector }
import ./spot { Slopes }
import ./wind { Wind }
import ./winding { Knot }

pub table Kind | winding: Int {
  whirl        | 1
  source       | 1
  sink         | 1
  saddle       | -1
}

pub data Calm { point: Vector, kind: Kind }

pub fn Calm.winding(self) -> Int { @kind.winding }

pub fn find_calms(wind: Wind) -> List<Calm> {
  claim result.sum(calm => calm.winding()) == 2

  // However a globe is combed, there's somewhere that it fails.
  claim any calm in result { calm.kind is not :saddle }

  amplified = wind.amplified()
  knots = winding.find_knots(amplified)
  var calms = List<Calm>()
  for knot in knots { calms.append(calms_of(amplified, knot, knots)) }

  calms
}

// A knot that winds several times is that many calm points in one place. One that winds twice
// forward is a dipole, where the air leaves on one side and returns on the other.
fn calms_of(wind: Wind, knot: Knot, knots: [Knot]) -> List<Calm> {
  claim result.sum(calm => calm.winding()) == knot.winding

  if knot.winding == 1 {
    own = Calm { point: knot.point, kind: classify(wind, pinpoint(wind, knot.point)) }
    is_alone = knots.count(other => (other.point - knot.point).length() < row_length) == 1
    return if is_alone { [leader_of_row(wind, own) else own] } else { [own] }
  }

  var calms = List<Calm>()
  for index in 0..knot.winding.abs() {
    kind: Kind = if knot.winding < 0 { :saddle } else if index % 2 == 0 { :source } else { :sink }
    calms.push(Calm { point: knot.point, kind })
  }

  calms
}

// In radians. Three calm points in a row that count as one are no farther apart than this.
const row_length = 0.005

// A knot may be two +1s with a saddle between, and the search stops at either by chance. If their
// kinds differ, this returns the steeper one, which is the farther from the saddle. A source wins
// unless it's much flatter, so that mirror images don't tie.
fn leader_of_row(wind: Wind, found: Calm) -> Calm? {
  claim if result is some(calm) { calm.winding() == 1 }

  along = found.point.cross(Slopes.at(wind, found.point).steepest()) * row_length
  first = try end_of_row(wind, found.point, along)
  last = try end_of_row(wind, found.point, along * -1.0)
  between = slide_across(wind, sphere.unit(first.point + last.point))
  if first.kind == last.kind or steepness(wind, between) >= 0.0 { return none }
  leads = [first, last].map(
    end => steepness(wind, end.point) * if end.kind is :source { 3.0 } else { 1.0 }
  )
  if leads[0] > leads[1] { first } else { last }
}

// From outside a row, Newton's method comes to its nearer end.
fn end_of_row(wind: Wind, found: Vector, along: Vector) -> Calm? {
  claim if result is some(calm) { calm.winding() == 1 }

  start = slide_across(wind, sphere.unit(found + along))
  point = slide_across(wind, try slide.to_point_exactly(wind, start, 2.0 * row_length))
  if (point - found).length() > row_length or steepness(wind, point) <= 0.0 { return none }
  Calm { point, kind: classify(wind, point) }
}

fn steepness(wind: Wind, point: Vector) -> F64 { Slopes.at(wind, point).determinant() }

// In radians. A calm point is no farther than this from where the search stops.
const search_error = 0.001

// The search may stop a little way off. Where the wind has hardly any slope in some direction, the
// slope that far off can be all of another kind. A whirl's own calm points are known exactly.
fn pinpoint(wind: Wind, found: Vector) -> Vector {
  axis_end = wind.axis_ends().first_where(end => {
    (end - found).length() < search_error and wind.share_at(end).length() < 1e-14
  })

  axis_end else slide_across(wind, slide.to_point_exactly(wind, found, search_error) else found)
}

// Even if a point is too flat to be placed along a nearly calm line, it can be put right on it.
fn slide_across(wind: Wind, start: Vector) -> Vector {
  slide.toward_line(wind, start, search_error)
}

// Without this, rounding would decide a tie, and an inflow of 45 could flicker between two kinds.
const tie_margin = 1e-6

// Rounding can change a slope by about this much.
const slope_rounding = 2e-14

// Takes a point that winds once. Near it the wind is a linear map of the offset. Its eigenvalues'
// real part is how fast the air moves out, and their imaginary part is how fast it goes round. The
// greater one decides, and a tie is a whirl.
fn classify(wind: Wind, point: Vector) -> Kind {
  claim result.winding == 1

  slopes = Slopes.at(wind, point)
  (divergence, determinant) = (slopes.divergence(), slopes.determinant())
  if divergence.abs() <= slope_rounding { return :whirl }

  // Air that flows out or in, and can't be seen to go round, doesn't.
  doubt = slope_rounding * slopes.size()
  if determinant > doubt
      and divergence * divergence < 2.0 * (determinant * (1.0 + tie_margin) + doubt) {
    return :whirl
  }

  if divergence > 0.0 { :source } else { :sink }
}

// Such as "saddle -1".
pub fn Calm.label(self) -> Text {
  claim result == if @kind is :saddle { "saddle -1" } else { "{@kind.name} +1" }

  "{@kind.name} {if @winding() > 0 { "+" } else { "" }}{@winding()}"
}
