// Places a calm point more exactly than the search does, so that its slopes can be trusted.
import ./probe { Slopes }
import ./slide
import ./sphere { Vector }
import ./wind { Wind }

// In radians. A calm point is no farther than this from where the search stops.
const search_error = 0.001

// The search may stop a little way off. Where the wind has hardly any slope in some direction, the
// slope that far off can be all of another kind. A whirl's own calm points are known exactly.
pub fn lone_point(wind: Wind, found: Vector) -> Vector {
  axis_end = wind.axis_ends().first_where(end => {
    (end - found).length() < search_error and wind.share_at(end).length() < 1e-14
  })

  axis_end else slide_across(wind, slide.to_point_exactly(wind, found, search_error) else found)
}

// In radians. Three calm points in a row that count as one are no farther apart than this.
pub const row_length = 0.005

// If what the search found is really two +1s with a saddle between, returns where those two are.
pub fn ends_of_row(wind: Wind, found: Vector) -> (Vector, Vector)? {
  along = found.cross(Slopes.at(wind, found).steepest()) * row_length
  first = try end_of_row(wind, found, along)
  last = try end_of_row(wind, found, along * -1.0)
  between = slide_across(wind, sphere.unit(first + last))
  if steepness(wind, between) >= 0.0 { return none }
  (first, last)
}

// From outside a row, Newton's method comes to its nearer end.
fn end_of_row(wind: Wind, found: Vector, along: Vector) -> Vector? {
  start = slide_across(wind, sphere.unit(found + along))
  point = slide_across(wind, try slide.to_point_exactly(wind, start, 2.0 * row_length))
  if (point - found).length() > row_length or steepness(wind, point) <= 0.0 { return none }
  point
}

// It's above 0 at a +1, and below 0 at a saddle.
pub fn steepness(wind: Wind, point: Vector) -> F64 { Slopes.at(wind, point).determinant() }

// Even if a point is too flat to be placed along a nearly calm line, it can be put right on it.
fn slide_across(wind: Wind, start: Vector) -> Vector {
  slide.toward_line(wind, start, search_error)
}
