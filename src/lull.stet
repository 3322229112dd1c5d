// Finds out whether a wind's gusts cancel everywhere or along a line. Then it has no separate calm
// points to count.
//
// A line needn't wind, and can be tiny, so this quarters every cell of the globe whose wind isn't
// steady. From each of the smallest it slides down to a calm place, and tries to walk on from
// there.
import parallel
import vectors { vec3 }
import ./probe { Probe, Slopes }
import ./slide
import ./sphere { Vector }
import ./square
import ./wind { Wind }

// From the worst to the best. A wind is blurred if it's so close to one of the first two that its
// gusts cancel over a patch, or along a piece of a line. Its calm points can't be placed well.
pub table Clarity | is_countable: Bool {
  no_wind         | false
  calm_line       | false
  blurred         | true
  clear           | true
}

pub fn Clarity.is_worse_than(self, other: Clarity) -> Bool { Int(self) < Int(other) }

// These are in radians. A stride is short enough to go round the smallest circle that isn't one
// knot.
const smallest_cell = 0.008
const stride = 0.0004

// A calm line has no ends, so even a tiny circle can be walked for this many strides.
const line_strides = 1000
const blur_strides = 10

// Where the line goes on, this many strides are taken at once.
const longest_leap = 64

pub fn clarity(wind: Wind) -> Clarity {
  if probe.has_no_wind(wind) { return :no_wind }
  var octants = List<Cell>()
  for (x, y) in [(1.0, 1.0), (1.0, -1.0), (-1.0, 1.0), (-1.0, -1.0)] {
    (a, b) = (Probe.at(wind, vec3(x, 0.0, 0.0)), Probe.at(wind, vec3(0.0, y, 0.0)))
    for z in [1.0, -1.0] { octants.push([a, b, Probe.at(wind, vec3(0.0, 0.0, z))]) }
  }

  parallel.map(octants, octant => search(wind, octant)).min_by(found => Int(found))
    else panic("there are eight")
}

// The corners of a triangle.
type Cell = [Probe; 3]

fn search_all(wind: Wind, cells: [Cell]) -> Clarity {
  var worst = Clarity.clear
  for cell in cells {
    found = search(wind, cell)
    if found is :calm_line { return found }
    if found.is_worse_than(worst) { worst = found }
  }

  worst
}

fn search(wind: Wind, cell: Cell) -> Clarity {
  [a, b, c] = cell
  ab = Probe.at(wind, a.point + b.point)
  bc = Probe.at(wind, b.point + c.point)
  ca = Probe.at(wind, c.point + a.point)
  probes = [a, b, c, ab, bc, ca]
  if probes.all(probe => probe.is_calm()) { return :blurred }

  middle = sphere.unit(a.point + b.point + c.point)
  size = (a.point - b.point).length()
  if size < 3.0 * wind.smooth_distance(middle) and is_steady(probes) { return :clear }

  // Without this, a line that's only nearly calm would be cut into the smallest cells.
  radius = cell.map(corner => (corner.point - middle).length()).max() else panic("it has corners")
  if square.has_no_calm_line(wind, middle, radius, F64(blur_strides) * stride) { return :clear }
  if size > smallest_cell {
    return search_all(wind, [[a, ab, ca], [ab, b, bc], [ca, bc, c], [bc, ca, ab]])
  }

  strides = calm_strides(wind, middle)
  if strides == line_strides {
    :calm_line
  } else if strides >= blur_strides {
    :blurred
  } else {
    :clear
  }
}

fn is_steady(probes: [Probe; 6]) -> Bool {
  var total = Vector.zero()
  for probe in probes { total += probe.share }
  mean = total * (1.0 / 6.0)
  probes.all(probe => (probe.share - mean).length_squared() < mean.length_squared() / 4.0)
}

// Returns how far a calm line near `start` can be followed, up to `line_strides`.
fn calm_strides(wind: Wind, start: Vector) -> Int {
  var here = slide.onto_calm_line(wind, start) else return 0
  var heading = here.cross(Slopes.at(wind, here).steepest())
  var count = 0, leap = 1
  while count < line_strides {
    if walk_on(wind, here, heading, leap) is some(next) {
      (here, heading, count) = (next, next - here, count + leap)
      leap = min(min(2 * leap, longest_leap), line_strides - count)
    } else if leap > 1 {
      leap /= 2
    } else {
      break
    }
  }

  count
}

// Goes this many strides along a calm line, if it's still there.
fn walk_on(wind: Wind, here: Vector, heading: Vector, strides: Int) -> Vector? {
  length = stride * F64(strides)
  ahead = here + (try heading.normalize()) * length
  next = try slide.onto_calm_line(wind, ahead)
  if (next - ahead).length() > length / 2.0 { return none }

  // Some lone calm points are so flat that they have room to walk about in. A line is thin.
  aside = next.cross(next - here) * (0.5 / F64(strides))
  if Probe.at(wind, next + aside).is_calm() or Probe.at(wind, next - aside).is_calm() {
    return none
  }

  next
}
