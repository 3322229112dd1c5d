// Projects the globe onto the picture, and writes the result as SVG paths.
import vectors { Vec2, vec2 }
import ./sphere { Compass, Vector }

// A position in the picture, from its top left corner.
pub type Pixel = Vec2<F64>

// One half of the globe, seen from far above `eye.point`, with north at the top.
pub data View { eye: Compass, center: Pixel, radius: F64 }

// Returns a view of the other half, drawn around `center`.
pub fn View.from_behind(self, center: Pixel) -> View {
  eye = Compass { point: @eye.point * -1.0, east: @eye.east * -1.0, north: @eye.north }
  View { eye, center, radius: @radius }
}

pub fn View.shows(self, point: Vector) -> Bool { point.dot(@eye.point) >= 0.0 }

pub fn View.project(self, point: Vector) -> Pixel {
  @center + vec2(point.dot(@eye.east), -point.dot(@eye.north)) * @radius
}

// Returns path data for the visible parts of a line over the surface.
pub fn View.line(self, points: [Vector]) -> Text {
  var path = ""
  for run in points.split_where(point => not @shows(point)) {
    if run.size > 1 { path.add(path_through(run.map(point => @project(point)))) }
  }

  path
}

// The same for a line that has already been cut off at the horizon.
pub fn View.whole_line(self, points: [Vector]) -> Text {
  if points.is_empty() { "" } else { path_through(points.map(point => @project(point))) }
}

// A cross section of a ribbon. Its edges are at `middle + side` and `middle - side`.
pub data Rib { middle: Vector, side: Vector }

// Returns path data for the outline of the visible parts of a ribbon.
pub fn View.ribbon(self, ribs: [Rib]) -> Text {
  var path = ""
  for run in ribs.split_where(rib => not @shows(rib.middle)) {
    if run.size < 2 { continue }
    left = run.map(rib => @project(rib.middle + rib.side))
    right = run.map(rib => @project(rib.middle - rib.side))
    path.add(path_through(left + right.reversed()))
  }

  path
}

// Returns path data for an arrow's shaft, and then for its head.
pub fn arrow(tail: Pixel, tip: Pixel) -> Text {
  (neck, side) = (tail.mix(tip, 0.76), (tip - tail).perpendicular() * 0.13)
  path_through([tail, tip]) + path_through([neck + side, tip, neck - side])
}

// How far a path may stray, in pixels, to save a point. That makes the files several times smaller.
const tolerance = 0.15

// Each move is from one rounded position to the next, so rounding errors don't add up.
fn path_through(pixels: [Pixel]) -> Text {
  var last = rounded(pixels[0]), kept = 0
  var path = "M{last.x} {last.y}l"
  for index in 1..pixels.size {
    if index + 1 < pixels.size and is_straight(pixels[kept..index + 2]) { continue }
    next = rounded(pixels[index])
    move = rounded(next - last)
    path.add("{if kept > 0 { " " } else { "" }}{move.x} {move.y}")
    last = next
    kept = index
  }

  path
}

// Adding 0 turns -0 into 0.
pub fn rounded(pixel: Pixel) -> Pixel { pixel.map(value => value.round_to(1) + 0.0) }

// Whether the pixels all lie close to the segment from the first to the last.
fn is_straight(pixels: [Pixel]) -> Bool {
  span = pixels[pixels.size - 1] - pixels[0]
  slack = tolerance * span.length()
  pixels.all(pixel => {
    offset = pixel - pixels[0]
    offset.cross(span).abs() < slack and -slack < offset.dot(span) < span.length_squared() + slack
  })
}
