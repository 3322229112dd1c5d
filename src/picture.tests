// Reads a saved frame back, and compares it with a wind. It shares no drawing code with the
// program.
import math { pi, tau }
import vectors { Vec2, vec2 }
import ./calm { Calm, Kind }
import ./ring { Ring }
import ./samples { degrees_apart }
import ./sphere { Compass, Vector }
import ./wind { Wind }

// `eye` is the middle of the near side.
pub data Picture { svg: Text, eye: Compass }

type Pixel = Vec2<F64>

const globe_radius = 265.0

fn Picture.pixel_of(self, point: Vector) -> Pixel {
  (east, north) = (point.dot(@eye.east) * globe_radius, point.dot(@eye.north) * globe_radius)
  vec2(if point.dot(@eye.point) >= 0.0 { 335.0 + east } else { 945.0 - east }, 342.0 - north)
}

fn Picture.point_of(self, pixel: Pixel) -> Vector {
  is_near = pixel.x < 640.0
  east = (if is_near { pixel.x - 335.0 } else { 945.0 - pixel.x }) / globe_radius
  north = (342.0 - pixel.y) / globe_radius
  depth = max(1.0 - east * east - north * north, 0.0).sqrt()
  @eye.east * east + @eye.north * north + @eye.point * if is_near { depth } else { -depth }
}

// Toward the horizon, a pixel covers too much of the globe to measure anything by.
fn Picture.faces(self, point: Vector) -> Bool { point.dot(@eye.point).abs() > 0.5 }

// Returns what lies between each `start` and the next `end`.
fn Picture.each_between(self, start: Str, end: Str) -> List<Text> {
  @svg.split_text(start).list()[1..].map(rest => "{rest.cut_text(end).0}")
}

fn numbers_in(text: Str) -> List<F64> { text.words().filter_map(word => word.to_float()) }

// Returns the corners of each line of the paths whose tags begin with `start`.
fn Picture.lines(self, start: Str) -> List<List<Pixel>> {
  runs = @each_between(start, "'/>").flat_map(tag => tag.split('M').list()[1..].map(run => "{run}"))
  runs.map(run => {
    var corners = List<Pixel>(), here = Pixel.zero()
    for move in numbers_in(run.replace("l", " ")).chunks(2) {
      here += vec2(move[0], move[1])
      corners.push(here)
    }

    corners
  })
}

fn Picture.streaks(self) -> List<List<Vector>> {
  @lines("<path class='hair").map(line => line.map(pixel => @point_of(pixel)))
}

pub fn Picture.expect_streaks_to_follow(self, wind: Wind) {
  var errors = List<F64>()
  for points in @streaks() {
    for index in 1..points.size {
      (from, to) = (points[index - 1], points[index])
      if not (@faces(from) and @faces(to)) { continue }
      middle = @point_of(@pixel_of(from).mix(@pixel_of(to), 0.5))
      errors.push(degrees_apart(to - from, wind.at(middle)))
    }
  }

  errors.sort()
  expect errors.size > 50
  expect errors[errors.size / 2] < 1.0 and errors[errors.size - 1] < 15.0
}

pub fn Picture.expect_even_streaks(self, spacing: F64) {
  var earlier = List<Vector>(), length = 0.0
  crowded = (spacing / 2.0 - 0.1).to_radians().cos()
  for points in @streaks() {
    facing = points.filter(point => @faces(point))
    expect facing.all(point => earlier.all(other => point.dot(other) < crowded))
    earlier.extend(facing)
    for index in 1..points.size { length += degrees_apart(points[index - 1], points[index]) }
  }

  // The globe has 41,253 square degrees.
  expect 0.8 < length * spacing / 41_253.0 < 1.25
}

// A comet is at most 3.6 pixels from its middle to its edge.
pub fn Picture.expect_comets_on_streaks(self) {
  (streaks, corners) = (@lines("<path class='hair"), @lines("<path fill='#").flat_map(line => line))
  expect corners.size > 4 * streaks.size
  for index in 0..corners.size by 31 {
    if not @faces(@point_of(corners[index])) { continue }
    expect streaks.any(line => {
      any at in 1..line.size { distance_to(corners[index], line[at - 1], line[at]) < 4.0 }
    })
  }
}

fn distance_to(pixel: Pixel, from: Pixel, to: Pixel) -> F64 {
  span = to - from
  along = ((pixel - from).dot(span) / max(span.length_squared(), 1e-9)).clamp(0.0, 1.0)
  (pixel - from - span * along).length()
}

// Each calm point has a symbol, and a line from there to its label. There are no others.
pub fn Picture.expect_marks(self, calms: [Calm]) {
  expect @svg.count(" symbol'") == calms.size and @svg.count(" label'") == calms.size
  expect @svg.count(" +1</text></g>") - @svg.count(" −1</text></g>") == 2
  for calm in calms {
    (name, winding) = (calm.kind.name, if calm.kind is :saddle { "−1" } else { "+1" })
    [x, y, label_x, label_y] = @each_between("'{name} leader' d='M", "'")
        .map(line => numbers_in(line.replace("L", " ")))
        .first_where(ends => (vec2(ends[0], ends[1]) - @pixel_of(calm.point)).length() < 0.1)
      else panic("a calm point isn't marked")
    expect @svg.contains("'{name} symbol' transform='translate({x} {y})'")
    expect @each_between("<text x='{label_x}' y='{label_y + 5.0}'>#", "</text>")
      .any(label => label.cut(' ').1 == "{name} {winding}")
  }
}

// Each label is whole: inside the picture, below the title's letters and above the tally's.
pub fn Picture.expect_labels_in_view(self) {
  boxes = @each_between(" label'><rect", "/>").map(tag => numbers_in(tag.replace("'", " ")))
  expect not boxes.is_empty()
  for box in boxes {
    [x, y, width, height, ..] = box else panic("a label has a place and a size")
    expect 0.0 <= x and x + width <= 1280.0 and 52.0 <= y and y + height <= 624.0
  }
}

// The tally and the chart, where its cursor stands, have as many of each kind as `calms` does.
pub fn Picture.expect_counts(self, calms: [Calm]) {
  tally = @each_between("y=\"640\">", "<")[0]
  cursor = numbers_in(@each_between("'cursor' d='M", "v")[0])[0] + 1.0
  expect tally.ends_with(" = 2")
  for kind in Kind.all {
    count = calms.count(calm => calm.kind == kind)
    sign = if kind is :saddle { "−" } else { "+" }
    expect if count == 0 {
      not tally.contains(kind.name)
    } else {
      "+ {tally}".contains("{sign} {count} {kind.name}")
    }

    bars = @each_between("'{kind.name} bar'", "/>").map(bar => numbers_in(bar.replace("'", " ")))
    expect bars.count(bar => bar[0] < cursor < bar[0] + bar[2]) == count
  }
}

fn angle_from(a: Pixel, b: Pixel) -> F64 { b.cross(a).atan2(a.dot(b)) }

// The dial's arrows have one length, and each has the angle to the ring that the wind has there.
// Returns the caption's count, which is the turns that they make.
pub fn Picture.dial_count(self, wind: Wind, circle: Ring) -> Int {
  [x, y, radius] = numbers_in(@each_between("<circle class='dial'", "/>")[0].replace("'", " "))
    else panic("it has a place and a size")
  shafts = @lines("<path class='dial-arrows'").chunks(2).map(parts => parts[0])
  expect shafts.size >= 24 and @svg.contains("viewBox=\"0 0 1640 720\"")

  var turns = List<F64>()
  for at, shaft in shafts {
    (spoke, arrow, next) =
      (shaft[0] - vec2(x, y), shaft[1] - shaft[0], shafts[(at + 1) % shafts.size])
    expect spoke.length().is_near(radius, 0.1) and 1280.0 < shaft[1].x < 1640.0
    expect arrow.length().is_near((next[1] - next[0]).length(), 0.3)
    turns.push(angle_from(arrow, next[1] - next[0]))

    start = sphere.rotate(circle.center.point, circle.center.north, circle.radius)
    drawn = angle_from(spoke, arrow) - pi / 2.0

    // Its place is only known to a tenth of a pixel, and the wind can turn a long way in that.
    expect any step in -70..=70 {
      point = sphere.rotate(
        start,
        circle.center.point,
        angle_from(vec2(1.0, 0.0), spoke) + F64(step) * 1e-5,
      )
      degrees_apart(sphere.rotate(circle.center.point.cross(point), point, drawn), wind.at(point))
        < 1.0
    }
  }

  caption = @each_between("class='caption'", "</")[0].cut('>').1 else panic("it has a caption")
  count = (turns.sum() / tau).round().to_int() else panic("it's finite")
  expect turns.all(turn => turn.abs() <= pi / 2.0)
  expect caption.replace("−", "-").replace(",", " ").starts_with("count {count} ")
  count
}

// The ring's line goes all round it, just its inside is tinted, and its arrows point downwind.
pub fn Picture.expect_ring(self, wind: Wind, circle: Ring) {
  (center, radius) = (circle.center.point, circle.radius.to_degrees())
  edges = @lines("<path class='ring'")
  for corner in edges.flat_map(edge => edge.map(pixel => @point_of(pixel))) {
    expect not @faces(corner) or degrees_apart(corner, center).is_near(radius, 0.1)
  }

  start = sphere.rotate(center, circle.center.east, circle.radius)
  for step in 0..50 {
    pixel = @pixel_of(sphere.rotate(start, center, tau * F64(step) / 50.0))
    expect edges.any(edge => any at in 1..edge.size {
      distance_to(pixel, edge[at - 1], edge[at]) < 0.3
    })
  }

  tints = @lines("<path class='tint'")
  for point in sphere.even_points(300) {
    beyond = degrees_apart(point, center) - radius
    if beyond.abs() < 1.0 or point.dot(@eye.point).abs() < 0.1 { continue }
    expect tints.any(outline => is_filled(outline, @pixel_of(point))) == (beyond < 0.0)
  }

  shafts = @lines("<path class='ring-arrows'").chunks(2).map(parts => parts[0])
  expect shafts.size >= 24
  for shaft in shafts {
    tail = @point_of(shaft[0])
    if not @faces(tail) { continue }
    expect degrees_apart(tail, center).is_near(radius, 0.1)

    // Beside a calm point, the wind turns even within the rounding of the tail.
    winds = [(0.05, 0.05), (0.05, -0.05), (-0.05, 0.05), (-0.05, -0.05)].map(((x, y)) => {
      point = @point_of(shaft[0] + vec2(x, y))
      @pixel_of(point + sphere.unit(wind.at(point)) * 0.01) - @pixel_of(point)
    })

    doubt = winds.map(other => angle_from(winds[0], other).abs()).max() else panic("there are four")
    expect angle_from(winds[0], shaft[1] - shaft[0]).abs() < doubt + 2.0.to_radians()
  }
}

// This is SVG's rule for filling a path.
fn is_filled(outline: [Pixel], pixel: Pixel) -> Bool {
  var turn = 0.0
  for at, corner in outline {
    turn += angle_from(corner - pixel, outline[(at + 1) % outline.size] - pixel)
  }

  turn.abs() > pi
}
