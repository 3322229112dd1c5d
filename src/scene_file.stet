// Reads a scene from text. README.md describes the format.
import ./scene { Pose, Role, Scene, Shape }
import ./sphere { Place }
import ./wind { min_radius_degrees }

// `line` counts from 1, and is none if the mistake is in the file as a whole.
pub data Mistake { line: Int?, message: Text }

type BadLine { message: Text }

fn bad(message: Str) -> BadLine { BadLine { message } }

table CompassPoint | letters: Str | bearing: F64 {
  north            | "N"          | 0.0
  northeast        | "NE"         | 45.0
  east             | "E"          | 90.0
  southeast        | "SE"         | 135.0
  south            | "S"          | 180.0
  southwest        | "SW"         | 225.0
  west             | "W"          | 270.0
  northwest        | "NW"         | 315.0
}

pub fn parse(text: Str) -> Scene {
  var title = "Wind on a Hairy Globe", roles = List<Role>(), first_lines = List<Int>()
  for index, line in text.trim_prefix("\u{feff}").lines() {
    words = line.cut('#').0.words().list()
    first = words.first() else continue
    {
      if first == "title" {
        title = line.trim().trim_prefix("title").trim()
      } else if Shape.from_name(first) is some(shape) {
        roles.push(Role { shape, poses: [first_pose(shape, words[1..])] })
        first_lines.push(index + 1)
      } else if first.strip_suffix("%") is some(percent) {
        if roles.is_empty() { fail bad("a change needs a breeze or a whirl above it") }
        add_pose(edit roles[roles.size - 1], percent, words[1..])
      } else {
        fail bad("expected title, breeze, whirl or a time such as 50%, but found '{first}'")
      }
    } catch e {
      fail Mistake { line: index + 1, message: e.message }
    }
  }

  if roles.is_empty() {
    fail Mistake { line: none, message: "there's no breeze or whirl" }
  }

  for index, role in roles {
    if scene.are_opposite(last_pose(role).place, role.poses[0].place) {
      fail Mistake {
        line: first_lines[index],
        message: "it ends opposite where it starts, so add a place on the way back",
      }
    }
  }

  Scene { title, roles }
}

fn last_pose(role: Role) -> Pose { role.poses[role.poses.size - 1] }

fn first_pose(shape: Shape, words: [Str]) -> Pose {
  if not words.has("at") {
    fail bad("a {shape.name} needs a place, such as 'at 40N 30W'")
  }

  with_settings(Pose { place: Place { latitude: 0.0, longitude: 0.0 } }, shape, words)
}

// Whatever the line doesn't mention stays as it was in the pose before.
fn add_pose(edit role: Role, percent: Str, words: [Str]) {
  previous = last_pose(role)
  time = number(percent, "a time") / 100.0
  if not (previous.time < time < 1.0) {
    fail bad("times must be in order, above 0% and below 100%")
  }

  pose = with_settings(Pose { ..previous, time }, role.shape, words)
  if scene.are_opposite(previous.place, pose.place) {
    fail bad("that's opposite the place before, so add a place on the way")
  }

  role.poses.push(pose)
}

fn with_settings(start: Pose, shape: Shape, words: [Str]) -> Pose {
  var pose = start, seen = List<Str>(), at = 0
  while at < words.size {
    name = words[at]
    if seen.has(name) { fail bad("'{name}' is given twice") }
    seen.push(name)
    match words[at..] {
      ["at", latitude, longitude, ..] => pose.place = Place {
        latitude: coordinate(latitude, "N", "S", 90.0),
        longitude: coordinate(longitude, "E", "W", 180.0),
      }
      ["radius", word, ..] => pose.radius = number_in(word, name, min_radius_degrees, 180.0)
      ["strength", word, ..] => pose.strength = number(word, name)
      ["toward", word, ..] if shape is :breeze => pose.toward = bearing(word)
      ["inflow", word, ..] if shape is :whirl => pose.inflow = number_in(word, name, -90.0, 90.0)
      else => {
        own = if shape is :breeze { "toward" } else { "inflow" }
        fail bad(
          "expected at, radius, strength or {own} with its value, but found '{words[at..].join(" ")}'"
        )
      }
    }

    at += if name == "at" { 3 } else { 2 }
  }

  pose
}

fn number(word: Str, name: Str) -> F64 {
  if word.to_float() is some(value) and value.is_finite() { return value }
  fail bad("{name} must be a number, but found '{word}'")
}

fn number_in(word: Str, name: Str, low: F64, high: F64) -> F64 {
  value = number(word, name)
  if not (low <= value <= high) {
    fail bad("{name} must be from {low} to {high}, but found {word}")
  }

  value
}

fn coordinate(word: Str, positive: Str, negative: Str, limit: F64) -> F64 {
  for (letter, sign) in [(positive, 1.0), (negative, -1.0)] {
    if word.strip_suffix(letter)?.to_float() is some(degrees) and 0.0 <= degrees <= limit {
      return degrees * sign
    }
  }

  fail bad("expected 0 to {limit} followed by {positive} or {negative}, but found '{word}'")
}

fn bearing(word: Str) -> F64 {
  if CompassPoint.all.first_where(point => point.letters == word) is some(point) {
    return point.bearing
  }

  number(word, "toward") catch _ {
    fail bad("toward must be a bearing such as NE or 45, but found '{word}'")
  }
}
