// Reads a scene from text. README.md describes the format.
import ./scene { Pose, Role, Scene, Shape }
import ./sphere { Place }
import ./wind { min_radius_degrees }

// `line` counts from 1, and is none if the mistake is in the file as a whole.
pub data Mistake { line: Int?, message: Text }

type BadLine { message: Text }

fn bad(message: Str) -> BadLine { BadLine { message } }

table CompassPoint | letters: Str | bearing: F64 {
  north            | "N"          | 0.0
  northeast        | "NE"         | 45.0
  east             | "E"          | 90.0
  southeast        | "SE"         | 135.0
  south            | "S"          | 180.0
  southwest        | "SW"         | 225.0
  west             | "W"          | 270.0
  northwest        | "NW"         | 315.0
}

// What a scene can place on the globe, and the settings that each has.
table Subject | shape: Shape? | settings: Str {
  breeze      | :breeze       | "at, radius, strength or toward"
  whirl       | :whirl        | "at, radius, strength or inflow"
  ring        | none          | "at or radius"
}

// A line that places something, with the lines of changes below it.
type Entry { subject: Subject, line: Int, poses: List<Pose> } where not poses.is_empty()

pub fn parse(text: Str) -> Scene {
  var title = "Wind on a Hairy Globe", entries = List<Entry>()
  for index, line in text.trim_prefix("\u{feff}").lines() {
    words = line.cut('#').0.words().list()
    first = words.first() else continue
    {
      if first == "title" {
        title = line.trim().trim_prefix("title").trim()
      } else if Subject.from_name(first) is some(subject) {
        if subject is :ring and entries.any(entry => entry.subject is :ring) {
          fail bad("a scene can have only one ring")
        }

        entries.push(Entry { subject, line: index + 1, poses: [first_pose(subject, words[1..])] })
      } else if first.strip_suffix("%") is some(percent) {
        if entries.is_empty() {
          fail bad("a change needs a breeze, a whirl or a ring above it")
        }

        add_pose(edit entries[entries.size - 1], percent, words[1..])
      } else {
        fail bad("expected title, breeze, whirl, ring or a time such as 50%, but found '{first}'")
      }
    } catch e {
      fail Mistake { line: index + 1, message: e.message }
    }
  }

  roles = entries.filter_map(entry => Role { shape: try entry.subject.shape, poses: entry.poses })
  if roles.is_empty() {
    fail Mistake { line: none, message: "there's no breeze or whirl" }
  }

  for entry in entries {
    if scene.are_opposite(last_pose(entry).place, entry.poses[0].place) {
      fail Mistake {
        line: entry.line,
        message: "it ends opposite where it starts, so add a place on the way back",
      }
    }
  }

  Scene { title, roles, ring: entries.first_where(entry => entry.subject is :ring)?.poses else [] }
}

fn last_pose(entry: Entry) -> Pose { entry.poses[entry.poses.size - 1] }

fn first_pose(subject: Subject, words: [Str]) -> Pose {
  if not words.has("at") {
    fail bad("a {subject.name} needs a place, such as 'at 40N 30W'")
  }

  with_settings(Pose { place: Place { latitude: 0.0, longitude: 0.0 } }, subject, words)
}

// Whatever the line doesn't mention stays as it was in the pose before.
fn add_pose(edit entry: Entry, percent: Str, words: [Str]) {
  previous = last_pose(entry)
  time = number(percent, "a time") / 100.0
  if not (previous.time < time < 1.0) {
    fail bad("times must be in order, above 0% and below 100%")
  }

  pose = with_settings(Pose { ..previous, time }, entry.subject, words)
  if scene.are_opposite(previous.place, pose.place) {
    fail bad("that's opposite the place before, so add a place on the way")
  }

  entry.poses.push(pose)
}

fn with_settings(start: Pose, subject: Subject, words: [Str]) -> Pose {
  var pose = start, seen = List<Str>(), at = 0
  while at < words.size {
    name = words[at]
    if seen.has(name) { fail bad("'{name}' is given twice") }
    seen.push(name)
    match words[at..] {
      ["at", latitude, longitude, ..] => pose.place = Place {
        latitude: coordinate(latitude, "N", "S", 90.0),
        longitude: coordinate(longitude, "E", "W", 180.0),
      }
      ["radius", word, ..] if subject is :ring => pose.radius = number_in(word, name, 2.0, 178.0)
      ["radius", word, ..] => pose.radius = number_in(word, name, min_radius_degrees, 180.0)
      ["strength", word, ..] if subject is not :ring => pose.strength = number(word, name)
      ["toward", word, ..] if subject is :breeze => pose.toward = bearing(word)
      ["inflow", word, ..] if subject is :whirl => pose.inflow = number_in(word, name, -90.0, 90.0)
      else =>
        fail bad("expected {subject.settings} with its value, but found '{words[at..].join(" ")}'")
    }

    at += if name == "at" { 3 } else { 2 }
  }

  pose
}

fn number(word: Str, name: Str) -> F64 {
  if word.to_float() is some(value) and value.is_finite() { return value }
  fail bad("{name} must be a number, but found '{word}'")
}

fn number_in(word: Str, name: Str, low: F64, high: F64) -> F64 {
  value = number(word, name)
  if not (low <= value <= high) {
    fail bad("{name} must be from {low} to {high}, but found {word}")
  }

  value
}

fn coordinate(word: Str, positive: Str, negative: Str, limit: F64) -> F64 {
  for (letter, sign) in [(positive, 1.0), (negative, -1.0)] {
    if word.strip_suffix(letter)?.to_float() is some(degrees) and 0.0 <= degrees <= limit {
      return degrees * sign
    }
  }

  fail bad("expected 0 to {limit} followed by {positive} or {negative}, but found '{word}'")
}

fn bearing(word: Str) -> F64 {
  if CompassPoint.all.first_where(point => point.letters == word) is some(point) {
    return point.bearing
  }

  number(word, "toward") catch _ {
    fail bad("toward must be a bearing such as NE or 45, but found '{word}'")
  }
}
