const sample = """
  title Storm #1
  # A comment
  breeze at 10S 20.5W toward NE  # and another

  whirl at 40N 30E radius 15 strength -2 inflow 20
    25% at 50N 60E
    75% strength 0
  """

fn mistake_in(text: Str) -> Text {
  _ = parse(text) catch e { return "{e.line else 0}: {e.message}" }
  "no mistake"
}

test "a later pose keeps whatever it doesn't mention" {
  start = Pose {
    place: Place { latitude: 40.0, longitude: 30.0 },
    radius: 15.0,
    strength: -2.0,
    inflow: 20.0,
  }

  moved = Pose { ..start, time: 0.25, place: Place { latitude: 50.0, longitude: 60.0 } }
  breeze = Pose { place: Place { latitude: -10.0, longitude: -20.5 }, toward: 45.0 }
  expect parse(sample) == Scene {
    title: "Storm #1",
    roles: [
      Role { shape: :breeze, poses: [breeze] },
      Role { shape: :whirl, poses: [start, moved, Pose { ..moved, time: 0.75, strength: 0.0 }] },
    ],
  }
}

test "a ring has the changes below it, and is no gust" {
  scene = parse("whirl at 0N 0E\nring at 5N 6E\n50% radius 2\nbreeze at 0N 9E\n20% radius 9")
  start = Pose { place: Place { latitude: 5.0, longitude: 6.0 }, radius: 40.0 }
  expect scene.ring == [start, Pose { ..start, time: 0.5, radius: 2.0 }]
  expect scene.roles == parse("whirl at 0N 0E\nbreeze at 0N 9E\n20% radius 9").roles
}

test "a file from Windows reads the same" {
  expect parse("\u{feff}" + sample.replace("\n", "\r\n")) == parse(sample)
}

test "each mistake is explained, with its line" {
  for (text, expected) in [
    ("# nothing", "0: there's no breeze or whirl"),
    ("\ngale", "2: expected title, breeze, whirl, ring or a time such as 50%, but found 'gale'"),
    ("50% strength 2", "1: a change needs a breeze, a whirl or a ring above it"),
    ("whirl radius 9", "1: a whirl needs a place, such as 'at 40N 30W'"),
    ("whirl at 91N 0E", "1: expected 0 to 90 followed by N or S, but found '91N'"),
    ("whirl at 0N -5E", "1: expected 0 to 180 followed by E or W, but found '-5E'"),
    ("whirl at 0N 0E radius 1", "1: radius must be from 2 to 180, but found 1"),
    ("whirl at 0N 0E inflow 91", "1: inflow must be from -90 to 90, but found 91"),
    ("whirl at 0N 0E strength 1e999", "1: strength must be a number, but found '1e999'"),
    ("whirl at 0N 0E radius 9 radius 9", "1: 'radius' is given twice"),
    (
      "whirl at 0N 0E toward N",
      "1: expected at, radius, strength or inflow with its value, but found 'toward N'",
    ),
    (
      "breeze at 0N",
      "1: expected at, radius, strength or toward with its value, but found 'at 0N'",
    ),
    ("breeze at 0N 0E toward up", "1: toward must be a bearing such as NE or 45, but found 'up'"),
    ("whirl at 0N 0E\n50%\n50%", "3: times must be in order, above 0% and below 100%"),
    ("whirl at 0N 0E\n100%", "2: times must be in order, above 0% and below 100%"),
    (
      "whirl at 90N 0E\n50% at 90S 9E",
      "2: that's opposite the place before, so add a place on the way",
    ),
    (
      "whirl at 0N 0E\n30% at 0N 90E\n60% at 0N 180E",
      "1: it ends opposite where it starts, so add a place on the way back",
    ),
    ("ring at 0N 0E", "0: there's no breeze or whirl"),
    ("ring radius 9", "1: a ring needs a place, such as 'at 40N 30W'"),
    ("whirl at 0N 0E\nring at 0N 0E\nring at 0N 90E", "3: a scene can have only one ring"),
    ("ring at 0N 0E radius 1.9", "1: radius must be from 2 to 178, but found 1.9"),
    (
      "whirl at 0N 0E\nring at 0N 0E radius 178\n  50% radius 179",
      "3: radius must be from 2 to 178, but found 179",
    ),
    ("ring at 0N 0E strength 1", "1: expected at or radius with its value, but found 'strength 1'"),
    ("ring at 0N 0E toward N", "1: expected at or radius with its value, but found 'toward N'"),
    ("ring at 0N 0E\n9% inflow 5", "2: expected at or radius with its value, but found 'inflow 5'"),
    (
      "ring at 0N 0E\n50% at 0N 180E",
      "2: that's opposite the place before, so add a place on the way",
    ),
    (
      "whirl at 0N 0E\nring at 0N 0E\n30% at 0N 90E\n60% at 0N 180E",
      "2: it ends opposite where it starts, so add a place on the way back",
    ),
  ] {
    expect mistake_in(text) == expected
  }
}

test "a damaged file is refused, or else gives a finite wind" (position: u16, new_byte: u8?) {
  var input = copy sample.bytes
  index = Int(position) % input.size
  if new_byte is some(byte) { input[index] = byte } else { input.truncate(index) }
  damaged = parse(input.utf8_lossy()) catch _ { return }
  for time in [0.0, 0.3, 0.9] {
    expect damaged.wind_at(time).at(Place { latitude: 5.0, longitude: 5.0 }.point()).is_finite()
  }
}
