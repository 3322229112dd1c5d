import random
import ./scene_file { parse }
import ./samples

fn visits_of(text: Str, frame_count: Int = 1) -> List<Visits> {
  scene = parse(text)
  followed = story.follow(scene, frame_count)
  rings = followed.censuses.map(census => scene.ring_at(census.time))
  route.routes(followed).map(path => find(followed, rings, path))
}

// Has a line for each calm point that's ever inside.
fn visit_lines(text: Str, frame_count: Int = 1) -> List<Text> {
  visits_of(text, frame_count)
    .filter(visits => visits.starts_inside or not visits.times.is_empty())
    .map(visits => {
      times = visits.times.map(time => " {(time * 100.0).to_fixed(2)}")
      "{if visits.starts_inside { "in" } else { "out" }}{times.join("")}"
    })
}

test "a point that's exactly on the ring is inside" {
  expect visit_lines("whirl at 0N 0E\nring at 0N 40E") == ["in"]
  expect visit_lines("whirl at 0N 0E\nring at 0N 40E radius 39.999") == []
  expect visit_lines("whirl at 0N 0E\nring at 0N 40E\n50% radius 39") == ["in 0.00 100.00"]
  expect visit_lines(
    "whirl at 0N 0E\nring at 0N 40E radius 30\n20% radius 40\n40%\n50% radius 50\n60% radius 40\n80%"
  ) == ["out 20.00 80.00"]
}

test "a point that travels along the ring stays inside, through an instant of calm too" {
  whirl = "whirl at 0N 0E\n50% at 0N 50E strength -1"
  expect visit_lines("{whirl}\nring at 90N 0E radius 90", 8) == ["in", "in"]
  expect visit_lines("{whirl}\nring at 0N 40E\n50% at 0N 90E", 8) == ["in"]
}

// The whirls leave two saddles in one place at each pole.
test "a flat point is placed well enough to be on the ring, and to time its crossings" {
  gusts = samples.wreath("whirl", 6).join("\n")
  expect visit_lines("{gusts}\nring at 70N 0E radius 20") == ["in", "in"]
  expect visit_lines("{gusts}\nring at 70N 0E radius 10\n50% radius 30")
    == List.filled(2, "out 25.00 75.00")
}

// Returns how much of a change's time it takes to ease this far.
fn time_of(progress: F64) -> F64 { 0.5 - ((1.0 - 2.0 * progress).asin() / 3.0).sin() }

test "a visit of 0.01% of the loop is found, whether the ring or the point moves" (seed: u32) {
  set_time_limit(120s)
  var rng = random.new(seed)
  east = 10.0 + 40.0 * rng.float()
  (enters, leaves) = (time_of((east - 2.0) / 60.0), time_of((east + 2.0) / 60.0))
  (start, span) = (1.0 + 80.0 * rng.float(), 0.01 / (leaves - enters))
  (mover, other) = [("ring", "whirl"), ("whirl", "ring")][rng.below(2)]
  times = visits_of("""
    {mover} at 0N 0E radius 2
      {start}%
      {start + span}% at 0N 60E
    {other} at 0N {east}E radius 2
    """)
    .flat_map(visits => visits.times)
  expect times.size == 4
  expect (times[0] * 100.0).is_near(start + span * enters, 1e-5)
  expect (times[1] * 100.0).is_near(start + span * leaves, 1e-5)
}

test "a visit that's too brief to be sure of is found if a frame shows it" {
  text = "whirl at 0N 0E\nring at 0N 50E\n33.333%\n33.3333% radius 60\n33.3336% radius 40"
  expect visit_lines(text, 1).is_empty()
  expect visit_lines(text, 3) == ["out 33.33 33.33"]
}

test "a short leap is timed at the start of the calm, wherever the frames fall" {
  text = """
    whirl at 0N 0E
      49.9% strength 0
      90% strength 0
    whirl at 0N 2E strength 0
      50.1%
      70% strength 1
      90% strength 0
    ring at 0N 10W radius 11
    """
  expect visit_lines(text, each(1, 2, 10)) == ["in 49.90 90.00"]
}
