// The report lists what enters and leaves the ring, and the dial agrees with it.
import server/scenarios { read_file }
import /src/calm
import /src/main { report_of, with_scenes }
import /src/picture { Picture }
import /src/reports { two_whirls, whole_report, with_ring }
import /src/samples { TwelveSeeds, degrees_apart, ringed_scene, scene_text }
import /src/sphere { Place }

const ring_sample: Str = embed "../../scenes/ring.wind"

// The rest of the report is as it is without the ring.
pub fn expect_ring_report(text: Str, expected: Str, options: Str = "") {
  var gusts = "", is_ring = false
  for line in text.lines() {
    if not line.contains("%") { is_ring = line.starts_with("ring") }
    if not is_ring { gusts.add("{line}\n") }
  }

  with_scenes(() => {
    expect report_of(text, options) == with_ring(report_of(gusts, options), expected)
  })
}

// Returns the count that a report's lines give for the ring at a time.
fn reported_count(text: Str, time: F64) -> Int? {
  lines = text.lines().filter(line => {
    line.starts_with("The ring")
      or line.contains(", count ")
        and line.cut('%').0.trim().to_float() is some(percent)
        and percent <= time * 100.0
  })

  lines.last()?.cut_text("count ").1?.cut(',').0.to_int()
}

test "a growing ring takes in both poles, which are listed by number" with scenarios {
  set_time_limit(120s)
  scene = """
    whirl at 90N 0E radius 120
    ring at 0N 0E radius 2
      50% radius 178
    """
  expected = """
    The ring at the start: count 0, around nothing
      25.00%  #1 whirl +1 enters, count 1
      25.00%  #2 whirl +1 enters, count 2
      75.00%  #1 whirl +1 leaves, count 1
      75.00%  #2 whirl +1 leaves, count 0
    """
  expect_ring_report(scene, expected)
}

test "a moving ring's count follows the points that enter and leave" with scenarios {
  set_time_limit(120s)
  scene = """
    whirl at 0N 40W radius 30
    whirl at 0N 40E radius 30
    ring at 0N 20W radius 31
      30% at 5N 25E radius 28
      60% at 80N 180E
    """
  expected = """
    The ring at the start: count 0, around #2 #3
       9.86%  #2 whirl +1 leaves, count -1
      18.44%  #4 whirl +1 enters, count 0
      34.99%  #3 saddle -1 leaves, count 1
      39.03%  #4 whirl +1 leaves, count 0
      86.81%  #2 whirl +1 enters, count 1
      87.81%  #3 saddle -1 enters, count 0
    """
  expect_ring_report(scene, expected)
}

test "a pair that appears inside the ring is listed only when one leaves" with scenarios {
  set_time_limit(120s)
  scene = """
    whirl at 90N 0E radius 120
    ring at 30N 40W radius 22
    whirl at 30N 40W radius 25 strength 0
      30% strength -2
    """
  expected = """
    The ring at the start: count 0, around nothing
      13.42%  #4 saddle -1 leaves, count 1
      68.69%  #4 saddle -1 enters, count 0
    """
  expect_ring_report(scene, expected)
}

test "a saddle's brief visits are listed, even with one frame" with scenarios {
  set_time_limit(120s)
  scene = """
    breeze at 0N 0E radius 20 strength 0.2
    whirl at 0N 65E radius 120 inflow -90
      50% strength -3
    ring at 0N 50E radius 27
    """
  expected = """
    The ring at the start: count 1, around #2
      15.94%  #4 saddle -1 enters, count 0
      16.69%  #6 saddle -1 leaves, count 1
      83.31%  #8 saddle -1 enters, count 0
      84.06%  #10 saddle -1 leaves, count 1
    """
  expect_ring_report(scene, expected, "--frames 1")
}

test "a point that's exactly on the ring is reported inside" with scenarios {
  set_time_limit(120s)
  scene = """
    whirl at 0N 0E
    ring at 0N 40E
    """
  expected = """
    The ring at the start: count 1, around #2
    Nothing enters or leaves.
    """
  expect_ring_report(scene, expected)
}

test "a point that leaps the ring across an instant of calm leaves and enters" with scenarios {
  set_time_limit(120s)
  scene = """
    whirl at 0N 0E
      25% strength 0
      75% strength 0
    whirl at 0N 60E strength 0
      25% strength 0
      50% strength 1
      75% strength 0
    ring at 0N 0E radius 20
    """
  expected = """
    The ring at the start: count 1, around #2
      25.00%  #2 whirl +1 leaves, count 0
      75.00%  #2 whirl +1 enters, count 1
    """
  expect_ring_report(scene, expected, "--frames 7")
}

test "a point that changes its kind inside the ring leaves as the new kind" with scenarios {
  scene = """
    whirl at 90N 0E
      20% inflow 90
      40%
      60% inflow 0
    ring at 50N 0E radius 30
      50% radius 50
    """
  events = """
    10.00%  #1 whirl +1 becomes a sink at 90.0N 0.0E
    10.00%  #2 whirl +1 becomes a source at 90.0S 0.0E
    50.00%  #1 sink +1 becomes a whirl at 90.0N 0.0E
    50.00%  #2 source +1 becomes a whirl at 90.0S 0.0E
    """
  ring = """
    The ring at the start: count 0, around nothing
      25.00%  #1 sink +1 enters, count 1
      75.00%  #1 whirl +1 leaves, count 0
    """
  with_scenes(() => {
    expect report_of(scene, "--frames 4") == with_ring(whole_report(two_whirls(), events), ring)
  })
}

// The saddle is reached a hair before the whirls.
test "crossings that show the same time go by number, and the counts follow the lines"
    with scenarios {
  expected = """
    The ring at the start: count 0, around nothing
      25.00%  #1 whirl +1 enters, count 1
      25.00%  #2 whirl +1 enters, count 2
      25.00%  #3 saddle -1 enters, count 1
      25.00%  #4 whirl +1 enters, count 2
      75.00%  #1 whirl +1 leaves, count 1
      75.00%  #2 whirl +1 leaves, count 0
      75.00%  #3 saddle -1 leaves, count 1
      75.00%  #4 whirl +1 leaves, count 0
    """
  scene = """
    whirl at 0N 40W radius 30
    whirl at 0N 40E radius 30
    ring at 89.99N 0E radius 2
      50% radius 178
    """
  expect_ring_report(scene, expected)
}

test "the dial, the calm points inside and the report agree in each saved frame" (seed: TwelveSeeds)
    with scenarios {
  set_time_limit(120s)
  scene = ringed_scene(seed + 100)
  with_scenes(() => {
    text = report_of(scene_text(scene), "-o film --frames 9 --spacing 30")
    for frame in 0..9 {
      time = F64(frame) / 9.0
      svg = read_file("film/frame-000{frame}.svg") else panic("it wasn't saved")
      picture = Picture { svg, eye: Place { latitude: 22.0, longitude: -360.0 * time }.compass() }
      (wind, circle) = (scene.wind_at(time), scene.ring_at(time))
      var sum = 0, nearest = 180.0
      for calm in calm.find_calms(wind) {
        beyond = degrees_apart(calm.point, circle.center.point) - circle.radius.to_degrees()
        if beyond <= 0.0 { sum += calm.winding() }
        nearest = min(nearest, beyond.abs())
      }

      picture.expect_ring(wind, circle)
      if nearest < 0.115 { continue }
      expect picture.dial_count(wind, circle) == sum and reported_count(text, time) == sum
    }
  })
}

test "the sample's ring starts empty, takes in a whirl and its saddle, and grows to count 2"
    with scenarios {
  with_scenes(() => {
    expect report_of(ring_sample, "-o film --frames 8 --spacing 30").contains("around nothing")
    for (frame, caption) in [
      (0, "count 0, nothing inside"),
      (1, "count 1 = 1 whirl"),
      (3, "count 0 = 1 whirl − 1 saddle"),
      (6, "count 2 = 3 whirls − 1 saddle"),
    ] {
      expect read_file("film/frame-000{frame}.svg") is some(svg) and svg.contains(">{caption}<")
    }
  })
}
