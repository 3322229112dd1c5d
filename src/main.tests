// These tests run the real main on a simulated machine.
import random
import server/scenarios { CommandResult, read_file, run_command, write_file }
import ./calm
import ./picture { Picture }
import ./reports { source_and_sink, storm_events, two_whirls, whole_report }
import ./samples {
  TwelveSeeds, calm_circle, calm_everywhere, calm_parallel, degrees_apart, passing_storm,
  random_scene, ringed_scene, scene_text, storm_at_start,
}

fn with_scenes(body: fn()) {
  storm = "title A passing storm\n{passing_storm}"
  files = [("storm", storm), ("spin", "whirl at 90N 0E"), ("bad", "whirl at 0N 0E\n50% radius 0")]
  scenarios.run(main, autostart: false, files: files.map(x => (x.0, x.1.bytes)), body)
}

test "a steady wind's report" with scenarios {
  expected = whole_report(two_whirls())
  with_scenes(() => {
    expect run_command("spin --frames 1") == CommandResult { stdout: expected }
  })
}

test "a changing wind's report" with scenarios {
  events = """
    19.18%  #3 whirl +1 appears at 11.7N 0.0E
    19.18%  #4 saddle -1 appears at 11.7N 0.0E
    80.82%  #3 whirl +1 cancels at 11.7N 0.0E
    80.82%  #4 saddle -1 cancels at 11.7N 0.0E
    """
  expected = whole_report(source_and_sink, events, counts: "2 to 4", title: "A passing storm")
  with_scenes(() => {
    expect run_command("storm --frames 2") == CommandResult { stdout: expected }
  })
}

test "each failure has a message and an exit code" with scenarios {
  with_scenes(() => {
    expect run_command("bad") == CommandResult {
      exit_code: 2,
      stderr: "hairy-globe: bad:2: radius must be from 2 to 180, but found 0\n",
    }

    expect run_command("gone")
      == CommandResult { exit_code: 1, stderr: "hairy-globe: \"gone\": no such file or folder\n" }
    for option in ["--frames 0", "--spacing 0.5", "--seconds 0", "--latitude 91", "--turns 0.5"] {
      expect run_command("spin {option}").exit_code == 2
    }

    expect run_command("spin --frames 1 -o storm").exit_code == 1
  })
}

test "a shorter run removes the frames that are left over, and nothing else" with scenarios {
  with_scenes(() => {
    expect run_command("spin -o film --frames 3 --spacing 30").exit_code == 0
    others = ["film/frame-7.svg", "film/0007.svg", "film/frame-0007.png", "film/frame-10007.svg"]
    for name in others { write_file(name, "mine") }
    expect read_file("film/frame-0002.svg") is not none

    expect run_command("spin -o film --frames 2 --spacing 30").exit_code == 0
    expect read_file("film/frame-0001.svg") is some(svg) and svg.starts_with("<svg")
    expect read_file("film/frame-0002.svg") is none
    for name in others { expect read_file(name) == "mine" }
  })
}

test "loop.svg shows each frame in turn, with no gap" with scenarios {
  with_scenes(() => {
    expect run_command("spin -o film --frames 4 --spacing 30 --seconds 2.5").exit_code == 0
    svg = read_file("film/loop.svg") else panic("it wasn't saved")
    times = svg.split_text("keyTimes=\"").list()[1..].map(rest => rest.cut('"').0)
    expect times == [
      "0;0.000000;0.250000", "0;0.250000;0.500000", "0;0.500000;0.750000", "0;0.750000;1.000000",
    ]
    expect svg.count("dur=\"2.5s\" repeatCount=\"indefinite\"") == 4
  })
}

test "each saved frame shows the scene's wind at its time, as the options ask" (seed: u32)
    with scenarios {
  set_time_limit(120s)

  // The second pose comes early, so that the loop isn't the same backward.
  var scene = random_scene(seed), rng = random.new(seed)
  for edit role in scene.roles { role.poses[1].time = 0.25 }
  (spacing, turns) = (8.0 + 8.0 * rng.float(), rng.below(5) - 2)
  (latitude, longitude) =
    ([90.0, -90.0, 180.0 * rng.float() - 90.0][rng.below(3)], 360.0 * rng.float() - 180.0)
  options = "--spacing {spacing} --turns {turns} --latitude {latitude} --longitude {longitude}"
  with_scenes(() => {
    _ = report_of(scene_text(scene), "-o film --frames 3 {options}")
    animation = read_file("film/loop.svg") else panic("it wasn't saved")
    for frame in 0..3 {
      time = F64(frame) / 3.0
      svg = read_file("film/frame-000{frame}.svg") else panic("it wasn't saved")
      eye = Place { latitude, longitude: longitude - 360.0 * F64(turns) * time }.compass()
      (picture, wind) = (Picture { svg, eye }, scene.wind_at(time))
      picture.expect_streaks_to_follow(wind)
      picture.expect_even_streaks(spacing)
      picture.expect_comets_on_streaks()
      picture.expect_marks(calm.find_calms(wind))
      picture.expect_labels_in_view()
      picture.expect_counts(calm.find_calms(wind))

      drawing = svg.cut_text("<path class='grid'").1 else panic("it has a grid")
      expect animation.split_text("<animate ")
        .list()[frame + 1]
        .contains(drawing.trim_suffix("</svg>\n"))
    }
  })
}

test "gusts that cancel for a stretch of time are refused, and the folder is left alone"
    with scenarios {
  (text, words) = each(
    (calm_parallel, "along a line"),
    ("breeze at 0N 0E\nbreeze at 0N 180E", "along a line"),
    ("whirl at 30N 0E\n40% strength 0\n60% strength 0", "no wind"),
  )
  with_scenes(() => {
    expect run_command("spin -o film --frames 2 --spacing 30").exit_code == 0
    names = ["film/frame-0000.svg", "film/frame-0001.svg", "film/loop.svg"]
    saved = names.map(name => read_file(name))

    write_file("calm", text)
    result = run_command("calm -o film --frames 1 --spacing 30")
    expect result.exit_code == 2 and result.stdout == "" and result.stderr.contains(words)
    expect names.map(name => read_file(name)) == saved
  })
}

test "a scene that only comes close to a calm line is drawn" with scenarios {
  start = """
    3 whirls - 1 saddle = 2
      #1 whirl +1 at 42.4N 0.0E
      #2 whirl +1 at 19.9N 0.0E
      #3 saddle -1 at 2.0S 0.0E
      #4 whirl +1 at 21.1S 180.0E
    """
  expected = whole_report(start, counts: "4")
  with_scenes(() => {
    write_file("close", "whirl at 20N 0E radius 15\nwhirl at 21N 0E radius 60 strength -0.5")
    expect run_command("close") == CommandResult { stdout: expected }
  })
}

// A breeze hides the calm for all but 1% of the loop.
test "any calm that lasts is refused, with its kind and a time when it's so" (seed: u32)
    with scenarios {
  var rng = random.new(seed)
  is_line = rng.below(4) > 0
  gusts = if is_line { calm_circle(edit rng) } else { calm_everywhere(edit rng) }
  start = 1.0 + rng.float() * 97.0
  breeze = "breeze at 10S 70W\n{start}% strength 0\n{start + 1.0}% strength 0"
  with_scenes(() => {
    write_file("calm", "{gusts.join("\n")}\n{breeze}")
    result = run_command("calm --frames {1 + rng.below(9)}")
    expect result.exit_code == 2 and result.stdout == ""
    expect result.stderr.contains("along a line") == is_line
    expect result.stderr.contains("no wind") != is_line
    percent = result.stderr.cut('%').0.cut_last(' ').1?.to_float() else panic("it gives no time")
    expect start <= percent <= start + 1.0
  })
}

fn report_of(text: Str, options: Str = "") -> Text {
  write_file("scene", text)
  result = run_command("scene {options}")
  expect result.exit_code == 0
  result.stdout
}

test "an instant with no wind adds no event" with scenarios {
  set_time_limit(120s)
  with_scenes(() => {
    standing = whole_report(two_whirls("30.0N 0.0E", "30.0S 180.0E"))
    expect report_of("whirl at 30N 0E strength 0\n50% strength 1") == standing
    expect report_of("whirl at 30N 0E\n50% strength -1", "--frames 8") == standing

    meeting = """
      whirl at 0N 40W radius 20
        50% at 0N 0E
      whirl at 0N 40E radius 20 strength -1
        50% at 0N 0E
      """
    expect report_of(meeting) == whole_report(two_whirls("0.0N 40.3W", "0.0N 40.3E"))
  })
}

test "when a breeze reverses, its source and sink change their kinds where they stand"
    with scenarios {
  events = """
    25.00%  #1 source +1 becomes a sink at 0.0N 90.0W
    25.00%  #2 sink +1 becomes a source at 0.0N 90.0E
    75.00%  #1 sink +1 becomes a source at 0.0N 90.0W
    75.00%  #2 source +1 becomes a sink at 0.0N 90.0E
    """
  expected = whole_report(source_and_sink, events)
  with_scenes(() => {
    expect report_of("breeze at 0N 0E radius 180\n50% strength -1") == expected
  })
}

test "a label that's crowded at the edge of the globe isn't cut off" with scenarios {
  scene = """
    breeze at 90S 120E toward N
    whirl at 0N 0E radius 11 strength -1
    whirl at 0N 0E
    """
  with_scenes(() => {
    _ = report_of(scene, "-o film --frames 1 --spacing 30 --latitude 0 --longitude 90")
    svg = read_file("film/frame-0000.svg") else panic("it wasn't saved")
    Picture { svg, eye: Place { latitude: 0.0, longitude: 90.0 }.compass() }.expect_labels_in_view()
  })
}

test "a storm's report is the same for a rehearsal as for the film" with scenarios {
  set_time_limit(120s)
  scene = "whirl at 90N 0E radius 120\nwhirl at 30N 40W radius 25 strength 0\n30% strength -2"
  with_scenes(() => {
    expect report_of(scene, each("", "--frames 24"))
      == whole_report(two_whirls(), storm_events("12.74", "70.28", "14.2N 40.0W"), counts: "2 to 4")
  })
}

test "both lines of a pair give the place where the two meet" with scenarios {
  scene = "whirl at 90N 0E radius 90\nwhirl at 50N 20W radius 25 strength 0\n30% strength -2"
  with_scenes(() => {
    expect report_of(scene, "--frames 7")
      == whole_report(two_whirls(), storm_events("13.85", "67.69", "34.6N 20.0W"), counts: "2 to 4")
  })
}

// For 0.11% of the loop the source is gone, and then another is where it was.
test "a source that cancels and soon returns has a new number" with scenarios {
  set_time_limit(120s)
  (options, counts) = each(("", "2 to 4"), ("--frames 1", "2"))
  scene = """
    breeze at 0N 0E radius 20 strength 0.2
    whirl at 0N 65E radius 120 inflow -90
      50% strength -3
    """
  start = """
    1 source + 1 sink = 2
      #1 sink +1 at 0.0N 115.0W
      #2 source +1 at 0.0N 65.0E
    """
  events = """
    13.96%  #3 source +1 appears at 0.0N 0.7W
    13.96%  #4 saddle -1 appears at 0.0N 0.7W
    16.26%  #2 source +1 cancels at 0.0N 53.8E
    16.26%  #4 saddle -1 cancels at 0.0N 53.8E
    16.37%  #5 source +1 appears at 0.0N 53.8E
    16.37%  #6 saddle -1 appears at 0.0N 53.8E
    18.51%  #3 source +1 cancels at 0.0N 0.7W
    18.51%  #6 saddle -1 cancels at 0.0N 0.7W
    81.49%  #7 source +1 appears at 0.0N 0.7W
    81.49%  #8 saddle -1 appears at 0.0N 0.7W
    83.63%  #5 source +1 cancels at 0.0N 53.8E
    83.63%  #8 saddle -1 cancels at 0.0N 53.8E
    83.74%  #9 source +1 appears at 0.0N 53.8E
    83.74%  #10 saddle -1 appears at 0.0N 53.8E
    86.04%  #7 source +1 cancels at 0.0N 0.7W
    86.04%  #10 saddle -1 cancels at 0.0N 0.7W
    """
  expected = whole_report(start, events, counts)
  with_scenes(() => { expect report_of(scene, options) == expected })
}

test "a pair in a faint wind is told from its first moment to its last" with scenarios {
  set_time_limit(120s)
  scene = """
    breeze at 0N 0E radius 25 strength 0.15
    whirl at 0N 80E radius 120 strength 3 inflow -90
      50% strength -1
    """
  start = """
    1 source + 1 sink = 2
      #1 sink +1 at 0.0N 100.0W
      #2 source +1 at 0.0N 80.0E
    """
  events = """
    31.76%  #3 source +1 appears at 0.0N 1.8W
    31.76%  #4 saddle -1 appears at 0.0N 1.8W
    33.66%  #2 source +1 cancels at 0.0N 69.6E
    33.66%  #4 saddle -1 cancels at 0.0N 69.6E
    33.71%  #5 source +1 appears at 0.0N 69.6E
    33.71%  #6 saddle -1 appears at 0.0N 69.6E
    35.73%  #3 source +1 cancels at 0.0N 1.8W
    35.73%  #6 saddle -1 cancels at 0.0N 1.8W
    64.27%  #7 source +1 appears at 0.0N 1.8W
    64.27%  #8 saddle -1 appears at 0.0N 1.8W
    66.29%  #5 source +1 cancels at 0.0N 69.6E
    66.29%  #8 saddle -1 cancels at 0.0N 69.6E
    66.34%  #9 source +1 appears at 0.0N 69.6E
    66.34%  #10 saddle -1 appears at 0.0N 69.6E
    68.24%  #7 source +1 cancels at 0.0N 1.8W
    68.24%  #10 saddle -1 cancels at 0.0N 1.8W
    """
  expected = whole_report(start, events, counts: "2 to 4")
  with_scenes(() => { expect report_of(scene) == expected })
}

test "a label begins with the report's number, which starts afresh with each loop" with scenarios {
  with_scenes(() => {
    text = report_of(storm_at_start, "-o film --frames 4 --spacing 30")
    for (frame, labels) in [
      (0, ["#1 source +1", "#2 saddle -1", "#3 whirl +1", "#4 sink +1"]),
      (3, ["#1 source +1", "#6 saddle -1", "#5 whirl +1", "#4 sink +1"]),
    ] {
      svg = read_file("film/frame-000{frame}.svg") else panic("it wasn't saved")
      for label in labels {
        expect text.contains(label) and svg.contains(">{label.replace("-", "−")}<")
      }
    }
  })
}

// The ring's lines come before the last, and the rest of the report is as it is without the ring.
fn expect_ring_report(text: Str, expected: Str, options: Str = "") {
  var gusts = "", is_ring = false
  for line in text.lines() {
    if not line.contains("%") { is_ring = line.starts_with("ring") }
    if not is_ring { gusts.add("{line}\n") }
  }

  with_scenes(() => {
    expect report_of(text, options)
      == report_of(gusts, options).replace("\n\nCalm points", "\n\n{expected}\n\nCalm points")
  })
}

test "a growing ring takes in both poles, which are listed by number" with scenarios {
  set_time_limit(120s)
  scene = """
    whirl at 90N 0E radius 120
    ring at 0N 0E radius 2
      50% radius 178
    """
  expected = """
    The ring at the start: count 0, around nothing
      25.00%  #1 whirl +1 enters, count 1
      25.00%  #2 whirl +1 enters, count 2
      75.00%  #1 whirl +1 leaves, count 1
      75.00%  #2 whirl +1 leaves, count 0
    """
  expect_ring_report(scene, expected)
}

test "a moving ring's count follows the points that enter and leave" with scenarios {
  set_time_limit(120s)
  scene = """
    whirl at 0N 40W radius 30
    whirl at 0N 40E radius 30
    ring at 0N 20W radius 31
      30% at 5N 25E radius 28
      60% at 80N 180E
    """
  expected = """
    The ring at the start: count 0, around #2 #3
       9.86%  #2 whirl +1 leaves, count -1
      18.44%  #4 whirl +1 enters, count 0
      34.99%  #3 saddle -1 leaves, count 1
      39.03%  #4 whirl +1 leaves, count 0
      86.81%  #2 whirl +1 enters, count 1
      87.81%  #3 saddle -1 enters, count 0
    """
  expect_ring_report(scene, expected)
}

test "a pair that appears inside the ring is listed only when one leaves" with scenarios {
  set_time_limit(120s)
  scene = """
    whirl at 90N 0E radius 120
    ring at 30N 40W radius 22
    whirl at 30N 40W radius 25 strength 0
      30% strength -2
    """
  expected = """
    The ring at the start: count 0, around nothing
      13.42%  #4 saddle -1 leaves, count 1
      68.69%  #4 saddle -1 enters, count 0
    """
  expect_ring_report(scene, expected)
}

test "a saddle's brief visits are listed, even with one frame" with scenarios {
  set_time_limit(120s)
  scene = """
    breeze at 0N 0E radius 20 strength 0.2
    whirl at 0N 65E radius 120 inflow -90
      50% strength -3
    ring at 0N 50E radius 27
    """
  expected = """
    The ring at the start: count 1, around #2
      15.94%  #4 saddle -1 enters, count 0
      16.69%  #6 saddle -1 leaves, count 1
      83.31%  #8 saddle -1 enters, count 0
      84.06%  #10 saddle -1 leaves, count 1
    """
  expect_ring_report(scene, expected, "--frames 1")
}

test "a point that's exactly on the ring is reported inside" with scenarios {
  set_time_limit(120s)
  scene = """
    whirl at 0N 0E
    ring at 0N 40E
    """
  expected = """
    The ring at the start: count 1, around #2
    Nothing enters or leaves.
    """
  expect_ring_report(scene, expected)
}

test "a point that leaps the ring across an instant of calm leaves and enters" with scenarios {
  set_time_limit(120s)
  scene = """
    whirl at 0N 0E
      25% strength 0
      75% strength 0
    whirl at 0N 60E strength 0
      25% strength 0
      50% strength 1
      75% strength 0
    ring at 0N 0E radius 20
    """
  expected = """
    The ring at the start: count 1, around #2
      25.00%  #2 whirl +1 leaves, count 0
      75.00%  #2 whirl +1 enters, count 1
    """
  expect_ring_report(scene, expected, "--frames 7")
}

// The saddle is reached a hair before the whirls.
test "crossings that show the same time go by number, and the counts follow the lines"
    with scenarios {
  expected = """
    The ring at the start: count 0, around nothing
      25.00%  #1 whirl +1 enters, count 1
      25.00%  #2 whirl +1 enters, count 2
      25.00%  #3 saddle -1 enters, count 1
      25.00%  #4 whirl +1 enters, count 2
      75.00%  #1 whirl +1 leaves, count 1
      75.00%  #2 whirl +1 leaves, count 0
      75.00%  #3 saddle -1 leaves, count 1
      75.00%  #4 whirl +1 leaves, count 0
    """
  scene = """
    whirl at 0N 40W radius 30
    whirl at 0N 40E radius 30
    ring at 89.99N 0E radius 2
      50% radius 178
    """
  expect_ring_report(scene, expected)
}

// Returns the count that a report's lines give for the ring at a time.
fn reported_count(text: Str, time: F64) -> Int? {
  lines = text.lines().filter(line => {
    line.starts_with("The ring")
      or line.contains(", count ")
        and line.cut('%').0.trim().to_float() is some(percent)
        and percent <= time * 100.0
  })

  lines.last()?.cut_text("count ").1?.cut(',').0.to_int()
}

test "the dial, the calm points inside and the report agree in each saved frame" (seed: TwelveSeeds)
    with scenarios {
  set_time_limit(120s)
  scene = ringed_scene(seed + 100)
  with_scenes(() => {
    text = report_of(scene_text(scene), "-o film --frames 9 --spacing 30")
    for frame in 0..9 {
      time = F64(frame) / 9.0
      svg = read_file("film/frame-000{frame}.svg") else panic("it wasn't saved")
      picture = Picture { svg, eye: Place { latitude: 22.0, longitude: -360.0 * time }.compass() }
      (wind, circle) = (scene.wind_at(time), scene.ring_at(time))
      var sum = 0, nearest = 180.0
      for calm in calm.find_calms(wind) {
        beyond = degrees_apart(calm.point, circle.center.point) - circle.radius.to_degrees()
        if beyond <= 0.0 { sum += calm.winding() }
        nearest = min(nearest, beyond.abs())
      }

      picture.expect_ring(wind, circle)
      if nearest < 0.115 { continue }
      expect picture.dial_count(wind, circle) == sum and reported_count(text, time) == sum
    }
  })
}

const ring_sample: Str = embed "../scenes/ring.wind"

test "the sample's ring starts empty, takes in a whirl and its saddle, and grows to count 2"
    with scenarios {
  with_scenes(() => {
    expect report_of(ring_sample, "-o film --frames 8 --spacing 30").contains("around nothing")
    for (frame, caption) in [
      (0, "count 0, nothing inside"),
      (1, "count 1 = 1 whirl"),
      (3, "count 0 = 1 whirl − 1 saddle"),
      (6, "count 2 = 3 whirls − 1 saddle"),
    ] {
      expect read_file("film/frame-000{frame}.svg") is some(svg) and svg.contains(">{caption}<")
    }
  })
}

// Its pair, #3 and #4, lives from 40.85% to 43.15%.
const flash = """
  whirl at 90N 0E radius 120
  whirl at 30N 40W radius 25 strength 0
    40% strength 0
    42% strength -2
    44% strength 0
  """

test "a pair is left out if it lives for less than --min-life" with scenarios {
  set_time_limit(120s)
  with_scenes(() => {
    expect report_of(flash, "--min-life 5") == whole_report(two_whirls(), left_out: "#3 #4")
    for min_life in ["2.3", "0"] {
      expect report_of(flash, "--min-life {min_life}") == whole_report(
        two_whirls(),
        storm_events("40.85", "43.15", "14.2N 40.0W"),
        counts: "2 to 4",
      )
    }
  })
}

test "a point that's left out has no change of kind, and the rest keep their numbers"
    with scenarios {
  set_time_limit(120s)
  scene = """
    whirl at 90N 0E radius 120
    whirl at 30N 40W radius 25 strength 0 inflow 30
      10% strength 0
      12% strength -2
      14% strength 0
      40% strength 0
      60% strength -2
      80% strength 0
    """
  short = """
    10.86%  #3 sink +1 appears at 16.9N 31.2W
    10.86%  #4 saddle -1 appears at 16.9N 31.2W
    10.87%  #3 sink +1 becomes a whirl at 18.1N 32.0W
    13.13%  #3 whirl +1 becomes a sink at 18.1N 32.0W
    13.14%  #3 sink +1 cancels at 16.9N 31.2W
    13.14%  #4 saddle -1 cancels at 16.9N 31.2W
    """
  long = """
    48.62%  #5 sink +1 appears at 16.9N 31.2W
    48.62%  #6 saddle -1 appears at 16.9N 31.2W
    48.66%  #5 sink +1 becomes a whirl at 18.1N 32.0W
    71.34%  #5 whirl +1 becomes a sink at 18.1N 32.0W
    71.38%  #5 sink +1 cancels at 16.9N 31.2W
    71.38%  #6 saddle -1 cancels at 16.9N 31.2W
    """
  with_scenes(() => {
    expect report_of(scene, "--min-life 2.28")
      == whole_report(two_whirls(), "{short}\n{long}", counts: "2 to 4")
    expect report_of(scene, "--min-life 2.29")
      == whole_report(two_whirls(), long, counts: "2 to 4", left_out: "#3 #4")
    expect report_of(scene, "--min-life 25") == whole_report(two_whirls(), left_out: "#3 #4 #5 #6")
  })
}

test "the points of the start and the end stay, however brief" with scenarios {
  set_time_limit(120s)
  scene = """
    whirl at 90N 0E radius 120
    whirl at 30N 40W radius 25 strength -2
      2% strength 0
      48% strength 0
      50% strength -2
      52% strength 0
      98% strength 0
    """
  start = """
    3 whirls - 1 saddle = 2
      #1 whirl +1 at 82.5N 140.0E
      #2 saddle -1 at 20.4S 40.0W
      #3 whirl +1 at 26.4N 40.0W
      #4 whirl +1 at 80.1S 40.0W
    """
  events = """
    1.15%  #3 whirl +1 cancels at 14.2N 40.0W
    1.15%  #2 saddle -1 cancels at 14.2N 40.0W
    98.85%  #7 whirl +1 appears at 14.2N 40.0W
    98.85%  #8 saddle -1 appears at 14.2N 40.0W
    """
  expected = whole_report(start, events, counts: "2 to 4", left_out: "#5 #6")
  with_scenes(() => { expect report_of(scene, "--min-life 100") == expected })
}

// #3 and #4 appear, and then #5 and #6. #3 cancels with #6, which lives for only 1.78%, and #5 with
// #4, which lives for 12.48%.
const swapping_storms = """
  whirl at 90N 0E radius 120
  whirl at 30N 40W radius 12 strength 0
    40% strength 0
    45% strength -2
    50% strength 0
  whirl at 30N 15W radius 12 strength 0
    43% strength 0
    48% strength -2
    60% strength 0
  """

test "a brief point stays if a partner does" with scenarios {
  set_time_limit(120s)
  with_scenes(() => {
    expect report_of(swapping_storms, "--frames 15 --min-life 12.48")
      == report_of(swapping_storms, "--frames 15")
    expect report_of(swapping_storms, "--frames 15 --min-life 12.49")
      == whole_report(two_whirls(), left_out: "#3 #4 #5 #6")
  })
}

test "the ring's lines come after the points that are left out" with scenarios {
  set_time_limit(120s)
  expected = """
    The ring at the start: count 0, around nothing
      67.38%  #1 whirl +1 enters, count 1
      82.62%  #1 whirl +1 leaves, count 0
    """
  expect_ring_report(
    "{flash}\nring at 10N 40W radius 45\n50%\n75% radius 90",
    expected,
    "--min-life 5",
  )
}

// The saddle leaves the first ring and returns. The pair appears and cancels astride the second.
test "a brief pair is left out even if it crosses the ring, and has no crossing" with scenarios {
  set_time_limit(120s)
  (place, start) = each(
    ("30N 40W radius 22", "count 0, around nothing"),
    ("90N 0E radius 75.8", "count 1, around #1"),
  )
  expected = "The ring at the start: {start}\nNothing enters or leaves."
  expect_ring_report("{flash}\nring at {place}", expected, "--frames 12 --min-life 5")
}

// Frame 5 is at 41.67%, when the pair is there.
test "the dial doesn't count a pair that's left out, and gives no count while it's astride"
    with scenarios {
  set_time_limit(120s)
  (place, whole, cut) = each(
    ("10N 40W radius 45", "count 0 = 1 whirl − 1 saddle", "count 0, nothing inside"),
    ("30N 40W radius 85", "count 1 = 2 whirls − 1 saddle", "count 1 = 1 whirl"),
    ("30N 40W radius 22", "count 1 = 1 whirl", "a brief pair is astride the ring"),
  )
  with_scenes(() => {
    for (min_life, caption) in [(0, whole), (5, cut)] {
      options = "-o film --frames 12 --spacing 30 --min-life {min_life}"
      _ = report_of("{flash}\nring at {place}", options)
      expect read_file("film/frame-0005.svg") is some(svg) and svg.contains(">{caption}<")
      expect read_file("film/frame-0006.svg") is some(next) and next.contains(">count ")
    }
  })
}

test "--min-life takes only a number from 0 to 100, and --help describes it" with scenarios {
  with_scenes(() => {
    for value in ["100.5", "-0.01", "NaN", "Infinity", "5%", "few", ""] {
      result = run_command("spin --min-life {value}")
      expect result.exit_code == 2 and result.stdout == "" and result.stderr.contains("--min-life")
    }

    expect run_command("--help").stdout.contains("--min-life N      leave out calm points")
  })
}

// Two storms pass close together, so that they often swap partners, and cross a ring.
fn passing_storms(edit rng: random.Rng) -> Text {
  var text = "whirl at 90N 0E radius 120\nring at 25N 15E radius {5 + rng.below(20)}\n"
  text.add("50%\n75% radius 90\n")
  for _ in 0..2 {
    start = 35 + rng.below(10)
    text.add("""
      whirl at 30N {rng.below(40)}E radius 12 strength 0 inflow {rng.below(181) - 90}
        {start}% strength 0
        {start + 4}% strength -2
        {start + 6 + rng.below(10)}% strength 0

      """)
  }

  text
}

// Works out from a whole report's words which numbers to leave out. A point has to be brief, and so
// does each that it's linked to by a time and a place.
fn numbers_to_leave_out(text: Str, min_life: Int) -> List<Text> {
  lines = text.lines().filter(line => line.contains(" appears at") or line.contains(" cancels at"))
  rows = lines.map(line => line.words().map(word => "{word}"))
  var numbers = List<Text>()
  for birth in rows.filter(row => row[4] == "appears") {
    end = rows.first_where(row => row[1] == birth[1] and row[4] == "cancels") else continue
    times = [birth[0], end[0]].filter_map(time => time.trim_suffix("%").to_float())
    if times[1] - times[0] < F64(min_life) - 0.005 { numbers.push(birth[1]) }
  }

  for _ in rows {
    for row in rows {
      partners = rows.filter(other => other[0] == row[0] and other[4..] == row[4..])
      if partners.any(other => not numbers.has(other[1])) { numbers.retain(each => each != row[1]) }
    }
  }

  numbers
}

// A crossing's count is cut off.
fn lines_of_points(text: Str) -> List<Text> {
  text.lines().filter(line => line.contains("  #")).map(line => "{line.cut(',').0}")
}

test "--min-life takes just the brief points' lines out of a random report" (seed: TwelveSeeds)
    with scenarios {
  set_time_limit(120s)
  var rng = random.new(seed)
  (scene, min_life) = (passing_storms(edit rng), 4 + rng.below(8))
  with_scenes(() => {
    whole = report_of(scene, "--frames 25")
    cut = report_of(scene, "--frames 25 --min-life {min_life}")
    numbers = numbers_to_leave_out(whole, min_life)
    expect lines_of_points(cut)
      == lines_of_points(whole).filter(line => not numbers.any(each => line.contains("{each} ")))
    expect cut.contains("Left out as brief: {numbers.join(" ")}\n") != numbers.is_empty()
  })
}

fn report_under_whirl(breeze: Str) -> Text {
  report_of("whirl at 90N 0E radius 120\n{breeze}", "--frames 20")
}

test "a breeze that faces about has the same story farther east" with scenarios {
  set_time_limit(120s)
  east = each(0, 10)
  events = """
    61.82%  #3 source +1 appears at 47.4N {56 + east}.2E
    61.82%  #4 saddle -1 appears at 47.4N {56 + east}.2E
    66.11%  #5 sink +1 appears at 4.8S {20 + east}.4E
    66.11%  #6 saddle -1 appears at 4.8S {20 + east}.4E
    66.52%  #3 source +1 cancels at 4.8S {39 + east}.6E
    66.52%  #6 saddle -1 cancels at 4.8S {39 + east}.6E
    70.23%  #5 sink +1 cancels at 47.4N {3 + east}.8E
    70.23%  #4 saddle -1 cancels at 47.4N {3 + east}.8E
    """
  with_scenes(() => {
    expect report_under_whirl("breeze at 30N {30 + east}E toward NE strength 2\n50% toward SW")
      == whole_report(
        two_whirls("85.6N {126 - east}.9W", "85.3S {119 - east}.8W"),
        events,
        counts: "2 to 4",
      )
  })
}

test "a breeze that faces about as it moves turns clockwise" with scenarios {
  set_time_limit(120s)
  events = """
    72.59%  #3 source +1 appears at 33.8N 33.0E
    72.59%  #4 saddle -1 appears at 33.8N 33.0E
    73.65%  #5 sink +1 appears at 20.9S 6.7W
    73.65%  #6 saddle -1 appears at 20.9S 6.7W
    76.67%  #3 source +1 cancels at 24.6S 27.6E
    76.67%  #6 saddle -1 cancels at 24.6S 27.6E
    77.12%  #5 sink +1 cancels at 30.4N 12.2W
    77.12%  #4 saddle -1 cancels at 30.4N 12.2W
    """
  with_scenes(() => {
    expect report_under_whirl("breeze at 0N 10E toward N strength 2\n50% at 30N 10E toward S")
      == whole_report(two_whirls(), events, counts: "2 to 6")
  })
}

test "a breeze that turns a degree short of facing about goes the shorter way" with scenarios {
  set_time_limit(120s)
  events = """
    29.89%  #3 sink +1 appears at 47.4N 3.8E
    29.89%  #4 saddle -1 appears at 47.4N 3.8E
    33.63%  #5 source +1 appears at 4.8S 39.6E
    33.63%  #6 saddle -1 appears at 4.8S 39.6E
    34.05%  #3 sink +1 cancels at 4.8S 20.4E
    34.05%  #6 saddle -1 cancels at 4.8S 20.4E
    38.40%  #5 source +1 cancels at 47.4N 56.2E
    38.40%  #4 saddle -1 cancels at 47.4N 56.2E
    61.60%  #7 source +1 appears at 47.4N 56.2E
    61.60%  #8 saddle -1 appears at 47.4N 56.2E
    65.95%  #9 sink +1 appears at 4.8S 20.4E
    65.95%  #10 saddle -1 appears at 4.8S 20.4E
    66.37%  #7 source +1 cancels at 4.8S 39.6E
    66.37%  #10 saddle -1 cancels at 4.8S 39.6E
    70.11%  #9 sink +1 cancels at 47.4N 3.8E
    70.11%  #8 saddle -1 cancels at 47.4N 3.8E
    """
  with_scenes(() => {
    expect report_under_whirl("breeze at 30N 30E toward NE strength 2\n50% toward 226")
      == whole_report(two_whirls("85.6N 126.9W", "85.3S 119.8W"), events, counts: "2 to 4")
  })
}

test "a source and a sink beside a nearly calm line aren't labeled as whirls" with scenarios {
  set_time_limit(120s)
  start = """
    2 whirls + 1 source + 1 sink - 2 saddles = 2
      #1 saddle -1 at 0.0N 180.0E
      #2 whirl +1 at 90.0N 0.0E
      #3 source +1 at 0.0N 90.0W
      #4 whirl +1 at 90.0S 0.0E
      #5 saddle -1 at 8.1S 0.0E
      #6 sink +1 at 0.0N 90.0E
    """
  expected = whole_report(start, counts: "6")
  with_scenes(() => {
    expect report_of("whirl at 90N 0E\nwhirl at 90S 0E\nbreeze at 0N 0E radius 5") == expected
  })
}

test "a source and a sink keep their kinds next to an instant's calm line" with scenarios {
  set_time_limit(240s)
  turn = each("50% toward N", "2% toward N\n98% toward N")
  start = """
    1 source + 1 sink = 2
      #1 sink +1 at 90.0N 0.0E
      #2 source +1 at 90.0S 0.0E
    """
  expected = whole_report(start)
  with_scenes(() => {
    expect report_of("breeze at 45N 0E\n{turn}\nbreeze at 45N 180E\n{turn}") == expected
  })
}

test "one change of kind gets one line, though its mirror image happens with it" with scenarios {
  set_time_limit(240s)
  scene = """
    whirl at 30N 0E
    whirl at 30N 90E
    whirl at 30N 180E
    whirl at 30N 90W
    breeze at 90N 0E strength 0
      50% strength 1
    """
  with_scenes(() => {
    changes = report_of(scene).lines().filter(line => line.contains(" becomes "))
    expect changes.map(line => "{line.trim().cut(' ').0} {line.cut('+').1 else ""}").sorted() == [
      "41.84% 1 becomes a sink at 63.5N 16.6E",
      "41.84% 1 becomes a source at 63.5N 16.6W",
      "58.16% 1 becomes a whirl at 63.5N 16.6E",
      "58.16% 1 becomes a whirl at 63.5N 16.6W",
    ]
  })
}

test "a pair that appears in a sudden change is listed where it meets" with scenarios {
  set_time_limit(120s)
  scene = """
    breeze at 0N 0E radius 180
    whirl at 10N 0E radius 20 strength 0
      40% strength 0
      40.00000001% strength 3
    """
  events = """
    40.00%  #3 whirl +1 appears at 22.0N 0.0E
    40.00%  #4 saddle -1 appears at 22.0N 0.0E
    77.66%  #3 whirl +1 cancels at 22.0N 0.0E
    77.66%  #4 saddle -1 cancels at 22.0N 0.0E
    """
  expected = whole_report(source_and_sink, events, counts: "2 to 4")
  with_scenes(() => { expect report_of(scene) == expected })
}
