// An instant of calm shows the wind just after it, and only what differs across it is reported.
import random
import server/scenarios
import /src/calm { Calm }
import /src/main { report_of, with_scenes }
import /src/reports { source_and_sink, two_whirls, whole_report }
import /src/samples { calm_circle, calm_everywhere, calm_parallel, degrees_apart, random_scene }
import /src/scene { Pose, Role, Scene }
import /src/scene_file { parse }
import /src/story { Census, follow, happenings }

fn expect_same_calms(census: Census, expected: [Calm], degrees: F64) {
  expect census.points.size == expected.size
  for calm in expected {
    expect census.points.any(point => {
      point.calm.kind == calm.kind and degrees_apart(point.calm.point, calm.point) < degrees
    })
  }
}

test "an instant with no wind adds no event" with scenarios {
  set_time_limit(120s)
  with_scenes(() => {
    standing = whole_report(two_whirls("30.0N 0.0E", "30.0S 180.0E"))
    expect report_of("whirl at 30N 0E strength 0\n50% strength 1") == standing
    expect report_of("whirl at 30N 0E\n50% strength -1", "--frames 8") == standing

    meeting = """
      whirl at 0N 40W radius 20
        50% at 0N 0E
      whirl at 0N 40E radius 20 strength -1
        50% at 0N 0E
      """
    expect report_of(meeting) == whole_report(two_whirls("0.0N 40.3W", "0.0N 40.3E"))
  })
}

test "calm points outlast an instant with no wind at all" {
  story = follow(parse("whirl at 0N 0E\n50% strength -1"), 4)
  expect story.events.is_empty()
}

test "making the whole wind fainter, even down to nothing, changes no label" (seed: u32) {
  set_time_limit(120s)
  var rng = random.new(seed)
  steady = Scene {
    title: "",
    roles: random_scene(seed).roles.map(role => Role { ..role, poses: [role.poses[0]] }),
  }

  faint = [0.0, 0.0, 1e-9, 1e-14, 1e-200][rng.below(5)]
  time = [0.25, 0.5, 0.1 + 0.8 * rng.float()][rng.below(3)]
  factors = if rng.below(2) == 0 { [1.0, faint] } else { [faint, 1.0] }
  roles = steady.roles.map(role => {
    pose = role.poses[0]
    poses: List<Pose> = [
      Pose { ..pose, strength: pose.strength * factors[0] },
      Pose { ..pose, time, strength: pose.strength * factors[1] },
    ]
    Role { ..role, poses }
  })

  story = follow(Scene { title: "", roles }, 4)
  expect story.events.is_empty()
  expected = calm.find_calms(steady.wind_at(0.0))
  for census in story.censuses { expect_same_calms(census, expected, 0.001) }
}

// The breeze dies away and comes back just as it was, so nothing really differs.
test "any calm that lasts an instant shows the wind just after it, and adds no event" (seed: u32) {
  set_time_limit(480s)
  var rng = random.new(seed)
  gusts = if rng.below(4) > 0 { calm_circle(edit rng, 30.0) } else { calm_everywhere(edit rng) }
  breeze = """
    breeze at 12.3N 45.6W toward 78 radius 180 strength 0.0004
      49%
      50% strength 0
      51% strength 0.0004
    """
  scene = parse("{gusts.join("\n")}\n{breeze}")
  story = follow(scene, 2)
  expect not story.events.any(event => event.time.is_near(0.5, 1e-4))
  expect_same_calms(story.censuses[1], calm.find_calms(scene.wind_at(0.5001)), 0.5)
}

test "a short stretch with no wind is an instant" {
  scene = parse("breeze at 0N 0E\n49.9% strength 0\n50.1% strength 0\n70% strength -1")
  story = follow(scene, 2)
  expect happenings(story).map(line => line.cut(' ').0) == ["49.90", "49.90", "85.00", "85.00"]
  expect_same_calms(story.censuses[1], calm.find_calms(scene.wind_at(0.7)), 0.001)
}

test "three whirls that meet add no event, though they all but cancel for a while" {
  scene = parse("""
    whirl at 0N 10W radius 180
      50% at 0N 0E
    whirl at 0N 0E radius 180 strength -2
    whirl at 0N 10E radius 180
      50% at 0N 0E
    """)
  expect follow(scene, 2).events.is_empty()
}

test "when a breeze reverses, its source and sink change their kinds where they stand"
    with scenarios {
  events = """
    25.00%  #1 source +1 becomes a sink at 0.0N 90.0W
    25.00%  #2 sink +1 becomes a source at 0.0N 90.0E
    75.00%  #1 sink +1 becomes a source at 0.0N 90.0W
    75.00%  #2 source +1 becomes a sink at 0.0N 90.0E
    """
  expected = whole_report(source_and_sink, events)
  with_scenes(() => {
    expect report_of("breeze at 0N 0E radius 180\n50% strength -1") == expected
  })
}

test "a reversal at the start of the loop is reported once, at its end" {
  story = follow(parse("breeze at 0N 0E strength 0\n25% strength 1\n75% strength -1"), 4)
  expect happenings(story) == [
    "100.00 sink becomes(source)",
    "100.00 source becomes(sink)",
    "50.00 sink becomes(source)",
    "50.00 source becomes(sink)",
  ]
}

test "the report gives a reversal at the start of the loop as 100.00%" with scenarios {
  scene = "breeze at 0N 0E strength 0\n25% strength 1\n75% strength -1"
  events = """
    50.00%  #1 source +1 becomes a sink at 0.0N 90.0W
    50.00%  #2 sink +1 becomes a source at 0.0N 90.0E
    100.00%  #1 sink +1 becomes a source at 0.0N 90.0W
    100.00%  #2 source +1 becomes a sink at 0.0N 90.0E
    """
  with_scenes(() => {
    expect report_of(scene, "--frames 4") == whole_report(source_and_sink, events)
  })
}

test "what differs across an instant's calm line is reported, whether or not a frame lands on it" {
  scene = parse("{calm_parallel}\nbreeze at 0N 0E strength 0.3\n49%\n51% strength -0.3\n98%")
  story = follow(scene, each(2, 3))
  for event in story.events.filter(each => each.time.is_near(0.5, 1e-4)) {
    expect event.place() == event.point.calm.point
  }

  expect happenings(story).filter(line => line.starts_with("50")) == [
    "50.00 saddle appears",
    "50.00 saddle cancels",
    "50.00 whirl appears",
    "50.00 whirl cancels",
  ]
}
