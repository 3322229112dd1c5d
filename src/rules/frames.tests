// The number of frames doesn't change the story.
import random
import server/scenarios
import /src/main { report_of, with_scenes }
import /src/report
import /src/reports { storm_events, two_whirls, whole_report }
import /src/samples { TwentySeeds, passing_storm, random_scene }
import /src/scene_file { parse }
import /src/story { Story, follow }

// All that the report tells, but for the count in its last line.
fn report_without_counts(story: Story) -> List<Text> {
  lines = report.report("", story).lines().map(line => "{line}")
  lines[..lines.size - 1]
}

test "a storm's report is the same for a rehearsal as for the film" with scenarios {
  set_time_limit(120s)
  scene = "whirl at 90N 0E radius 120\nwhirl at 30N 40W radius 25 strength 0\n30% strength -2"
  with_scenes(() => {
    expect report_of(scene, each("", "--frames 24"))
      == whole_report(two_whirls(), storm_events("12.74", "70.28", "14.2N 40.0W"), counts: "2 to 4")
  })
}

test "a storm's story is the same with 1 frame as with 333" {
  expect report_without_counts(follow(parse(passing_storm), 1))
    == report_without_counts(follow(parse(passing_storm), 333))
}

test "the story doesn't depend on the number of frames" (seed: TwentySeeds) {
  set_time_limit(480s)
  var rng = random.new(seed), scene = random_scene(seed)

  // The first event is moved to just before or after the time of a frame.
  frame_count = 3 + rng.below(20)
  if follow(scene, 1).events.first() is some(event) {
    frame = (event.time * F64(frame_count)).floor()
    offset = [-1.0, 1.0][rng.below(2)] * 1e-5 * 0.01.pow(rng.float())
    if frame > 0.0 {
      scale = (frame / F64(frame_count) + offset) / event.time
      for edit role in scene.roles { role.poses[1].time *= scale }
    }
  }

  (few, many) = (follow(scene, 1), follow(scene, frame_count))
  expect report_without_counts(few) == report_without_counts(many)
  expect few.events == many.events
}
