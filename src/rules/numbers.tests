// A calm point keeps its number for as long as it lives, and the number never passes to another.
import random
import server/scenarios { read_file }
import /src/main { report_of, with_scenes }
import /src/matching { distance, max_drift }
import /src/reports { whole_report }
import /src/samples {
  TwentySeeds, degrees_apart, point_at, random_scene, storm_at_start, turning_tide,
}
import /src/scene { Shape }
import /src/scene_file { parse }
import /src/story { Story, expect_close_pairs, expect_true_numbers, follow }

const storms: Str = embed "../../scenes/storms.wind"

// Both stories go through the same winds, and are halfway at their second frame. The quick one may
// miss a brief pair, but has nothing else to tell.
fn expect_same_course(slow: Story, quick: Story) {
  expect_close_pairs(quick)
  var unclaimed = copy slow.events
  for event in quick.events.filter(each => each.change is :appears | :cancels) {
    at = unclaimed.find_where(each => {
      each.change == event.change and degrees_apart(each.place(), event.place()) < 0.1
    })

    _ = unclaimed.remove(at else panic("this doesn't happen, or not so often"))
  }

  for first in slow.censuses[0].points {
    later = slow.censuses[1].points.first_where(each => each.id == first.id) else continue
    same = quick.censuses[0].points.min_by(each => distance(each.calm, first.calm))
    expect quick.censuses[1].points.any(
      each => each.id == same?.id and distance(each.calm, later.calm) < max_drift
    )
  }
}

test "a calm point keeps its number for as long as it lives" (seed: u32) {
  set_time_limit(120s)
  scene = random_scene(seed)
  expect_true_numbers(scene, follow(scene, 4))
}

test "each calm point of the storms is canceled just when and where it ends" {
  set_time_limit(120s)
  scene = parse(storms)
  story = follow(scene, 12)
  expect story.events.count(event => event.change is :cancels) >= 6
  expect_true_numbers(scene, story)
}

test "a lone whirl keeps its number as it moves through an instant with no wind" {
  scene = random_scene(1540300575)
  expect_true_numbers(scene, follow(scene, 4))
}

test "a label begins with the report's number, which starts afresh with each loop" with scenarios {
  with_scenes(() => {
    text = report_of(storm_at_start, "-o film --frames 4 --spacing 30")
    for (frame, labels) in [
      (0, ["#1 source +1", "#2 saddle -1", "#3 whirl +1", "#4 sink +1"]),
      (3, ["#1 source +1", "#6 saddle -1", "#5 whirl +1", "#4 sink +1"]),
    ] {
      svg = read_file("film/frame-000{frame}.svg") else panic("it wasn't saved")
      for label in labels {
        expect text.contains(label) and svg.contains(">{label.replace("-", "−")}<")
      }
    }
  })
}

// For 0.11% of the loop the source is gone, and then another is where it was.
test "a source that cancels and soon returns has a new number" with scenarios {
  set_time_limit(120s)
  (options, counts) = each(("", "2 to 4"), ("--frames 1", "2"))
  scene = """
    breeze at 0N 0E radius 20 strength 0.2
    whirl at 0N 65E radius 120 inflow -90
      50% strength -3
    """
  start = """
    1 source + 1 sink = 2
      #1 sink +1 at 0.0N 115.0W
      #2 source +1 at 0.0N 65.0E
    """
  events = """
    13.96%  #3 source +1 appears at 0.0N 0.7W
    13.96%  #4 saddle -1 appears at 0.0N 0.7W
    16.26%  #2 source +1 cancels at 0.0N 53.8E
    16.26%  #4 saddle -1 cancels at 0.0N 53.8E
    16.37%  #5 source +1 appears at 0.0N 53.8E
    16.37%  #6 saddle -1 appears at 0.0N 53.8E
    18.51%  #3 source +1 cancels at 0.0N 0.7W
    18.51%  #6 saddle -1 cancels at 0.0N 0.7W
    81.49%  #7 source +1 appears at 0.0N 0.7W
    81.49%  #8 saddle -1 appears at 0.0N 0.7W
    83.63%  #5 source +1 cancels at 0.0N 53.8E
    83.63%  #8 saddle -1 cancels at 0.0N 53.8E
    83.74%  #9 source +1 appears at 0.0N 53.8E
    83.74%  #10 saddle -1 appears at 0.0N 53.8E
    86.04%  #7 source +1 cancels at 0.0N 0.7W
    86.04%  #10 saddle -1 cancels at 0.0N 0.7W
    """
  expected = whole_report(start, events, counts)
  with_scenes(() => { expect report_of(scene, options) == expected })
}

test "calm points that replace each other quickly have numbers of their own" (seed: TwentySeeds) {
  set_time_limit(120s)
  scene = turning_tide(seed)
  story = follow(scene, 4)
  expect_true_numbers(scene, story)
  expect_close_pairs(story)
}

// Twin whirls make two calm points a degree or so apart, and one follows in the other's tracks.
test "a number never passes to a calm point that's just like its own" (seed: TwentySeeds) {
  set_time_limit(120s)
  var rng = random.new(seed)
  (gap, journey) = (2.35 + 0.2 * rng.float(), 100.0 + 70.0 * rng.float())
  (arrival, longitude) = (30.0 + 40.0 * rng.float(), 180.0 * rng.float())
  twins = [0.0, gap].map(behind => {
    """
      whirl at {85.0 + behind}S {longitude}E radius 2
        {arrival}% at {journey - 85.0 - behind}N {longitude}E
      """
  })

  scene = parse(twins.join("\n"))
  expect_true_numbers(scene, follow(scene, 7))
}

test "a whirl keeps its id as it races over the pole" {
  story = follow(parse("whirl at 10N 0E\n1% at 10N 180E\n50% at 10N 180E"), 2)
  expect story.events.is_empty()
  start =
    story.censuses[0].points.min_by(point => degrees_apart(point.calm.point, point_at(10.0, 0.0)))
  later =
    story.censuses[1].points.min_by(point => degrees_apart(point.calm.point, point_at(10.0, 180.0)))
  expect start?.id == later?.id
}

// Around 39.05% and 60.95% the breezes nearly cancel along a line. A pair appears on it, and its
// saddle rushes 18 degrees to cancel the sink that was there before.
test "a calm point that races along a nearly calm line keeps its number" {
  set_time_limit(120s)
  scene = parse("""
    breeze at 5.673S 123.419E radius 12.361 strength -0.937 toward 83.4
      50% at 85.9N 122.183E radius 5.254 strength -0.989 toward 211.2
    breeze at 89.075N 156.612W radius 97.488 strength -0.828 toward 157.8
      50% at 26.175S 78.309W radius 2.803 strength 0.116 toward 167.6
    """)
  story = follow(scene, 1)
  expect_close_pairs(story)
  expect_true_numbers(scene, story)
  expect story.events.map(event => "{event.point.id} {event.change}") == [
    "3 appears", "4 appears", "2 cancels", "4 cancels",
    "5 appears", "6 appears", "3 cancels", "6 cancels",
  ]
}

// As the first whirl reverses, the second keeps the wind from dying, so its axis swings right
// round.
test "two whirls that trade places between two looks keep their numbers" {
  scene = parse("""
    whirl at 30N 0E radius 180
      50% strength -0.77
    whirl at 0N 90E radius 180 strength 0.00001
    """)
  story = follow(scene, 2)
  expect story.events.is_empty()
  for point in story.censuses[0].points {
    expect story.censuses[1].points.any(later => {
      later.id == point.id and degrees_apart(later.calm.point, point.calm.point) > 179.0
    })
  }
}

test "a change has the same pairs and numbers if it takes only a few instants" (seed: TwentySeeds) {
  set_time_limit(480s)
  var rng = random.new(seed), scene = random_scene(seed)
  slow = follow(scene, 2)
  for edit role in scene.roles {
    role.poses = [role.poses[0], role.poses[0], role.poses[1], role.poses[1]]
  }

  (start, span) = (0.4 * rng.float(), 1e-11 * 1000.0.pow(rng.float()))
  for edit role in scene.roles {
    for at, time in [start, start + span, 1.0 - span] { role.poses[at + 1].time = time }
  }

  expect_same_course(slow, follow(scene, 2))
}

// The faint gust only matters while the other is as faint, so the points move as much faster.
test "a reversal has the same pairs and numbers however faint the gust beside it" (
  seed: TwentySeeds,
) {
  set_time_limit(480s)
  var rng = random.new(seed)
  shapes = [rng.below(2), rng.below(2)].map(at => Shape.all[at].name)
  small = "{shapes[0]} at {60.0 * rng.float()}N 0E radius {15.0 * 12.0.pow(rng.float())}"
  large = "{shapes[1]} at 50S {180.0 * rng.float()}E radius 120\n50% strength {-0.5 - rng.float()}"
  stories = [1e-3, 1e-7 * 1e-3.pow(rng.float())].map(
    strength => follow(parse("{small} strength {strength}\n{large}"), 2)
  )
  expect_same_course(stories[0], stories[1])
}
