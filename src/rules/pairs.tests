// Calm points appear and cancel in pairs, which are listed where they meet.
import server/scenarios
import /src/ledger { Change }
import /src/main { report_of, with_scenes }
import /src/reports { source_and_sink, storm_events, two_whirls, whole_report }
import /src/samples { degrees_apart, passing_storm, point_at, random_scene }
import /src/scene_file { parse }
import /src/story { expect_close_pairs, follow, happenings }

test "a storm is born with a saddle, and the same two cancel" {
  events = follow(parse(passing_storm), 10).events
  (births, deaths) =
    (events.filter(e => e.change is :appears), events.filter(e => e.change is :cancels))
  for pair in [births, deaths] {
    expect pair.map(event => event.point.id).sorted() == [3, 4]
    expect pair.map(event => event.point.calm.winding()).sorted() == [-1, 1]
    expect pair[0].time == pair[1].time
    expect degrees_apart(pair[0].point.calm.point, pair[1].point.calm.point) < 1.0
  }

  // The storm fades just as it grew.
  expect (births[0].time + deaths[0].time).is_near(1.0, 1e-4)
}

test "the events account for every calm point, and none comes or goes alone" (seed: u32) {
  set_time_limit(120s)
  story = follow(random_scene(seed), 5)
  for frame in 1..=5 {
    (before, after) = (story.censuses[frame - 1], story.censuses[frame])
    var alive = Set.of(before.points.map(point => point.id))
    for event in story.events.filter(each => before.time < each.time <= after.time) {
      expect alive.has(event.point.id) == (event.change is not :appears)
      if event.change is :appears { _ = alive.add(event.point.id) }
      if event.change is :cancels { _ = alive.swap_remove(event.point.id) }
    }

    expect alive.keys().sorted() == after.points.map(point => point.id).sorted()
  }

  for event in story.events.filter(each => each.change is :appears | :cancels) {
    together =
      story.events.filter(other => other.time == event.time and other.change == event.change)
    expect together.sum(other => other.point.calm.winding()) == 0
  }

  expect story.censuses[5].points.map(point => point.calm)
    == story.censuses[0].points.map(point => point.calm)
}

test "the two of a pair come or go within a degree of each other, the +1 first" (seed: u32) {
  set_time_limit(120s)
  expect_close_pairs(follow(random_scene(seed), 1))
}

test "both lines of a pair give the place where the two meet" with scenarios {
  scene = "whirl at 90N 0E radius 90\nwhirl at 50N 20W radius 25 strength 0\n30% strength -2"
  with_scenes(() => {
    expect report_of(scene, "--frames 7")
      == whole_report(two_whirls(), storm_events("13.85", "67.69", "34.6N 20.0W"), counts: "2 to 4")
  })
}

// They're three in a row at first, so the middle of any two is off to one side.
test "a whirl that splits in three does so at its center" {
  scene = parse("whirl at 0N 0E radius 20\n50% at 0N 30W\nwhirl at 0N 0E radius 20\n50% at 0N 30E")
  events = follow(scene, 1).events
  expect events.size == 4
  expect events.all(event => degrees_apart(event.place(), point_at(0.0, 0.0)) < 0.01)
}

// Where the pair appears, the wind is faint and much the same for several degrees around.
test "a pair in a faint, even wind is found as it appears" {
  set_time_limit(120s)
  scene = parse("""
    breeze at 0N 0E radius 25 strength 0.15
    whirl at 0N 80E radius 120 strength 3 inflow -90
      50% strength -1
    """)
  story = follow(scene, 1)
  expect happenings(story)[..2] == ["31.76 saddle appears", "31.76 source appears"]
  expect_close_pairs(story)
}

test "a pair in a faint wind is told from its first moment to its last" with scenarios {
  set_time_limit(120s)
  scene = """
    breeze at 0N 0E radius 25 strength 0.15
    whirl at 0N 80E radius 120 strength 3 inflow -90
      50% strength -1
    """
  start = """
    1 source + 1 sink = 2
      #1 sink +1 at 0.0N 100.0W
      #2 source +1 at 0.0N 80.0E
    """
  events = """
    31.76%  #3 source +1 appears at 0.0N 1.8W
    31.76%  #4 saddle -1 appears at 0.0N 1.8W
    33.66%  #2 source +1 cancels at 0.0N 69.6E
    33.66%  #4 saddle -1 cancels at 0.0N 69.6E
    33.71%  #5 source +1 appears at 0.0N 69.6E
    33.71%  #6 saddle -1 appears at 0.0N 69.6E
    35.73%  #3 source +1 cancels at 0.0N 1.8W
    35.73%  #6 saddle -1 cancels at 0.0N 1.8W
    64.27%  #7 source +1 appears at 0.0N 1.8W
    64.27%  #8 saddle -1 appears at 0.0N 1.8W
    66.29%  #5 source +1 cancels at 0.0N 69.6E
    66.29%  #8 saddle -1 cancels at 0.0N 69.6E
    66.34%  #9 source +1 appears at 0.0N 69.6E
    66.34%  #10 saddle -1 appears at 0.0N 69.6E
    68.24%  #7 source +1 cancels at 0.0N 1.8W
    68.24%  #10 saddle -1 cancels at 0.0N 1.8W
    """
  expected = whole_report(start, events, counts: "2 to 4")
  with_scenes(() => { expect report_of(scene) == expected })
}

test "a pair that appears in a sudden change is listed where it meets" with scenarios {
  set_time_limit(120s)
  scene = """
    breeze at 0N 0E radius 180
    whirl at 10N 0E radius 20 strength 0
      40% strength 0
      40.00000001% strength 3
    """
  events = """
    40.00%  #3 whirl +1 appears at 22.0N 0.0E
    40.00%  #4 saddle -1 appears at 22.0N 0.0E
    77.66%  #3 whirl +1 cancels at 22.0N 0.0E
    77.66%  #4 saddle -1 cancels at 22.0N 0.0E
    """
  expected = whole_report(source_and_sink, events, counts: "2 to 4")
  with_scenes(() => { expect report_of(scene) == expected })
}

// Far from the breeze, all of this happens within a billionth of the loop.
test "calm points that rush together as a whirl reverses cancel once, where they meet" {
  set_time_limit(240s)
  (strength, time) = each((1.0, 1), (0.01, 50))
  scene = parse("""
    breeze at 0N 0E radius 2 strength {strength}
    whirl at 90N 0E radius 120
      {time}% strength -1
    """)
  story = follow(scene, 1)
  expect_close_pairs(story)
  pairs = story.events.filter(event => event.change is :appears | :cancels).chunks(2)
  reversal = pairs.filter(pair => pair[0].time.is_near(F64(time) / 200.0, 1e-5))
  expect reversal.map(pair => (pair[0].change, pair[0].point.id, pair[1].point.id)) == [
    (Change.appears, 3, 4),
    (Change.cancels, 1, 4),
    (Change.appears, 5, 6),
    (Change.appears, 7, 8),
  ]
  for at, (north, east) in [(0.0, 180.0), (24.1, 180.0), (72.3, 0.0), (-69.5, 0.0)] {
    expect degrees_apart(reversal[at][0].place(), point_at(north, east)) < 0.05
  }
}
