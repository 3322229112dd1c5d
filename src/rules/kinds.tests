// A change of kind is listed once, and only if it really happens.
import server/scenarios
import /src/main { report_of, with_scenes }
import /src/reports { two_whirls, whole_report }
import /src/samples { TwentySeeds }
import /src/scene_file { parse }
import /src/story { follow }

test "a whirl that tightens becomes a sink, and its opposite a source" {
  story = follow(parse("whirl at 0N 0E\n50% inflow 90"), 4)
  expect story.events.size == 4
  for event in story.events[..2] {
    expect event.time.is_near(0.25, 1e-3)
    expect event.change == :becomes(if event.point.calm.point.x > 0.0 { :sink } else { :source })
  }
}

test "a spiral's changes of kind are listed as its inflow passes 45" with scenarios {
  events = """
    33.68%  #1 whirl +1 becomes a sink at 90.0N 0.0E
    33.68%  #2 whirl +1 becomes a source at 90.0S 0.0E
    66.32%  #1 sink +1 becomes a whirl at 90.0N 0.0E
    66.32%  #2 source +1 becomes a whirl at 90.0S 0.0E
    """
  with_scenes(() => {
    expect report_of("whirl at 90N 0E\n50% inflow 60") == whole_report(two_whirls(), events)
  })
}

test "one change of kind gets one line, though its mirror image happens with it" with scenarios {
  set_time_limit(240s)
  scene = """
    whirl at 30N 0E
    whirl at 30N 90E
    whirl at 30N 180E
    whirl at 30N 90W
    breeze at 90N 0E strength 0
      50% strength 1
    """
  with_scenes(() => {
    changes = report_of(scene).lines().filter(line => line.contains(" becomes "))
    expect changes.map(line => "{line.trim().cut(' ').0} {line.cut('+').1 else ""}").sorted() == [
      "41.84% 1 becomes a sink at 63.5N 16.6E",
      "41.84% 1 becomes a source at 63.5N 16.6W",
      "58.16% 1 becomes a whirl at 63.5N 16.6E",
      "58.16% 1 becomes a whirl at 63.5N 16.6W",
    ]
  })
}

// On each side of the globe a source, a saddle and a sink close up into one whirl, and part again.
test "three points that close up into one change its kind once, wherever they are" (
  seed: TwentySeeds,
) {
  set_time_limit(240s)
  east = 9 * seed
  scene = parse("""
    breeze at 0N {east}E
    breeze at 0N {180 - east}W
    whirl at 30S {east}E strength 0.3
      50% strength 0.7
    """)
  changes = follow(scene, 1).events.filter(event => event.change is :becomes(_))
  expect changes.map(event => event.change == :becomes(:whirl)) == [true, true, false, false]
}

// As the first breeze reverses, the second keeps the wind from dying, so it swings round.
test "a source and a sink that trade places at great speed keep their kinds" {
  set_time_limit(120s)
  scene = parse("""
    whirl at 10N 20E
    whirl at 10N 20E strength -1
    breeze at 12N 45W toward 78 radius 180 strength 0.3
      47.3%
      48.9% strength -0.3
      97%
      98.77% strength 0.3
    breeze at 50S 100E radius 180 strength 0.00003
    """)
  expect follow(scene, 2).events.is_empty()
}

// The first two breezes cancel along a circle, and the third leaves a source and a sink close by.
test "a source and a sink that come together and part again keep their kinds" {
  set_time_limit(120s)
  story = follow(
    parse("""
      breeze at 0N 0E
      breeze at 0N 180E
      breeze at 0N 90{each("W", "E")} strength 0
        50% strength 0.1
      """),
    2,
  )
  expect story.events.is_empty()
}

test "a source and a sink beside a nearly calm line aren't labeled as whirls" with scenarios {
  set_time_limit(120s)
  start = """
    2 whirls + 1 source + 1 sink - 2 saddles = 2
      #1 saddle -1 at 0.0N 180.0E
      #2 whirl +1 at 90.0N 0.0E
      #3 source +1 at 0.0N 90.0W
      #4 whirl +1 at 90.0S 0.0E
      #5 saddle -1 at 8.1S 0.0E
      #6 sink +1 at 0.0N 90.0E
    """
  expected = whole_report(start, counts: "6")
  with_scenes(() => {
    expect report_of("whirl at 90N 0E\nwhirl at 90S 0E\nbreeze at 0N 0E radius 5") == expected
  })
}

test "a source and a sink keep their kinds next to an instant's calm line" with scenarios {
  set_time_limit(240s)
  turn = each("50% toward N", "2% toward N\n98% toward N")
  start = """
    1 source + 1 sink = 2
      #1 sink +1 at 90.0N 0.0E
      #2 source +1 at 90.0S 0.0E
    """
  expected = whole_report(start)
  with_scenes(() => {
    expect report_of("breeze at 45N 0E\n{turn}\nbreeze at 45N 180E\n{turn}") == expected
  })
}

// The breezes cancel along a circle through the whirl's center, and add nothing to it there.
test "a whirl that grows from nothing between opposing breezes is a whirl throughout" {
  set_time_limit(120s)
  story = follow(
    parse("breeze at 0N 0E\nbreeze at 0N 180E\nwhirl at 0N 90E strength 0\n50% strength 1"),
    2,
  )
  expect story.censuses[0].points.map(point => point.calm.kind.name) == ["whirl", "whirl"]
  expect story.events.is_empty()
}
