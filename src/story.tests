import random
import ./calm { Calm }
import ./ledger { Change }
import ./models { Sighting, carry }
import ./report
import ./samples {
  Standoff, TwentySeeds, calm_circle, calm_everywhere, calm_parallel, degrees_apart, passing_storm,
  point_at, random_scene, storm_at_start, turning_tide,
}
import ./scene { Pose, Role, Shape }
import ./scene_file { parse }

test "in a steady wind nothing happens" {
  story = follow(parse("whirl at 0N 30W\nwhirl at 0N 30E"), 3)
  expect story.events.is_empty()
  expect story.censuses.map(census => census.points.map(point => point.id))
    == List.filled(4, [1, 2, 3, 4])
}

test "a storm is born with a saddle, and the same two cancel" {
  events = follow(parse(passing_storm), 10).events
  (births, deaths) =
    (events.filter(e => e.change is :appears), events.filter(e => e.change is :cancels))
  for pair in [births, deaths] {
    expect pair.map(event => event.point.id).sorted() == [3, 4]
    expect pair.map(event => event.point.calm.winding()).sorted() == [-1, 1]
    expect pair[0].time == pair[1].time
    expect degrees_apart(pair[0].point.calm.point, pair[1].point.calm.point) < 1.0
  }

  // The storm fades just as it grew.
  expect (births[0].time + deaths[0].time).is_near(1.0, 1e-4)
}

// All that the report tells, but for the count in its last line.
fn report_without_counts(story: Story) -> List<Text> {
  lines = report.report("", story).lines().map(line => "{line}")
  lines[..lines.size - 1]
}

test "a storm's story is the same with 1 frame as with 333" {
  expect report_without_counts(follow(parse(passing_storm), 1))
    == report_without_counts(follow(parse(passing_storm), 333))
}

test "the story doesn't depend on the number of frames" (seed: TwentySeeds) {
  set_time_limit(480s)
  var rng = random.new(seed), scene = random_scene(seed)

  // The first event is moved to just before or after the time of a frame.
  frame_count = 3 + rng.below(20)
  if follow(scene, 1).events.first() is some(event) {
    frame = (event.time * F64(frame_count)).floor()
    offset = [-1.0, 1.0][rng.below(2)] * 1e-5 * 0.01.pow(rng.float())
    if frame > 0.0 {
      scale = (frame / F64(frame_count) + offset) / event.time
      for edit role in scene.roles { role.poses[1].time *= scale }
    }
  }

  (few, many) = (follow(scene, 1), follow(scene, frame_count))
  expect report_without_counts(few) == report_without_counts(many)
  expect few.events == many.events
}

test "a whirl keeps its id as it races over the pole" {
  story = follow(parse("whirl at 10N 0E\n1% at 10N 180E\n50% at 10N 180E"), 2)
  expect story.events.is_empty()
  start =
    story.censuses[0].points.min_by(point => degrees_apart(point.calm.point, point_at(10.0, 0.0)))
  later =
    story.censuses[1].points.min_by(point => degrees_apart(point.calm.point, point_at(10.0, 180.0)))
  expect start?.id == later?.id
}

test "a trail goes back over the start of the loop, as far as the birth" {
  story = follow(parse(storm_at_start), 10)
  saddle = story.censuses[1].points.first_where(point => point.calm.kind is :saddle)
    else panic("it's there")
  expected = [1, 0, 9, 8, 7].flat_map(
    frame => story.censuses[frame].points.filter(point => point.calm.kind is :saddle)
  )
  expect story.trail(1, saddle, 9) == expected.map(point => point.calm.point)
  expect story.trail(1, saddle, 2).size == 3
}

test "a whirl that tightens becomes a sink, and its opposite a source" {
  story = follow(parse("whirl at 0N 0E\n50% inflow 90"), 4)
  expect story.events.size == 4
  for event in story.events[..2] {
    expect event.time.is_near(0.25, 1e-3)
    expect event.change == :becomes(if event.point.calm.point.x > 0.0 { :sink } else { :source })
  }
}

test "calm points outlast an instant with no wind at all" {
  story = follow(parse("whirl at 0N 0E\n50% strength -1"), 4)
  expect story.events.is_empty()
}

test "the events account for every calm point, and none comes or goes alone" (seed: u32) {
  set_time_limit(120s)
  story = follow(random_scene(seed), 5)
  for frame in 1..=5 {
    (before, after) = (story.censuses[frame - 1], story.censuses[frame])
    var alive = Set.of(before.points.map(point => point.id))
    for event in story.events.filter(each => before.time < each.time <= after.time) {
      expect alive.has(event.point.id) == (event.change is not :appears)
      if event.change is :appears { _ = alive.add(event.point.id) }
      if event.change is :cancels { _ = alive.swap_remove(event.point.id) }
    }

    expect alive.keys().sorted() == after.points.map(point => point.id).sorted()
  }

  for event in story.events.filter(each => each.change is :appears | :cancels) {
    together =
      story.events.filter(other => other.time == event.time and other.change == event.change)
    expect together.sum(other => other.point.calm.winding()) == 0
  }

  expect story.censuses[5].points.map(point => point.calm)
    == story.censuses[0].points.map(point => point.calm)
}

test "each frame has the calm points of its own wind, through pauses and moves" {
  scene = parse("whirl at 0N 0E\n25%\n50% at 20N 20E\n75%")
  for census in follow(scene, 8).censuses {
    expect census.points.map(point => point.calm) == calm.find_calms(scene.wind_at(census.time))
  }
}

fn expect_same_calms(census: Census, expected: [Calm], degrees: F64) {
  expect census.points.size == expected.size
  for calm in expected {
    expect census.points.any(point => {
      point.calm.kind == calm.kind and degrees_apart(point.calm.point, calm.point) < degrees
    })
  }
}

test "making the whole wind fainter, even down to nothing, changes no label" (seed: u32) {
  set_time_limit(120s)
  var rng = random.new(seed)
  steady = Scene {
    title: "",
    roles: random_scene(seed).roles.map(role => Role { ..role, poses: [role.poses[0]] }),
  }

  faint = [0.0, 0.0, 1e-9, 1e-14, 1e-200][rng.below(5)]
  time = [0.25, 0.5, 0.1 + 0.8 * rng.float()][rng.below(3)]
  factors = if rng.below(2) == 0 { [1.0, faint] } else { [faint, 1.0] }
  roles = steady.roles.map(role => {
    pose = role.poses[0]
    poses: List<Pose> = [
      Pose { ..pose, strength: pose.strength * factors[0] },
      Pose { ..pose, time, strength: pose.strength * factors[1] },
    ]
    Role { ..role, poses }
  })

  story = follow(Scene { title: "", roles }, 4)
  expect story.events.is_empty()
  expected = calm.find_calms(steady.wind_at(0.0))
  for census in story.censuses { expect_same_calms(census, expected, 0.001) }
}

// The breeze dies away and comes back just as it was, so nothing really differs.
test "any calm that lasts an instant shows the wind just after it, and adds no event" (seed: u32) {
  set_time_limit(480s)
  var rng = random.new(seed)
  gusts = if rng.below(4) > 0 { calm_circle(edit rng, 30.0) } else { calm_everywhere(edit rng) }
  breeze = """
    breeze at 12.3N 45.6W toward 78 radius 180 strength 0.0004
      49%
      50% strength 0
      51% strength 0.0004
    """
  scene = parse("{gusts.join("\n")}\n{breeze}")
  story = follow(scene, 2)
  expect not story.events.any(event => event.time.is_near(0.5, 1e-4))
  expect_same_calms(story.censuses[1], calm.find_calms(scene.wind_at(0.5001)), 0.5)
}

fn happenings(story: Story) -> List<Text> {
  story.events
    .map(event => "{(event.time * 100.0).to_fixed(2)} {event.point.calm.kind} {event.change}")
    .sorted()
}

test "what differs across an instant's calm line is reported, whether or not a frame lands on it" {
  scene = parse("{calm_parallel}\nbreeze at 0N 0E strength 0.3\n49%\n51% strength -0.3\n98%")
  story = follow(scene, each(2, 3))
  for event in story.events.filter(each => each.time.is_near(0.5, 1e-4)) {
    expect event.place() == event.point.calm.point
  }

  expect happenings(story).filter(line => line.starts_with("50")) == [
    "50.00 saddle appears",
    "50.00 saddle cancels",
    "50.00 whirl appears",
    "50.00 whirl cancels",
  ]
}

// As the first breeze reverses, the second keeps the wind from dying, so it swings round.
test "a source and a sink that trade places at great speed keep their kinds" {
  set_time_limit(120s)
  scene = parse("""
    whirl at 10N 20E
    whirl at 10N 20E strength -1
    breeze at 12N 45W toward 78 radius 180 strength 0.3
      47.3%
      48.9% strength -0.3
      97%
      98.77% strength 0.3
    breeze at 50S 100E radius 180 strength 0.00003
    """)
  expect follow(scene, 2).events.is_empty()
}

test "a reversal at the start of the loop is reported once, at its end" {
  story = follow(parse("breeze at 0N 0E strength 0\n25% strength 1\n75% strength -1"), 4)
  expect happenings(story) == [
    "100.00 sink becomes(source)",
    "100.00 source becomes(sink)",
    "50.00 sink becomes(source)",
    "50.00 source becomes(sink)",
  ]
}

test "a short stretch with no wind is an instant" {
  scene = parse("breeze at 0N 0E\n49.9% strength 0\n50.1% strength 0\n70% strength -1")
  story = follow(scene, 2)
  expect happenings(story).map(line => line.cut(' ').0) == ["49.90", "49.90", "85.00", "85.00"]
  expect_same_calms(story.censuses[1], calm.find_calms(scene.wind_at(0.7)), 0.001)
}

test "three whirls that meet add no event, though they all but cancel for a while" {
  scene = parse("""
    whirl at 0N 10W radius 180
      50% at 0N 0E
    whirl at 0N 0E radius 180 strength -2
    whirl at 0N 10E radius 180
      50% at 0N 0E
    """)
  expect follow(scene, 2).events.is_empty()
}

// The first whirl dies away just as the second begins.
test "a calm point that's elsewhere after an instant of calm leaves no trail across it" {
  time = each("50%", "45.67%")
  story = follow(
    parse("""
      whirl at 30N 0E strength 0
        25% strength 1
        {time} strength 0
      whirl at 30N 20E strength 0
        {time}
        75% strength 1
      """),
    10,
  )
  expect story.events.is_empty()
  for frame, census in story.censuses[..10] {
    for point in census.points {
      trail = story.trail(frame, point, 3)
      expect trail.all(earlier => degrees_apart(earlier, point.calm.point) < 0.001)
    }
  }

  expect story.trail(3, story.censuses[3].points[0], 3).size == 4
}

// The first two breezes cancel along a circle, and the third leaves a source and a sink close by.
test "a source and a sink that come together and part again keep their kinds" {
  set_time_limit(120s)
  story = follow(
    parse("""
      breeze at 0N 0E
      breeze at 0N 180E
      breeze at 0N 90{each("W", "E")} strength 0
        50% strength 0.1
      """),
    2,
  )
  expect story.events.is_empty()
}

test "where one steady wind gives way to another, no calm point has a trail" (seed: u32) {
  set_time_limit(120s)
  var rng = random.new(seed)
  shape = Shape.all[rng.below(2)].name
  time = 30.0 + 40.0 * rng.float()
  story = follow(
    parse("""
      {shape} at 0N 0E strength 0
        25% strength 1
        {time}% strength 0
      {shape} at 0N {4.0 + 80.0 * rng.float()}E strength 0
        {time}%
        75% strength 1
      """),
    4,
  )
  for frame, census in story.censuses[..4] {
    for point in census.points {
      trail = story.trail(frame, point, 3)
      expect trail.all(earlier => degrees_apart(earlier, point.calm.point) < 0.001)
    }
  }
}

fn expect_close_pairs(story: Story) {
  for pair in story.events.filter(each => each.change is :appears | :cancels).chunks(2) {
    [plus, minus] = pair else panic("one has no partner")
    expect plus.time == minus.time and plus.change == minus.change
    expect plus.point.calm.winding() == 1 and minus.point.calm.winding() == -1
    expect plus.change is :cancels or minus.point.id == plus.point.id + 1
    expect degrees_apart(plus.point.calm.point, minus.point.calm.point) < 1.0
    expect plus.place() == minus.place()
  }
}

test "the two of a pair come or go within a degree of each other, the +1 first" (seed: u32) {
  set_time_limit(120s)
  expect_close_pairs(follow(random_scene(seed), 1))
}

// They're three in a row at first, so the middle of any two is off to one side.
test "a whirl that splits in three does so at its center" {
  scene = parse("whirl at 0N 0E radius 20\n50% at 0N 30W\nwhirl at 0N 0E radius 20\n50% at 0N 30E")
  events = follow(scene, 1).events
  expect events.size == 4
  expect events.all(event => degrees_apart(event.place(), point_at(0.0, 0.0)) < 0.01)
}

// On each side of the globe a source, a saddle and a sink close up into one whirl, and part again.
test "three points that close up into one change its kind once, wherever they are" (
  seed: TwentySeeds,
) {
  set_time_limit(240s)
  east = 9 * seed
  scene = parse("""
    breeze at 0N {east}E
    breeze at 0N {180 - east}W
    whirl at 30S {east}E strength 0.3
      50% strength 0.7
    """)
  changes = follow(scene, 1).events.filter(event => event.change is :becomes(_))
  expect changes.map(event => event.change == :becomes(:whirl)) == [true, true, false, false]
}

// Around 39.05% and 60.95% the breezes nearly cancel along a line. A pair appears on it, and its
// saddle rushes 18 degrees to cancel the sink that was there before.
test "a calm point that races along a nearly calm line keeps its number" {
  set_time_limit(120s)
  scene = parse("""
    breeze at 5.673S 123.419E radius 12.361 strength -0.937 toward 83.4
      50% at 85.9N 122.183E radius 5.254 strength -0.989 toward 211.2
    breeze at 89.075N 156.612W radius 97.488 strength -0.828 toward 157.8
      50% at 26.175S 78.309W radius 2.803 strength 0.116 toward 167.6
    """)
  story = follow(scene, 1)
  expect_close_pairs(story)
  expect_true_numbers(scene, story)
  expect story.events.map(event => "{event.point.id} {event.change}") == [
    "3 appears", "4 appears", "2 cancels", "4 cancels",
    "5 appears", "6 appears", "3 cancels", "6 cancels",
  ]
}

// Carries each calm point on from its birth, and expects every frame to show it there under the
// same number, and the story to say where it begins, and when and where it ends.
fn expect_true_numbers(scene: Scene, story: Story) {
  var births = story.censuses[0].points.map(point => (0.0, point))
  for event in story.events.filter(each => each.change is :appears) {
    births.push((event.time, event.point))
    birth = carry(scene, Sighting { time: event.time, point: event.point.calm.point }, 0.0)
    expect degrees_apart(birth.point, event.place()) < 0.02
  }

  for (time, point) in births {
    var here = Sighting { time, point: point.calm.point }
    for census in story.censuses.filter(each => each.time > time) {
      here = carry(scene, here, census.time)
      if here.time < census.time { break }
      expect census.points.any(other => {
        other.id == point.id and degrees_apart(other.calm.point, here.point) < 0.01
      })
    }

    ending = story.events.first_where(each => each.point.id == point.id and each.change is :cancels)
    if ending is some(event) {
      // A slow pair counts as gone a little early, once it's too close to be told apart.
      is_closing = event.time < here.time < event.time + 1e-3
        and degrees_apart(event.point.calm.point, here.point) < 0.1
      expect here.time.is_near(event.time, 1e-4) or is_closing
      expect degrees_apart(event.place(), here.point) < 0.02
    } else {
      expect here.time == 1.0
    }
  }
}

test "a calm point keeps its number for as long as it lives" (seed: u32) {
  set_time_limit(120s)
  scene = random_scene(seed)
  expect_true_numbers(scene, follow(scene, 4))
}

test "a lone whirl keeps its number as it moves through an instant with no wind" {
  scene = random_scene(1540300575)
  expect_true_numbers(scene, follow(scene, 4))
}

test "calm points that replace each other quickly have numbers of their own" (seed: TwentySeeds) {
  set_time_limit(120s)
  scene = turning_tide(seed)
  story = follow(scene, 4)
  expect_true_numbers(scene, story)
  expect_close_pairs(story)
}

// As the outflow dies away the sink races round the globe, and is twice replaced on the way.
test "a calm point's end is listed even if its partner lives for only a moment" {
  set_time_limit(120s)
  scene = parse("""
    breeze at 46.93S 89.2E radius 10.27 strength 0.263 toward N
    whirl at 33.9N 89.2E radius 153.3 inflow -90
      46.89% strength -2.07
    """)
  story = follow(scene, 1)
  expect story.events.any(event => event.point.id == 1 and event.change is :cancels)
  expect_true_numbers(scene, story)
}

test "a calm point that lives for 0.01% of the loop has its birth and its end listed" (seed: u32) {
  set_time_limit(120s)
  var rng = random.new(seed)
  standoff = Standoff.draw(edit rng, 0.2 + 0.8 * rng.float())
  planted = Sighting { time: 0.15 + 0.35 * rng.float(), point: standoff.calm }
  scene = standoff.passing(planted.time, edit rng)
  (birth, end) = (carry(scene, planted, 0.0), carry(scene, planted, 1.0))
  life = end.time - birth.time
  if life < 1e-4 { return }

  // It's seen once it's a tenth of a degree from its partner, which can take a tenth of its life.
  story = follow(scene, 1)
  ids = [(birth, Change.appears), (end, Change.cancels)].map(((sighting, change)) => {
    events = story.events.filter(event => {
      event.change == change
        and event.time.is_near(sighting.time, life / 10.0)
        and degrees_apart(event.place(), sighting.point) < 0.02
    })

    events.map(event => event.point.id)
  })

  expect ids[0].size == 2 and ids[0] == ids[1]
  expect_true_numbers(scene, story)
}

const storms: Str = embed "../scenes/storms.wind"

test "each calm point of the storms is canceled just when and where it ends" {
  set_time_limit(120s)
  scene = parse(storms)
  story = follow(scene, 12)
  expect story.events.count(event => event.change is :cancels) >= 6
  expect_true_numbers(scene, story)
}

// The breezes cancel along a circle through the whirl's center, and add nothing to it there.
test "a whirl that grows from nothing between opposing breezes is a whirl throughout" {
  set_time_limit(120s)
  story = follow(
    parse("breeze at 0N 0E\nbreeze at 0N 180E\nwhirl at 0N 90E strength 0\n50% strength 1"),
    2,
  )
  expect story.censuses[0].points.map(point => point.calm.kind.name) == ["whirl", "whirl"]
  expect story.events.is_empty()
}

test "a storm that blows up and dies away between two frames is reported" {
  scene = parse("""
    breeze at 0N 0E radius 180
    whirl at 0N 0E radius 20 strength 0
      50.05%
      50.15% strength 3
      50.25% strength 0
    """)
  expect happenings(follow(scene, each(1, 180))) == [
    "50.09 saddle appears",
    "50.09 whirl appears",
    "50.21 saddle cancels",
    "50.21 whirl cancels",
  ]
}

// Returns the kinds of the calm points that the events leave at `time`, in order of name.
fn kinds_by_events(story: Story, time: F64) -> List<Str> {
  var kinds = Map.of(story.censuses[0].points, point => (point.id, point.calm.kind))
  for event in story.events.filter(each => each.time <= time) {
    match event.change {
      :appears => kinds[event.point.id] = event.point.calm.kind
      :becomes(kind) => kinds[event.point.id] = kind
      :cancels => _ = kinds.swap_remove(event.point.id)
    }
  }

  kinds.values().map(kind => kind.name).sorted()
}

// The scene holds still, makes its change in `span`, changes back as fast, and holds still again.
test "whatever lasts for a tenth of a change is told, however quick the change is" (seed: u32) {
  set_time_limit(120s)
  var rng = random.new(seed), scene = random_scene(seed)
  (start, span) = (0.1 + 0.6 * rng.float(), 0.0004 * 25.0.pow(rng.float()))
  for edit role in scene.roles {
    (rest, peak) = (role.poses[0], role.poses[1])
    role.poses = [
      rest,
      Pose { ..rest, time: start },
      Pose { ..peak, time: start + span },
      Pose { ..rest, time: start + 2.0 * span },
    ]
  }

  story = follow(scene, 1 + rng.below(9))
  times = List.filled_by(81, step => start + span * F64(step) / 40.0)
  found =
    times.map(time => calm.find_calms(scene.wind_at(time)).map(calm => calm.kind.name).sorted())
  for at in 2..times.size - 2 {
    if found[at - 2..at + 3].all(kinds => kinds == found[at]) {
      expect kinds_by_events(story, times[at]) == found[at]
    }
  }
}

// Where the pair appears, the wind is faint and much the same for several degrees around.
test "a pair in a faint, even wind is found as it appears" {
  set_time_limit(120s)
  scene = parse("""
    breeze at 0N 0E radius 25 strength 0.15
    whirl at 0N 80E radius 120 strength 3 inflow -90
      50% strength -1
    """)
  story = follow(scene, 1)
  expect happenings(story)[..2] == ["31.76 saddle appears", "31.76 source appears"]
  expect_close_pairs(story)
}

test "a pair that's gone for 0.04% of the loop is reported, even with one frame" {
  set_time_limit(120s)
  scene = parse("whirl at 90N 120E inflow -45\nwhirl at 45N 30W strength -2\n50% radius 5")
  expect happenings(follow(scene, 1)).filter(line => line.contains("saddle")) == [
    "17.95 saddle cancels",
    "17.99 saddle appears",
    "82.01 saddle cancels",
    "82.05 saddle appears",
  ]
}

// As the first whirl reverses, the second keeps the wind from dying, so its axis swings right
// round.
test "two whirls that trade places between two looks keep their numbers" {
  scene = parse("""
    whirl at 30N 0E radius 180
      50% strength -0.77
    whirl at 0N 90E radius 180 strength 0.00001
    """)
  story = follow(scene, 2)
  expect story.events.is_empty()
  for point in story.censuses[0].points {
    expect story.censuses[1].points.any(later => {
      later.id == point.id and degrees_apart(later.calm.point, point.calm.point) > 179.0
    })
  }
}

// Far from the breeze, all of this happens within a billionth of the loop.
test "calm points that rush together as a whirl reverses cancel once, where they meet" {
  set_time_limit(240s)
  (strength, time) = each((1.0, 1), (0.01, 50))
  scene = parse("""
    breeze at 0N 0E radius 2 strength {strength}
    whirl at 90N 0E radius 120
      {time}% strength -1
    """)
  story = follow(scene, 1)
  expect_close_pairs(story)
  pairs = story.events.filter(event => event.change is :appears | :cancels).chunks(2)
  reversal = pairs.filter(pair => pair[0].time.is_near(F64(time) / 200.0, 1e-5))
  expect reversal.map(pair => (pair[0].change, pair[0].point.id, pair[1].point.id)) == [
    (Change.appears, 3, 4),
    (Change.cancels, 1, 4),
    (Change.appears, 5, 6),
    (Change.appears, 7, 8),
  ]
  for at, (north, east) in [(0.0, 180.0), (24.1, 180.0), (72.3, 0.0), (-69.5, 0.0)] {
    expect degrees_apart(reversal[at][0].place(), point_at(north, east)) < 0.05
  }
}

// Both stories go through the same winds, and are halfway at their second frame. The quick one may
// miss a brief pair, but has nothing else to tell.
fn expect_same_course(slow: Story, quick: Story) {
  expect_close_pairs(quick)
  var unclaimed = copy slow.events
  for event in quick.events.filter(each => each.change is :appears | :cancels) {
    at = unclaimed.find_where(each => {
      each.change == event.change and degrees_apart(each.place(), event.place()) < 0.1
    })

    _ = unclaimed.remove(at else panic("this doesn't happen, or not so often"))
  }

  for first in slow.censuses[0].points {
    later = slow.censuses[1].points.first_where(each => each.id == first.id) else continue
    same = quick.censuses[0].points.min_by(each => distance(each.calm, first.calm))
    expect quick.censuses[1].points.any(
      each => each.id == same?.id and distance(each.calm, later.calm) < max_drift
    )
  }
}

test "a change has the same pairs and numbers if it takes only a few instants" (seed: TwentySeeds) {
  set_time_limit(480s)
  var rng = random.new(seed), scene = random_scene(seed)
  slow = follow(scene, 2)
  for edit role in scene.roles {
    role.poses = [role.poses[0], role.poses[0], role.poses[1], role.poses[1]]
  }

  (start, span) = (0.4 * rng.float(), 1e-11 * 1000.0.pow(rng.float()))
  for edit role in scene.roles {
    for at, time in [start, start + span, 1.0 - span] { role.poses[at + 1].time = time }
  }

  expect_same_course(slow, follow(scene, 2))
}

// The faint gust only matters while the other is as faint, so the points move as much faster.
test "a reversal has the same pairs and numbers however faint the gust beside it" (
  seed: TwentySeeds,
) {
  set_time_limit(480s)
  var rng = random.new(seed)
  shapes = [rng.below(2), rng.below(2)].map(at => Shape.all[at].name)
  small = "{shapes[0]} at {60.0 * rng.float()}N 0E radius {15.0 * 12.0.pow(rng.float())}"
  large = "{shapes[1]} at 50S {180.0 * rng.float()}E radius 120\n50% strength {-0.5 - rng.float()}"
  stories = [1e-3, 1e-7 * 1e-3.pow(rng.float())].map(
    strength => follow(parse("{small} strength {strength}\n{large}"), 2)
  )
  expect_same_course(stories[0], stories[1])
}

// Twin whirls make two calm points a degree or so apart, and one follows in the other's tracks.
test "a number never passes to a calm point that's just like its own" (seed: TwentySeeds) {
  set_time_limit(120s)
  var rng = random.new(seed)
  (gap, journey) = (2.35 + 0.2 * rng.float(), 100.0 + 70.0 * rng.float())
  (arrival, longitude) = (30.0 + 40.0 * rng.float(), 180.0 * rng.float())
  twins = [0.0, gap].map(behind => {
    """
      whirl at {85.0 + behind}S {longitude}E radius 2
        {arrival}% at {journey - 85.0 - behind}N {longitude}E
      """
  })

  scene = parse(twins.join("\n"))
  expect_true_numbers(scene, follow(scene, 7))
}
