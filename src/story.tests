// Tests of a story's frames and trails. Those in rules/ use its helpers too.
import random
import ./calm
import ./models { Sighting, carry }
import ./samples { degrees_apart, storm_at_start }
import ./scene { Shape }
import ./scene_file { parse }

pub fn happenings(story: Story) -> List<Text> {
  story.events
    .map(event => "{(event.time * 100.0).to_fixed(2)} {event.point.calm.kind} {event.change}")
    .sorted()
}

pub fn expect_close_pairs(story: Story) {
  for pair in story.events.filter(each => each.change is :appears | :cancels).chunks(2) {
    [plus, minus] = pair else panic("one has no partner")
    expect plus.time == minus.time and plus.change == minus.change
    expect plus.point.calm.winding() == 1 and minus.point.calm.winding() == -1
    expect plus.change is :cancels or minus.point.id == plus.point.id + 1
    expect degrees_apart(plus.point.calm.point, minus.point.calm.point) < 1.0
    expect plus.place() == minus.place()
  }
}

// Carries each calm point on from its birth, and expects every frame to show it there under the
// same number, and the story to say where it begins, and when and where it ends.
pub fn expect_true_numbers(scene: Scene, story: Story) {
  var births = story.censuses[0].points.map(point => (0.0, point))
  for event in story.events.filter(each => each.change is :appears) {
    births.push((event.time, event.point))
    birth = carry(scene, Sighting { time: event.time, point: event.point.calm.point }, 0.0)
    expect degrees_apart(birth.point, event.place()) < 0.02
  }

  for (time, point) in births {
    var here = Sighting { time, point: point.calm.point }
    for census in story.censuses.filter(each => each.time > time) {
      here = carry(scene, here, census.time)
      if here.time < census.time { break }
      expect census.points.any(other => {
        other.id == point.id and degrees_apart(other.calm.point, here.point) < 0.01
      })
    }

    ending = story.events.first_where(each => each.point.id == point.id and each.change is :cancels)
    if ending is some(event) {
      // A slow pair counts as gone a little early, once it's too close to be told apart.
      is_closing = event.time < here.time < event.time + 1e-3
        and degrees_apart(event.point.calm.point, here.point) < 0.1
      expect here.time.is_near(event.time, 1e-4) or is_closing
      expect degrees_apart(event.place(), here.point) < 0.02
    } else {
      expect here.time == 1.0
    }
  }
}

test "in a steady wind nothing happens" {
  story = follow(parse("whirl at 0N 30W\nwhirl at 0N 30E"), 3)
  expect story.events.is_empty()
  expect story.censuses.map(census => census.points.map(point => point.id))
    == List.filled(4, [1, 2, 3, 4])
}

test "each frame has the calm points of its own wind, through pauses and moves" {
  scene = parse("whirl at 0N 0E\n25%\n50% at 20N 20E\n75%")
  for census in follow(scene, 8).censuses {
    expect census.points.map(point => point.calm) == calm.find_calms(scene.wind_at(census.time))
  }
}

test "a trail goes back over the start of the loop, as far as the birth" {
  story = follow(parse(storm_at_start), 10)
  saddle = story.censuses[1].points.first_where(point => point.calm.kind is :saddle)
    else panic("it's there")
  expected = [1, 0, 9, 8, 7].flat_map(
    frame => story.censuses[frame].points.filter(point => point.calm.kind is :saddle)
  )
  expect story.trail(1, saddle, 9) == expected.map(point => point.calm.point)
  expect story.trail(1, saddle, 2).size == 3
}

// The first whirl dies away just as the second begins.
test "a calm point that's elsewhere after an instant of calm leaves no trail across it" {
  time = each("50%", "45.67%")
  story = follow(
    parse("""
      whirl at 30N 0E strength 0
        25% strength 1
        {time} strength 0
      whirl at 30N 20E strength 0
        {time}
        75% strength 1
      """),
    10,
  )
  expect story.events.is_empty()
  for frame, census in story.censuses[..10] {
    for point in census.points {
      trail = story.trail(frame, point, 3)
      expect trail.all(earlier => degrees_apart(earlier, point.calm.point) < 0.001)
    }
  }

  expect story.trail(3, story.censuses[3].points[0], 3).size == 4
}

test "where one steady wind gives way to another, no calm point has a trail" (seed: u32) {
  set_time_limit(120s)
  var rng = random.new(seed)
  shape = Shape.all[rng.below(2)].name
  time = 30.0 + 40.0 * rng.float()
  story = follow(
    parse("""
      {shape} at 0N 0E strength 0
        25% strength 1
        {time}% strength 0
      {shape} at 0N {4.0 + 80.0 * rng.float()}E strength 0
        {time}%
        75% strength 1
      """),
    4,
  )
  for frame, census in story.censuses[..4] {
    for point in census.points {
      trail = story.trail(frame, point, 3)
      expect trail.all(earlier => degrees_apart(earlier, point.calm.point) < 0.001)
    }
  }
}
