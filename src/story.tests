import ./samples { degrees_apart, point_at, random_scene }
import ./scene_file { parse }

const passing_storm = """
  breeze at 0N 0E radius 180
  whirl at 0N 0E radius 20 strength 0
    50% strength 3
  """

fn outline(story: Story) -> List<Text> {
  story.events.map(event => "{event.point.calm.kind.name} {event.change}")
}

test "in a steady wind nothing happens" {
  story = follow(parse("whirl at 0N 30W\nwhirl at 0N 30E"), 3)
  expect story.events.is_empty()
  expect story.censuses.map(census => census.points.map(point => point.id))
    == List.filled(4, [1, 2, 3, 4])
}

test "a storm is born with a saddle, and the same two cancel" {
  events = follow(parse(passing_storm), 10).events
  (births, deaths) =
    (events.filter(e => e.change is :appears), events.filter(e => e.change is :cancels))
  for pair in [births, deaths] {
    expect pair.map(event => event.point.id).sorted() == [3, 4]
    expect pair.map(event => event.point.calm.winding()).sorted() == [-1, 1]
    expect pair[0].time == pair[1].time
    expect degrees_apart(pair[0].point.calm.point, pair[1].point.calm.point) < 1.0
  }

  // The storm fades just as it grew.
  expect (births[0].time + deaths[0].time).is_near(1.0, 1e-4)
}

test "the story doesn't depend on the number of frames" {
  (coarse, fine) = (follow(parse(passing_storm), 1), follow(parse(passing_storm), 333))
  expect outline(coarse).sorted() == outline(fine).sorted()
  for index, event in coarse.events { expect event.time.is_near(fine.events[index].time, 1e-4) }
}

test "a whirl keeps its id as it races over the pole" {
  story = follow(parse("whirl at 10N 0E\n1% at 10N 180E\n50% at 10N 180E"), 2)
  expect story.events.is_empty()
  start =
    story.censuses[0].points.min_by(point => degrees_apart(point.calm.point, point_at(10.0, 0.0)))
  later =
    story.censuses[1].points.min_by(point => degrees_apart(point.calm.point, point_at(10.0, 180.0)))
  expect start?.id == later?.id
}

test "a trail goes back over the start of the loop, as far as the birth" {
  // This storm is born at 69%, and cancels at 31% of the next loop.
  story = follow(
    parse("breeze at 0N 0E radius 180\nwhirl at 0N 0E radius 20 strength 3\n50% strength 0"),
    10,
  )
  saddle = story.censuses[1].points.first_where(point => point.calm.kind is :saddle)
    else panic("it's there")
  expected = [1, 0, 9, 8, 7].flat_map(
    frame => story.censuses[frame].points.filter(point => point.calm.kind is :saddle)
  )
  expect story.trail(1, saddle, 9) == expected.map(point => point.calm.point)
  expect story.trail(1, saddle, 2).size == 3
}

test "a whirl that tightens becomes a sink, and its opposite a source" {
  story = follow(parse("whirl at 0N 0E\n50% inflow 90"), 4)
  expect story.events.size == 4
  for event in story.events[..2] {
    expect event.time.is_near(0.25, 1e-3)
    expect event.change == :becomes(if event.point.calm.point.x > 0.0 { :sink } else { :source })
  }
}

test "calm points outlast an instant with no wind at all" {
  story = follow(parse("whirl at 0N 0E\n50% strength -1"), 4)
  expect story.events.all(event => event.change is :becomes(_))
}

test "the events account for every calm point, and none comes or goes alone" (seed: u32) {
  set_time_limit(120s)
  story = follow(random_scene(seed), 5)
  for frame in 1..=5 {
    (before, after) = (story.censuses[frame - 1], story.censuses[frame])
    var alive = Set.of(before.points.map(point => point.id))
    for event in story.events.filter(each => before.time < each.time <= after.time) {
      expect alive.has(event.point.id) == (event.change is not :appears)
      if event.change is :appears { _ = alive.add(event.point.id) }
      if event.change is :cancels { _ = alive.swap_remove(event.point.id) }
    }

    expect alive.keys().sorted() == after.points.map(point => point.id).sorted()
  }

  for event in story.events.filter(each => each.change is :appears | :cancels) {
    together =
      story.events.filter(other => other.time == event.time and other.change == event.change)
    expect together.sum(other => other.point.calm.winding()) == 0
  }

  expect story.censuses[5].points.map(point => point.calm)
    == story.censuses[0].points.map(point => point.calm)
}

test "each frame has the calm points of its own wind, through pauses and moves" {
  scene = parse("whirl at 0N 0E\n25%\n50% at 20N 20E\n75%")
  for census in follow(scene, 8).censuses {
    expect census.points.map(point => point.calm) == calm.find_calms(scene.wind_at(census.time))
  }
}
