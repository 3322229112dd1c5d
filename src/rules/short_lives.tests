// Whatever lives for 0.01% of the loop is listed, even if no frame shows it.
import random
import /src/calm
import /src/ledger { Change }
import /src/models { Sighting, carry }
import /src/samples { Standoff, degrees_apart, random_scene }
import /src/scene { Pose }
import /src/scene_file { parse }
import /src/story { Story, expect_true_numbers, follow, happenings }

// Returns the kinds of the calm points that the events leave at `time`, in order of name.
fn kinds_by_events(story: Story, time: F64) -> List<Str> {
  var kinds = Map.of(story.censuses[0].points, point => (point.id, point.calm.kind))
  for event in story.events.filter(each => each.time <= time) {
    match event.change {
      :appears => kinds[event.point.id] = event.point.calm.kind
      :becomes(kind) => kinds[event.point.id] = kind
      :cancels => _ = kinds.swap_remove(event.point.id)
    }
  }

  kinds.values().map(kind => kind.name).sorted()
}

test "a calm point that lives for 0.01% of the loop has its birth and its end listed" (seed: u32) {
  set_time_limit(120s)
  var rng = random.new(seed)
  standoff = Standoff.draw(edit rng, 0.2 + 0.8 * rng.float())
  planted = Sighting { time: 0.15 + 0.35 * rng.float(), point: standoff.calm }
  scene = standoff.passing(planted.time, edit rng)
  (birth, end) = (carry(scene, planted, 0.0), carry(scene, planted, 1.0))
  life = end.time - birth.time
  if life < 1e-4 { return }

  // It's seen once it's a tenth of a degree from its partner, which can take a tenth of its life.
  story = follow(scene, 1)
  ids = [(birth, Change.appears), (end, Change.cancels)].map(((sighting, change)) => {
    events = story.events.filter(event => {
      event.change == change
        and event.time.is_near(sighting.time, life / 10.0)
        and degrees_apart(event.place(), sighting.point) < 0.02
    })

    events.map(event => event.point.id)
  })

  expect ids[0].size == 2 and ids[0] == ids[1]
  expect_true_numbers(scene, story)
}

test "a storm that blows up and dies away between two frames is reported" {
  scene = parse("""
    breeze at 0N 0E radius 180
    whirl at 0N 0E radius 20 strength 0
      50.05%
      50.15% strength 3
      50.25% strength 0
    """)
  expect happenings(follow(scene, each(1, 180))) == [
    "50.09 saddle appears",
    "50.09 whirl appears",
    "50.21 saddle cancels",
    "50.21 whirl cancels",
  ]
}

test "a pair that's gone for 0.04% of the loop is reported, even with one frame" {
  set_time_limit(120s)
  scene = parse("whirl at 90N 120E inflow -45\nwhirl at 45N 30W strength -2\n50% radius 5")
  expect happenings(follow(scene, 1)).filter(line => line.contains("saddle")) == [
    "17.95 saddle cancels",
    "17.99 saddle appears",
    "82.01 saddle cancels",
    "82.05 saddle appears",
  ]
}

// As the outflow dies away the sink races round the globe, and is twice replaced on the way.
test "a calm point's end is listed even if its partner lives for only a moment" {
  set_time_limit(120s)
  scene = parse("""
    breeze at 46.93S 89.2E radius 10.27 strength 0.263 toward N
    whirl at 33.9N 89.2E radius 153.3 inflow -90
      46.89% strength -2.07
    """)
  story = follow(scene, 1)
  expect story.events.any(event => event.point.id == 1 and event.change is :cancels)
  expect_true_numbers(scene, story)
}

// The scene holds still, makes its change in `span`, changes back as fast, and holds still again.
test "whatever lasts for a tenth of a change is told, however quick the change is" (seed: u32) {
  set_time_limit(120s)
  var rng = random.new(seed), scene = random_scene(seed)
  (start, span) = (0.1 + 0.6 * rng.float(), 0.0004 * 25.0.pow(rng.float()))
  for edit role in scene.roles {
    (rest, peak) = (role.poses[0], role.poses[1])
    role.poses = [
      rest,
      Pose { ..rest, time: start },
      Pose { ..peak, time: start + span },
      Pose { ..rest, time: start + 2.0 * span },
    ]
  }

  story = follow(scene, 1 + rng.below(9))
  times = List.filled_by(81, step => start + span * F64(step) / 40.0)
  found =
    times.map(time => calm.find_calms(scene.wind_at(time)).map(calm => calm.kind.name).sorted())
  for at in 2..times.size - 2 {
    if found[at - 2..at + 3].all(kinds => kinds == found[at]) {
      expect kinds_by_events(story, times[at]) == found[at]
    }
  }
}
