import ./samples { TwelveSeeds, degrees_apart, passing_storm, ringed_scene }
import ./scene_file { parse }

fn crossing_lines(text: Str) -> List<Text> {
  traffic = follow(story.follow(parse(text), 4)) else panic("it has a ring")
  traffic.crossings.map(each => "{(each.time * 100.0).to_fixed(2)} {each.point.label()} {each.way}")
}

test "a pair that appears and cancels inside, or right along the ring, is no crossing" {
  expect crossing_lines(
    "{passing_storm}\n{each("ring at 10N 0E radius 50", "ring at 0N 90E radius 90")}"
  ).is_empty()
}

test "of a pair that appears and cancels astride the ring, the one inside enters and leaves" {
  (center, name) =
    each(("90N 0E radius 78.3", "#4 saddle -1"), ("90S 0E radius 101.7", "#3 whirl +1"))
  expect crossing_lines("{passing_storm}\nring at {center}")
    == ["19.18 {name} enters", "80.82 {name} leaves"]
}

test "a crossing has the point's kind at that moment" {
  expect crossing_lines(
    "whirl at 0N 0E\n20% inflow 90\n40% inflow 90\n60% inflow 0\nring at 0N 40E radius 30\n50% radius 50"
  ) == ["25.00 #2 sink +1 enters", "75.00 #2 whirl +1 leaves"]
}

test "a point that leaps the ring and changes its kind has the kind that it lands with" {
  expect crossing_lines("""
    whirl at 0N 0E
      30% strength 0
      70% strength 0
    whirl at 0N 60E strength 0 inflow 90
      30%
      50% strength 1
      70% strength 0
    ring at 0N 0E radius 20
    """)
    == ["30.00 #2 sink +1 leaves", "70.00 #2 whirl +1 enters"]
}

// The crossings are found with one frame, so the frames that they're compared with had no say.
test "the crossings say just which points are inside in any frame, whatever the frames" (
  seed: TwelveSeeds,
) {
  set_time_limit(120s)
  scene = ringed_scene(seed)
  traffic = follow(story.follow(scene, 1)) else panic("it has a ring")
  film = story.follow(scene, 101)
  expect follow(film) == traffic
  var sides = Map<Int, Bool>(), earlier = 0.0
  for point in film.censuses[0].points { sides[point.id] = traffic.start.has(point) }
  for census in film.censuses {
    for crossing in traffic.crossings.filter(each => earlier < each.time <= census.time) {
      expect sides.get(crossing.point.id) != (crossing.way is :enters)
      sides[crossing.point.id] = crossing.way is :enters
    }

    earlier = census.time
    circle = scene.ring_at(census.time)
    for point in census.points {
      beyond = degrees_apart(point.calm.point, circle.center.point) - circle.radius.to_degrees()

      // One that has just appeared may be on either side.
      if beyond.abs() > 0.1 {
        expect sides.get_or_insert(point.id, beyond < 0.0) == (beyond < 0.0)
      }
    }
  }
}
