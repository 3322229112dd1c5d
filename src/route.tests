import ./models { Sighting }
import ./samples { TenSeeds, degrees_apart, point_at, random_scene }
import ./scene_file { parse }

test "a route has a fix at every interval, where a slow model carries its point" (seed: TenSeeds) {
  set_time_limit(120s)
  scene = random_scene(seed)
  for Route { fixes, .. } in routes(story.follow(scene, 1)) {
    expect every at in 1..fixes.size { 0.0 < fixes[at].time - fixes[at - 1].time <= fix_interval }
    var here = Sighting { time: fixes[0].time, point: fixes[0].point }
    for at in 1..fixes.size by 97 {
      here = models.carry(scene, here, fixes[at].time)
      expect degrees_apart(here.point, fixes[at].point) < 1e-5
    }
  }
}

// The faint whirl only takes over while the other is all but gone, which no look sees.
test "a route follows a point that darts away and back between two looks" {
  followed = story.follow(
    parse("""
      whirl at 0N 0E radius 180
        45.5% strength 0
      whirl at 0N 60E radius 180 strength 0.0000001
      """),
    1,
  )
  far = point_at(0.0, 60.0)
  expect not followed.looks.any(
    look => look.points.any(point => degrees_apart(point.calm.point, far) < 50.0)
  )
  expect routes(followed).any(route => route.fixes.any(fix => degrees_apart(fix.point, far) < 10.0))
}
