import ./samples { degrees_apart, point_at }

fn pose(time: F64, latitude: F64, longitude: F64, toward: F64 = 90.0, strength: F64 = 1.0) -> Pose {
  Pose { time, place: Place { latitude, longitude }, toward, strength }
}

fn scene_of(shape: Shape, take poses: List<Pose>) -> Scene {
  Scene { title: "", roles: [Role { shape, poses }] }
}

test "a breeze is in each pose at that pose's time" {
  poses: List<Pose> = [
    pose(0.0, 10.0, 20.0),
    pose(0.25, -40.0, 100.0, toward: 200.0, strength: 4.0),
    pose(0.6, -40.0, 100.0, toward: -30.0, strength: 2.0),
  ]
  scene = scene_of(:breeze, poses)
  for key in poses {
    velocity = scene.wind_at(key.time).at(key.place.point())
    expect (velocity - key.heading() * (key.strength / 4.0)).length() < 1e-9
  }
}

test "a breeze that's carried over the pole doesn't spin" {
  scene =
    scene_of(:breeze, [pose(0.0, 60.0, 0.0, toward: 0.0), pose(0.5, 60.0, 180.0, toward: 180.0)])
  velocity = scene.wind_at(0.25).at(point_at(90.0, 0.0))
  expect (velocity - point_at(0.0, 180.0)).length() < 1e-9
}

test "a whirl takes the short way across the date line" {
  (center, _) = travel(pose(0.0, 0.0, 170.0), pose(0.5, 0.0, -170.0), 0.5)
  expect degrees_apart(center, point_at(0.0, 180.0)) < 1e-9
}

test "the wind changes gradually, right round the loop" {
  scene = scene_of(each(Shape.all), [
    pose(0.0, 10.0, 20.0),
    pose(0.3, 80.0, -100.0, toward: 300.0, strength: -1.0),
    pose(0.7, -30.0, 60.0, toward: 10.0),
  ])
  expect scene.wind_at(1.0) == scene.wind_at(0.0)
  for step in 0..1000 {
    (before, after) = (scene.wind_at(F64(step) / 1000.0), scene.wind_at(F64(step + 1) / 1000.0))
    for point in sphere.even_points(20) {
      expect (after.at(point) - before.at(point)).length() < 0.06
    }
  }
}

test "strengths of any size give a finite wind" {
  strength = each(0.0, 5e-324, 1e308)
  scene = scene_of(:whirl, [
    pose(0.0, 0.0, 0.0, strength: strength),
    pose(0.5, 0.0, 0.0, strength: -strength),
  ])
  expect scene.wind_at(0.1).at(point_at(10.0, 10.0)).length() < 1.0
}

test "a strength is exactly 0 at a time that only rounding keeps from it" {
  (from, to, time) = each(
    (pose(0.1, 0.0, 0.0), pose(0.7, 0.0, 0.0, strength: -1.0), 0.4),
    (pose(0.0, 0.0, 0.0), pose(0.3.nextafter(1.0), 0.0, 0.0, strength: 0.0), 0.3),
  )
  expect strength_at(from, to, time, 1.0) == 0.0
  expect strength_at(from, to, time - 1e-9, 1.0) > 0.0
}

test "a ring eases from pose to pose and back, and its inside is the side with its center" {
  scene = Scene {
    ..scene_of(:whirl, [pose(0.0, 0.0, 0.0)]),
    ring: [
      Pose { ..pose(0.0, 0.0, 0.0), radius: 10.0 },
      Pose { ..pose(0.4, 0.0, 64.0), radius: 170.0 },
    ],
  }

  for (time, east, radius) in [
    (0.1, 10.0, 35.0),
    (0.4, 64.0, 170.0),
    (0.7, 32.0, 90.0),
    (1.0, 0.0, 10.0),
  ] {
    expect scene.ring_at(time).depth(point_at(0.0, east)).to_degrees().is_near(radius, 1e-9)
  }
}
