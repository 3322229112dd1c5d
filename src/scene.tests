import random
import ./samples { degrees_apart, point_at }

fn pose(time: F64, latitude: F64, longitude: F64, toward: F64 = 90.0, strength: F64 = 1.0) -> Pose {
  Pose { time, place: Place { latitude, longitude }, toward, strength }
}

fn scene_of(shape: Shape, take poses: List<Pose>) -> Scene {
  Scene { title: "", roles: [Role { shape, poses }] }
}

test "a breeze is in each pose at that pose's time" {
  poses: List<Pose> = [
    pose(0.0, 10.0, 20.0),
    pose(0.25, -40.0, 100.0, toward: 200.0, strength: 4.0),
    pose(0.6, -40.0, 100.0, toward: -30.0, strength: 2.0),
  ]
  scene = scene_of(:breeze, poses)
  for key in poses {
    velocity = scene.wind_at(key.time).at(key.place.point())
    expect (velocity - key.heading() * (key.strength / 4.0)).length() < 1e-9
  }
}

test "a breeze that's carried over the pole doesn't spin" {
  scene =
    scene_of(:breeze, [pose(0.0, 60.0, 0.0, toward: 0.0), pose(0.5, 60.0, 180.0, toward: 180.0)])
  velocity = scene.wind_at(0.25).at(point_at(90.0, 0.0))
  expect (velocity - point_at(0.0, 180.0)).length() < 1e-9
}

fn round_place(edit rng: random.Rng) -> Place {
  Place { latitude: F64(15 * rng.below(13) - 90), longitude: F64(15 * rng.below(24) - 180) }
}

// Returns how far clockwise `to` is from `from`, as seen from above `point`, in degrees.
fn clockwise(from: Vector, to: Vector, point: Vector) -> F64 {
  to.cross(from).dot(point).atan2(to.dot(from)).to_degrees()
}

// A breeze that doesn't turn keeps its angle to its route. One that stays put may have any route.
test "a breeze turns the shorter way, or clockwise if it faces about, out and back" (seed: u32) {
  var rng = random.new(seed)
  (start, other) = (round_place(edit rng), round_place(edit rng))
  stays = rng.below(2) == 0 or not (1.0 < degrees_apart(start.point(), other.point()) < 179.0)
  end = if stays { start } else { other }
  axis = if stays { start.compass().east } else { start.point().cross(end.point()) }
  route_bearings = [start, end].map(
    place => clockwise(place.compass().north, axis.cross(place.point()), place.point())
  )

  toward = F64(45 * rng.below(8))
  for (turn, out, back) in [
    (180.0, 90.0, 90.0),
    (180.0 + 9e-7, 90.0, 90.0),
    (180.0 - 9e-7, 90.0, 90.0),
    (180.0 + 2e-6, -90.0, 90.0),
    (180.0 - 2e-6, 90.0, -90.0),
    (-540.0, 90.0, 90.0),
    (300.0, -30.0, 30.0),
  ] {
    arrival = toward - route_bearings[0] + route_bearings[1] + turn
    scene = scene_of(:breeze, [
      Pose { place: start, toward },
      Pose { time: 0.5, place: end, toward: arrival },
    ])
    middle = sphere.unit(start.point() + end.point())
    for (time, turned) in [(0.25, out), (0.75, turn + back)] {
      angle = clockwise(axis.cross(middle), scene.wind_at(time).at(middle), middle)
      expect (angle - (toward - route_bearings[0] + turned)).to_radians().cos() > 0.999_999
    }
  }
}

// Round numbers make ties, which rounding mustn't decide.
test "moving a scene east moves its wind and its ring's dial east, at every time" (seed: u32) {
  var rng = random.new(seed), poses = List<Pose>()
  for step in 0..8 {
    place = Place { latitude: F64(30 * rng.below(4)), longitude: F64(90 * rng.below(3)) }
    if poses.any(other => are_opposite(other.place, place)) { continue }
    poses.push(Pose { time: F64(step) / 8.0, place, toward: F64(90 * rng.below(4)) })
  }

  east = F64(rng.below(180))
  scenes = [0.0, east].map(shift => {
    moved =
      poses.map(key => pose(key.time, key.place.latitude, key.place.longitude + shift, key.toward))
    Scene { ..scene_of(:breeze, moved), ring: moved.map(key => Pose { ..key, toward: 90.0 }) }
  })

  (pole, angle) = (point_at(90.0, 0.0), east.to_radians())
  for step in 0..16 {
    time = F64(step) / 16.0
    dial = sphere.rotate(scenes[0].ring_at(time).center.north, pole, angle)
    expect (scenes[1].ring_at(time).center.north - dial).length() < 1e-9
    for point in sphere.even_points(10) {
      velocity = sphere.rotate(scenes[0].wind_at(time).at(point), pole, angle)
      expect (scenes[1].wind_at(time).at(sphere.rotate(point, pole, angle)) - velocity).length()
        < 1e-9
    }
  }
}

test "a whirl takes the short way across the date line" {
  (center, _) = travel(pose(0.0, 0.0, 170.0), pose(0.5, 0.0, -170.0), 0.5)
  expect degrees_apart(center, point_at(0.0, 180.0)) < 1e-9
}

test "the wind changes gradually, right round the loop" {
  scene = scene_of(each(Shape.all), [
    pose(0.0, 10.0, 20.0),
    pose(0.3, 80.0, -100.0, toward: 300.0, strength: -1.0),
    pose(0.7, -30.0, 60.0, toward: 10.0),
  ])
  expect scene.wind_at(1.0) == scene.wind_at(0.0)
  for step in 0..1000 {
    (before, after) = (scene.wind_at(F64(step) / 1000.0), scene.wind_at(F64(step + 1) / 1000.0))
    for point in sphere.even_points(20) {
      expect (after.at(point) - before.at(point)).length() < 0.06
    }
  }
}

test "strengths of any size give a finite wind" {
  strength = each(0.0, 5e-324, 1e308)
  scene = scene_of(:whirl, [
    pose(0.0, 0.0, 0.0, strength: strength),
    pose(0.5, 0.0, 0.0, strength: -strength),
  ])
  expect scene.wind_at(0.1).at(point_at(10.0, 10.0)).length() < 1.0
}

test "a strength is exactly 0 at a time that only rounding keeps from it" {
  (from, to, time) = each(
    (pose(0.1, 0.0, 0.0), pose(0.7, 0.0, 0.0, strength: -1.0), 0.4),
    (pose(0.0, 0.0, 0.0), pose(0.3.nextafter(1.0), 0.0, 0.0, strength: 0.0), 0.3),
  )
  expect strength_at(from, to, time, 1.0) == 0.0
  expect strength_at(from, to, time - 1e-9, 1.0) > 0.0
}

test "a ring eases from pose to pose and back, and its inside is the side with its center" {
  scene = Scene {
    ..scene_of(:whirl, [pose(0.0, 0.0, 0.0)]),
    ring: [
      Pose { ..pose(0.0, 0.0, 0.0), radius: 10.0 },
      Pose { ..pose(0.4, 0.0, 64.0), radius: 170.0 },
    ],
  }

  for (time, east, radius) in [
    (0.1, 10.0, 35.0),
    (0.4, 64.0, 170.0),
    (0.7, 32.0, 90.0),
    (1.0, 0.0, 10.0),
  ] {
    expect scene.ring_at(time).depth(point_at(0.0, east)).to_degrees().is_near(radius, 1e-9)
  }
}
