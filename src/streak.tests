import ./samples { degrees_apart, east_breeze, point_at, random_wind, whirl }

fn grown(wind: Wind, root: Vector, coat: Coat = empty_coat(4.0)) -> List<Vector> {
  streak = grow(wind, coat, Spot.of(root), 4.0) else panic("there's room for the root")
  expect streak.spots[streak.root] == Spot.of(root)
  streak.spots.map(spot => spot.point())
}

test "a streak crosses a pole in a straight line, at an even pace" {
  pole = each(90.0, -90.0)

  // This blows along the meridians 90W and 90E.
  points = grown(Wind { gusts: [east_breeze(pole, 0.0)] }, point_at(pole * 0.9, -90.0))
  expect points.size == 65
  expect points.any(point => degrees_apart(point, point_at(pole, 0.0)) < 0.01)
  for index in 1..points.size {
    expect points[index].x.abs() < 1e-5 and points[index].y > points[index - 1].y
    expect degrees_apart(points[index - 1], points[index]).is_near(1.0, 1e-3)
  }
}

test "a streak circles a whirl, and stops short of its own tail" {
  center = point_at(each(90.0, 20.0), 0.0)
  root = sphere.rotate(center, point_at(0.0, 90.0), 5.0.to_radians())
  points = grown(Wind { gusts: [whirl(center)] }, root)
  for point in points { expect degrees_apart(point, center).is_near(5.0, 0.01) }
  expect 2.0 <= degrees_apart(points[0], points[points.size - 1]) < 3.0
}

test "a streak ends at a sink, and doesn't overshoot" {
  points = grown(Wind { gusts: [east_breeze(0.0, 0.0)] }, point_at(0.0, 80.3))
  last = points[points.size - 1]
  expect last.x > 0.0 and degrees_apart(last, point_at(0.0, 90.0)) < 1.0
}

test "a streak ends just when it would crowd a neighbor" {
  var coat = empty_coat(4.0)
  neighbor = Spot.of(point_at(0.0, 10.5))
  if coat.is_clear(neighbor, coat.gap) { coat.add([neighbor]) }
  wind = Wind { gusts: [east_breeze(0.0, 0.0)] }
  points = grown(wind, point_at(0.0, 0.0), coat)
  expect degrees_apart(points[points.size - 1], point_at(0.0, 8.0)) < 0.01
  expect grow(wind, coat, Spot.of(point_at(1.0, 10.5)), 4.0) is none
}

test "every step goes the way that the wind blows" (seed: u32) {
  expect_to_follow(random_wind(seed))
}

test "a streak stops before a bend that's too tight for it" {
  expect_to_follow(random_wind(7628962))
}

fn expect_to_follow(wind: Wind) {
  for root in sphere.even_points(12) {
    points = grown(wind, root)
    for index in 1..points.size {
      blowing = wind.at(sphere.unit(points[index] + points[index - 1]))
      expect degrees_apart(points[index] - points[index - 1], blowing) < 10.0
    }
  }
}
