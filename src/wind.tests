import vectors { vec3 }
import ./samples { east_breeze, point_at, random_wind, whirl }
import ./sphere { Compass }

test "the wind never blows into or out of the globe" (seed: u32) {
  wind = random_wind(seed)
  for point in sphere.even_points(50) { expect wind.at(point).dot(point).abs() < 1e-12 }
}

test "a breeze has its full strength at its center, and is weaker farther off" {
  wind = Wind { gusts: [east_breeze(0.0, 0.0, radius: 30.0, strength: 0.8)] }
  expect (wind.at(point_at(0.0, 0.0)) - vec3(0.0, 0.8, 0.0)).length() < 1e-9
  expect (wind.at(point_at(30.0, 0.0)) - vec3(0.0, 0.2, 0.0)).length() < 1e-9
}

test "a whirl turns by the sign of its strength, and inflow draws it in either way" {
  strength = each(-1.0, 1.0)
  wind = Wind { gusts: [whirl(point_at(90.0, 0.0), radius: 20.0, strength, inflow: 30.0)] }
  compass = Compass.at(78.5.to_radians(), 1.0)
  velocity = wind.at(compass.point)
  expect velocity.dot(compass.east).is_near(0.866 * strength, 0.01)
  expect velocity.dot(compass.north).is_near(0.5, 0.01)
}

test "gusts add up" {
  (a, b) = (east_breeze(10.0, 20.0), whirl(point_at(-20.0, 40.0)))
  point = point_at(5.0, 35.0)
  apart = Wind { gusts: [a] }.at(point) + Wind { gusts: [b] }.at(point)
  expect (Wind { gusts: [a, b] }.at(point) - apart).length() < 1e-9
}

test "the slopes are what a short step either way shows" (seed: u32) {
  wind = random_wind(seed)
  for point in sphere.even_points(20) {
    right = point.unit_perpendicular() else panic("a point has length 1")
    directions = [right, point.cross(right)]
    for at, slope in wind.share_slopes(point, directions) {
      ends = [1e-6, -1e-6].map(step => wind.share_at(sphere.unit(point + directions[at] * step)))
      expect (slope - (ends[0] - ends[1]) * 0.5e6).length() < 1e-6
    }
  }
}
