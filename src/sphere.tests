import math { pi }

fn is_close(a: Vector, b: Vector) -> Bool { (a - b).length() < 1e-12 }

test "the compass at 0N 0E" {
  compass = Compass.at(0.0, 0.0)
  expect is_close(compass.point, vec3(1.0, 0.0, 0.0))
  expect is_close(compass.east, vec3(0.0, 1.0, 0.0))
  expect is_close(compass.north, vec3(0.0, 0.0, 1.0))
}

test "a place survives the trip to a point and back" {
  place = Place { latitude: each(-89.0, 0.0, 51.5), longitude: each(-179.0, 0.0, 90.0) }
  back = Place.of(place.point())
  expect back.latitude.is_near(place.latitude, 1e-9)
  expect back.longitude.is_near(place.longitude, 1e-9)
}

test "a quarter turn about the north pole goes east" {
  start = vec3(1.0, 0.0, 0.0)
  turned = rotate(start, vec3(0.0, 0.0, 1.0), pi / 2.0)
  expect is_close(turned, vec3(0.0, 1.0, 0.0))
  expect angle_between(start, turned).is_near(pi / 2.0, 1e-12)
}

test "even points leave no part of the globe out" {
  points = even_points(500)
  target = Place { latitude: each(-90.0, -40.0, 0.0, 90.0), longitude: each(0.0, 130.0) }.point()
  expect points.any(point => angle_between(point, target) < 0.13)
}
