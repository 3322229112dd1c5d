import vectors
import ./calm
import ./picture { Picture }
import ./samples { random_wind, ringed_scene }
import ./sphere { Compass, Place }
import ./wind { Wind }

fn expect_drawn(wind: Wind, circle: Ring, eye: Compass) {
  near = View { eye, center: vectors.vec2(335.0, 342.0), radius: 265.0 }
  calms = calm.find_calms(wind)
  arrows = walk.read(circle, wind, calms, calms).arrows
  svg = draw(circle, arrows, [near, near.from_behind(vectors.vec2(945.0, 342.0))]).text()
  Picture { svg, eye }.expect_ring(wind, circle)
}

test "a ring is drawn where it falls, with its inside tinted and its arrows downwind" (seed: u32) {
  eye = Place { latitude: 22.0, longitude: 10.0 }.compass()
  expect_drawn(random_wind(seed), ringed_scene(seed).ring_at(0.0), eye)
}

test "so is one that lies along the horizon, touches it, or leaves only a hole" {
  center = Place { latitude: 0.0, longitude: each(0.0, 50.0, 90.0, 180.0) }.compass()
  radius = each(2.0, 40.0, 90.0, 140.0, 178.0).to_radians()
  expect_drawn(random_wind(1), Ring { center, radius }, Compass.at(0.0, 0.0))
}
