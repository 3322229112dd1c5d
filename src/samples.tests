// Winds and scenes for the tests of several modules. Angles are in degrees here.
import random
import ./scene { Pose, Role, Scene, Shape }
import ./sphere { Place, Vector }
import ./wind { Gust, Wind }

pub fn point_at(latitude: F64, longitude: F64) -> Vector { Place { latitude, longitude }.point() }

pub fn degrees_apart(a: Vector, b: Vector) -> F64 { sphere.angle_between(a, b).to_degrees() }

pub fn whirl(center: Vector, radius: F64 = 40.0, strength: F64 = 1.0, inflow: F64 = 0.0) -> Gust {
  Gust.whirl(center, radius.to_radians(), strength, inflow.to_radians())
}

pub fn east_breeze(latitude: F64, longitude: F64, radius: F64 = 90.0, strength: F64 = 1.0) -> Gust {
  compass = Place { latitude, longitude }.compass()
  Gust.breeze(compass.point, radius.to_radians(), strength, compass.east)
}

// Returns from one to eight gusts, of every size that a scene allows.
pub fn random_wind(seed: u32) -> Wind {
  var rng = random.new(seed), gusts = List<Gust>()
  for _ in 0..=rng.below(8) {
    latitude = rng.float() * 180.0 - 90.0
    longitude = rng.float() * 360.0
    radius = 2.0 * 90.0.pow(rng.float())
    strength = rng.float() * 2.0 - 1.0
    gusts.push(
      if rng.below(2) == 0 {
        east_breeze(latitude, longitude, radius, strength)
      } else {
        whirl(point_at(latitude, longitude), radius, strength, rng.float() * 180.0 - 90.0)
      }
    )
  }

  Wind { gusts }
}

// Returns from one to four gusts, each with two poses that have nothing in common.
pub fn random_scene(seed: u32) -> Scene {
  var rng = random.new(seed), roles = List<Role>()
  for _ in 0..=rng.below(4) {
    poses: List<Pose> = [random_pose(edit rng, 0.0), random_pose(edit rng, 0.5)]
    roles.push(Role { shape: Shape.all[rng.below(2)], poses })
  }

  Scene { title: "Random", roles }
}

fn random_pose(edit rng: random.Rng, time: F64) -> Pose {
  Pose {
    time,
    place: Place { latitude: rng.float() * 180.0 - 90.0, longitude: rng.float() * 360.0 - 180.0 },
    radius: 2.0 * 90.0.pow(rng.float()),
    strength: rng.float() * 2.0 - 1.0,
    toward: rng.float() * 360.0,
    inflow: rng.float() * 180.0 - 90.0,
  }
}
