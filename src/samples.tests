// Winds and scenes for the tests of several modules. Angles are in degrees here.
import random
import ./scene { Pose, Role, Scene, Shape }
import ./sphere { Place, Vector }
import ./wind { Gust, Wind }

// A slow test draws its scene from just these seeds.
pub type TenSeeds = u32 where it < 10
pub type TwelveSeeds = u32 where it < 12
pub type TwentySeeds = u32 where it < 20

// A pair appears at 11.7N 0E at 19.18%, parts along that meridian, and cancels there at 80.82%.
pub const passing_storm = """
  breeze at 0N 0E radius 180
  whirl at 0N 0E radius 20 strength 0
    50% strength 3
  """

// The same storm, half a loop later. The pair that's there at the start cancels at 31%, and the one
// that's born at 69% is the same pair in the next loop.
pub const storm_at_start = """
  breeze at 0N 0E radius 180
  whirl at 0N 0E radius 20 strength 3
    50% strength 0
  """

// The two cancel along a parallel.
pub const calm_parallel = "whirl at 90N 0E radius 30 strength -1\nwhirl at 90N 0E radius 120"

pub fn point_at(latitude: F64, longitude: F64) -> Vector { Place { latitude, longitude }.point() }

pub fn degrees_apart(a: Vector, b: Vector) -> F64 { sphere.angle_between(a, b).to_degrees() }

pub fn whirl(center: Vector, radius: F64 = 40.0, strength: F64 = 1.0, inflow: F64 = 0.0) -> Gust {
  Gust.whirl(center, radius.to_radians(), strength, inflow.to_radians())
}

pub fn east_breeze(latitude: F64, longitude: F64, radius: F64 = 90.0, strength: F64 = 1.0) -> Gust {
  compass = Place { latitude, longitude }.compass()
  Gust.breeze(compass.point, radius.to_radians(), strength, compass.east)
}

// The whirls cancel along a parallel, and the breeze is only just enough to break that calm.
pub fn nearly_calm_ring() -> Wind {
  north = point_at(90.0, 0.0)
  breeze = east_breeze(90.0, 0.0, strength: 1e-10)
  Wind { gusts: [whirl(north, 10.0), whirl(north, 90.0, strength: -0.5), breeze] }
}

// Returns from one to eight gusts, of every size that a scene allows.
pub fn random_wind(seed: u32) -> Wind {
  var rng = random.new(seed), gusts = List<Gust>()
  for _ in 0..=rng.below(8) {
    latitude = rng.float() * 180.0 - 90.0
    longitude = rng.float() * 360.0
    radius = 2.0 * 90.0.pow(rng.float())
    strength = rng.float() * 2.0 - 1.0
    gusts.push(
      if rng.below(2) == 0 {
        east_breeze(latitude, longitude, radius, strength)
      } else {
        whirl(point_at(latitude, longitude), radius, strength, rng.float() * 180.0 - 90.0)
      }
    )
  }

  Wind { gusts }
}

// Returns from one to four gusts, each with two poses that have nothing in common.
pub fn random_scene(seed: u32) -> Scene {
  var rng = random.new(seed), roles = List<Role>()
  for _ in 0..=rng.below(4) {
    poses: List<Pose> = [random_pose(edit rng, 0.0), random_pose(edit rng, 0.5)]
    roles.push(Role { shape: Shape.all[rng.below(2)], poses })
  }

  Scene { title: "Random", roles }
}

// The same, with a ring of any size that has two poses.
pub fn ringed_scene(seed: u32) -> Scene {
  var rng = random.new(seed +% 1)
  poses = [0.0, 0.1 + 0.8 * rng.float()].map(time => Pose {
    ..random_pose(edit rng, time),
    radius: 2.0 + 176.0 * rng.float(),
    toward: 90.0,
  })

  Scene { ..random_scene(seed), ring: poses }
}

// A breeze that blows north against a broad outflow, and only just overcomes it. That leaves a pair
// on their meridian, and `calm` is one of the two. The wind around them can be very flat.
pub data Standoff { breeze: Pose, outflow: Pose, calm: Vector }

// The two of the pair are about `parting` apart.
pub fn Standoff.draw(edit rng: random.Rng, parting: F64) -> Standoff {
  (latitude, longitude) = (-80.0 + 55.0 * rng.float(), 360.0 * rng.float() - 180.0)
  breeze = Pose {
    place: Place { latitude, longitude },
    radius: 8.0 + 22.0 * rng.float(),
    toward: 0.0,
  }

  outflow = Pose {
    place: Place { latitude: latitude + 60.0 + 50.0 * rng.float(), longitude },
    radius: 80.0 + 100.0 * rng.float(),
    inflow: -90.0,
  }

  alone = Standoff { breeze, outflow, calm: breeze.place.point() }
  weakest = List
      .filled_by(1000, step => latitude - 5.0 + 0.01 * F64(step))
      .min_by(north => alone.strength_to_calm(point_at(north, longitude)))
    else panic("there are some")
  calm = point_at(weakest + parting / 2.0, longitude)
  Standoff { breeze: Pose { ..breeze, strength: alone.strength_to_calm(calm) }, outflow, calm }
}

fn Standoff.strength_to_calm(self, point: Vector) -> F64 {
  gusts = @scene().wind_at(0.0).gusts
  speed_at(point, gusts[1]) / speed_at(point, gusts[0])
}

// Nothing in it changes yet. Its first role is the breeze's.
pub fn Standoff.scene(self) -> Scene {
  Scene {
    title: "Standoff",
    roles: [Role { shape: :breeze, poses: [@breeze] }, Role { shape: :whirl, poses: [@outflow] }],
  }
}

// The outflow turns into an inflow and back. Each time it's weak, calm points cancel and appear
// within a short while.
pub fn turning_tide(seed: u32) -> Scene {
  var rng = random.new(seed), standoff = Standoff.draw(edit rng, 1.0)
  standoff.breeze.strength *= 0.05 + 0.3 * rng.float()
  var scene = standoff.scene()
  scene.roles[1].poses.push(Pose {
    ..standoff.outflow,
    time: 0.3 + 0.4 * rng.float(),
    strength: -1.0 - 2.0 * rng.float(),
  })

  scene
}

// Returns a scene that passes through the standoff at `time`, so that its pair lives briefly.
// Either the breeze swings through north then, or it has a quick gust that peaks then.
pub fn Standoff.passing(self, time: F64, edit rng: random.Rng) -> Scene {
  var scene = @scene()
  scene.roles[0].poses = if rng.below(2) == 0 {
    (progress, swing) = (0.55 + 0.4 * rng.float(), 20.0 + 150.0 * rng.float())
    eased = progress * progress * (3.0 - 2.0 * progress)
    [
      Pose { ..@breeze, toward: -swing * eased },
      Pose { ..@breeze, time: time / progress, toward: swing * (1.0 - eased) },
    ]
  } else {
    (rest, span) =
      (Pose { ..@breeze, strength: @breeze.strength / 2.0 }, 0.1 * 0.05.pow(rng.float()))
    [
      rest,
      Pose { ..rest, time: time - span },
      Pose { ..@breeze, time },
      Pose { ..rest, time: time + span },
    ]
  }

  scene
}

// Writes a scene as a scene file would give it.
pub fn scene_text(scene: Scene) -> Text {
  var text = ""
  for role in scene.roles {
    for pose in role.poses {
      text.add("{pose_text(role.shape.name, pose)} strength {pose.strength}")
      text.add(
        if role.shape is :whirl { " inflow {pose.inflow}\n" } else { " toward {pose.toward}\n" }
      )
    }
  }

  for pose in scene.ring { text.add("{pose_text("ring", pose)}\n") }
  text
}

fn pose_text(name: Str, pose: Pose) -> Text {
  Place { latitude, longitude } = pose.place
  var text = if pose.time == 0.0 { "{name}" } else { "{pose.time * 100.0}%" }
  text.add(" at {latitude.abs()}{if latitude < 0.0 { "S" } else { "N" }}")
  text.add(" {longitude.abs()}{if longitude < 0.0 { "W" } else { "E" }}")
  "{text} radius {pose.radius}"
}

fn random_pose(edit rng: random.Rng, time: F64) -> Pose {
  Pose {
    time,
    place: Place { latitude: rng.float() * 180.0 - 90.0, longitude: rng.float() * 360.0 - 180.0 },
    radius: 2.0 * 90.0.pow(rng.float()),
    strength: rng.float() * 2.0 - 1.0,
    toward: rng.float() * 360.0,
    inflow: rng.float() * 180.0 - 90.0,
  }
}

// Returns the lines of a scene file for two gusts that cancel along a circle. There may be no calm
// point inside it. Neither the circle nor a gust has a radius below `smallest`.
pub fn calm_circle(edit rng: random.Rng, smallest: F64 = 0.2) -> List<Text> {
  (latitude, longitude) = (rng.float() * 90.0, rng.float() * 180.0)
  place = "at {latitude}N {longitude}E"
  (small, large) = (size_between(max(smallest, 2.0), 60.0, edit rng), 70.0 + rng.float() * 110.0)
  edge = point_at(90.0 - size_between(smallest, 160.0, edit rng), 0.0)
  speed_ratio = speed_at(edge, whirl(point_at(90.0, 0.0), small))
    / speed_at(edge, whirl(point_at(90.0, 0.0), large))
  match rng.below(4) {
    0 => ["whirl {place} radius {small}", "whirl {place} radius {large} strength {-speed_ratio}"]
    1 => {
      ratio = speed_at(edge, east_breeze(90.0, 0.0, small))
        / speed_at(edge, east_breeze(90.0, 0.0, large))
      toward = "toward {rng.float() * 360.0}"
      [
        "breeze {place} radius {small} {toward}",
        "breeze {place} radius {large} {toward} strength {-ratio}",
      ]
    }
    2 => {
      rest = "radius {small} inflow {rng.float() * 180.0 - 90.0}"
      ["whirl {place} {rest}", "whirl at {latitude}S {180.0 - longitude}W {rest}"]
    }
    else => [
      "breeze {place} radius {small}",
      "breeze at {5.0 + rng.float() * 85.0}S {longitude}E radius {small} toward W",
    ]
  }
}

fn size_between(low: F64, high: F64, edit rng: random.Rng) -> F64 {
  low * (high / low).pow(rng.float())
}

fn speed_at(point: Vector, gust: Gust) -> F64 { Wind { gusts: [gust] }.at(point).length() }

// Returns the lines for gusts that cancel everywhere, though rounding may leave a trace.
pub fn calm_everywhere(edit rng: random.Rng) -> List<Text> {
  shape = Shape.all[rng.below(2)].name
  gust = "{shape} at {rng.float() * 90.0}S 40W radius {2.0 * 90.0.pow(rng.float())}"
  (a, b) = (F64(rng.below(10)), F64(rng.below(10)))
  [a, b, -a - b].map(tenths => "{gust} strength {tenths / 10.0}")
}

// Returns the lines for gusts that are evenly spaced round the equator, with every other one
// reversed. The more there are, the more nearly they cancel around the poles.
pub fn wreath(gust: Str, count: Int) -> List<Text> {
  List.filled_by(count, index => {
    east = 360 * index / count - 180
    "{gust} at 0N {east.abs()}{if east < 0 { "W" } else { "E" }} strength {1 - index % 2 * 2}"
  })
}
