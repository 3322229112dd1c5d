// What the lecturer placed on the globe, and how it changes over one loop. A time is a fraction of
// the loop, from 0 to 1.
import math { pi, tau }
import ./ring { Ring }
import ./sphere { Compass, Place, Vector }
import ./wind { Gust, Wind }

// A change that's over within this time counts as an instant.
pub const instant = 1e-11

pub type Shape = breeze | whirl

// How a gust or the ring stands at one time. Angles are in degrees. Only a breeze sets `toward`,
// which is a compass bearing, and only a whirl sets `inflow`.
pub data Pose {
  time: F64 = 0.0,
  place: Place,
  radius: F64 = 40.0,
  strength: F64 = 1.0,
  toward: F64 = 90.0,
  inflow: F64 = 0.0,
}

// One gust's part in the scene. Its poses are in order of time, and the first is at time 0. After
// the last, it returns to the first.
pub data Role { shape: Shape, poses: List<Pose> } where not poses.is_empty()

// `ring` has the ring's poses, as a role has a gust's. It's empty if there's no ring.
pub data Scene { title: Text, roles: List<Role>, ring: List<Pose> = [] }

// Strengths only matter in relation to each other, so they're scaled to make the greatest 1.
pub fn Scene.wind_at(self, time: F64) -> Wind {
  require 0.0 <= time <= 1.0

  strengths = @roles.flat_map(role => role.poses.map(pose => pose.strength.abs()))
  strongest = strengths.filter(strength => strength > 0.0).max() else 1.0

  // The end of the loop is exactly its start, with no rounding between them.
  Wind { gusts: @roles.map(role => role.gust_at(time.floor_mod(1.0), strongest)) }
}

pub proof fn ring_makes_no_wind(scene: Scene, time: F64) {
  require 0.0 <= time <= 1.0
  claim identical(scene.wind_at(time), Scene { ..scene, ring: [] }.wind_at(time))
}

pub fn Scene.ring_at(self, time: F64) -> Ring {
  (from, to, progress) = change_at(@ring, time.floor_mod(1.0))
  (point, east) = travel(from, to, progress)
  Ring {
    center: Compass { point, east, north: point.cross(east) },
    radius: mix(from.radius, to.radius, progress).to_radians(),
  }
}

// Returns the most that the ring's distance from any point can change between two times, in
// radians.
pub fn Scene.ring_sweep(self, from: F64, to: F64) -> F64 {
  var sweep = 0.0, time = from
  while time < to {
    (start, end, progress) = change_at(@ring, time)
    time = min(end.time, to)
    whole = sphere.angle_between(start.place.point(), end.place.point())
      + (end.radius - start.radius).abs().to_radians()
    sweep += whole * (ease((time - start.time) / (end.time - start.time)) - progress)
  }

  sweep
}

// This and the next leave the ring out, so that it can't sway when the story looks.
pub fn Scene.pose_times(self) -> List<F64> {
  @roles.flat_map(role => role.poses.map(pose => pose.time))
}

// Returns the least time that a gust takes from one pose to its next, of the changes that are under
// way at some time between `from` and `to`.
pub fn Scene.quickest_change(self, from: F64, to: F64) -> F64 {
  var quickest = 1.0
  for role in @roles {
    for at, pose in role.poses {
      end = role.poses.get(at + 1)?.time else 1.0
      if pose.time < to and from < end { quickest = min(quickest, end - pose.time) }
    }
  }

  quickest
}

// Returns the poses before and after `time`, and how far it has eased from one to the other.
fn change_at(poses: [Pose], time: F64) -> (Pose, Pose, F64) {
  at = poses.find_last_where(pose => pose.time <= time) else panic("the first pose is at time 0")
  from = poses[at]
  to = poses.get(at + 1) else Pose { ..poses[0], time: 1.0 }
  (from, to, ease((time - from.time) / (to.time - from.time)))
}

fn Role.gust_at(self, time: F64, strongest: F64) -> Gust {
  (from, to, progress) = change_at(@poses, time)
  (center, heading) = travel(from, to, progress)
  radius = mix(from.radius, to.radius, progress).to_radians()
  strength = strength_at(from, to, time, strongest)
  match @shape {
    :breeze => Gust.breeze(center, radius, strength, heading)
    :whirl =>
      Gust.whirl(center, radius, strength, mix(from.inflow, to.inflow, progress).to_radians())
  }
}

// When gusts die away together, the wind depends on the ratios of their tiny strengths. So this
// works from the nearer pose, which keeps those precise. At a time that's within rounding of when
// the strength is 0, it's exactly 0.
fn strength_at(from: Pose, to: Pose, time: F64, strongest: F64) -> F64 {
  (near, far) = if time - from.time <= to.time - time { (from, to) } else { (to, from) }
  (start, end) = (near.strength / strongest, far.strength / strongest)
  fraction = (time - near.time) / (far.time - near.time)
  strength = mix(start, end, ease(fraction))
  if strength.abs() < (end - start).abs() * fraction * 1e-12 { 0.0 } else { strength }
}

fn ease(fraction: F64) -> F64 { fraction * fraction * (3.0 - 2.0 * fraction) }

fn mix(a: F64, b: F64, fraction: F64) -> F64 { a + (b - a) * fraction }

// Whether two places are opposite each other, so that no route between them is the shortest.
pub fn are_opposite(a: Place, b: Place) -> Bool {
  sphere.angle_between(a.point(), b.point()) > pi - 1e-6
}

// Returns the position and the heading, part of the way along the great circle between two poses.
// Blending compass bearings would spin a breeze as it passed a pole. So the heading is carried
// along the route, and then twisted by whatever it needs to arrive right.
fn travel(from: Pose, to: Pose, progress: F64) -> (Vector, Vector) {
  (start, end) = (from.place.point(), to.place.point())
  axis = start.cross(end).normalize() else start
  distance = sphere.angle_between(start, end)

  carried = sphere.rotate(from.heading(), axis, distance)
  twisted = sphere.rotate(from.heading(), start, turn(carried, to.heading(), end) * progress)
  (
    sphere.rotate(start, axis, distance * progress),
    sphere.rotate(twisted, axis, distance * progress),
  )
}

// Two headings are opposite if they're so to a millionth of a degree, and a little for rounding.
const opposite_degrees = 180.0 - 1.0001e-6

// Returns the counterclockwise angle by which one heading at `point` turns to another. That's the
// shorter way, or clockwise if they're opposite.
fn turn(from: Vector, to: Vector, point: Vector) -> F64 {
  shorter = from.cross(to).dot(point).atan2(from.dot(to))
  if shorter.to_degrees() >= opposite_degrees { shorter - tau } else { shorter }
}

fn Pose.heading(self) -> Vector {
  compass = @place.compass()
  bearing = @toward.floor_mod(360.0).to_radians()
  compass.north * bearing.cos() + compass.east * bearing.sin()
}
