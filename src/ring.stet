// A circle on the globe. Its inside is the side with its center, even if that's the larger side.
import math { pi }
import ./calm { Calm }
import ./sphere { Compass, Vector }
import ./winding { resolution }

// `radius` is in radians. Places on the ring are given as angles, counterclockwise from
// `center.east`, so a walk toward greater angles has the inside on its left.
pub data Ring { center: Compass, radius: F64 }

// Returns where a walker on the ring stands. Their heading is `east`, and their left is `north`.
pub fn Ring.walker_at(self, place: F64) -> Compass {
  outward = @center.east * place.cos() + @center.north * place.sin()
  point = @center.point * @radius.cos() + outward * @radius.sin()
  heading = @center.point.cross(outward)
  Compass { point, east: heading, north: point.cross(heading) }
}

// Returns how far inside `point` is, in radians. It's below 0 outside.
pub fn Ring.depth(self, point: Vector) -> F64 {
  @radius - sphere.angle_between(@center.point, point)
}

// Whether a calm point there is on the ring, as far as a picture can tell.
pub fn Ring.touches(self, point: Vector) -> Bool { @depth(point).abs() <= resolution }

pub fn Ring.inside(self, calms: [Calm]) -> List<Calm> {
  claim result.sum(calm => calm.winding()) == sum_inside(self, calms)

  calms.filter(calm => @depth(calm.point) >= 0.0)
}

// Returns points along the part of this ring that's inside another, in the order of a walk. So the
// parts of two rings that are inside each other join up, to go round all that's inside both.
pub fn Ring.part_inside(self, other: Ring) -> List<Vector> {
  // A place's height along the other's axis is a middle value, plus `swing` times a cosine.
  axis = other.center.point
  (east, north) = (axis.dot(@center.east), axis.dot(@center.north))
  swing = east.hypot(north) * @radius.sin()
  needed = other.radius.cos() - axis.dot(@center.point) * @radius.cos()
  if needed >= swing { return [] }
  spread = if needed <= -swing { pi } else { (needed / swing).acos() }
  List.filled_by(181, step => @walker_at(north.atan2(east) + spread * F64(step - 90) / 90.0).point)
}

// What the ring's count has to be, if it's clear of all these calm points.
pub spec fn sum_inside(circle: Ring, calms: [Calm]) -> Int {
  calms.sum(calm => if circle.depth(calm.point) >= 0.0 { calm.winding() } else { 0 })
}

pub spec fn is_clear_of(circle: Ring, calms: [Calm]) -> Bool {
  every calm in calms { not circle.touches(calm.point) }
}
