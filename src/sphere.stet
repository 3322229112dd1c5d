// Geometry on a globe of radius 1. Points and directions are 3D vectors, so the poles are places
// like any other. The z axis points north, and the x axis points to 0N 0E.
import vectors { Vec3, vec3 }

pub type Vector = Vec3<F64>

// A place as people give it, in degrees north and east.
pub data Place { latitude: F64, longitude: F64 }

// A point, and two directions along the surface there. Seen from outside, `north` is a quarter
// turn counterclockwise from `east`.
pub data Compass { point: Vector, east: Vector, north: Vector }

// Takes radians. At a pole, it gives the directions of someone who arrived along that meridian.
pub fn Compass.at(latitude: F64, longitude: F64) -> Compass {
  east = vec3(-longitude.sin(), longitude.cos(), 0.0)
  radius = latitude.cos()
  point = vec3(radius * east.y, -radius * east.x, latitude.sin())
  Compass { point, east, north: point.cross(east) }
}

pub fn Place.compass(self) -> Compass {
  Compass.at(@latitude.to_radians(), @longitude.to_radians())
}

pub fn Place.point(self) -> Vector { @compass().point }

pub fn Place.of(point: Vector) -> Place {
  Place {
    latitude: point.z.atan2(point.x.hypot(point.y)).to_degrees(),
    longitude: point.y.atan2(point.x).to_degrees(),
  }
}

pub fn unit(vector: Vector) -> Vector { vector.normalize() else panic("a vector has no direction") }

// Returns the part of `vector` that lies along the surface at `point`.
pub fn along_surface(vector: Vector, point: Vector) -> Vector { vector - point * vector.dot(point) }

// Returns the angle in radians, which for two points is their distance over the surface.
pub fn angle_between(a: Vector, b: Vector) -> F64 { a.cross(b).length().atan2(a.dot(b)) }

// Turns counterclockwise, as seen from the tip of `axis`, which has length 1.
pub fn rotate(vector: Vector, axis: Vector, angle: F64) -> Vector {
  fixed = axis * axis.dot(vector)
  fixed + (vector - fixed) * angle.cos() + axis.cross(vector) * angle.sin()
}

// Returns points that cover the globe evenly, along a Fibonacci spiral.
pub fn even_points(count: Size) -> List<Vector> {
  golden_angle = 2.399963229728653
  List.filled_by(count, index => {
    height = 1.0 - (2.0 * F64(index) + 1.0) / F64(count)
    Compass.at(height.asin(), golden_angle * F64(index)).point
  })
}
