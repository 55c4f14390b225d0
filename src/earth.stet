// Places on the earth, and directions over it.
import vectors { Vec2, Vec3, vec2, vec3 }

const radius_m = 6_371_000.0

pub type Latitude = F64 where -90.0 <= it <= 90.0, "must be from -90 to 90"
pub type Longitude = F64 where -180.0 <= it <= 180.0, "must be from -180 to 180"

// Meters from the earth's center. At a drone's range, the straight line between two points is as
// long as the way over the surface, and no meridian is a special case.
pub type Point = Vec3<F64>

// A horizontal vector, with x to the east and y to the north. Velocities are in meters per second.
pub type Vector = Vec2<F64>

// Whole degrees clockwise from north.
pub type Bearing = Int where 0 <= it < 360

pub fn point(latitude: Latitude, longitude: Longitude) -> Point {
  north = latitude.to_radians()
  east = longitude.to_radians()
  vec3(north.cos() * east.cos(), north.cos() * east.sin(), north.sin()).scale(radius_m)
}

// The point on the surface that's this fraction of the way from one point to another.
pub fn between(start: Point, end: Point, fraction: F64) -> Point {
  start.mix(end, fraction).normalize_or_zero().scale(radius_m)
}

pub fn mean(points: [Point]) -> Point {
  var total = Point.zero()
  for each in points { total += each }
  total.scale(1.0 / F64(points.size))
}

// How many meters east and north of `origin` a nearby point is.
pub fn offset(origin: Point, other: Point) -> Vector {
  east = vec3(-origin.y, origin.x, 0.0).normalize_or_zero()
  north = origin.normalize_or_zero().cross(east)
  vec2((other - origin).dot(east), (other - origin).dot(north))
}

pub fn bearing(vector: Vector) -> Bearing {
  degrees = vector.x.atan2(vector.y).to_degrees().round().to_int() else panic("a vector is finite")
  degrees.floor_mod(360)
}

// The vector of length 1 that points this many degrees clockwise from north.
pub fn toward(degrees: F64) -> Vector {
  vec2(degrees.to_radians().sin(), degrees.to_radians().cos())
}

pub fn angle_between(a: Bearing, b: Bearing) -> Int { min((a - b).abs(), 360 - (a - b).abs()) }

expect angle_between(350, 10) == 20
expect bearing(vec2(0.0, 5.0)) == 0
expect bearing(vec2(5.0, 0.0)) == 90
expect bearing(vec2(-0.001, 5.0)) == 0

test "a bearing comes back from its vector" (degrees: Bearing) {
  expect bearing(toward(F64(degrees))) == degrees
}

expect (offset(point(0.0, 30.0), point(-0.01, 30.02)) - vec2(2224.0, -1112.0)).length() < 1.0

test "a hundredth of a degree is 1,112 m, even across the date line" {
  expect (point(-2.0, 30.0) - point(-2.01, 30.0)).length().is_near(1112.0, 1.0)
  expect (point(0.0, 179.995) - point(0.0, -179.995)).length().is_near(1112.0, 1.0)
}
