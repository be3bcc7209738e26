// Where a point appears from a viewpoint, worked out the plain way: one point at a time, in F64,
// from earth-centred coordinates on the WGS 84 ellipsoid.
//
// Throughout the program, lengths are in metres and angles are in degrees.

const equatorial_radius = 6_378_137.0
const eccentricity_squared = 0.00669437999014
const mean_radius = 6_371_008.8

// No ground on earth is further than this from sea level, so a larger number is a mistake.
pub const max_height = 12_000.0

// In a grid or a peak list, this number always stands for a height that isn't known.
pub const no_height = -9999.0

pub data Place { latitude: F64, longitude: F64 }

// `refraction` is the curvature of light as a share of the earth's. It's about 0.13 on a normal
// day.
pub data Eye { place: Place, height: F64, refraction: F64 }

pub data Polar {
  bearing: F64,   // clockwise from true north, from 0 to 360
  distance: F64,  // in a straight line between the two places at sea level
  angle: F64,     // above level, as it appears through the air
}

// A circle of latitude at sea level: its radius, and how far it is north of the equator's plane.
pub data Parallel { radius: F64, z: F64 }

pub fn parallel_at(latitude: F64) -> Parallel {
  sine = latitude.to_radians().sin()
  normal = equatorial_radius / (1.0 - eccentricity_squared * sine * sine).sqrt()
  Parallel {
    radius: normal * latitude.to_radians().cos(),
    z: normal * (1.0 - eccentricity_squared) * sine,
  }
}

data Vector { x: F64, y: F64, z: F64 }

fn Vector.minus(self, other: Vector) -> Vector {
  Vector { x: @x - other.x, y: @y - other.y, z: @z - other.z }
}

fn Vector.dot(self, other: Vector) -> F64 { @x * other.x + @y * other.y + @z * other.z }

fn Place.position(self, height: F64) -> Vector {
  circle = parallel_at(@latitude)
  radius = circle.radius + height * @latitude.to_radians().cos()
  Vector {
    x: radius * @longitude.to_radians().cos(),
    y: radius * @longitude.to_radians().sin(),
    z: circle.z + height * @latitude.to_radians().sin(),
  }
}

// Returns the unit vectors that point east, north and up from here.
fn Place.axes(self) -> (Vector, Vector, Vector) {
  (sin_lat, cos_lat) = (@latitude.to_radians().sin(), @latitude.to_radians().cos())
  (sin_lon, cos_lon) = (@longitude.to_radians().sin(), @longitude.to_radians().cos())
  east = Vector { x: -sin_lon, y: cos_lon, z: 0.0 }
  north = Vector { x: -sin_lat * cos_lon, y: -sin_lat * sin_lon, z: cos_lat }
  up = Vector { x: cos_lat * cos_lon, y: cos_lat * sin_lon, z: sin_lat }
  (east, north, up)
}

// Returns how many degrees the bending of light lifts a point for each metre of its distance.
pub fn Eye.lift_per_metre(self) -> F64 { (@refraction / (2.0 * mean_radius)).to_degrees() }

pub fn Eye.look_at(self, place: Place, height: F64) -> Polar {
  (east, north, up) = @place.axes()
  chord = place.position(0.0).minus(@place.position(0.0))
  sight = place.position(height).minus(@place.position(@height))
  distance = chord.dot(chord).sqrt()
  unbent_angle = sight.dot(up).atan2(sight.dot(east).hypot(sight.dot(north))).to_degrees()
  Polar {
    bearing: chord.dot(east).atan2(chord.dot(north)).to_degrees().floor_mod(360.0),
    distance,
    angle: unbent_angle + distance * @lift_per_metre(),
  }
}

// Returns the shorter turn between two bearings, which is positive if it's clockwise.
pub fn turn(from: F64, to: F64) -> F64 { (to - from + 180.0).floor_mod(360.0) - 180.0 }
