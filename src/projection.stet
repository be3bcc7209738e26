// Turns a row of ground points into bearings, distances and angles, a vector at a time.
//
// This gives the answers of `Eye.look_at`, in F32. That can't hold an earth-centred coordinate to
// better than half a metre, so everything here is an offset from the eye. The sines and the large
// subtractions are done in F64, once for each row and each column, which leaves only arithmetic for
// each point.
import math { pi }
import ./earth { Eye }

// The most that a bearing or an angle differs from the plain version's, from `min_distance` to
// `max_distance`. Right under the eye, a bearing means nothing.
pub const angle_tolerance = 0.001
pub const min_distance = 1.0
pub const max_distance = 1_000_000.0

// The sine and the versine (1 - cosine) of each column's longitude, counted from the eye's.
pub type Meridians { sines: List<F32>, versines: List<F32> } where sines.size == versines.size

// Unlike 1 - cos, this keeps its precision for a small angle.
fn versine_of(radians: F64) -> F64 { 2.0 * (radians / 2.0).sin().powi(2) }

pub fn Meridians.new(eye: Eye, longitudes: [F64]) -> Meridians {
  turns = longitudes.map(longitude => earth.turn(eye.place.longitude, longitude).to_radians())
  Meridians { sines: turns.map(t => F32(t.sin())), versines: turns.map(t => F32(versine_of(t))) }
}

// How a row of points appears. A missing height has a bearing and a distance, and its angle is NaN.
pub data PolarRow { bearings: List<F32>, distances: List<F32>, angles: List<F32> }

pub fn PolarRow.new(size: Size) -> PolarRow {
  zeros = List.filled(size, F32(0))
  PolarRow { bearings: zeros, distances: zeros, angles: zeros }
}

// A vector in the eye's frame that depends on the column, and is shared by a row.
data RowVector {
  east_per_sine: F32,
  north: F32,
  north_per_versine: F32,
  up: F32,
  up_per_versine: F32,
}

inline fn RowVector.at(self, sine: F32, versine: F32) -> (F32, F32, F32) {
  (
    @east_per_sine * sine,
    @north_per_versine.mul_add(versine, @north),
    @up_per_versine.mul_add(versine, @up),
  )
}

data RowTerms {
  chord: RowVector,  // from sea level under the eye to sea level under the point
  tilt: RowVector,   // the point's vertical, less the eye's
  eye_height: F32,
  eye_height_rest: F32,  // what rounding took from eye_height, which matters for the nearest ground
  lift_per_metre: F32,
}

fn RowTerms.new(eye: Eye, latitude: F64) -> RowTerms {
  (own, other) = (earth.parallel_at(eye.place.latitude), earth.parallel_at(latitude))
  (outward, northward) = (other.radius - own.radius, other.z - own.z)
  (sine, cosine) = (eye.place.latitude.to_radians().sin(), eye.place.latitude.to_radians().cos())
  row_cosine = latitude.to_radians().cos()
  arc = (latitude - eye.place.latitude).to_radians()
  RowTerms {
    chord: RowVector {
      east_per_sine: F32(other.radius),
      north: F32(cosine * northward - sine * outward),
      north_per_versine: F32(sine * other.radius),
      up: F32(cosine * outward + sine * northward),
      up_per_versine: F32(-cosine * other.radius),
    },
    tilt: RowVector {
      east_per_sine: F32(row_cosine),
      north: F32(arc.sin()),
      north_per_versine: F32(sine * row_cosine),
      up: F32(-versine_of(arc)),
      up_per_versine: F32(-cosine * row_cosine),
    },
    eye_height: F32(eye.height),
    eye_height_rest: F32(eye.height - F64(F32(eye.height))),
    lift_per_metre: F32(eye.lift_per_metre()),
  }
}

// Fills the row from one height for each meridian.
pub fn PolarRow.project(edit self, eye: Eye, latitude: F64, meridians: Meridians, heights: [F32]) {
  terms = RowTerms.new(eye, latitude)
  project_points(
    terms,
    meridians.sines,
    meridians.versines,
    heights,
    edit @bearings,
    edit @distances,
    edit @angles,
  )
}

simd fn project_points(
  terms: RowTerms,
  sines: [F32],
  versines: [F32],
  heights: [F32],
  edit bearings: [F32],
  edit distances: [F32],
  edit angles: [F32],
) {
  require sines.size == heights.size, versines.size == heights.size
  require bearings.size == heights.size, distances.size == heights.size, angles.size == heights.size

  for i, height in heights {
    (east, north, up) = terms.chord.at(sines[i], versines[i])
    (tilt_east, tilt_north, tilt_up) = terms.tilt.at(sines[i], versines[i])
    distance = east.mul_add(east, north.mul_add(north, up * up)).sqrt()

    sight_east = height.mul_add(tilt_east, east)
    sight_north = height.mul_add(tilt_north, north)
    sight_up = height.mul_add(tilt_up, up) + (height - terms.eye_height - terms.eye_height_rest)
    level = sight_east.mul_add(sight_east, sight_north * sight_north).sqrt()

    bearings[i] = bearing_of(east, north)
    distances[i] = distance
    angles[i] =
      distance.mul_add(terms.lift_per_metre, acute_angle(sight_up.abs(), level).copysign(sight_up))
  }
}

inline fn bearing_of(east: F32, north: F32) -> F32 {
  off_meridian = acute_angle(east.abs(), north.abs())
  off_north = if north < 0.0 { 180.0 - off_meridian } else { off_meridian }
  if east < 0.0 { 360.0 - off_north } else { off_north }
}

const degrees_per_radian = F32(180.0 / pi)

// Returns atan(opposite / adjacent) in degrees, for sides that aren't negative. It's NaN if
// `opposite` is, and 0 if both sides are 0.
inline fn acute_angle(opposite: F32, adjacent: F32) -> F32 {
  is_steep = opposite > adjacent
  (short, long) = if is_steep { (adjacent, opposite) } else { (opposite, adjacent) }
  x = short / (long + F32.smallest_normal())

  // Abramowitz and Stegun 4.4.49, which is within 2e-8 radians for x from 0 to 1.
  square = x * x
  var series = F32(0.0028662257)
  series = series.mul_add(square, -0.0161657367)
  series = series.mul_add(square, 0.0429096138)
  series = series.mul_add(square, -0.07528964)
  series = series.mul_add(square, 0.1065626393)
  series = series.mul_add(square, -0.1420889944)
  series = series.mul_add(square, 0.1999355085)
  series = series.mul_add(square, -0.3333314528)
  shallow = series.mul_add(square, 1.0) * x * degrees_per_radian
  if is_steep { 90.0 - shallow } else { shallow }
}
