// Where a ray passes over an edge, which joins a point of the grid to one of its neighbours.
import ./grid { Spot }

// The angle is NaN if the grid has no height there, or has ended. `edge` numbers the edges row by
// row. It settles ties, so that the order of the work doesn't.
pub data Crossing { distance: F64, angle: F64, spot: Spot, edge: Int = 0 }

pub data End { bearing: F64, distance: F64, angle: F64, spot: Spot }

// An edge that looks smaller than this, both across and up, needs no trigonometry.
const small_angle = 0.1

fn mix(from: F64, to: F64, share: F64) -> F64 { from + (to - from) * share }

// Returns the point of an edge that's on a bearing from `left`'s to `right`'s.
pub fn cross(edge: Int, left: End, right: End, bearing: F64) -> Crossing {
  (before, after, across) =
    (bearing - left.bearing, right.bearing - bearing, right.bearing - left.bearing)
  if across == 0.0 {
    return Crossing { distance: left.distance, angle: left.angle, spot: left.spot, edge }
  }

  is_large = across > small_angle or (right.angle - left.angle).abs() > small_angle
  (sin_before, sin_after, sin_across) = if is_large {
    (before.to_radians().sin(), after.to_radians().sin(), across.to_radians().sin())
  } else {
    (before, after, across)
  }

  // The ray cuts the triangle of the eye and the edge in two, and their areas add up to its own.
  areas = left.distance * sin_before + right.distance * sin_after
  along = left.distance * sin_before / areas
  distance = left.distance * right.distance * sin_across / areas
  angle = if is_large {
    mix(rise(left), rise(right), along).atan2(distance).to_degrees()
  } else {
    mix(left.angle, right.angle, before / across)
  }

  spot = Spot {
    row: mix(left.spot.row, right.spot.row, along),
    column: mix(left.spot.column, right.spot.column, along),
  }

  Crossing { distance, angle, spot, edge }
}

fn rise(end: End) -> F64 { end.distance * end.angle.to_radians().tan() }
