// Where a ray passes over an edge, which joins a point of the grid to one of its neighbours.
import ./earth { Eye }
import ./grid { Grid, Spot }

// The angle is NaN if the grid has no height there, or has ended. `edge` numbers the edges row by
// row. It settles ties, so that the order of the work doesn't.
pub data Crossing { bearing: F64, distance: F64, angle: F64, spot: Spot, edge: Int = 0 }

// Says whether a crossing was worked out for the ray on this bearing. A ray is rounded to an F32,
// and its bearing carries on past 360 across an edge that passes north.
pub spec fn Crossing.is_on(self, bearing: F64) -> Bool {
  rounded = F64(F32(bearing))
  identical(@bearing, rounded) or identical(@bearing, rounded + 360.0)
}

pub data End { bearing: F64, distance: F64, angle: F64, spot: Spot }

// An edge that looks wider than this passes right by the eye. How near it passes depends on the
// last digits of its ends' bearings, and an F32 has too few.
const wide_angle = 175.0

// One that looks wider than this runs through the eye, and more digits would only be noise.
const through_eye_angle = 179.999

// Returns an edge's ends with exact bearings, if it needs them and the ray is still between them.
pub inline fn sharpened(ground: Grid, eye: Eye, left: End, right: End, bearing: F64) -> (End, End) {
  if right.bearing - left.bearing <= wide_angle { return (left, right) }
  (a, b) = (left.exactly(ground, eye), right.exactly(ground, eye))
  is_between = a.bearing <= bearing <= b.bearing and b.bearing - a.bearing < through_eye_angle
  if is_between { (a, b) } else { (left, right) }
}

fn End.exactly(self, ground: Grid, eye: Eye) -> End {
  bearing = eye.look_at(ground.place_of(@spot), 0.0).bearing
  End { ..self, bearing: @bearing + earth.turn(@bearing, bearing) }
}

// An edge that looks smaller than this, both across and up, needs no trigonometry.
const small_angle = 0.1

// A ray that's aimed right at a point may miss it by this much, as both bearings are F32s.
const ray_rounding = 0.00004

fn mix(from: F64, to: F64, share: F64) -> F64 { from + (to - from) * share }

// Returns the point of an edge that's on a bearing from `left`'s to `right`'s, or none if the edge
// runs through the eye.
pub fn cross(edge: Int, left: End, right: End, bearing: F64) -> Crossing? {
  claim if result is some(found) { identical(found.bearing, bearing) and found.edge == edge }
  claim (result is none) == (right.bearing - left.bearing >= through_eye_angle)

  (before, after, across) =
    (bearing - left.bearing, right.bearing - bearing, right.bearing - left.bearing)

  // Such an edge makes no triangle with the eye, so the areas below would be all rounding. A ray
  // that runs along it loses nothing: it looks highest at its end, where the ray meets other edges.
  if across >= through_eye_angle { return none }

  // A ray through one end needs no height from the other. If it runs through both, the gap counts.
  if left.angle.is_nan() != right.angle.is_nan() {
    (missing, known) = if left.angle.is_nan() { (left, right) } else { (right, left) }
    for end in [missing, known] {
      if (end.bearing - bearing).abs() <= ray_rounding { return end.crossing(edge, bearing) }
    }
  }

  if across == 0.0 { return left.crossing(edge, bearing) }

  is_large = across > small_angle or (right.angle - left.angle).abs() > small_angle
  (sin_before, sin_after, sin_across) = if is_large {
    (before.to_radians().sin(), after.to_radians().sin(), across.to_radians().sin())
  } else {
    (before, after, across)
  }

  // The ray cuts the triangle of the eye and the edge in two, and their areas add up to its own.
  areas = left.distance * sin_before + right.distance * sin_after
  along = left.distance * sin_before / areas
  distance = left.distance * right.distance * sin_across / areas
  angle = if is_large {
    mix(rise(left), rise(right), along).atan2(distance).to_degrees()
  } else {
    mix(left.angle, right.angle, before / across)
  }

  spot = Spot {
    row: mix(left.spot.row, right.spot.row, along),
    column: mix(left.spot.column, right.spot.column, along),
  }

  Crossing { bearing, distance, angle, spot, edge }
}

fn End.crossing(self, edge: Int, bearing: F64) -> Crossing {
  Crossing { bearing, distance: @distance, angle: @angle, spot: @spot, edge }
}

fn rise(end: End) -> F64 { end.distance * end.angle.to_radians().tan() }
