// Checks where a ray meets the ground, with none of the sweep's arithmetic: it puts every edge on a
// flat map in F64, and tries each against the ray. So the sweep agrees with it to a tolerance.
import ./crossing { Crossing }
import ./earth { Eye }
import ./grid { Grid, Spot }

pub data Point { east: F64, north: F64, up: F64, spot: Spot }

// Returns every edge of the grid and of a border of missing heights around it, as the eye sees
// them.
pub fn edges_of(ground: Grid, eye: Eye) -> List<(Point, Point)> {
  var points = List<Point>(), edges = List<(Point, Point)>()
  for row in -1..=ground.rows {
    for column in -1..=ground.columns {
      spot = Spot { row: F64(row), column: F64(column) }
      seen = eye.look_at(ground.place_of(spot), ground.height_at(spot) else F64.nan())
      point = Point {
        east: seen.distance * seen.bearing.to_radians().sin(),
        north: seen.distance * seen.bearing.to_radians().cos(),
        up: seen.distance * seen.angle.to_radians().tan(),
        spot,
      }

      if column > -1 { edges.push((points[points.size - 1], point)) }
      if row > -1 {
        edges.push((points[points.size - (ground.columns + 2)], point))
      }

      points.push(point)
    }
  }

  edges.filter(((a, b)) => a.east.hypot(a.north) >= 1.0 and b.east.hypot(b.north) >= 1.0)
}

// Tries every edge against one ray, and returns the crossings from near to far.
pub fn crossings(edges: [(Point, Point)], bearing: F64, range: F64) -> List<Crossing> {
  (east, north) = (bearing.to_radians().sin(), bearing.to_radians().cos())
  var found = List<Crossing>()
  for (a, b) in edges {
    (side_a, side_b) = (a.east * north - a.north * east, b.east * north - b.north * east)
    if (side_a < 0.0) == (side_b < 0.0) { continue }
    (s, t) = (side_b / (side_b - side_a), side_a / (side_a - side_b))
    distance = (s * a.east + t * b.east) * east + (s * a.north + t * b.north) * north
    angle = (s * a.up + t * b.up).atan2(distance).to_degrees()
    spot = Spot {
      row: s * a.spot.row + t * b.spot.row,
      column: s * a.spot.column + t * b.spot.column,
    }

    if 1.0 <= distance <= range { found.push(Crossing { bearing, distance, angle, spot }) }
  }

  found.sorted_by(crossing => crossing.distance)
}

// Checks a crossing that has a height against the ground at its own spot, seen the plain way.
pub fn expect_real(ground: Grid, eye: Eye, found: Crossing) {
  height = ground.height_at(found.spot) else panic("the grid has no height there")
  seen = eye.look_at(ground.place_of(found.spot), height)

  // In metres. An edge is straight, and is up to a few centimetres from the curved ground.
  off_ray = (seen.bearing - found.bearing).to_radians()
  expect (seen.distance * off_ray.cos() - found.distance).abs() < 0.05
  expect (seen.distance * off_ray.sin()).abs() < 0.05
  expect (seen.distance * (seen.angle - found.angle).to_radians()).abs() < 0.05
}
