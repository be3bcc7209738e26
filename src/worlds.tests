// Made-up ground for the tests, and a plain version of the sweep.
import random
import ./earth { Eye, Place }
import ./grid { Grid, Spot }
import ./sweep { Crossing }

// Returns a grid with points 0.001° apart, about 111 m by 83 m, whose first is at 42° S, 146° E.
pub fn shaped(rows: Size, columns: Size, height: fn(Int, Int) -> F64) -> Grid {
  Grid {
    north_west: Place { latitude: -42.0, longitude: 146.0 },
    row_step: 0.001,
    column_step: 0.001,
    rows,
    columns,
    heights: List.filled_by(rows * columns, i => F32(height(i / columns, i % columns))),
  }
}

pub fn any_spot(edit rng: random.Rng, ground: Grid) -> Spot {
  Spot { row: rng.float() * F64(ground.rows - 1), column: rng.float() * F64(ground.columns - 1) }
}

// Returns rough ground with a few missing heights, and an eye somewhere over it.
pub fn any_world(edit rng: random.Rng) -> (Grid, Eye) {
  relief = [5.0, 60.0, 400.0][rng.below(3)]

  // A long side takes several bands of rows, or several vectors of columns.
  (long, short) = (2 + rng.below(70), 2 + rng.below(14))
  (rows, columns) = if rng.below(2) == 0 { (long, short) } else { (short, long) }
  var ground = shaped(rows, columns, (_, _) => {
    if rng.below(150) == 0 { F64.nan() } else { 500.0 + relief * rng.float() }
  })

  ground.north_west = Place {
    latitude: [-42.0, 0.02, 78.0][rng.below(3)],
    longitude: [146.0, -0.004, 179.996][rng.below(3)],
  }

  place = ground.place_of(any_spot(edit rng, ground))
  (ground, Eye { place, height: 502.0 + relief * rng.float() * 1.5, refraction: 0.13 })
}

pub data Point { east: F64, north: F64, up: F64, spot: Spot }

// Returns every edge of the grid and of a border of missing heights around it, as the eye sees
// them.
pub fn plain_edges(ground: Grid, eye: Eye) -> List<(Point, Point)> {
  var points = List<Point>(), edges = List<(Point, Point)>()
  for row in -1..=ground.rows {
    for column in -1..=ground.columns {
      spot = Spot { row: F64(row), column: F64(column) }
      seen = eye.look_at(ground.place_of(spot), ground.height_at(spot) else F64.nan())
      point = Point {
        east: seen.distance * seen.bearing.to_radians().sin(),
        north: seen.distance * seen.bearing.to_radians().cos(),
        up: seen.distance * seen.angle.to_radians().tan(),
        spot,
      }

      if column > -1 { edges.push((points[points.size - 1], point)) }
      if row > -1 {
        edges.push((points[points.size - (ground.columns + 2)], point))
      }

      points.push(point)
    }
  }

  edges.filter(((a, b)) => a.east.hypot(a.north) >= 1.0 and b.east.hypot(b.north) >= 1.0)
}

// Tries every edge against one ray, and returns the crossings from near to far.
pub fn plain_crossings(edges: [(Point, Point)], bearing: F64, range: F64) -> List<Crossing> {
  (east, north) = (bearing.to_radians().sin(), bearing.to_radians().cos())
  var crossings = List<Crossing>()
  for (a, b) in edges {
    (side_a, side_b) = (a.east * north - a.north * east, b.east * north - b.north * east)
    if (side_a < 0.0) == (side_b < 0.0) { continue }
    (s, t) = (side_b / (side_b - side_a), side_a / (side_a - side_b))
    distance = (s * a.east + t * b.east) * east + (s * a.north + t * b.north) * north
    angle = (s * a.up + t * b.up).atan2(distance).to_degrees()
    spot = Spot {
      row: s * a.spot.row + t * b.spot.row,
      column: s * a.spot.column + t * b.spot.column,
    }

    if 1.0 <= distance <= range { crossings.push(Crossing { distance, angle, spot }) }
  }

  crossings.sorted_by(crossing => crossing.distance)
}
