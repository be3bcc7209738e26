// Checks the sweep's tiles and short cuts, by doing without them: it works out every crossing of
// every ray, row by row. It has the sweep's own arithmetic, so the two agree exactly.
import ./crossing { Crossing, End }
import ./earth { Eye }
import ./grid { Grid, Spot }
import ./window { Window }
import ./worlds

// Returns each ray's crossings, in the order of their edges.
pub fn crossings(ground: Grid, eye: Eye, range: F64, bearings: [F64]) -> List<List<Crossing>> {
  bounds = Window(ground, eye, range)
  var edges = List<(Int, End, End)>(), above = List<End>()
  for row in bounds.first_row..=bounds.last_row {
    line = ends_of_row(ground, eye, bounds, row)
    first_edge = (row - bounds.first_row) * 2 * bounds.width
    for i in 1..line.size { edges.push((first_edge + i - 1, line[i - 1], line[i])) }
    for i in 0..above.size {
      edges.push((first_edge + bounds.width + i, above[i], line[i]))
    }

    above = line
  }

  bearings.map(bearing => {
    all = edges.filter_map(((edge, a, b)) => cross(ground, eye, edge, a, b, F64(F32(bearing))))
    all.filter(found => 1.0 <= found.distance <= range)
  })
}

fn ends_of_row(ground: Grid, eye: Eye, bounds: Window, row: Int) -> List<End> {
  spots = List.filled_by(bounds.width, i => {
    Spot { row: F64(row), column: F64(bounds.first_column + i) }
  })

  longitudes = spots.map(spot => ground.longitude_of(spot.column))
  var heights = List.filled(bounds.width, F32(0)), reader = ground.reader()
  ground.read_row(row, bounds.first_column, edit heights, edit reader)
  seen = worlds.project_row(eye, ground.latitude_of(F64(row)), longitudes, heights)
  List.filled_by(spots.size, i => {
    End {
      bearing: seen[i].bearing,
      distance: seen[i].distance,
      angle: seen[i].angle,
      spot: spots[i],
    }
  })
}

fn cross(ground: Grid, eye: Eye, edge: Int, a: End, b: End, bearing: F64) -> Crossing? {
  var left = a, right = b, toward = bearing
  if left.bearing >= right.bearing { swap(edit left, edit right) }
  passes_north = F32(right.bearing) - F32(left.bearing) > 180.0
  if min(a.distance, b.distance) < 1.0 { return none }
  if (left.bearing < bearing <= right.bearing) == passes_north { return none }
  if passes_north {
    swap(edit left, edit right)
    right.bearing += 360.0
    if bearing <= left.bearing { toward += 360.0 }
  }

  (from, to) = crossing.sharpened(ground, eye, left, right, toward)
  crossing.cross(edge, from, to, toward)
}
