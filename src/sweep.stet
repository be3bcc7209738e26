// Finds all the ground under a set of bearings, in one pass over the grid.
//
// The ground is the net of straight edges that join each point to its neighbours. Each row is
// projected once, and each point is given a sector: the number of rays that come before its
// bearing. An edge whose ends are in different sectors crosses the rays between them. So no ray can
// slip between two points, however near they are, and most far edges cost one comparison.
import parallel
import ./earth { Eye, Place }
import ./grid { Grid, Spot }
import ./projection { Meridians, PolarRow, min_distance }

// Where a ray passes over an edge. The angle is NaN if the grid has no height there, or has ended.
// `edge` numbers the edges row by row. It settles ties, so that the order of the work doesn't.
pub data Crossing { distance: F64, angle: F64, spot: Spot, edge: Int = 0 }

// Each band of rows is one job. The parts are fixed, so that every machine gives the same answer.
const band_rows = 32
const parts = 16

// Calls `add` with each crossing within `range`, and the index in `bearings` of its ray. The
// crossings come in no useful order. Each core adds to a copy of `empty`, and `join` merges those.
pub fn collect<S: Owned + Copy>(
  ground: Grid,
  eye: Eye,
  range: F64,
  bearings: [F64],
  empty: S,
  add: pure fn(edit S, Int, Crossing),
  join: pure fn(edit S, take S),
) -> S {
  fan = Fan(bearings)
  window = Window(ground, eye, range)
  longitudes = List.filled_by(window.width, i => ground.longitude_of(F64(window.first_column + i)))
  scene = Scene { ground, eye, window, meridians: Meridians(eye, longitudes), fan }
  bands = (window.last_row - window.first_row + 1).ceil_div(band_rows)
  parallel.fold(
    bands,
    parts,
    empty,
    (edit found, band) => scene.sweep_band(band, (ray, crossing) => {
      if min_distance <= crossing.distance <= range { add(edit found, fan.indexes[ray], crossing) }
    }),
    join,
  )
}

// The rays in clockwise order, and where each was in the caller's list.
type Fan { bearings: List<F32>, indexes: List<Int> }

fn Fan.new(bearings: [F64]) -> Fan {
  indexes = List.filled_by(bearings.size, i => i).sorted_by(i => bearings[i])
  Fan { bearings: indexes.map(i => F32(bearings[i])), indexes }
}

// Bearings change slowly along a row, so each sector is found by stepping from the last.
fn Fan.find_sectors(self, bearings: [F32], edit sectors: [u32]) {
  require sectors.size == bearings.size

  var sector: Size = 0
  for i, bearing in bearings {
    while sector < @bearings.size and @bearings[sector] <= bearing { sector += 1 }
    while sector > 0 and @bearings[sector - 1] > bearing { sector -= 1 }
    sectors[i] = u32(sector)
  }
}

// The points that are within range, and one more on each side. At the grid's edge, that one is
// outside it and has no height, which is how a ray learns that it has left.
data Window { first_row: Int, last_row: Int, first_column: Int, width: Size }

fn Window.new(ground: Grid, eye: Eye, range: F64) -> Window {
  spot = ground.spot_of(eye.place)
  (first_row, last_row) = spread(spot.row, ground.rows, row => {
    place = Place { ..eye.place, latitude: ground.latitude_of(F64(row)) }
    eye.look_at(place, 0.0).distance <= range
  })

  // A meridian is never nearer than this, as the window's parallels are no smaller than its ends'.
  own = earth.parallel_at(eye.place.latitude).radius
  smallest = min(radius_of(ground, first_row), radius_of(ground, last_row))
  (first_column, last_column) = spread(spot.column, ground.columns, column => {
    turn = earth.turn(eye.place.longitude, ground.longitude_of(F64(column))).to_radians()
    2.0 * own * smallest * (1.0 - turn.cos()) <= range * range
  })

  Window { first_row, last_row, first_column, width: last_column - first_column + 1 }
}

fn radius_of(ground: Grid, row: Int) -> F64 {
  earth.parallel_at(ground.latitude_of(F64(row))).radius
}

// Walks both ways from `start`, to the first line that's out of range or off the grid.
fn spread(start: F64, count: Size, is_in_range: fn(Int) -> Bool) -> (Int, Int) {
  var first = start.floor().to_int(-1, count - 1) else panic("the eye is over the grid")
  var last = first + 1
  while first >= 0 and is_in_range(first) { first -= 1 }
  while last < count and is_in_range(last) { last += 1 }
  (first, last)
}

type Scene { ground: read Grid, eye: Eye, window: Window, meridians: Meridians, fan: read Fan }

// One row of the window.
type Line { row: Int, heights: List<F32>, polar: PolarRow, sectors: List<u32> }

fn Line.new(width: Size) -> Line {
  heights = List.filled(width, F32.nan())
  Line { row: 0, heights, polar: PolarRow(width), sectors: List.filled(width, u32(0)) }
}

fn Scene.load(self, row: Int, edit line: Line) {
  line.row = row
  if 0 <= row < @ground.rows {
    first = @window.first_column
    (from, to) = (max(first, 0), min(first + @window.width, @ground.columns))
    line.heights[from - first..to - first].copy_from(@ground.row(row)[from..to])
  } else {
    line.heights.fill(F32.nan())
  }

  line.polar.project(@eye, @ground.latitude_of(F64(row)), @meridians, line.heights)
  @fan.find_sectors(line.polar.bearings, edit line.sectors)
}

// Visits the edges along each of the band's rows, and those that join it to the row above.
fn Scene.sweep_band(self, band: Int, visit: fn(Int, Crossing)) {
  first = @window.first_row + band * band_rows
  var above = Line(@window.width), line = Line(@window.width), crossed = List<u32>()
  if band > 0 { @load(first - 1, edit above) }
  for row in first..min(first + band_rows, @window.last_row + 1) {
    @load(row, edit line)
    @cross_edges(line, line, 1, edit crossed, visit)
    if row > @window.first_row { @cross_edges(above, line, 0, edit crossed, visit) }
    swap(edit above, edit line)
  }
}

// Visits the edge from each point of `from` to the point of `to` that's `shift` columns east.
// `crossed` is scratch space.
fn Scene.cross_edges(
  self,
  from: Line,
  to: Line,
  shift: Int,
  edit crossed: List<u32>,
  visit: fn(Int, Crossing),
) {
  count = @window.width - shift
  crossed.clear()
  find_crossed(
    from.polar.bearings[..count],
    to.polar.bearings[shift..],
    from.sectors[..count],
    to.sectors[shift..],
    edit crossed,
  )
  for i in crossed {
    (a, b) = (@end(from, i), @end(to, i + shift))
    if min(a.distance, b.distance) < min_distance { continue }
    (low, high) = if a.bearing < b.bearing { (a, b) } else { (b, a) }
    rays = @fan.bearings[..]
    edge = ((to.row - @window.first_row) * 2 + 1 - shift) * @window.width + i
    if passes_north(from.polar.bearings[i], to.polar.bearings[i + shift]) {
      past = End { ..low, bearing: low.bearing + 360.0 }
      for ray in high.sector..rays.size { visit(ray, cross(edge, high, past, F64(rays[ray]))) }
      for ray in 0..low.sector { visit(ray, cross(edge, high, past, F64(rays[ray]) + 360.0)) }
    } else {
      for ray in low.sector..high.sector { visit(ray, cross(edge, low, high, F64(rays[ray]))) }
    }
  }
}

// Such an edge can cross every ray, and so begin and end in one sector.
inline fn passes_north(a: F32, b: F32) -> Bool { (a - b).abs() > 180.0 }

inline fn may_cross(from: F32, to: F32, from_sector: u32, to_sector: u32) -> Bool {
  (from_sector != to_sector) | passes_north(from, to)
}

// Lists the edges that may cross a ray, testing 32 at a time.
simd fn find_crossed(
  from: [F32],
  to: [F32],
  from_sectors: [u32],
  to_sectors: [u32],
  edit crossed: List<u32>,
) {
  require to.size == from.size, from_sectors.size == from.size, to_sectors.size == from.size
  require from.size <= u32.max_value()

  var at: Size = 0
  while at + 32 <= from.size {
    var mask: u32 = 0
    for k in 0..32 {
      i = at + k
      mask |= if may_cross(from[i], to[i], from_sectors[i], to_sectors[i]) {
        u32(1) << k
      } else {
        0
      }
    }

    while mask != 0 {
      crossed.push(u32(at + mask.trailing_zeros()))
      mask &= mask - 1
    }

    at += 32
  }

  for i in at..from.size {
    if may_cross(from[i], to[i], from_sectors[i], to_sectors[i]) { crossed.push(u32(i)) }
  }
}

data End { bearing: F64, distance: F64, angle: F64, sector: Int, spot: Spot }

inline fn Scene.end(self, line: Line, i: Int) -> End {
  End {
    bearing: F64(line.polar.bearings[i]),
    distance: F64(line.polar.distances[i]),
    angle: F64(line.polar.angles[i]),
    sector: line.sectors[i],
    spot: Spot { row: F64(line.row), column: F64(@window.first_column + i) },
  }
}

// An edge that looks smaller than this, both across and up, needs no trigonometry.
const small_angle = 0.1

fn mix(from: F64, to: F64, share: F64) -> F64 { from + (to - from) * share }

// Returns the point of an edge that's on a bearing from `left`'s to `right`'s.
fn cross(edge: Int, left: End, right: End, bearing: F64) -> Crossing {
  (before, after, across) =
    (bearing - left.bearing, right.bearing - bearing, right.bearing - left.bearing)
  if across == 0.0 {
    return Crossing { distance: left.distance, angle: left.angle, spot: left.spot, edge }
  }

  is_large = across > small_angle or (right.angle - left.angle).abs() > small_angle
  (sin_before, sin_after, sin_across) = if is_large {
    (before.to_radians().sin(), after.to_radians().sin(), across.to_radians().sin())
  } else {
    (before, after, across)
  }

  // The ray cuts the triangle of the eye and the edge in two, and their areas add up to its own.
  areas = left.distance * sin_before + right.distance * sin_after
  along = left.distance * sin_before / areas
  distance = left.distance * right.distance * sin_across / areas
  angle = if is_large {
    mix(rise(left), rise(right), along).atan2(distance).to_degrees()
  } else {
    mix(left.angle, right.angle, before / across)
  }

  spot = Spot {
    row: mix(left.spot.row, right.spot.row, along),
    column: mix(left.spot.column, right.spot.column, along),
  }

  Crossing { distance, angle, spot, edge }
}

fn rise(end: End) -> F64 { end.distance * end.angle.to_radians().tan() }
