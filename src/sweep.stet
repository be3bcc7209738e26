// Finds the ground under a set of bearings, in one pass over the grid.
//
// The ground is the net of straight edges that join each point to its neighbours. An edge crosses
// the rays between the bearings of its ends, so no ray can slip between two points, however near
// they are. Every point in range is projected, a tile at a time. Most crossings are too low to
// matter, so before any are worked out, each ray's watcher says how high they would have to be.
import cores
import ./crossing { Crossing, End }
import ./earth { Eye, Polar }
import ./edges { Arc, Edge, EdgeSet, no_edges, own_columns, own_rows }
import ./fan { Fan, is_aimed }
import ./grid { Grid, Spot }
import ./projection {
  Extent, Meridians, Point, RowTerms, Tile, greater, lesser, tile_columns, tile_rows,
}
import ./source { Outcome, Reader }
import ./window { CellSize, Window }

// What's known of a ray's crossings with a tile or an edge, before they're worked out.
pub data Patch {
  near: F32,
  far: F32,
  is_solid: Bool,             // there's at least one, and all have heights and are within range
  is_unbroken: Bool = false,  // they carry on past both ends, at most `unbroken_spacing` apart
}

// As a share of the distance.
pub const unbroken_spacing = F32(1) / 40.0

pub trait Watcher {
  // The summits that the first rays go to.
  spec summits(self) -> [Polar]

  // Says whether the verdict on a ray's summit already allows for this ground.
  spec allows_for(self, ray: Int, ground: Crossing) -> Bool

  // Returns an angle such that no lower crossing in the patch would make any difference.
  floor(edit self, ray: Int, patch: Patch) -> F32
    claim builds_on(self, old self)
    claim every ground: Crossing {
      if ground.distance >= F64(patch.near) and F32(ground.angle) < result {
        @allows_for(ray, ground)
      }
    }

  // Says whether a crossing in the patch that has no height could make a difference.
  minds_gap(self, ray: Int, patch: Patch) -> Bool
    claim every ground: Crossing {
      if not result and ground.distance >= F64(patch.near) and ground.angle.is_nan() {
        @allows_for(ray, ground)
      }
    }

  meet(edit self, ray: Int, ground: Crossing)
    proved require if 0 <= ray < @summits().size { ground.is_on(@summits()[ray].bearing) }
    claim builds_on(self, old self) and @allows_for(ray, ground)

  join(edit self, other: Self)
    proved require identical(other.summits(), @summits())
    claim identical(@summits(), (old self).summits())
}

// Says whether a watcher has kept its summits, and all the ground that it allowed for.
spec fn builds_on<W: Watcher>(now: W, earlier: W) -> Bool {
  identical(now.summits(), earlier.summits()) and every ray: Int, ground: Crossing {
    if earlier.allows_for(ray, ground) { now.allows_for(ray, ground) }
  }
}

// Shows a watcher the crossings within `range`, each with the index in `bearings` of its ray. They
// come in no fixed order. Each of the workers has a copy of `empty`, and those are then joined.
pub fn collect<W: Watcher + Owned + Copy>(
  ground: Grid,
  eye: Eye,
  range: F64,
  bearings: [F64],
  empty: W,
  workers: Size,
) -> W {
  require workers > 0
  proved require empty.summits().size <= bearings.size
  proved require every ray, summit in empty.summits() { identical(bearings[ray], summit.bearing) }
  claim if succeeds { identical(result.summits(), empty.summits()) }
  claim if fails { ground.heights.text is :file(_, _) }

  rays = Fan(bearings)
  scene = Scene(ground, eye, range, rays)
  bands = scene.bands()
  ids = List.filled_by(min(workers, bands.north.size + bands.south.size), i => i)
  var all = List<Outcome<W>>()
  with Dealer = bands {
    all = cores.map(ids, id => source.outcome_of(() => scene.sweep(empty, id % 2 == 0)))
  }

  prove every one in all {
    match one {
      :done(found) => identical(found.summits(), empty.summits())
      :failed(_) => ground.heights.text is :file(_, _)
    }
  }

  var joined = (all.pop() else panic("a window has rows")).value()
  for other in take all {
    invariant identical(joined.summits(), empty.summits())

    joined.join(other.value())
  }

  joined
}

// One worker's share: it takes bands from the dealer until there are none left.
fn Scene.sweep<W: Watcher + Copy>(self, empty: W, prefers_north: Bool) -> W {
  proved require @rays.is_aimed_at(empty.summits())
  claim if succeeds { identical(result.summits(), empty.summits()) }
  claim if fails { @ground.heights.text.has_let_down() }

  var worker = Worker<W> { watcher: empty, reader: @ground.reader() }
  while Dealer.next(prefers_north) is some(top_row) {
    invariant worker.reader.reads(@ground.heights.text)
    invariant identical(worker.watcher.summits(), empty.summits())

    worker.sweep_band(self, top_row)
  }

  take worker.watcher
}

type Scene {
  ground: read Grid,
  eye: Eye,
  range: F64,
  window: Window,
  cell: CellSize,
  meridians: Meridians,
  rays: read Fan,
}

fn Scene.new(ground: Grid, eye: Eye, range: F64, rays: Fan) -> Scene {
  claim identical(result.ground, ground) and identical(result.rays, rays)

  window = Window(ground, eye, range)

  // The last tile may overhang the window, and repeats its last column there.
  longitudes = List.filled_by(window.width + tile_columns, i => {
    ground.longitude_of(F64(window.first_column + min(i, window.width - 1)))
  })

  Scene {
    ground,
    eye,
    range,
    window,
    cell: window.cell_size(ground),
    meridians: Meridians(eye, longitudes),
    rays,
  }
}

// A band is a row of tiles. These are the top rows of those that are left on each side of the eye,
// with the nearest last.
type Bands { north: List<Int>, south: List<Int> }

locked port Dealer = Bands { next }

// It's the near ground that rules out the far, so a worker goes outward on one side while it can.
fn Bands.next(edit self, prefers_north: Bool) -> Int? {
  if prefers_north { @north.pop() else @south.pop() } else { @south.pop() else @north.pop() }
}

fn Scene.bands(self) -> Bands {
  eye_row = @ground.spot_of(@eye.place).row
  count = (@window.last_row - @window.first_row + 1).ceil_div(own_rows)
  tops = List.filled_by(count, band => @window.first_row - 1 + band * own_rows)
  middle = tops.partition_point(top => F64(top + own_rows / 2) < eye_row)
  Bands { north: copy tops[..middle], south: tops[middle..].reversed() }
}

// A projected tile, where it is in the grid, and which of its edges are its own.
type Site {
  tile: Tile = Tile {},
  top_row: Int = 0,
  column: Int = 0,  // in the window
  own: EdgeSet = no_edges,
}

// One core's watcher, and the tile that it's working on.
type Worker<W> {
  watcher: W,
  reader: Reader,
  heights: List<F32> = [],  // the band's
  site: Site = Site {},
  crossed: List<Edge> = [],
}

fn Worker.sweep_band<W: Watcher>(edit self, scene: Scene, top_row: Int) {
  proved require @reader.reads(scene.ground.heights.text)
  proved require scene.rays.is_aimed_at(@watcher.summits())
  claim @reader.reads(scene.ground.heights.text)
  claim if fails { scene.ground.heights.text.has_let_down() }
  claim builds_on(@watcher, old @watcher)

  (ground, bounds, meridians) = (scene.ground, scene.window, scene.meridians)
  latitudes = List.filled_by(tile_rows, i => ground.latitude_of(F64(top_row + i)))
  terms = latitudes.map(latitude => RowTerms(scene.eye, latitude))
  versines = meridians.versines[..bounds.width]
  (from, to) = window.columns_in_reach(ground, scene.eye, scene.range, latitudes, versines)
  tiles = (to - from).ceil_div(own_columns)
  stride = tiles * own_columns + 1
  @heights.grow_to(tile_rows * stride, 0.0)
  for i in 0..tile_rows {
    edit row = @heights[i * stride..(i + 1) * stride]
    ground.read_row(top_row + i, bounds.first_column + from, edit row, edit @reader)
  }

  (rows, is_at_top) = (min(bounds.last_row - top_row, own_rows), top_row < bounds.first_row)
  all_edges = edges.within(rows, tile_columns, is_at_top)
  eye_column = ground.spot_of(scene.eye.place).column - F64(bounds.first_column + from)
  middle = (eye_column / F64(own_columns)).floor().to_int_clamped(0, tiles)
  for i in 0..tiles {
    // The tiles go east from the eye, and then west from it.
    at = (if middle + i < tiles { middle + i } else { tiles - 1 - i }) * own_columns
    (column, end) = (from + at, from + at + tile_columns)
    (@site.top_row, @site.column) = (top_row, column)
    @site.own = if end <= to { all_edges } else { edges.within(rows, to - column, is_at_top) }
    sines = meridians.sines[column..end]
    extent =
      @site.tile.project(terms, sines, meridians.versines[column..end], @heights[at..], stride)
    @sweep_tile(scene, extent)
  }
}

fn Worker.sweep_tile<W: Watcher>(edit self, scene: Scene, extent: Extent) {
  proved require every point: Point { extent.holds(@site.tile, point) }
  proved require scene.rays.is_aimed_at(@watcher.summits())
  claim builds_on(@watcher, old @watcher)

  // Each crossing of a peak's ray is met, or is passed over where it couldn't change the verdict.
  claim every i, bearing in scene.rays.bearings {
    @site.is_swept(scene, @watcher, scene.rays.indexes[i], bearing, extent, Arc(@site.tile, extent))
  }

  arc = Arc(@site.tile, extent)
  if arc.is_split {
    @follow_rays(scene, -1.0, arc.right, extent, arc)
    @follow_rays(scene, arc.left, 360.0, extent, arc)
  } else {
    @follow_rays(scene, arc.left, arc.right, extent, arc)
  }
}

// Covers the rounding of F32s, both as a share of a distance and in degrees.
const rounding = F32(1e-5)

// A straight edge passes nearer than its ends, and so may look higher than both. Returns a bound on
// the ratio of those distances and angles, for an edge that looks up to this many degrees wide.
inline fn sag_of(spread: F32) -> F32 {
  claim 0.0 <= result <= 1.0

  greater(1.0 - rounding - spread * spread * (F32(1).to_radians().powi(2) / 8.0), 0.0)
}

inline fn Scene.patch(self, near: F32, far: F32, sag: F32, has_gap: Bool) -> Patch {
  (least, most) = (near * sag, far * (1.0 + rounding))
  is_solid = (not has_gap) & (F64(least) >= projection.min_distance) & (F64(most) <= @range)
  Patch { near: least, far: lesser(most, F32(@range)), is_solid }
}

// Returns how high an edge's ends have to be, for it to reach `floor`. Ground that's thousands of
// kilometres off can seem to be past the vertical, so an edge that ends there has no bound.
inline fn floor_of_ends(floor: F32, sag: F32, far: F32) -> F32 {
  if F64(far) > 2.0 * projection.max_distance { return -F32.infinity() }
  (if floor > 0.0 { floor * sag } else { floor }) - rounding
}

// The short cuts rest on this: a crossing is no nearer than its patch, and no higher than its
// edge's ends allow. That takes trigonometry, and so is only tested.
fn Site.bounds_hold(
  self,
  scene: Scene,
  edge: Edge,
  found: Crossing,
  near: F32,
  far: F32,
  sag: F32,
) -> Bool {
  (a, b) = edges.ends_of(edge)
  (first, second) = (@tile.angles[a], @tile.angles[b])
  patch = scene.patch(near, far, sag, false)
  floor = floor_of_ends(F32(found.angle), sag, far)
  F64(patch.near) <= found.distance
    and patch.near <= patch.far
    and if found.angle.is_nan() {
      first.is_nan() or second.is_nan()
    } else {
      (first.is_finite() and first >= floor) or (second.is_finite() and second >= floor)
    }
}

// Returns where a ray crosses an edge, if that's ground in range and keeps to the edge's bounds.
spec fn Site.within_edge(self, scene: Scene, bearing: F32, edge: Edge) -> Crossing? {
  found = try @crossing(scene, bearing, edge)
  (near, far, sag) = reach_of(@tile, edge)
  is_ground = not F64(near) < projection.min_distance
  if is_ground and @bounds_hold(scene, edge, found, near, far, sag) { found } else { none }
}

// The same, if it keeps to the whole tile's bounds too.
spec fn Site.within_tile(
  self,
  scene: Scene,
  bearing: F32,
  edge: Edge,
  extent: Extent,
  arc: Arc,
) -> Crossing? {
  found = try @within_edge(scene, bearing, edge)
  if @bounds_hold(scene, edge, found, extent.near, extent.far, sag_of(arc.spread)) {
    found
  } else {
    none
  }
}

// Says whether a watcher allows for each such crossing of a ray with the tile's own edges.
spec fn Site.is_swept<W: Watcher>(
  self,
  scene: Scene,
  watcher: W,
  ray: Int,
  bearing: F32,
  extent: Extent,
  arc: Arc,
) -> Bool {
  not edges.has_bearings(@tile) or every edge: Edge {
    if edges.includes(@own, edge)
        and edges.is_crossed(@tile, edge, bearing)
        and @within_tile(scene, bearing, edge, extent, arc) is some(found) {
      watcher.allows_for(ray, found)
    }
  }
}

spec fn Site.is_seen_as(self, extent: Extent, arc: Arc) -> Bool {
  (every point: Point { extent.holds(@tile, point) })
    and (not edges.has_bearings(@tile) or every edge: Edge {
      edges.includes(arc.passing_north, edge) == edges.is_past_north(@tile, edge)
    })
}

// If an end is too low for a floor, it's too low for a crossing that would reach that floor.
proof fn floors_rise(end: F32, floor: F32, sag: F32, far: F32) {
  require 0.0 <= sag <= 1.0
  claim every angle: F32 {
    if floor_of_ends(angle, sag, far) <= end < floor_of_ends(floor, sag, far) { angle < floor }
  }
}

// Says whether the ground is sure to carry on all around the tile, for further than the patch is
// deep. With the sea in place of missing heights, it only stops at the range and the grid's edges.
fn Site.is_unbroken(self, scene: Scene, patch: Patch) -> Bool {
  (ground, cell) = (scene.ground, scene.cell)
  column = scene.window.first_column + @column
  rows_to_edge = min(@top_row, ground.rows - @top_row - tile_rows)
  columns_to_edge = min(column, ground.columns - column - tile_columns)
  room = lesser(F32(rows_to_edge) * cell.least_height, F32(columns_to_edge) * cell.least_width)
  beyond = 2.0 * cell.most_across
  ground.heights.has_sea
    and patch.is_solid
    and cell.most_across < patch.near * unbroken_spacing
    and F64(patch.near - beyond) > 2.0 * projection.min_distance
    and F64(patch.far + beyond) < scene.range
    and room > 2.0 * (patch.far - patch.near + beyond)
}

// Follows the arc's rays that are after `left`, and up to `right`.
fn Worker.follow_rays<W: Watcher>(
  edit self,
  scene: Scene,
  left: F32,
  right: F32,
  extent: Extent,
  arc: Arc,
) {
  proved require scene.rays.is_aimed_at(@watcher.summits())
  proved require @site.is_seen_as(extent, arc)
  claim builds_on(@watcher, old @watcher)
  claim every i, bearing in scene.rays.bearings {
    if left < bearing <= right {
      @site.is_swept(scene, @watcher, scene.rays.indexes[i], bearing, extent, arc)
    }
  }

  sag = sag_of(arc.spread)
  var patch = scene.patch(extent.near, extent.far, sag, extent.has_gap)
  if patch.near > patch.far { return }
  patch.is_unbroken = @site.is_unbroken(scene, patch)
  rays = scene.rays
  for i in rays.first_after(left)..rays.bearings.size {
    invariant builds_on(@watcher, old @watcher)
    invariant every j in 0..i {
      if left < rays.bearings[j] {
        @site.is_swept(scene, @watcher, rays.indexes[j], rays.bearings[j], extent, arc)
      }
    }

    if rays.bearings[i] > right { break }
    @follow_ray(scene, rays.indexes[i], rays.bearings[i], extent, arc, patch)
  }
}

inline fn Worker.follow_ray<W: Watcher>(
  edit self,
  scene: Scene,
  ray: Int,
  bearing: F32,
  extent: Extent,
  arc: Arc,
  patch: Patch,
) {
  proved require is_aimed(ray, bearing, @watcher.summits())
  proved require @site.is_seen_as(extent, arc)
  proved require identical(patch.near, extent.near * sag_of(arc.spread))
  claim builds_on(@watcher, old @watcher)
  claim @site.is_swept(scene, @watcher, ray, bearing, extent, arc)

  sag = sag_of(arc.spread)
  floor = @floor_of_tile(scene, ray, extent, patch, sag)
  is_low = extent.top < floor or extent.top == -F32.infinity()
  if is_low and not (extent.has_gap and @watcher.minds_gap(ray, patch)) { return }
  edges.find_crossed(@site.tile, @site.own, arc.passing_north, bearing, floor, edit @crossed)
  if @crossed.is_empty() { return }

  // The highest edge goes first, since it may rule out the rest.
  spec all = @crossed
  highest = @crossed.swap_remove(highest_of(@site.tile, @crossed))
  prove every edge: Edge {
    if all.has(edge) { edge == highest or @crossed.has(edge) }
  }

  @try_edge(scene, ray, bearing, highest)
  raised = @floor_of_tile(scene, ray, extent, patch, sag)
  spec begun = @watcher
  for k in 0..@crossed.size {
    invariant builds_on(@watcher, begun)
    invariant every j in 0..k {
      if @site.within_tile(scene, bearing, @crossed[j], extent, arc) is some(found) {
        @watcher.allows_for(ray, found)
      }
    }

    (a, b) = edges.ends_of(@crossed[k])
    if (@site.tile.angles[a] < raised) & (@site.tile.angles[b] < raised) { continue }
    @try_edge(scene, ray, bearing, @crossed[k])
  }

  prove every edge: Edge {
    if all.has(edge) and @site.within_tile(scene, bearing, edge, extent, arc) is some(found) {
      @watcher.allows_for(ray, found)
    }
  }
}

// Returns an angle such that an edge of the tile makes no difference if its known ends are lower.
inline fn Worker.floor_of_tile<W: Watcher>(
  edit self,
  scene: Scene,
  ray: Int,
  extent: Extent,
  patch: Patch,
  sag: F32,
) -> F32 {
  proved require identical(patch.near, extent.near * sag) and 0.0 <= sag <= 1.0
  claim builds_on(@watcher, old @watcher)
  claim every edge: Edge, found: Crossing {
    (a, b) = edges.ends_of(edge)
    (first, second) = (@site.tile.angles[a], @site.tile.angles[b])
    if @site.bounds_hold(scene, edge, found, extent.near, extent.far, sag)
        and not found.angle.is_nan()
        and (first.is_nan() or first < result)
        and (second.is_nan() or second < result) {
      @watcher.allows_for(ray, found)
    }
  }

  floor = @watcher.floor(ray, patch)
  prove every end in @site.tile.angles {
    every angle: F32 {
      if floor_of_ends(angle, sag, extent.far) <= end < floor_of_ends(floor, sag, extent.far) {
        angle < floor
      }
    }
  } by {
    floors_rise(end, floor, sag, extent.far)
  }

  floor_of_ends(floor, sag, extent.far)
}

inline fn highest_of(tile: Tile, crossed: [Edge]) -> Size {
  var highest: Size = 0, top = -F32.infinity()
  for i, edge in crossed {
    (a, b) = edges.ends_of(edge)
    angle = tile.angles[a] + tile.angles[b]
    highest = if angle > top { i } else { highest }
    top = greater(angle, top)
  }

  highest
}

fn Worker.try_edge<W: Watcher>(edit self, scene: Scene, ray: Int, bearing: F32, edge: Edge) {
  proved require is_aimed(ray, bearing, @watcher.summits())
  claim builds_on(@watcher, old @watcher)
  claim if @site.within_edge(scene, bearing, edge) is some(found) {
    @watcher.allows_for(ray, found)
  }

  if @may_matter(scene, ray, edge) and @site.crossing(scene, bearing, edge) is some(found) {
    @watcher.meet(ray, found)
  }
}

// Returns how near and how far an edge's ends are, and its sag.
inline fn reach_of(tile: Tile, edge: Edge) -> (F32, F32, F32) {
  (a, b) = edges.ends_of(edge)
  (first, second) = (tile.distances[a], tile.distances[b])
  (lesser(first, second), greater(first, second), sag_of(tile.bearings[a] - tile.bearings[b]))
}

inline fn Worker.may_matter<W: Watcher>(edit self, scene: Scene, ray: Int, edge: Edge) -> Bool {
  spec reach = reach_of((old @site).tile, edge)
  claim builds_on(@watcher, old @watcher)
  claim if not result and not F64(reach.0) < projection.min_distance {
    every found: Crossing {
      if @site.bounds_hold(scene, edge, found, reach.0, reach.1, reach.2) {
        @watcher.allows_for(ray, found)
      }
    }
  }

  (a, b) = edges.ends_of(edge)
  (near, far, sag) = reach_of(@site.tile, edge)
  has_gap = (@site.tile.angles[a] + @site.tile.angles[b]).is_nan()
  patch = scene.patch(near, far, sag, has_gap)
  if F64(near) < projection.min_distance or patch.near > patch.far { return false }
  if has_gap and @watcher.minds_gap(ray, patch) { return true }
  top = greater(@site.tile.angles[a], @site.tile.angles[b])
  floor = @watcher.floor(ray, patch)
  proof floors_rise(top, floor, sag, far)
  not top < floor_of_ends(floor, sag, far)
}

inline fn Site.end(self, scene: Scene, point: Point) -> End {
  (row, column) = (@top_row + point / tile_columns, @column + point % tile_columns)
  End {
    bearing: F64(@tile.bearings[point]),
    distance: F64(@tile.distances[point]),
    angle: F64(@tile.angles[point]),
    spot: Spot { row: F64(row), column: F64(scene.window.first_column + column) },
  }
}

// Works out where a ray crosses an edge. Returns none if that's out of range.
fn Site.crossing(self, scene: Scene, bearing: F32, edge: Edge) -> Crossing? {
  claim if result is some(found) {
    identical(found.bearing, F64(bearing)) or identical(found.bearing, F64(bearing) + 360.0)
  }

  // The edges along a row are numbered before those that join it to the row above.
  (a, b) = edges.ends_of(edge)
  row = @top_row + b / tile_columns - scene.window.first_row
  number = (2 * row + Int(b != a + 1)) * scene.window.width + @column + a % tile_columns

  (first, second) = if @tile.bearings[a] < @tile.bearings[b] { (a, b) } else { (b, a) }
  (low, high) = (@end(scene, first), @end(scene, second))
  (left, right, toward) = if edges.passes_north(@tile.bearings[a], @tile.bearings[b]) {
    past = End { ..low, bearing: low.bearing + 360.0 }
    (high, past, if F64(bearing) > high.bearing { F64(bearing) } else { F64(bearing) + 360.0 })
  } else {
    (low, high, F64(bearing))
  }

  (from, to) = crossing.sharpened(scene.ground, scene.eye, left, right, toward)
  found = crossing.cross(number, from, to, toward)
  if projection.min_distance <= found.distance <= scene.range { found } else { none }
}
