import random
import ./plain_geometry
import ./untiled_sweep
import ./worlds { eye_at }

// A watcher that wants every crossing.
type Hoard { rays: List<List<Crossing>>, patches: List<(Int, Patch)> = [] }

Hoard is Watcher {
  spec fn summits(self) -> [Polar] { [] }
  spec fn allows_for(self, _ray: Int, _ground: Crossing) -> Bool { true }

  fn floor(edit self, ray: Int, patch: Patch) -> F32 {
    @patches.push((ray, patch))
    -F32.infinity()
  }

  fn minds_gap(self, _ray: Int, _patch: Patch) -> Bool { true }
  fn meet(edit self, ray: Int, ground: Crossing) { @rays[ray].push(ground) }

  fn join(edit self, other: Hoard) {
    for ray, more in other.rays { @rays[ray].extend(more) }
    @patches.extend(other.patches)
  }
}

// Returns each ray's crossings, from near to far.
fn crossings(ground: Grid, eye: Eye, range: F64, bearings: [F64]) -> List<List<Crossing>> {
  hoard = collect(ground, eye, range, bearings, Hoard { rays: List.filled(bearings.size, []) }, 2)
  hoard.rays.map(found => found.sorted_by(crossing => crossing.distance))
}

test "the tiles have exactly the crossings that the untiled sweep finds" (seed: u32) {
  var rng = random.new(seed)
  (ground, eye) = worlds.any_hills(edit rng)
  range = worlds.any_range(edit rng, ground)
  bearings = List.filled_by(6, _ => rng.float() * 360.0) + [0.0, 90.0, 180.0, 270.0, 360.0]
  untiled = untiled_sweep.crossings(ground, eye, range, bearings)
  for ray, found in crossings(ground, eye, range, bearings) {
    // As text, one NaN equals another.
    expect "{found.sorted_by(crossing => crossing.edge)}" == "{untiled[ray]}"
  }
}

// Checks that each patch has the crossings that it promises. Returns how many were unbroken.
fn check_patches(ground: Grid, eye: Eye, range: F64, bearings: [F64]) -> Int {
  hoard = collect(ground, eye, range, bearings, Hoard { rays: List.filled(bearings.size, []) }, 2)
  known = hoard.rays.map(found => {
    found.filter(one => not one.angle.is_nan()).map(one => F32(one.distance)).sorted()
  })

  for (ray, patch) in hoard.patches {
    distances = known[ray]
    first = distances.partition_point(distance => distance < patch.near)
    after = distances.partition_point(distance => distance <= patch.far)
    if patch.is_solid { expect first < after }
    if not patch.is_unbroken { continue }
    for i in first..=after {
      expect distances[i] - distances[i - 1] <= patch.near * unbroken_spacing
    }
  }

  hoard.patches.count(((_, patch)) => patch.is_unbroken)
}

test "a patch that's called solid or unbroken has the crossings that it promises" {
  var unbroken = 0
  for seed in 0..60 {
    var rng = random.new(seed)
    (ground, eye) = worlds.any_wide_hills(edit rng)
    range = min(ground.column_step * 111_000.0 * 250.0, 1_000_000.0)
    bearings = List.filled_by(6, _ => rng.float() * 360.0) + [0.0, 90.0]
    unbroken += check_patches(ground, eye, range, bearings)
  }

  expect unbroken > 20
}

test "ground isn't called unbroken at a shore, wherever in a tile that falls" {
  shore = 150 + each(0..16)
  var ground = worlds.shaped(300, 250, (row, _) => if row < shore { 9.0 } else { F64.nan() })
  eye = eye_at(ground, 20.0, 125.0)
  _ = check_patches(ground, eye, 90_000.0, [175.0, 180.0])
  ground.heights.has_sea = true
  expect check_patches(ground, eye, 90_000.0, [175.0, 180.0]) > 0
}

test "ground isn't called unbroken at the end of the range" {
  var ground = worlds.shaped(300, 250, (_, _) => 9.0)
  ground.heights.has_sea = true
  eye = eye_at(ground, 20.0, 125.0)
  for step in 0..45 {
    expect check_patches(
      ground,
      eye,
      14_000.0 + 40.0 * F64(step),
      List.filled_by(12, i => 174.0 + F64(i)),
    ) > 0
  }
}

// A fast bearing may be off by 0.00005°, which slides the crossing along its edge, and a long way
// if the two are nearly parallel. So each is compared with the plain crossings just left and right.
const slack = 0.00005

fn is_between(value: F64, a: F64, b: F64, tolerance: F64) -> Bool {
  min(a, b) - tolerance <= value <= max(a, b) + tolerance
}

test "the sweep finds the crossings that the plain geometry does" (seed: u32) {
  expect_as_plain_geometry(seed)
}

// In this world, a ray crosses an edge 1.2 m from the eye, and that edge passes 8 cm from it.
test "an edge that passes right by the eye keeps the tolerance" {
  expect_as_plain_geometry(846_331_432)
}

fn expect_as_plain_geometry(seed: u32) {
  var rng = random.new(seed)
  (ground, eye) = worlds.any_world(edit rng)
  range = [40.0, 500.0, 3000.0, 20_000.0][rng.below(4)]
  bearings = List.filled_by(1 + rng.below(12), _ => rng.float() * 360.0) + [0.0, 180.0, 360.0]
  edges = plain_geometry.edges_of(ground, eye)
  for ray, found in crossings(ground, eye, range, bearings) {
    left = plain_geometry.crossings(edges, bearings[ray] - slack, range)
    right = plain_geometry.crossings(edges, bearings[ray] + slack, range)

    // A ray through a grid point may pass on either side, and has a test of its own below.
    beside = [-2.0 * slack, 2.0 * slack].map(turn => {
      plain_geometry.crossings(edges, bearings[ray] + turn, range)
    })

    if (beside + [right]).any(other => other.map(cell_of) != left.map(cell_of)) { continue }
    expect found.size == left.size
    for i, crossing in found {
      expect is_between(crossing.distance, left[i].distance, right[i].distance, 0.01)
      expect is_between(crossing.spot.row, left[i].spot.row, right[i].spot.row, 0.001)
      expect is_between(crossing.spot.column, left[i].spot.column, right[i].spot.column, 0.001)
      expect crossing.angle.is_nan() == left[i].angle.is_nan()
      expect crossing.angle.is_nan()
        or is_between(crossing.angle, left[i].angle, right[i].angle, projection.angle_tolerance)
    }
  }
}

test "each crossing is real ground on its ray, even along a line that the eye stands on" (
  seed: u32,
) {
  var rng = random.new(seed), terrain = random.new(seed)
  ground = worlds.any_small_grid(edit rng, (_, _) => 500.0 + 30.0 * terrain.float())
  eye = Eye { place: worlds.any_place_on_a_line(edit rng, ground), height: 532.0, refraction: 0.13 }
  bearings = List.filled_by(100, i => {
    (F64(i % 4) * 90.0 + worlds.any_hair(edit rng, 45.0)).floor_mod(360.0)
  })

  for found in crossings(ground, eye, 20_000.0, bearings).flat_map(ray => ray) {
    if not found.angle.is_nan() { plain_geometry.expect_real(ground, eye, found) }
  }
}

fn cell_of(crossing: Crossing) -> (F64, F64) {
  ((crossing.spot.row + 1e-9).floor(), (crossing.spot.column + 1e-9).floor())
}

test "a lone ray straight through a line of points meets each of them" {
  (row, column) = (each(0, 4, 8), each(0, 4, 8))
  if (row, column) == (4, 4) { return }
  ground = worlds.shaped(9, 9, (r, c) => if (r, c) == ((row + 4) / 2, (column + 4) / 2) {
    90.0
  } else {
    0.0
  })

  eye = eye_at(ground, 4.0, 4.0)
  spike = eye.look_at(
    ground.place_of(Spot { row: F64(row + 4) / 2.0, column: F64(column + 4) / 2.0 }),
    90.0,
  )
  found = crossings(ground, eye, 300.0, [spike.bearing])[0]
  expect found.any(crossing => (crossing.angle - spike.angle).abs() <= projection.angle_tolerance)
  expect found.all(crossing => crossing.angle <= spike.angle + projection.angle_tolerance)
}

test "every ray learns where the grid ends, even from its corner" {
  ground = worlds.shaped(3, 3, (_, _) => 0.0)
  eye = eye_at(ground, each(0.0, 1.0, 2.0), each(0.0, 0.5, 2.0))
  for found in crossings(ground, eye, 9000.0, List.filled_by(24, i => F64(i) * 15.0)) {
    expect found.last() is some(last) and last.angle.is_nan()
  }
}

// Projects the tile that has a spot in it, and returns its extent.
fn Site.project_around(edit self, scene: Scene, spot: Spot, edit rng: random.Rng) -> Extent {
  (ground, bounds) = (scene.ground, scene.window)
  top = spot.row.to_int_clamped() - rng.below(tile_rows)
  west = spot.column.to_int_clamped() - rng.below(tile_columns)
  @top_row = top.clamp(bounds.first_row - 1, bounds.last_row - 1)
  @column = (west - bounds.first_column).clamp(0, bounds.width - 1)
  rows = min(bounds.last_row - @top_row, own_rows)
  @own = edges.within(rows, bounds.width - @column, @top_row < bounds.first_row)

  var heights = List.filled(tile_rows * tile_columns, F32(0)), reader = ground.reader()
  for i in 0..tile_rows {
    edit row = heights[i * tile_columns..(i + 1) * tile_columns]
    ground.read_row(@top_row + i, bounds.first_column + @column, edit row, edit reader)
  }

  terms = List.filled_by(tile_rows, i => RowTerms(scene.eye, ground.latitude_of(F64(@top_row + i))))
  sines = scene.meridians.sines[@column..@column + tile_columns]
  versines = scene.meridians.versines[@column..@column + tile_columns]
  @tile.project(terms, sines, versines, heights, tile_columns)
}

test "each crossing keeps to the bounds that the short cuts rest on" (seed: u32) {
  var rng = random.new(seed)
  (ground, eye) = worlds.any_hills(edit rng)
  expect_within_bounds(edit rng, ground, eye, worlds.any_range(edit rng, ground))
}

test "a crossing keeps to the short cuts' bounds even if its edge ends across the world" (
  seed: u32,
) {
  var rng = random.new(seed)
  var ground = worlds.shaped(3, 3, (_, _) => 9000.0 * rng.float())
  (ground.row_step, ground.column_step) = (1.0 + 4.0 * rng.float(), 100.0 + 79.0 * rng.float())
  place = ground.place_of(Spot { row: 0.5, column: 1.0 + 0.02 * rng.float() })
  expect_within_bounds(
    edit rng,
    ground,
    Eye { place, height: 9000.0, refraction: -1.0 },
    1_000_000.0,
  )
}

fn expect_within_bounds(edit rng: random.Rng, ground: Grid, eye: Eye, range: F64) {
  var site = Site {}, crossed = List<Edge>()
  rays = Fan([])
  scene = Scene(ground, eye, range, rays)
  for spot in [ground.spot_of(eye.place), worlds.any_spot(edit rng, ground)] {
    extent = site.project_around(scene, spot, edit rng)
    arc = Arc(site.tile, extent)
    expect site.tile.bearings.all(bearing => 0.0 <= bearing <= 360.0)

    // The rays go right through points, between them, and north.
    points = List.filled_by(16, _ => site.tile.bearings[rng.below(tile_rows * tile_columns)])
    between = List.filled_by(15, i => points[i] + (points[i + 1] - points[i]) * F32(rng.float()))
    for bearing in points + between + [0.0, 360.0] {
      no_floor = -F32.infinity()
      edges.find_crossed(site.tile, site.own, arc.passing_north, bearing, no_floor, edit crossed)
      for edge in crossed {
        (near, far, sag) = reach_of(site.tile, edge)
        if near < 1.0 { continue }
        found = site.crossing(scene, bearing, edge) else continue
        expect site.bounds_hold(scene, edge, found, near, far, sag)
        expect site.bounds_hold(scene, edge, found, extent.near, extent.far, sag_of(arc.spread))
      }
    }
  }
}
