// Follows the rays over one tile, and passes over what's too low to matter.
part of sweep

fn Worker.sweep_tile<W: Watcher>(edit self, scene: Scene, extent: Extent) {
  proved require every point: Point { extent.holds(@site.tile, point) }
  proved require scene.rays.is_aimed_at(@watcher.summits())
  claim builds_on(@watcher, old @watcher)

  // Each crossing of a peak's ray is met, or is passed over where it couldn't change the verdict.
  claim every i, bearing in scene.rays.bearings {
    @site.is_swept(scene, @watcher, scene.rays.indexes[i], bearing, extent, Arc(@site.tile, extent))
  }

  arc = Arc(@site.tile, extent)
  if arc.is_split {
    @follow_rays(scene, -1.0, arc.right, extent, arc)
    @follow_rays(scene, arc.left, 360.0, extent, arc)
  } else {
    @follow_rays(scene, arc.left, arc.right, extent, arc)
  }
}

// Says whether the ground is sure to carry on all around the tile, for further than the patch is
// deep. With the sea in place of missing heights, it only stops at the range and the grid's edges.
fn Site.is_unbroken(self, scene: Scene, patch: Patch) -> Bool {
  (ground, cell) = (scene.ground, scene.cell)
  column = scene.window.first_column + @column
  rows_to_edge = min(@top_row, ground.rows - @top_row - tile_rows)
  columns_to_edge = min(column, ground.columns - column - tile_columns)
  room = lesser(F32(rows_to_edge) * cell.least_height, F32(columns_to_edge) * cell.least_width)
  beyond = 2.0 * cell.most_across
  ground.heights.has_sea
    and patch.is_solid
    and cell.most_across < patch.near * unbroken_spacing
    and F64(patch.near - beyond) > 2.0 * projection.min_distance
    and F64(patch.far + beyond) < scene.range
    and room > 2.0 * (patch.far - patch.near + beyond)
}

// Follows the arc's rays that are after `left`, and up to `right`.
fn Worker.follow_rays<W: Watcher>(
  edit self,
  scene: Scene,
  left: F32,
  right: F32,
  extent: Extent,
  arc: Arc,
) {
  proved require scene.rays.is_aimed_at(@watcher.summits())
  proved require @site.is_seen_as(extent, arc)
  claim builds_on(@watcher, old @watcher)
  claim every i, bearing in scene.rays.bearings {
    if left < bearing <= right {
      @site.is_swept(scene, @watcher, scene.rays.indexes[i], bearing, extent, arc)
    }
  }

  sag = sag_of(arc.spread)
  var patch = scene.patch(extent.near, extent.far, sag, extent.has_gap)
  if patch.near > patch.far { return }
  patch.is_unbroken = @site.is_unbroken(scene, patch)
  rays = scene.rays
  for i in rays.first_after(left)..rays.bearings.size {
    invariant builds_on(@watcher, old @watcher)
    invariant every j in 0..i {
      if left < rays.bearings[j] {
        @site.is_swept(scene, @watcher, rays.indexes[j], rays.bearings[j], extent, arc)
      }
    }

    if rays.bearings[i] > right { break }
    @follow_ray(scene, rays.indexes[i], rays.bearings[i], extent, arc, patch)
  }
}

inline fn Worker.follow_ray<W: Watcher>(
  edit self,
  scene: Scene,
  ray: Int,
  bearing: F32,
  extent: Extent,
  arc: Arc,
  patch: Patch,
) {
  proved require is_aimed(ray, bearing, @watcher.summits())
  proved require @site.is_seen_as(extent, arc)
  proved require identical(patch.near, extent.near * sag_of(arc.spread))
  claim builds_on(@watcher, old @watcher)
  claim @site.is_swept(scene, @watcher, ray, bearing, extent, arc)

  sag = sag_of(arc.spread)
  floor = @floor_of_tile(scene, ray, extent, patch, sag)
  is_low = extent.top < floor or extent.top == -F32.infinity()
  if is_low and not (extent.has_gap and @watcher.minds_gap(ray, patch)) { return }
  edges.find_crossed(@site.tile, @site.own, arc.passing_north, bearing, floor, edit @crossed)
  if @crossed.is_empty() { return }

  // The highest edge goes first, since it may rule out the rest.
  spec all = @crossed
  highest = @crossed.swap_remove(highest_of(@site.tile, @crossed))
  prove every edge: Edge {
    if all.has(edge) { edge == highest or @crossed.has(edge) }
  }

  @try_edge(scene, ray, bearing, highest)
  raised = @floor_of_tile(scene, ray, extent, patch, sag)
  spec begun = @watcher
  for k in 0..@crossed.size {
    invariant builds_on(@watcher, begun)
    invariant every j in 0..k {
      if @site.within_tile(scene, bearing, @crossed[j], extent, arc) is some(found) {
        @watcher.allows_for(ray, found)
      }
    }

    (a, b) = edges.ends_of(@crossed[k])
    if (@site.tile.angles[a] < raised) & (@site.tile.angles[b] < raised) { continue }
    @try_edge(scene, ray, bearing, @crossed[k])
  }

  prove every edge: Edge {
    if all.has(edge) and @site.within_tile(scene, bearing, edge, extent, arc) is some(found) {
      @watcher.allows_for(ray, found)
    }
  }
}

// Returns an angle such that an edge of the tile makes no difference if its known ends are lower.
inline fn Worker.floor_of_tile<W: Watcher>(
  edit self,
  scene: Scene,
  ray: Int,
  extent: Extent,
  patch: Patch,
  sag: F32,
) -> F32 {
  proved require identical(patch.near, extent.near * sag) and 0.0 <= sag <= 1.0
  claim builds_on(@watcher, old @watcher)
  claim every edge: Edge, found: Crossing {
    (a, b) = edges.ends_of(edge)
    (first, second) = (@site.tile.angles[a], @site.tile.angles[b])
    if @site.bounds_hold(scene, edge, found, extent.near, extent.far, sag)
        and not found.angle.is_nan()
        and (first.is_nan() or first < result)
        and (second.is_nan() or second < result) {
      @watcher.allows_for(ray, found)
    }
  }

  floor = @watcher.floor(ray, patch)
  prove every end in @site.tile.angles {
    every angle: F32 {
      if floor_of_ends(angle, sag, extent.far) <= end < floor_of_ends(floor, sag, extent.far) {
        angle < floor
      }
    }
  } by {
    floors_rise(end, floor, sag, extent.far)
  }

  floor_of_ends(floor, sag, extent.far)
}

inline fn highest_of(tile: Tile, crossed: [Edge]) -> Size {
  var highest: Size = 0, top = -F32.infinity()
  for i, edge in crossed {
    (a, b) = edges.ends_of(edge)
    angle = tile.angles[a] + tile.angles[b]
    highest = if angle > top { i } else { highest }
    top = greater(angle, top)
  }

  highest
}

fn Worker.try_edge<W: Watcher>(edit self, scene: Scene, ray: Int, bearing: F32, edge: Edge) {
  proved require is_aimed(ray, bearing, @watcher.summits())
  claim builds_on(@watcher, old @watcher)
  claim if @site.within_edge(scene, bearing, edge) is some(found) {
    @watcher.allows_for(ray, found)
  }

  if @may_matter(scene, ray, edge) and @site.crossing(scene, bearing, edge) is some(found) {
    @watcher.meet(ray, found)
  }
}

inline fn Worker.may_matter<W: Watcher>(edit self, scene: Scene, ray: Int, edge: Edge) -> Bool {
  spec reach = reach_of((old @site).tile, edge)
  claim builds_on(@watcher, old @watcher)
  claim if not result and not F64(reach.0) < projection.min_distance {
    every found: Crossing {
      if @site.bounds_hold(scene, edge, found, reach.0, reach.1, reach.2) {
        @watcher.allows_for(ray, found)
      }
    }
  }

  (a, b) = edges.ends_of(edge)
  (near, far, sag) = reach_of(@site.tile, edge)
  has_gap = (@site.tile.angles[a] + @site.tile.angles[b]).is_nan()
  patch = scene.patch(near, far, sag, has_gap)
  if F64(near) < projection.min_distance or patch.near > patch.far { return false }
  if has_gap and @watcher.minds_gap(ray, patch) { return true }
  top = greater(@site.tile.angles[a], @site.tile.angles[b])
  floor = @watcher.floor(ray, patch)
  proof floors_rise(top, floor, sag, far)
  not top < floor_of_ends(floor, sag, far)
}

inline fn Site.end(self, scene: Scene, point: Point) -> End {
  (row, column) = (@top_row + point / tile_columns, @column + point % tile_columns)
  End {
    bearing: F64(@tile.bearings[point]),
    distance: F64(@tile.distances[point]),
    angle: F64(@tile.angles[point]),
    spot: Spot { row: F64(row), column: F64(scene.window.first_column + column) },
  }
}

// Works out where a ray crosses an edge. Returns none if that's underfoot or out of range.
fn Site.crossing(self, scene: Scene, bearing: F32, edge: Edge) -> Crossing? {
  claim if result is some(found) {
    identical(found.bearing, F64(bearing)) or identical(found.bearing, F64(bearing) + 360.0)
  }

  // The edges along a row are numbered before those that join it to the row above.
  (a, b) = edges.ends_of(edge)
  row = @top_row + b / tile_columns - scene.window.first_row
  number = (2 * row + Int(b != a + 1)) * scene.window.width + @column + a % tile_columns

  (first, second) = if @tile.bearings[a] < @tile.bearings[b] { (a, b) } else { (b, a) }
  (low, high) = (@end(scene, first), @end(scene, second))
  (left, right, toward) = if edges.passes_north(@tile.bearings[a], @tile.bearings[b]) {
    past = End { ..low, bearing: low.bearing + 360.0 }
    (high, past, if F64(bearing) > high.bearing { F64(bearing) } else { F64(bearing) + 360.0 })
  } else {
    (low, high, F64(bearing))
  }

  (from, to) = crossing.sharpened(scene.ground, scene.eye, left, right, toward)
  found = try crossing.cross(number, from, to, toward)
  if projection.min_distance <= found.distance <= scene.range { found } else { none }
}
