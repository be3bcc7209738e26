// How near and how high a crossing can be, going by its edge's ends, and what the proofs make of
// it.
part of sweep

// Covers the rounding of F32s, both as a share of a distance and in degrees.
const rounding = F32(1e-5)

// A straight edge passes nearer than its ends, and so may look higher than both. Returns a bound on
// the ratio of those distances and angles, for an edge that looks up to this many degrees wide.
inline fn sag_of(spread: F32) -> F32 {
  claim 0.0 <= result <= 1.0

  greater(1.0 - rounding - spread * spread * (F32(1).to_radians().powi(2) / 8.0), 0.0)
}

inline fn Scene.patch(self, near: F32, far: F32, sag: F32, has_gap: Bool) -> Patch {
  (least, most) = (near * sag, far * (1.0 + rounding))
  is_solid = (not has_gap) & (F64(least) >= projection.min_distance) & (F64(most) <= @range)
  Patch { near: least, far: lesser(most, F32(@range)), is_solid }
}

// Returns how high an edge's ends have to be, for it to reach `floor`. Ground that's thousands of
// kilometres off can seem to be past the vertical, so an edge that ends there has no bound.
inline fn floor_of_ends(floor: F32, sag: F32, far: F32) -> F32 {
  if F64(far) > 2.0 * projection.max_distance { return -F32.infinity() }
  (if floor > 0.0 { floor * sag } else { floor }) - rounding
}

// Returns how near and how far an edge's ends are, and its sag.
inline fn reach_of(tile: Tile, edge: Edge) -> (F32, F32, F32) {
  (a, b) = edges.ends_of(edge)
  (first, second) = (tile.distances[a], tile.distances[b])
  (lesser(first, second), greater(first, second), sag_of(tile.bearings[a] - tile.bearings[b]))
}

// The short cuts rest on this: a crossing is no nearer than its patch, and no higher than its
// edge's ends allow. That takes trigonometry, and so is only tested.
fn Site.bounds_hold(
  self,
  scene: Scene,
  edge: Edge,
  found: Crossing,
  near: F32,
  far: F32,
  sag: F32,
) -> Bool {
  (a, b) = edges.ends_of(edge)
  (first, second) = (@tile.angles[a], @tile.angles[b])
  patch = scene.patch(near, far, sag, false)
  floor = floor_of_ends(F32(found.angle), sag, far)
  F64(patch.near) <= found.distance
    and patch.near <= patch.far
    and if found.angle.is_nan() {
      first.is_nan() or second.is_nan()
    } else {
      (first.is_finite() and first >= floor) or (second.is_finite() and second >= floor)
    }
}

// Returns where a ray crosses an edge, if that's ground in range and keeps to the edge's bounds.
spec fn Site.within_edge(self, scene: Scene, bearing: F32, edge: Edge) -> Crossing? {
  found = try @crossing(scene, bearing, edge)
  (near, far, sag) = reach_of(@tile, edge)
  is_ground = not F64(near) < projection.min_distance
  if is_ground and @bounds_hold(scene, edge, found, near, far, sag) { found } else { none }
}

// The same, if it keeps to the whole tile's bounds too.
spec fn Site.within_tile(
  self,
  scene: Scene,
  bearing: F32,
  edge: Edge,
  extent: Extent,
  arc: Arc,
) -> Crossing? {
  found = try @within_edge(scene, bearing, edge)
  if @bounds_hold(scene, edge, found, extent.near, extent.far, sag_of(arc.spread)) {
    found
  } else {
    none
  }
}

// Says whether a watcher allows for each such crossing of a ray with the tile's own edges.
spec fn Site.is_swept<W: Watcher>(
  self,
  scene: Scene,
  watcher: W,
  ray: Int,
  bearing: F32,
  extent: Extent,
  arc: Arc,
) -> Bool {
  not edges.has_bearings(@tile) or every edge: Edge {
    if edges.includes(@own, edge)
        and edges.is_crossed(@tile, edge, bearing)
        and @within_tile(scene, bearing, edge, extent, arc) is some(found) {
      watcher.allows_for(ray, found)
    }
  }
}

spec fn Site.is_seen_as(self, extent: Extent, arc: Arc) -> Bool {
  (every point: Point { extent.holds(@tile, point) })
    and (not edges.has_bearings(@tile) or every edge: Edge {
      edges.includes(arc.passing_north, edge) == edges.is_past_north(@tile, edge)
    })
}

// If an end is too low for a floor, it's too low for a crossing that would reach that floor.
proof fn floors_rise(end: F32, floor: F32, sag: F32, far: F32) {
  require 0.0 <= sag <= 1.0
  claim every angle: F32 {
    if floor_of_ends(angle, sag, far) <= end < floor_of_ends(floor, sag, far) { angle < floor }
  }
}
