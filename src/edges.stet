// Finds the edges of a tile that a ray crosses.
//
// A tile shares its first row with the tile above, and its last column with the next one east. The
// edges along those belong to the other tiles.
import masks
import ./projection { Extent, Point, Tile, greater, lesser, tile_columns, tile_rows }

pub const own_rows = tile_rows - 1
pub const own_columns = tile_columns - 1

// An edge's number in its tile. Each column has 16 edges from a point up to the one above it, and
// then 16 from a point to the one east of it.
pub type Edge = Int where 0 <= it < own_columns * 32

// Returns the indexes in the tile of an edge's ends, with the north or west one first.
pub inline fn ends_of(edge: Edge) -> (Point, Point) {
  (point, is_eastward) = ((edge % own_rows + 1) * tile_columns + edge / 32, edge / own_rows % 2)
  (point - tile_columns + tile_columns * is_eastward, point + is_eastward)
}

// A word for each column, with a bit for each of its edges.
pub type EdgeSet = [u32; tile_columns]

pub spec fn includes(edges: EdgeSet, edge: Edge) -> Bool { has_bit32(edges[edge / 32], edge % 32) }

pub const no_edges: EdgeSet = [0; tile_columns]

// Returns the edges of a tile that only has this many of its own rows and of its columns. A tile
// that's at the top has none up to its first row.
pub fn within(rows: Size, columns: Size, is_at_top: Bool) -> EdgeSet {
  require rows <= own_rows
  claim every edge: Edge {
    (a, b) = ends_of(edge)
    includes(result, edge)
      == (b / tile_columns <= rows
        and b % tile_columns < columns
        and not (is_at_top and a < tile_columns))
  }

  eastward = (u32(1) << rows) - 1
  upward = if is_at_top { eastward & ~u32(1) } else { eastward }
  prove every bit in 0..32 {
    has_bit32(upward, bit) == (bit < rows and not (is_at_top and bit == 0))
  }

  prove every bit in 0..32 {
    has_bit32(upward | (eastward << own_rows), bit)
      == (has_bit32(upward, bit) or own_rows <= bit < own_rows + rows)
  }

  var edges = no_edges
  for column in 0..min(columns, own_columns) {
    invariant every k in 0..tile_columns {
      edges[k]
        == if k >= column {
          0
        } else if k + 1 < columns {
          upward | (eastward << own_rows)
        } else {
          upward
        }
    }

    edges[column] = if column + 1 < columns { upward | (eastward << own_rows) } else { upward }
  }

  edges
}

// Such an edge crosses the rays that are outside its ends' bearings, and not those between them.
pub inline fn passes_north(a: F32, b: F32) -> Bool { (a - b > 180.0) | (b - a > 180.0) }

pub spec fn is_past_north(tile: Tile, edge: Edge) -> Bool {
  (a, b) = ends_of(edge)
  passes_north(tile.bearings[a], tile.bearings[b])
}

// Says whether a bearing is past that of one of an edge's ends, and not past the other's.
pub spec fn is_between_ends(tile: Tile, edge: Edge, bearing: F32) -> Bool {
  (a, b) = ends_of(edge)
  (tile.bearings[a] < bearing) != (tile.bearings[b] < bearing)
}

// An edge that lacks a height is never under a floor.
pub spec fn is_under(tile: Tile, edge: Edge, floor: F32) -> Bool {
  (a, b) = ends_of(edge)
  tile.angles[a] < floor and tile.angles[b] < floor
}

fn past_north(tile: Tile) -> EdgeSet {
  claim every edge: Edge { includes(result, edge) == is_past_north(tile, edge) }

  var edges = no_edges
  for edge in 0..own_columns * 32 {
    invariant every other: Edge {
      includes(edges, other) == (other < edge and is_past_north(tile, other))
    }

    (from, to) = ends_of(edge)
    edges[edge / 32] |= u32(passes_north(tile.bearings[from], tile.bearings[to])) << (edge % 32)
  }

  edges
}

// Returns the tile's highest bearing that's east of north, and its lowest that's west of it.
fn sides_of_north(tile: Tile) -> (F32, F32) {
  claim 0.0 <= result.0 < 180.0 and 180.0 <= result.1 <= 360.0
  claim every bearing in tile.bearings {
    bearing.is_nan() or bearing <= result.0 or bearing >= result.1
  }

  var east = F32(0), west = F32(360)
  for bearing in tile.bearings {
    if bearing < 180.0 { east = greater(bearing, east) } else { west = lesser(bearing, west) }
  }

  (east, west)
}

// The rays that may cross a tile: those after `left` and up to `right`. If it `is_split`, they run
// through north. `spread` is how wide the tile looks.
pub data Arc { left: F32, right: F32, is_split: Bool = false, spread: F32, passing_north: EdgeSet }

pub spec fn Arc.has(self, bearing: F32) -> Bool {
  if @is_split { bearing > @left or bearing <= @right } else { @left < bearing <= @right }
}

pub spec fn is_crossed(tile: Tile, edge: Edge, bearing: F32) -> Bool {
  is_between_ends(tile, edge, bearing) != is_past_north(tile, edge)
}

pub spec fn has_bearings(tile: Tile) -> Bool {
  every point: Point { 0.0 <= tile.bearings[point] <= 360.0 }
}

proof fn stays_narrow(left: F32, right: F32, a: F32, b: F32) {
  require left <= a <= right, left <= b <= right, 0.0 <= a <= 360.0, 0.0 <= b <= 360.0
  require not passes_north(left, right)
  claim not passes_north(a, b)
}

pub inline fn Arc.new(tile: Tile, extent: Extent) -> Arc {
  proved require every point: Point { extent.holds(tile, point) }
  claim if has_bearings(tile) {
    every edge: Edge {
      includes(result.passing_north, edge) == is_past_north(tile, edge)
    }
  }

  // No ray outside the arc crosses any edge.
  claim if has_bearings(tile) {
    every edge: Edge, bearing: F32 {
      if 0.0 <= bearing <= 360.0 and is_crossed(tile, edge, bearing) { result.has(bearing) }
    }
  }

  (left, right) = (extent.left, extent.right)
  if not passes_north(left, right) {
    prove if has_bearings(tile) {
      every edge: Edge { not is_past_north(tile, edge) }
    } by {
      prove every edge: Edge { not is_past_north(tile, edge) } by {
        (a, b) = ends_of(edge)
        stays_narrow(left, right, tile.bearings[a], tile.bearings[b])
      }
    }

    return Arc { left, right, spread: right - left, passing_north: no_edges }
  }

  passing_north = past_north(tile)
  (east, west) = sides_of_north(tile)
  spread = east + 360.0 - west
  if spread < 179.0 {
    Arc { left: west, right: east, is_split: true, spread, passing_north }
  } else {
    Arc { left: -1.0, right: 360.0, spread: 180.0, passing_north }
  }
}

// Makes `found` the edges of `own` that a ray crosses, less those with both ends under `floor`.
pub simd fn find_crossed(
  tile: Tile,
  own: EdgeSet,
  passing_north: EdgeSet,
  bearing: F32,
  floor: F32,
  edit found: List<Edge>,
) {
  claim every edge: Edge {
    found.has(edge)
      == (includes(own, edge)
        and is_between_ends(tile, edge, bearing) != includes(passing_north, edge)
        and not is_under(tile, edge, floor))
  }

  (left, high) = mark_points(tile, bearing, floor)
  var crossed = no_edges
  for k in 0..tile_columns {
    next = (k + 1) % tile_columns
    cut = pack(left[k] ^ (left[k] >> 1), left[k] ^ left[next]) ^ passing_north[k]
    crossed[k] = cut & pack(high[k] | (high[k] >> 1), high[k] | high[next]) & own[k]
  }

  list_edges(crossed, edit found)
}

// A word for each column, with a bit for each of its points.
type PointSet = [u32; tile_columns]

// Returns the points that are left of a bearing, and those that aren't under `floor`.
inline fn mark_points(tile: Tile, bearing: F32, floor: F32) -> (PointSet, PointSet) {
  claim every k in 0..tile_columns {
    every row in 0..tile_rows {
      has_bit32(result.0[k], row) == (tile.bearings[row * tile_columns + k] < bearing)
        and has_bit32(result.1[k], row) != (tile.angles[row * tile_columns + k] < floor)
    }
  }

  var left = [u32(0); tile_columns], high = [u32(0); tile_columns]
  for row in 0..tile_rows {
    invariant every k in 0..tile_columns {
      every r in 0..tile_rows {
        has_bit32(left[k], r) == (r < row and tile.bearings[r * tile_columns + k] < bearing)
      }
    }

    invariant every k in 0..tile_columns {
      every r in 0..tile_rows {
        has_bit32(high[k], r) == (r < row and not tile.angles[r * tile_columns + k] < floor)
      }
    }

    (at, bit) = (row * tile_columns, u32(1) << row)
    for k in 0..tile_columns {
      left[k] |= if tile.bearings[at + k] < bearing { bit } else { 0 }
    }

    for k in 0..tile_columns {
      high[k] |= if tile.angles[at + k] < floor { 0 } else { bit }
    }
  }

  (left, high)
}

inline fn list_edges(edges: EdgeSet, edit found: List<Edge>) {
  claim every edge: Edge { found.has(edge) == includes(edges, edge) }

  found.clear()
  var columns = masks.bitmask_x32(k => edges[k] != 0)
  while columns != 0 {
    // The columns that are left in the mask are those that haven't been listed.
    invariant every edge: Edge {
      found.has(edge) == (includes(edges, edge) and not has_bit32(columns, edge / 32))
    }

    column = columns.trailing_zeros()
    var bits = edges[column]
    while bits != 0 {
      invariant every bit in 0..32 {
        if has_bit32(bits, bit) { has_bit32(edges[column], bit) }
      }

      invariant every edge: Edge {
        found.has(edge)
          == (includes(edges, edge)
            and not if edge / 32 == column {
              has_bit32(bits, edge % 32)
            } else {
              has_bit32(columns, edge / 32)
            })
      }

      found.push(column * 32 + take_lowest(edit bits))
    }

    _ = take_lowest(edit columns)
  }
}

// Clears a word's lowest set bit, and returns its position.
inline fn take_lowest(edit word: u32) -> Int {
  require word != 0
  claim result == (old word).trailing_zeros() and 0 <= result < 32 and has_bit32(old word, result)
  claim every bit in 0..32 {
    has_bit32(word, bit) == (has_bit32(old word, bit) and bit != result)
  }

  lowest = word.trailing_zeros()
  word &= word - 1
  lowest
}

// Makes a column's word of an EdgeSet, from a bit for the top end of each upward edge, and one for
// the west end of each eastward edge.
inline fn pack(upward: u32, eastward: u32) -> u32 {
  (upward & 0xffff) | ((eastward >> 1) <<% own_rows)
}
