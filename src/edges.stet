// Finds the edges of a tile that a ray crosses.
//
// A tile shares its first row with the tile above, and its last column with the next one east. The
// edges along those belong to the other tiles.
import masks
import ./projection { Point, Tile, greater, lesser, tile_columns, tile_rows }

pub const own_rows = tile_rows - 1
pub const own_columns = tile_columns - 1

// An edge's number in its tile. Each column has 16 edges from a point up to the one above it, and
// then 16 from a point to the one east of it.
pub type Edge = Int where 0 <= it < own_columns * 32

// Returns the indexes in the tile of an edge's ends, with the north or west one first.
pub inline fn ends_of(edge: Edge) -> (Point, Point) {
  (point, is_eastward) = ((edge % own_rows + 1) * tile_columns + edge / 32, edge / own_rows % 2)
  (point - tile_columns + tile_columns * is_eastward, point + is_eastward)
}

// A word for each column, with a bit for each of its edges.
pub type EdgeSet = [u32; tile_columns]

pub const no_edges: EdgeSet = [0; tile_columns]

// Returns the edges of a tile that only has this many of its own rows and of its columns. A tile
// that's at the top has none up to its first row.
pub fn within(rows: Size, columns: Size, is_at_top: Bool) -> EdgeSet {
  require rows <= own_rows

  eastward = (u32(1) << rows) - 1
  upward = if is_at_top { eastward & ~u32(1) } else { eastward }
  var edges = no_edges
  for column in 0..min(columns, own_columns) {
    edges[column] = if column + 1 < columns { upward | (eastward << own_rows) } else { upward }
  }

  edges
}

// Such an edge crosses the rays that are outside its ends' bearings, and not those between them.
pub inline fn passes_north(a: F32, b: F32) -> Bool { (a - b).abs() > 180.0 }

pub fn past_north(tile: Tile) -> EdgeSet {
  var edges = no_edges
  for edge in 0..own_columns * 32 {
    (from, to) = ends_of(edge)
    edges[edge / 32] |= u32(passes_north(tile.bearings[from], tile.bearings[to])) << (edge % 32)
  }

  edges
}

// Returns the tile's highest bearing that's east of north, and its lowest that's west of it.
pub fn sides_of_north(tile: Tile) -> (F32, F32) {
  var east = F32(0), west = F32(360)
  for bearing in tile.bearings {
    if bearing < 180.0 { east = greater(bearing, east) } else { west = lesser(bearing, west) }
  }

  (east, west)
}

// Makes `found` the edges of `own` that a ray crosses, less those with both ends under `floor`.
pub simd fn find_crossed(
  tile: Tile,
  own: EdgeSet,
  passing_north: EdgeSet,
  bearing: F32,
  floor: F32,
  edit found: List<Edge>,
) {
  // These have a word for each column, with a bit for each of its points.
  var left = [u32(0); tile_columns], high = [u32(0); tile_columns]
  for row in 0..tile_rows {
    (at, bit) = (row * tile_columns, u32(1) << row)
    for k in 0..tile_columns {
      left[k] |= if tile.bearings[at + k] < bearing { bit } else { 0 }
    }

    for k in 0..tile_columns {
      high[k] |= if tile.angles[at + k] < floor { 0 } else { bit }
    }
  }

  var crossed = no_edges
  for k in 0..tile_columns {
    next = (k + 1) % tile_columns
    cut = pack(left[k] ^ (left[k] >> 1), left[k] ^ left[next]) ^ passing_north[k]
    crossed[k] = cut & pack(high[k] | (high[k] >> 1), high[k] | high[next]) & own[k]
  }

  found.clear()
  var columns = masks.bitmask_x32(k => crossed[k] != 0)
  while columns != 0 {
    column = columns.trailing_zeros()
    var bits = crossed[column]
    while bits != 0 {
      found.push(column * 32 + bits.trailing_zeros())
      bits &= bits - 1
    }

    columns &= columns - 1
  }
}

// Makes a column's word of an EdgeSet, from a bit for the top end of each upward edge, and one for
// the west end of each eastward edge.
inline fn pack(upward: u32, eastward: u32) -> u32 {
  (upward & 0xffff) | ((eastward >> 1) <<% own_rows)
}
