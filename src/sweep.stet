// Finds the ground under a set of bearings, in one pass over the grid.
//
// The ground is the net of straight edges that join each point to its neighbours. An edge crosses
// the rays between the bearings of its ends, so no ray can slip between two points, however near
// they are. Every point in range is projected, a tile at a time. Most crossings are too low to
// matter, so before any are worked out, each ray's watcher says how high they would have to be.
part sweep_bounds, sweep_tile

import cores
import ./crossing { Crossing, End }
import ./earth { Eye, Polar }
import ./edges { Arc, Edge, EdgeSet, no_edges, own_columns, own_rows }
import ./fan { Fan, is_aimed }
import ./grid { Grid, Spot }
import ./projection {
  Extent, Meridians, Point, RowTerms, Tile, greater, lesser, tile_columns, tile_rows,
}
import ./source { Outcome, Reader }
import ./window { CellSize, Window }

// What's known of a ray's crossings with a tile or an edge, before they're worked out.
pub data Patch {
  near: F32,
  far: F32,
  is_solid: Bool,             // there's at least one, and all have heights and are within range
  is_unbroken: Bool = false,  // they carry on past both ends, at most `unbroken_spacing` apart
}

// As a share of the distance.
pub const unbroken_spacing = F32(1) / 40.0

pub trait Watcher {
  // The summits that the first rays go to.
  spec summits(self) -> [Polar]

  // Says whether the verdict on a ray's summit already allows for this ground.
  spec allows_for(self, ray: Int, ground: Crossing) -> Bool

  // Returns an angle such that no lower crossing in the patch would make any difference.
  floor(edit self, ray: Int, patch: Patch) -> F32
    claim builds_on(self, old self)
    claim every ground: Crossing {
      if ground.distance >= F64(patch.near) and F32(ground.angle) < result {
        @allows_for(ray, ground)
      }
    }

  // Says whether a crossing in the patch that has no height could make a difference.
  minds_gap(self, ray: Int, patch: Patch) -> Bool
    claim every ground: Crossing {
      if not result and ground.distance >= F64(patch.near) and ground.angle.is_nan() {
        @allows_for(ray, ground)
      }
    }

  meet(edit self, ray: Int, ground: Crossing)
    proved require if 0 <= ray < @summits().size { ground.is_on(@summits()[ray].bearing) }
    claim builds_on(self, old self) and @allows_for(ray, ground)

  join(edit self, other: Self)
    proved require identical(other.summits(), @summits())
    claim identical(@summits(), (old self).summits())
}

// Says whether a watcher has kept its summits, and all the ground that it allowed for.
spec fn builds_on<W: Watcher>(now: W, earlier: W) -> Bool {
  identical(now.summits(), earlier.summits()) and every ray: Int, ground: Crossing {
    if earlier.allows_for(ray, ground) { now.allows_for(ray, ground) }
  }
}

// Shows a watcher the crossings within `range`, each with the index in `bearings` of its ray. They
// come in no fixed order. Each of the workers has a copy of `empty`, and those are then joined.
pub fn collect<W: Watcher + Owned + Copy>(
  ground: Grid,
  eye: Eye,
  range: F64,
  bearings: [F64],
  empty: W,
  workers: Size,
) -> W {
  require workers > 0
  proved require empty.summits().size <= bearings.size
  proved require every ray, summit in empty.summits() { identical(bearings[ray], summit.bearing) }
  claim if succeeds { identical(result.summits(), empty.summits()) }
  claim if fails { ground.heights.text is :file(_, _) }

  rays = Fan(bearings)
  scene = Scene(ground, eye, range, rays)
  bands = scene.bands()
  ids = List.filled_by(min(workers, bands.north.size + bands.south.size), i => i)
  var all = List<Outcome<W>>()
  with Dealer = bands {
    all = cores.map(ids, id => source.outcome_of(() => scene.sweep(empty, id % 2 == 0)))
  }

  prove every one in all {
    match one {
      :done(found) => identical(found.summits(), empty.summits())
      :failed(_) => ground.heights.text is :file(_, _)
    }
  }

  var joined = (all.pop() else panic("a window has rows")).value()
  for other in take all {
    invariant identical(joined.summits(), empty.summits())

    joined.join(other.value())
  }

  joined
}

// One worker's share: it takes bands from the dealer until there are none left.
fn Scene.sweep<W: Watcher + Copy>(self, empty: W, prefers_north: Bool) -> W {
  proved require @rays.is_aimed_at(empty.summits())
  claim if succeeds { identical(result.summits(), empty.summits()) }
  claim if fails { @ground.heights.text.has_let_down() }

  var worker = Worker<W> { watcher: empty, reader: @ground.reader() }
  while Dealer.next(prefers_north) is some(top_row) { worker.sweep_band(self, top_row) }

  take worker.watcher
}

type Scene {
  ground: read Grid,
  eye: Eye,
  range: F64,
  window: Window,
  cell: CellSize,
  meridians: Meridians,
  rays: read Fan,
}

fn Scene.new(ground: Grid, eye: Eye, range: F64, rays: Fan) -> Scene {
  claim identical(result.ground, ground) and identical(result.rays, rays)

  window = Window(ground, eye, range)

  // The last tile may overhang the window, and repeats its last column there.
  longitudes = List.filled_by(window.width + tile_columns, i => {
    ground.longitude_of(F64(window.first_column + min(i, window.width - 1)))
  })

  Scene {
    ground,
    eye,
    range,
    window,
    cell: window.cell_size(ground),
    meridians: Meridians(eye, longitudes),
    rays,
  }
}

// A band is a row of tiles. These are the top rows of those that are left on each side of the eye,
// with the nearest last.
type Bands { north: List<Int>, south: List<Int> }

locked port Dealer = Bands { next }

// It's the near ground that rules out the far, so a worker goes outward on one side while it can.
fn Bands.next(edit self, prefers_north: Bool) -> Int? {
  if prefers_north { @north.pop() else @south.pop() } else { @south.pop() else @north.pop() }
}

fn Scene.bands(self) -> Bands {
  eye_row = @ground.spot_of(@eye.place).row
  count = (@window.last_row - @window.first_row + 1).ceil_div(own_rows)
  tops = List.filled_by(count, band => @window.first_row - 1 + band * own_rows)
  middle = tops.partition_point(top => F64(top + own_rows / 2) < eye_row)
  Bands { north: copy tops[..middle], south: tops[middle..].reversed() }
}

// A projected tile, where it is in the grid, and which of its edges are its own.
type Site {
  tile: Tile = Tile {},
  top_row: Int = 0,
  column: Int = 0,  // in the window
  own: EdgeSet = no_edges,
}

// One core's watcher, and the tile that it's working on.
type Worker<W> {
  watcher: W,
  reader: Reader,
  heights: List<F32> = [],  // the band's
  site: Site = Site {},
  crossed: List<Edge> = [],
}

fn Worker.sweep_band<W: Watcher>(edit self, scene: Scene, top_row: Int) {
  proved require @reader.reads(scene.ground.heights.text)
  proved require scene.rays.is_aimed_at(@watcher.summits())
  claim @reader.reads(scene.ground.heights.text)
  claim if fails { scene.ground.heights.text.has_let_down() }
  claim builds_on(@watcher, old @watcher)

  (ground, bounds, meridians) = (scene.ground, scene.window, scene.meridians)
  latitudes = List.filled_by(tile_rows, i => ground.latitude_of(F64(top_row + i)))
  terms = latitudes.map(latitude => RowTerms(scene.eye, latitude))
  versines = meridians.versines[..bounds.width]
  (from, to) = window.columns_in_reach(ground, scene.eye, scene.range, latitudes, versines)
  tiles = (to - from).ceil_div(own_columns)
  stride = tiles * own_columns + 1
  @heights.grow_to(tile_rows * stride, 0.0)
  for i in 0..tile_rows {
    edit row = @heights[i * stride..(i + 1) * stride]
    ground.read_row(top_row + i, bounds.first_column + from, edit row, edit @reader)
  }

  (rows, is_at_top) = (min(bounds.last_row - top_row, own_rows), top_row < bounds.first_row)
  all_edges = edges.within(rows, tile_columns, is_at_top)
  eye_column = ground.spot_of(scene.eye.place).column - F64(bounds.first_column + from)
  middle = (eye_column / F64(own_columns)).floor().to_int_clamped(0, tiles)
  for i in 0..tiles {
    // The tiles go east from the eye, and then west from it.
    at = (if middle + i < tiles { middle + i } else { tiles - 1 - i }) * own_columns
    (column, end) = (from + at, from + at + tile_columns)
    (@site.top_row, @site.column) = (top_row, column)
    @site.own = if end <= to { all_edges } else { edges.within(rows, to - column, is_at_top) }
    sines = meridians.sines[column..end]
    extent =
      @site.tile.project(terms, sines, meridians.versines[column..end], @heights[at..], stride)
    @sweep_tile(scene, extent)
  }
}
